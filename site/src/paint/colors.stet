// Every color is a hue on the OKLCH wheel, so a tint changes nothing's brightness.

pub const night = "#0a0918"

// The hue of the chamber's own glass.
const glass_hue = 340

pub fn ink(hue: Int) -> Text { "oklch(0.76 0.16 {hue.floor_mod(360)})" }

pub fn spark(hue: Int) -> Text { "oklch(0.95 0.06 {hue.floor_mod(360)})" }

// `light` runs from 0, for a cell at rest, to 1, for one that's being drawn in.
pub fn glass(tint: Int, light: F64) -> Text {
  "oklch(0.55 0.2 {(glass_hue + tint).floor_mod(360)} / {0.05 + 0.1 * light})"
}
