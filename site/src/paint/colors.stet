// Every color is a hue on the OKLCH wheel, where equal turns look about equal.

pub const night = "#0a0918"
pub const grid = "#cfd6f21c"
pub const quick_mirror = "#cfd6f2"
pub const slow_mirror = "#ffc861"

// The hue of the chamber's own glass.
const glass_hue = 340

// Yellows are made lighter than blues, or they'd look like mud.
pub fn ink(hue: Int) -> Text {
  angle = hue.floor_mod(360)
  lightness = 0.79 + 0.08 * F64(angle - 110).to_radians().cos()
  "oklch({lightness} 0.17 {angle})"
}

pub fn spark(hue: Int) -> Text { "oklch(0.95 0.06 {hue.floor_mod(360)})" }

// `light` runs from 0, for a cell at rest, to 1, for one that's being drawn in.
pub fn glass(tint: Int, light: F64) -> Text {
  "oklch(0.55 0.2 {(glass_hue + tint).floor_mod(360)} / {0.05 + 0.1 * light})"
}
