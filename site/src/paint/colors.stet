// Every color is a hue on the OKLCH wheel, so a tint changes nothing's brightness.

pub const night = "#090812"

pub fn ink(hue: Int) -> Text { "oklch(0.76 0.16 {hue.floor_mod(360)})" }
