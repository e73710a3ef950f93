// How the page writes its figures.
import ./rules/tiling { Route }

pub fn frames(count: Int) -> Text { count.with_noun("frame", "frames") }

pub fn degrees(turn: Int) -> Text {
  if turn > 0 { "+{turn}°" } else if turn < 0 { "−{-turn}°" } else { "0°" }
}

pub fn route(route: Route) -> Text {
  if route.bounces.is_empty() { return "This is the original." }
  bounces = route.bounces.map(mirror => mirror.letter).join(" → ")
  "{bounces} · {frames(route.delay)} late · tint {degrees(route.tint)}"
}

expect [0, 1, 24].map(frames) == ["0 frames", "1 frame", "24 frames"]
expect [-40, 0, 5].map(degrees) == ["−40°", "0°", "+5°"]
