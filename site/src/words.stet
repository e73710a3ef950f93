// How the page writes its figures.
import ./movie/movie { Format }
import ./movie/timing { Timing }
import ./rules/mirror { frames_per_second }
import ./rules/tiling { Route }

pub fn frames(count: Int) -> Text { count.with_noun("frame", "frames") }

pub fn degrees(tint: Int) -> Text {
  if tint > 0 { "+{tint}°" } else if tint < 0 { "−{-tint}°" } else { "0°" }
}

pub fn route(route: Route) -> Text {
  if route.bounces.is_empty() { return "This is the original." }
  bounces = route.bounces.map(mirror => mirror.letter).join(" → ")
  "{bounces} · {frames(route.delay)} late · tint {degrees(route.tint)}"
}

pub fn pixels(format: Format) -> Text {
  "{format.width.with_commas()} × {format.height.with_commas()}"
}

pub fn length(timing: Timing) -> Text {
  tenths = (10 * timing.count_pictures() + frames_per_second / 2) / frames_per_second
  seconds = "{tenths / 10}.{tenths % 10} seconds"
  if timing.speed() == 1 { seconds } else { "{seconds}, at {timing.speed().with_commas()}× speed" }
}

expect [68, 69, 1200].map(last_frame => length(Timing { last_frame }))
  == ["3.1 seconds", "3.2 seconds", "22.0 seconds"]

expect length(Timing { last_frame: 10_870 }) == "20.1 seconds, at 10× speed"
expect [0, 1, 24].map(frames) == ["0 frames", "1 frame", "24 frames"]
expect [-40, 0, 5].map(degrees) == ["−40°", "0°", "+5°"]
