// How the page writes its figures.

pub fn frames(count: Int) -> Text { count.with_noun("frame", "frames") }

pub fn degrees(turn: Int) -> Text {
  if turn > 0 { "+{turn}°" } else if turn < 0 { "−{-turn}°" } else { "0°" }
}

expect [0, 1, 24].map(frames) == ["0 frames", "1 frame", "24 frames"]
expect [-40, 0, 5].map(degrees) == ["−40°", "0°", "+5°"]
