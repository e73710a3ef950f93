// What a player makes of a brightness, a blueness and a redness, by BT.709.
fn played(brightness: u8, blueness: u8, redness: u8) -> List<F64> {
  y = (F64(brightness) - 16.0) * 255.0 / 219.0
  red = y + 1.5748 * (F64(redness) - 128.0) * 255.0 / 224.0
  blue = y + 1.8556 * (F64(blueness) - 128.0) * 255.0 / 224.0
  [red, (y - 0.2126 * red - 0.0722 * blue) / 0.7152, blue]
}

test "a player gets each color back, to within two levels" (red: u8, green: u8, blue: u8) {
  planes = from_rgba([red, green, blue, 255].repeat(4), 2, 2)
  expect planes[..4] == List.filled(4, planes[0])
  for i, channel in played(planes[0], planes[4], planes[5]) {
    expect (channel - F64([red, green, blue][i])).abs() < 2.0
  }
}

test "each pixel keeps its own brightness, and each square of four shares a color" {
  (black, white): ([u8], [u8]) = ([0, 0, 0, 255], [255, 255, 255, 255])
  (red, blue): ([u8], [u8]) = ([255, 0, 0, 255], [0, 0, 255, 255])
  planes = from_rgba(
    concat([
      concat([black, white, red, red]),
      concat([white, black, red, red]),
      concat([blue, blue, black, black]),
      concat([blue, blue, black, red]),
    ]),
    4,
    4,
  )

  expect planes[..16] == [16, 235, 63, 63, 235, 16, 63, 63, 32, 32, 16, 16, 32, 32, 16, 63]
  expect planes[16..] == [128, 102, 240, 122, 128, 240, 118, 156]
}
