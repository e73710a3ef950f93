// Turns a canvas's pixels into video's brightness and color, by BT.709. An encoder would do that
// itself, but browsers differ in how, and the file has to say which way it was.

// Gives the brightness of each pixel, then the blueness of each square of four, and then their
// redness. That's called I420. The weights are in 65,536ths, and shrink the levels to 16 to 235.
pub fn from_rgba(rgba: [u8], width: Size, height: Size) -> List<u8> {
  require width % 2 == 0 and height % 2 == 0 and rgba.size == 4 * width * height

  pixels = width * height
  var planes = List.filled(pixels * 3 / 2, u8(0))
  for i in 0..pixels {
    (red, green, blue) = (Int(rgba[4 * i]), Int(rgba[4 * i + 1]), Int(rgba[4 * i + 2]))
    planes[i] = level(16, 11_966 * red + 40_254 * green + 4064 * blue)
  }

  var square = 0
  for y in 0..height by 2 {
    for x in 0..width by 2 {
      at = 4 * (y * width + x)
      red = sum_of_square(rgba, at, width)
      green = sum_of_square(rgba, at + 1, width)
      blue = sum_of_square(rgba, at + 2, width)
      planes[pixels + square] = level(128, -1649 * red - 5547 * green + 7196 * blue)
      planes[pixels + pixels / 4 + square] = level(128, 7196 * red - 6536 * green - 660 * blue)
      square += 1
    }
  }

  planes
}

fn sum_of_square(rgba: [u8], at: Int, width: Int) -> Int {
  below = at + 4 * width
  Int(rgba[at]) + rgba[at + 4] + rgba[below] + rgba[below + 4]
}

fn level(zero: Int, weighted: Int) -> u8 { u8(zero + ((weighted + 32_768) >> 16)) }
