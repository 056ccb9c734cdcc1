test "a pixel overflows just when a color is above its alpha" {
  channel = each(0..3)
  for alpha in 0..=255 {
    for color in 0..=255 {
      var pixel = [u8(alpha / 2); 4]
      (pixel[channel], pixel[3]) = (u8(color), u8(alpha))
      expect has_overflow(pixel) == (color > alpha)
    }
  }
}

test "the first pixel that overflows is found, in whichever batch" {
  var rgba = List.filled(2 * batch + 8, u8(9))
  expect find_overflow(rgba) is none and find_overflow([]) is none
  for index in [batch / 2 + 1, batch / 4, batch / 4 - 1, 0] {
    rgba[4 * index + 1] = 10
    expect find_overflow(rgba) == index
  }
}
