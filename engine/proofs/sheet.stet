// Lemmas about patches, and about the images that are written to a sheet.

part of sheet

proof fn sameness_is_shared<n>(a: Sheet<n>, b: Sheet<n>, c: Sheet<n>) {
  about a.is_same_as(b), a.is_same_as(c)
  claim if a.is_same_as(b) and a.is_same_as(c) { b.is_same_as(c) }
}

proof fn sameness_is_symmetric<n>(a: Sheet<n>, b: Sheet<n>) {
  about a.is_same_as(b)
  claim a.is_same_as(b) == b.is_same_as(a) and a.is_same_as(a)
}

proof fn patch_has_one_result<n>(
  patch: [Replacement<n>],
  from: Sheet<n>,
  a: Sheet<n>,
  b: Sheet<n>,
) {
  about patches(patch, from, a), patches(patch, from, b)
  claim if patches(patch, from, a) and patches(patch, from, b) { a.is_same_as(b) }
}

proof fn patches_from_same<n>(
  patch: [Replacement<n>],
  from: Sheet<n>,
  same: Sheet<n>,
  to: Sheet<n>,
) {
  about patches(patch, from, to), same.is_same_as(from)
  claim if patches(patch, from, to) and same.is_same_as(from) { patches(patch, same, to) }
}

proof fn inversion_undoes_itself(a: Sheet<4>, b: Sheet<4>, c: Sheet<4>, area: Rect) {
  about is_inversion(a, b, area), is_inversion(b, c, area)
  claim if is_inversion(a, b, area) and is_inversion(b, c, area) { has_same_colors(a, c) }
}

proof fn block_of_image<n>(image: [u8], stride: Size, loaded: Block<n>) {
  require is_image<n>(image), stride % n == 0, block.starts_with_block(image, stride, loaded)
  claim block.is_premultiplied(loaded)

  if n == 4 {
    prove every channel in 0..n, half: block.Half, k: block.Lane {
      block.level_at(loaded[channel], half, k) <= block.level_at(loaded[n - 1], half, k)
    } by {
      index = block.row_of(half, k) * (stride / 4) + k / 2

      prove not alpha.overflows(image, index)
    }
  }
}

proof fn image_of_block<n>(image: [u8], stored: Block<n>) {
  require image.size == 4 * block_width * block_height, block.is_premultiplied(stored)
  require if n == 4 { block.starts_with_block(image, n * block_width, stored) }
  claim is_image<n>(image)

  if n == 4 {
    prove every index in 0..image.size / 4 { not alpha.overflows(image, index) } by {
      (half, k) = (index / 16 % 2, 2 * (index % 16) + index / 32)
      prove every channel in 0..n {
        image[4 * index + channel] == block.level_at(stored[channel], half, k)
      }
    }
  }
}
