// A block of 16 by 4 pixels, which is the unit that's stored, blended and painted.
//
// One channel of a block is one 64-byte vector, with each column's four rows together. A 16-bit
// lane so holds two pixels, and a mask or a shift widens half of the block for arithmetic: the low
// bytes are rows 0 and 2, and the high bytes rows 1 and 3.

import masks
import ./color { Color }

pub const block_width = 16
pub const block_height = 4
pub const lanes = 32

pub type Vector = [u16; lanes]

// The last channel is alpha: a color block has red, green, blue and alpha, and a mask's only alpha.
pub type Block<n> = [Vector; n]

// Which byte of each lane: 0 for the low one, and 1 for the high one.
pub type Half = Int where 0 <= it < 2

pub type Lane = masks.Lane32

// One pixel's level in a channel.
pub spec fn level_at(channel: Vector, half: Half, k: Lane) -> u16 {
  if half == 0 { channel[k] & 255 } else { channel[k] >> 8 }
}

pub spec fn color_at(block: Block<4>, half: Half, k: Lane) -> Color {
  Color {
    red: level_at(block[0], half, k),
    green: level_at(block[1], half, k),
    blue: level_at(block[2], half, k),
    alpha: level_at(block[3], half, k),
  }
}

// The pixel's row in its block. Its column is k / 2.
pub spec fn row_of(half: Half, k: Lane) -> Int { 2 * (k % 2) + half }

pub spec fn is_premultiplied<n>(block: Block<n>) -> Bool {
  opaque

  every channel in 0..n, half: Half, k: Lane {
    level_at(block[channel], half, k) <= level_at(block[n - 1], half, k)
  }
}

pub spec fn is_color<n>(pixel: [u8; n]) -> Bool {
  every level in pixel { level <= pixel[n - 1] }
}

// Whether an image starts with a block. Its rows are `stride` bytes apart, and have each pixel's n
// channels together.
pub spec fn starts_with_block<n>(image: [u8], stride: Size, block: Block<n>) -> Bool {
  3 * stride + n * block_width <= image.size and every channel in 0..n, half: Half, k: Lane {
    image[row_of(half, k) * stride + n * (k / 2) + channel] == level_at(block[channel], half, k)
  }
}

// Sixteen pixels, or sixteen columns of one channel, with four bytes in each.
type Words = [u32; block_width]

// Makes a vector from its lanes. It becomes a few instructions in a `simd` function.
pub inline fn vector(lane: fn(masks.Lane32) -> u16) -> Vector {
  claim every k in 0..lanes { result[k] == lane(k) }

  var made = [u16(0); lanes]
  for k in 0..lanes { made[k] = lane(k) }
  made
}

inline fn words(word: fn(masks.Lane16) -> u32) -> Words {
  claim every x in 0..block_width { result[x] == word(x) }

  var made = [u32(0); block_width]
  for x in 0..block_width { made[x] = word(x) }
  made
}

pub inline fn widen(channel: Vector, half: Half) -> Vector {
  claim every k: Lane { result[k] == level_at(channel, half, k) }

  vector(k => if half == 0 { channel[k] & 255 } else { channel[k] >> 8 })
}

pub inline fn narrow(low: Vector, high: Vector) -> Vector {
  claim every k: Lane {
    if low[k] <= 255 and high[k] <= 255 {
      level_at(result, 0, k) == low[k] and level_at(result, 1, k) == high[k]
    }
  }

  vector(k => low[k] | (high[k] <<% 8))
}

pub inline fn transparent<n>() -> Block<n> { [[u16(0); lanes]; n] }

// A block whose pixels are all the same.
pub inline fn solid<n>(pixel: [u8; n]) -> Block<n> {
  var block = [[u16(0); lanes]; n]
  for channel in 0..n { block[channel] = [u16(pixel[channel]) * 257; lanes] }
  block
}

// A channel that's 255 from the pixel at `left` and `top` up to `right` and `bottom`, and 0
// elsewhere.
pub inline fn rectangle(left: Int, top: Int, right: Int, bottom: Int) -> Vector {
  claim every half: Half, k: Lane {
    level_at(result, half, k)
      == if left <= k / 2 < right and top <= row_of(half, k) < bottom { 255 } else { 0 }
  }

  (from, to) = (u16(left.clamp(0, block_width)), u16(right.clamp(0, block_width)))
  (upper, lower) = (two_rows(top, bottom), two_rows(top - 2, bottom - 2))
  vector(k => if from <= u16(k / 2) < to {
    if k % 2 == 0 { upper } else { lower }
  } else {
    0
  })
}

inline fn two_rows(top: Int, bottom: Int) -> u16 {
  (u16(top <= 0 < bottom) * 0x00ff) | (u16(top <= 1 < bottom) * 0xff00)
}

// Inverts the pixels for which `chosen` is 255.
pub inline fn inverted(block: Block<4>, chosen: Vector) -> Block<4> {
  proved require is_premultiplied(block)
  proved require every half: Half, k: Lane { level_at(chosen, half, k) is 0 | 255 }
  claim is_premultiplied(result) and result[3] == block[3]
  claim every half: Half, k: Lane {
    was = color_at(block, half, k)
    color_at(result, half, k) == if level_at(chosen, half, k) == 255 { was.inverted() } else { was }
  }

  alpha = block[3]
  [
    inverted_channel(block[0], alpha, chosen),
    inverted_channel(block[1], alpha, chosen),
    inverted_channel(block[2], alpha, chosen),
    alpha,
  ]
}

inline fn inverted_channel(levels: Vector, alpha: Vector, chosen: Vector) -> Vector {
  proved require every half: Half, k: Lane { level_at(levels, half, k) <= level_at(alpha, half, k) }
  claim every half: Half, k: Lane {
    (was, now) = (level_at(levels, half, k), level_at(result, half, k))
    (if level_at(chosen, half, k) == 0 { now == was })
      and if level_at(chosen, half, k) == 255 { now == level_at(alpha, half, k) - was }
  } by {
    prove level_at(levels, 0, k) <= level_at(alpha, 0, k)
  }

  vector(k => inverted_lane(levels[k], alpha[k], chosen[k]))
}

// No color is above its alpha, so the low byte never borrows from the high one.
inline fn inverted_lane(levels: u16, alpha: u16, chosen: u16) -> u16 {
  claim if (levels & 255) <= (alpha & 255) and (levels >> 8) <= (alpha >> 8) {
    (if (chosen & 255) == 0 { (result & 255) == (levels & 255) })
      and (if (chosen >> 8) == 0 { (result >> 8) == (levels >> 8) })
      and (if (chosen & 255) == 255 { (result & 255) == (alpha & 255) - (levels & 255) })
      and if (chosen >> 8) == 255 { (result >> 8) == (alpha >> 8) - (levels >> 8) }
  } by bits

  ((alpha -% levels) & chosen) | (levels & ~chosen)
}

pub spec fn has_only(levels: Vector, lane: Int) -> Bool {
  opaque

  every k in 0..lanes { levels[k] == lane }
}

pub inline fn is_zero(levels: Vector) -> Bool {
  claim result == has_only(levels, 0)

  masks.bitmask_x32(k => levels[k] != 0) == 0
}

pub inline fn is_full(levels: Vector) -> Bool {
  claim result == has_only(levels, 0xffff)

  masks.bitmask_x32(k => levels[k] != 0xffff) == 0
}

// A channel that's zero for just the pixels that are the same in both blocks.
pub inline fn differences<n>(a: Block<n>, b: Block<n>) -> Vector {
  claim has_only(result, 0) == (a == b)

  var found = [u16(0); lanes]
  for channel in 0..n {
    invariant every k in 0..lanes {
      (found[k] == 0) == every c in 0..channel { a[c][k] == b[c][k] }
    }

    found = vector(k => found[k] | (a[channel][k] ^ b[channel][k]))
  }

  found
}

// Has bit y set if a channel isn't all zero in row y.
pub inline fn nonzero_rows(channel: Vector) -> u64 {
  claim result < 16 and (result == 0) == has_only(channel, 0)

  low = masks.bitmask_x32(k => (channel[k] & 0x00ff) != 0)
  high = masks.bitmask_x32(k => (channel[k] & 0xff00) != 0)
  u64((low & 0x5555_5555) != 0)
    | (u64((high & 0x5555_5555) != 0) << 1)
    | (u64((low & 0xaaaa_aaaa) != 0) << 2)
    | (u64((high & 0xaaaa_aaaa) != 0) << 3)
}

inline fn as_words(v: Vector) -> Words { words(x => u32(v[2 * x]) | (u32(v[2 * x + 1]) << 16)) }

inline fn as_vector(w: Words) -> Vector {
  claim every k: Lane {
    result[k] == if k % 2 == 0 { w[k / 2] & 0xffff } else { w[k / 2] >> 16 }
  }

  var made = [u16(0); lanes]
  for x in 0..block_width {
    made[2 * x] = u16.wrap(w[x])
    made[2 * x + 1] = u16.wrap(w[x] >> 16)
  }

  made
}

// The low halves of two vectors' words, side by side, and then their high halves.
inline fn pair_up(a: Words, b: Words) -> (Words, Words) {
  (words(x => (a[x] & 0xffff) | (b[x] <<% 16)), words(x => (a[x] >> 16) | (b[x] & 0xffff_0000)))
}

// Reads a block from the start of an image.
pub inline fn load<n>(image: [u8], stride: Size) -> Block<n> {
  require 3 * stride + n * block_width <= image.size
  claim starts_with_block(image, stride, result)

  var block = [[u16(0); lanes]; n]
  if n == 1 {
    block[0] = as_vector(words(x => {
      u32(image[x])
        | (u32(image[stride + x]) << 8)
        | (u32(image[2 * stride + x]) << 16)
        | (u32(image[3 * stride + x]) << 24)
    }))

    return block
  }

  pairs = [load_half(image, 0, stride), load_half(image, 1, stride)]
  for channel in 0..n {
    invariant every done in 0..channel, half: Half, k: Lane {
      level_at(block[done], half, k) == level_at(pairs[half][done / 2], done % 2, k)
    }

    block[channel] =
      narrow(widen(pairs[0][channel / 2], channel % 2), widen(pairs[1][channel / 2], channel % 2))
  }

  block
}

// Reads half of a color block: its red and green, and then its blue and alpha.
inline fn load_half(image: [u8], half: Half, stride: Size) -> [Vector; 2] {
  require 3 * stride + 4 * block_width <= image.size
  claim every channel in 0..4, k: Lane {
    level_at(result[channel / 2], channel % 2, k)
      == image[row_of(half, k) * stride + 4 * (k / 2) + channel]
  } by {
    cases channel
    cases k % 2
    cases half
  }

  (first, second) = pair_up(load_row(image, half * stride), load_row(image, (half + 2) * stride))
  [as_vector(first), as_vector(second)]
}

inline fn load_row(image: [u8], start: Size) -> Words {
  require start + 4 * block_width <= image.size
  claim every x in 0..block_width, channel in 0..4 {
    byte_of(result[x], channel) == image[start + 4 * x + channel]
  }

  words(x => image.load_le32(start + 4 * x))
}

// The reverse of `load`.
pub inline fn store<n>(block: Block<n>, edit image: [u8], stride: Size) {
  require 3 * stride + n * block_width <= image.size
  claim if n == 4 and stride >= 4 * block_width { starts_with_block(image, stride, block) }

  if n == 1 {
    columns = as_words(block[0])
    for y in 0..block_height {
      for x in 0..block_width { image[y * stride + x] = u8.wrap(columns[x] >> (8 * y)) }
    }

    return
  }

  for half in 0..2 {
    var channels = [[u16(0); lanes]; 4]
    for channel in 0..n { channels[channel] = widen(block[channel], half) }
    store_half(channels, half, edit image, stride)
  }
}

// Stores half of a color block, whose channels have been widened.
pub inline fn store_half(channels: [Vector; 4], half: Half, edit image: [u8], stride: Size) {
  require 3 * stride + 4 * block_width <= image.size
  claim if stride >= 4 * block_width
      and every channel in 0..4, k: Lane { channels[channel][k] <= 255 } {
    every channel in 0..4, k: Lane {
      image[row_of(half, k) * stride + 4 * (k / 2) + channel] == channels[channel][k]
    }
  }

  claim every at in 0..image.size {
    image[at] == (old image)[at]
      or 0 <= at - half * stride < 4 * block_width
      or 0 <= at - (half + 2) * stride < 4 * block_width
  }

  (upper, lower) =
    pair_up(as_words(narrow(channels[0], channels[1])), as_words(narrow(channels[2], channels[3])))
  store_row(upper, edit image, half * stride)
  store_row(lower, edit image, (half + 2) * stride)
}

inline fn store_row(row: Words, edit image: [u8], start: Size) {
  claim every x in 0..block_width, channel in 0..4 {
    image[start + 4 * x + channel] == byte_of(row[x], channel)
  }

  claim every at in 0..image.size {
    image[at] == (old image)[at] or 0 <= at - start < 4 * block_width
  }

  for x in 0..block_width { image.store_le32(start + 4 * x, row[x]) }
}

spec fn byte_of(word: u32, number: Int) -> Int {
  match number {
    0 => word & 255
    1 => (word >> 8) & 255
    2 => (word >> 16) & 255
    else => word >> 24
  }
}
