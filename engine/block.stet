// A block of 16 by 4 pixels, which is the unit that's stored, blended and painted.
//
// One channel of a block is one 64-byte vector, with each column's four rows together. A 16-bit
// lane so holds two pixels, and a mask or a shift widens half of the block for arithmetic: the low
// bytes are rows 0 and 2, and the high bytes rows 1 and 3.

import masks

pub const block_width = 16
pub const block_height = 4
pub const lanes = 32

pub type Vector = [u16; lanes]

// The last channel is alpha: a color block has red, green, blue and alpha, and a mask's only alpha.
pub type Block<n> = [Vector; n]

// Which byte of each lane: 0 for the low one, and 1 for the high one.
pub type Half = Int where 0 <= it < 2

// Sixteen pixels, or sixteen columns of one channel, with four bytes in each.
type Words = [u32; block_width]

// Makes a vector from its lanes. It becomes a few instructions in a `simd` function.
pub inline fn vector(lane: fn(masks.Lane32) -> u16) -> Vector {
  claim every k in 0..lanes { result[k] == lane(k) }

  var made = [u16(0); lanes]
  for k in 0..lanes { made[k] = lane(k) }
  made
}

inline fn words(word: fn(masks.Lane16) -> u32) -> Words {
  var made = [u32(0); block_width]
  for x in 0..block_width { made[x] = word(x) }
  made
}

pub inline fn widen(channel: Vector, half: Half) -> Vector {
  vector(k => if half == 0 { channel[k] & 255 } else { channel[k] >> 8 })
}

pub inline fn narrow(low: Vector, high: Vector) -> Vector { vector(k => low[k] | (high[k] <<% 8)) }

pub inline fn transparent<n>() -> Block<n> { [[u16(0); lanes]; n] }

// A block whose pixels are all the same.
pub inline fn solid<n>(pixel: [u8; n]) -> Block<n> {
  var block = [[u16(0); lanes]; n]
  for channel in 0..n { block[channel] = [u16(pixel[channel]) * 257; lanes] }
  block
}

pub spec fn has_only(levels: Vector, lane: Int) -> Bool {
  opaque

  every k in 0..lanes { levels[k] == lane }
}

pub inline fn is_zero(levels: Vector) -> Bool {
  claim result == has_only(levels, 0)

  masks.bitmask_x32(k => levels[k] != 0) == 0
}

pub inline fn is_full(levels: Vector) -> Bool {
  claim result == has_only(levels, 0xffff)

  masks.bitmask_x32(k => levels[k] != 0xffff) == 0
}

// A channel that's zero for just the pixels that are the same in both blocks.
pub inline fn differences<n>(a: Block<n>, b: Block<n>) -> Vector {
  claim has_only(result, 0) == (a == b)

  var found = [u16(0); lanes]
  for channel in 0..n {
    invariant every k in 0..lanes {
      (found[k] == 0) == every c in 0..channel { a[c][k] == b[c][k] }
    }

    found = vector(k => found[k] | (a[channel][k] ^ b[channel][k]))
  }

  found
}

// Has bit y set if a channel isn't all zero in row y.
pub inline fn nonzero_rows(channel: Vector) -> u64 {
  claim result < 16 and (result == 0) == has_only(channel, 0)

  low = masks.bitmask_x32(k => (channel[k] & 0x00ff) != 0)
  high = masks.bitmask_x32(k => (channel[k] & 0xff00) != 0)
  u64((low & 0x5555_5555) != 0)
    | (u64((high & 0x5555_5555) != 0) << 1)
    | (u64((low & 0xaaaa_aaaa) != 0) << 2)
    | (u64((high & 0xaaaa_aaaa) != 0) << 3)
}

inline fn as_words(v: Vector) -> Words { words(x => u32(v[2 * x]) | (u32(v[2 * x + 1]) << 16)) }

inline fn as_vector(w: Words) -> Vector {
  var made = [u16(0); lanes]
  for x in 0..block_width {
    made[2 * x] = u16.wrap(w[x])
    made[2 * x + 1] = u16.wrap(w[x] >> 16)
  }

  made
}

// The low halves of two vectors' words, side by side, and then their high halves.
inline fn pair_up(a: Words, b: Words) -> (Words, Words) {
  (words(x => (a[x] & 0xffff) | (b[x] <<% 16)), words(x => (a[x] >> 16) | (b[x] & 0xffff_0000)))
}

// Reads a block from the start of an image, whose rows are `stride` bytes apart and have each
// pixel's n channels together.
pub inline fn load<n>(image: [u8], stride: Size) -> Block<n> {
  require 3 * stride + n * block_width <= image.size

  var block = [[u16(0); lanes]; n]
  if n == 1 {
    block[0] = as_vector(words(x => {
      u32(image[x])
        | (u32(image[stride + x]) << 8)
        | (u32(image[2 * stride + x]) << 16)
        | (u32(image[3 * stride + x]) << 24)
    }))

    return block
  }

  // For each half, its red and green, and then its blue and alpha.
  var pairs = [[[u16(0); lanes]; 2]; 2]
  for half in 0..2 {
    (first, second) = pair_up(
      words(x => image.load_le32(half * stride + 4 * x)),
      words(x => image.load_le32((half + 2) * stride + 4 * x)),
    )
    pairs[half] = [as_vector(first), as_vector(second)]
  }

  for channel in 0..n {
    block[channel] =
      narrow(widen(pairs[0][channel / 2], channel % 2), widen(pairs[1][channel / 2], channel % 2))
  }

  block
}

// The reverse of `load`.
pub inline fn store<n>(block: Block<n>, edit image: [u8], stride: Size) {
  require 3 * stride + n * block_width <= image.size

  if n == 1 {
    columns = as_words(block[0])
    for y in 0..block_height {
      for x in 0..block_width { image[y * stride + x] = u8.wrap(columns[x] >> (8 * y)) }
    }

    return
  }

  for half in 0..2 {
    var channels = [[u16(0); lanes]; 4]
    for channel in 0..n { channels[channel] = widen(block[channel], half) }
    store_half(channels, half, edit image, stride)
  }
}

// Stores half of a color block, whose channels have been widened.
pub inline fn store_half(channels: [Vector; 4], half: Half, edit image: [u8], stride: Size) {
  require 3 * stride + 4 * block_width <= image.size

  (upper, lower) =
    pair_up(as_words(narrow(channels[0], channels[1])), as_words(narrow(channels[2], channels[3])))
  for x in 0..block_width { image.store_le32(half * stride + 4 * x, upper[x]) }
  for x in 0..block_width { image.store_le32((half + 2) * stride + 4 * x, lower[x]) }
}
