// Writes a BMP file, which any image viewer opens.

// Encodes opaque RGBA pixels.
pub fn encode(width: Size, height: Size, rgba: [u8]) -> List<u8> {
  header_size = 54
  var file = copy "BM".bytes
  for field in [header_size + rgba.size, 0, header_size, 40, width, height] {
    file.put_le32(u32(field))
  }

  file.put_le16(1)   // planes
  file.put_le16(32)  // bits in a pixel
  file.grow_to(header_size, 0)
  for y in reverse 0..height {
    for pixel in rgba.chunk(y, 4 * width).chunks(4) {
      file.extend([pixel[2], pixel[1], pixel[0], pixel[3]])
    }
  }

  file
}
