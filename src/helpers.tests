// Test data that several modules use.

pub fn pixel_bytes(pixels: [u16]) -> List<u8> {
  var bytes = List<u8>()
  for pixel in pixels { bytes.put_le16(pixel) }
  bytes
}
