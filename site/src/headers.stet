// What a file's own bytes say that it is. Its name and its type may be wrong.

const png_signature: [u8] = [0x89, 'P', 'N', 'G', 0x0d, 0x0a, 0x1a, 0x0a]
const jpeg_signature: [u8] = [0xff, 0xd8, 0xff]

pub const signature_size = 8

pub fn is_png_or_jpeg(start: [u8]) -> Bool {
  start.starts_with(png_signature) or start.starts_with(jpeg_signature)
}

// The longer side that a PNG or a JPEG declares, so that a huge one needn't be decoded.
pub fn longer_side(file: [u8]) -> Int? {
  claim never panics

  if file.starts_with(png_signature) { return Int(max(try file.be32(16), try file.be32(20))) }

  // A JPEG is a row of segments. Each has 0xff, its kind and its length, and a frame's has the
  // size.
  var at = 2
  while file.get(at) == 0xff {
    match try file.get(at + 1) {
      0xc0..=0xc2 => return Int(max(try file.be16(at + 5), try file.be16(at + 7)))
      else => at += 2 + Int(try file.be16(at + 2))
    }
  }

  none
}
