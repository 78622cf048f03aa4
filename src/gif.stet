// The parts of an animated GIF that loops. A file is a header, any number of frames and a trailer.
import ./lzw { Encoder }

pub data Color { red: u8, green: u8, blue: u8 }
pub data Format { width: u16, height: u16, hundredths_per_frame: u16 }

pub const trailer: [u8] = ";"

const has_palette = 0x80
const full_color_depth = 0x70
const max_block = 255

pub fn header(format: Format, palette: [Color]) -> List<u8> {
  require palette.size <= lzw.color_count

  var out = copy "GIF89a".bytes
  out.put_le16(format.width)
  out.put_le16(format.height)
  out.extend([has_palette | full_color_depth | (lzw.pixel_bits - 1), 0, 0])
  for color in palette { out.extend([color.red, color.green, color.blue]) }
  out.grow_by(3 * (lzw.color_count - palette.size), 0)

  // This extension makes it loop forever.
  out.extend([0x21, 0xff, 11])
  out.extend("NETSCAPE2.0")
  out.extend([3, 1, 0, 0, 0])
  out
}

pub fn put_frame(edit out: List<u8>, edit encoder: Encoder, format: Format, pixels: [u8]) {
  require pixels.size == Int(format.width) * Int(format.height)

  // The frame's delay, and then its place, which is the whole picture.
  out.extend([0x21, 0xf9, 4, 0])
  out.put_le16(format.hundredths_per_frame)
  out.extend([0, 0, 0x2c, 0, 0, 0, 0])
  out.put_le16(format.width)
  out.put_le16(format.height)
  out.extend([0, lzw.pixel_bits])

  compressed = encoder.compress(pixels)
  for block in compressed.chunks(max_block) {
    out.push(u8(block.size))
    out.extend(block)
  }

  out.push(0)
}
