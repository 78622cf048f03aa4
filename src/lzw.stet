// GIF's LZW compression, for pixels of 7 bits.
//
// A frame is mostly long runs of sky. So besides the usual table, this keeps the code for each
// length of each color's run, and passes over a run eight pixels at a time instead of looking up
// each one. The codes are exactly those that the usual way gives.

pub const pixel_bits = 7
pub const color_count = 1 << pixel_bits

const clear_code = color_count
const end_code = color_count + 1
const max_code_bits = 12
const slot_bits = 14

// A slot has a string's key above its code, or 0 if it's free. The key is the code of the string
// without its last pixel, and then that pixel.
type Table {
  slots: [u32; 1 << slot_bits],
  runs: List<List<u16>>,  // runs[color][n] is the code for n + 1 pixels of that color
  next_code: Int = end_code + 1,
}

type Bits { bytes: List<u8> = [], pending: u64 = 0, count: Int = 0, width: Int = pixel_bits + 1 }

pub fn compress(pixels: [u8]) -> List<u8> {
  var table = Table { slots: [0; 1 << slot_bits], runs: List.filled_by(color_count, c => [u16(c)]) }
  var out = Bits {}, at = 0
  out.put(clear_code)
  while at < pixels.size {
    color = pixels[at]
    known = table.runs[color].size
    run = run_length(pixels[at..min(at + known, pixels.size)], color)
    var code = Int(table.runs[color][run - 1]), slot = 0, is_longest_run = run == known
    at += run
    while at < pixels.size {
      slot = table.find(key(code, pixels[at]))
      if table.slots[slot] == 0 { break }
      code = Int(table.slots[slot]) & ((1 << max_code_bits) - 1)
      is_longest_run = false
      at += 1
    }

    out.put(code)
    if table.next_code == 1 << out.width and out.width < max_code_bits { out.width += 1 }
    if at == pixels.size { break }
    if table.next_code == 1 << max_code_bits {
      out.put(clear_code)
      out.width = pixel_bits + 1
      table.clear()
    } else {
      table.slots[slot] = (key(code, pixels[at]) << max_code_bits) | u32(table.next_code)
      if is_longest_run and pixels[at] == color { table.runs[color].push(u16(table.next_code)) }
      table.next_code += 1
    }
  }

  out.put(end_code)
  out.finish()
}

// Returns how many pixels at the start have this color.
fn run_length(pixels: [u8], color: u8) -> Size {
  eight = u64(color) * 0x0101_0101_0101_0101
  var at = 0
  while at + 8 <= pixels.size {
    difference = pixels.load_le64(at) ^ eight
    if difference != 0 { return at + difference.trailing_zeros() / 8 }
    at += 8
  }

  while at < pixels.size and pixels[at] == color { at += 1 }
  at
}

fn key(code: Int, pixel: u8) -> u32 {
  require pixel < color_count

  (u32(code) << pixel_bits) | u32(pixel)
}

// Returns the key's slot, or the free one where it belongs. The table is at most a quarter full.
fn Table.find(self, wanted: u32) -> Size {
  var slot = Int((wanted *% 0x9e37_79b1) >> (32 - slot_bits))
  while @slots[slot] != 0 and @slots[slot] >> max_code_bits != wanted {
    slot = (slot + 1) & (@slots.size - 1)
  }

  slot
}

fn Table.clear(edit self) {
  @slots.fill(0)
  for edit codes in @runs { codes.truncate(1) }
  @next_code = end_code + 1
}

// Codes are packed lowest bit first.
fn Bits.put(edit self, code: Int) {
  @pending |= u64(code) << @count
  @count += @width
  if @count >= 32 {
    @bytes.put_le32(u32.wrap(@pending))
    @pending >>= 32
    @count -= 32
  }
}

fn Bits.finish(take self) -> List<u8> {
  for shift in 0..@count by 8 { @bytes.push(u8.wrap(@pending >> shift)) }
  @bytes
}
