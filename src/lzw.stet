// GIF's LZW compression, for pixels of 7 bits.
//
// A frame is mostly long runs of sky. So this first marks where each run ends, and keeps the code
// for each length of each color's run. A string's opening run then takes one step, and not one for
// each pixel. The codes are exactly those that the usual way gives.
import masks

pub const pixel_bits = 7
pub const color_count = 1 << pixel_bits

const clear_code = color_count
const end_code = color_count + 1
const first_code = color_count + 2
const max_code_bits = 12
const code_count = 1 << max_code_bits

// This many codes are sent before the table is full and has to be cleared.
const codes_per_table = code_count - first_code + 1

type Color = Int where 0 <= it < color_count
type Code = u16 where it < code_count

// A table's rows are a little over a power of two apart, so that they share the cache evenly.
const row_size = code_count + 32
const known_row_size = code_count / 64 + 8

// For 64 pixels, a bit for each that's the last of a run. `next` is where the first run ends that
// goes on past them all.
data Ends { bits: u64, next: u32 }

// A string of one pixel has that pixel's color as its code.
const single_pixels: [Code; color_count] = {
  var codes = [Code(0); color_count]
  for color in 0..color_count { codes[color] = u16(color) }
  codes
}

// It keeps its tables from one picture to the next, and leaves them cleared.
pub type Encoder {
  // For a pixel and a string's code, the code of the string that's longer by that pixel. It's only
  // valid if `is_known` has a bit for it, which is small enough to stay in the nearest cache.
  is_known: [u64; color_count * known_row_size] = [0; color_count * known_row_size],
  longer: Box<[Code; color_count * row_size]> = Box.of([0; color_count * row_size]),

  // The codes for strings of only one color, by their length and then their color.
  runs: List<[Code; color_count]> = [single_pixels; 2],
  longest_runs: [u16; color_count] = [1; color_count],

  // The codes since the table was cleared.
  codes: [Code; code_count] = [0; code_count],

  ends: List<Ends> = [],
  bits: Bits = Bits {},
}

pub fn Encoder.new() -> Encoder { Encoder {} }

pub fn Encoder.compress(edit self, pixels: [u8]) -> List<u8> {
  find_ends(pixels, edit @ends)

  // A run's code is only added after one that's a pixel shorter has been sent.
  @runs.grow_to(max(@runs.size, min((2 * pixels.size).isqrt() + 2, code_count)), [0; color_count])
  @bits = Bits { bytes: replace(edit @bits.bytes, []) }
  @bits.put_all([Code(clear_code)], pixel_bits + 1)
  var at: Size = 0
  loop {
    count = @fill_table(pixels, edit at)
    @is_known.fill(0)
    @longest_runs.fill(1)

    // The codes widen as the table grows.
    @codes[count] = if at == pixels.size { end_code } else { clear_code }
    var sent = 0
    for width in pixel_bits + 1..=max_code_bits {
      fitting = if width == max_code_bits {
        count + 1
      } else {
        min((1 << width) - end_code, count + 1)
      }

      @bits.put_all(@codes[sent..fitting], width)
      sent = fitting
    }

    if at == pixels.size {
      return copy @bits.bytes[..@bits.size + @bits.count.ceil_div(8)]
    }
  }
}

// Finds codes until the table is full or the pixels run out, and returns how many.
simd fn Encoder.fill_table(edit self, pixels: [u8], edit from: Size) -> Size {
  edit runs = @runs[..]
  edit longer = @longer[..color_count * row_size]
  ends = @ends[..]
  var at = from
  if at >= pixels.size { return 0 }
  var color: Color = pixels[at], run = run_at(ends, at), count = 0
  while count < codes_per_table {
    longest = Int(@longest_runs[color])
    new_code = Code(u16((first_code + count) % code_count))
    if run > longest {
      @codes[count] = runs[longest][color]
      runs[longest + 1][color] = new_code
      @longest_runs[color] = u16(longest + 1)
      at += longest
      run -= longest
      count += 1
      continue
    }

    var code = runs[run][color]
    at += run
    loop {
      if at >= pixels.size {
        @codes[count] = code
        from = at
        return count + 1
      }

      // The next string may begin here. Its run is looked up while the branch below is in doubt.
      color = pixels[at]
      run = run_at(ends, at)
      edit known = @is_known[color * known_row_size + code / 64]
      edit slot = longer[color * row_size + code]
      was = known
      known |= u64(1) << (code % 64)
      if was != known {
        slot = new_code
        break
      }

      code = slot
      at += 1
    }

    @codes[count] = code
    count += 1
  }

  from = at
  codes_per_table
}

// Returns how many pixels from here on have the same color.
inline fn run_at(ends: [Ends], at: Size) -> Int {
  block = ends[at / 64]
  later = block.bits >> (at % 64)
  if later == 0 { block.next - at } else { later.trailing_zeros() + 1 }
}

simd fn find_ends(pixels: [u8], edit ends: List<Ends>) {
  count = pixels.size.ceil_div(64)
  ends.truncate(count)
  ends.grow_to(count, Ends { bits: 0, next: 0 })
  if count == 0 { return }

  var last: u64 = 0
  for at in (count - 1) * 64..pixels.size {
    if pixels.get(at + 1) != pixels[at] { last |= u64(1) << (at % 64) }
  }

  ends[count - 1] = Ends { bits: last, next: 0 }
  var next = (count - 1) * 64 + last.trailing_zeros() + 1
  for i in reverse 0..count - 1 {
    near = pixels[i * 64..i * 64 + 65]
    var here = [u8(0); 64], after = [u8(0); 64]
    for k in 0..64 { here[k] = near[k] }
    for k in 0..64 { after[k] = near[k + 1] }
    bits = masks.bitmask_x64(k => here[k] != after[k])
    ends[i] = Ends { bits, next: u32(next) }
    next = if bits == 0 { next } else { i * 64 + bits.trailing_zeros() + 1 }
  }
}

// `size` bytes are finished, and the next has `count` bits, which are also in `pending`.
type Bits { bytes: List<u8> = [], size: Size = 0, pending: u64 = 0, count: Int = 0 }

// Codes are packed lowest bit first, four at a time.
simd fn Bits.put_all(edit self, codes: [Code], width: Int) {
  require 8 <= width <= max_code_bits

  @bytes.grow_to(max(@bytes.size, @size + 2 * codes.size + 8), 0)
  whole = codes.size.round_down(4)
  for i in 0..whole by 4 {
    four = codes[i..i + 4]
    var joined: u64 = 0
    for k in 0..4 { joined |= u64(four[k]) << (k * width) }
    @put(joined, 4 * width)
  }

  for code in codes[whole..] { @put(code, width) }
}

inline fn Bits.put(edit self, value: u64, width: Int) {
  bits = @pending | (value << @count)
  @bytes.store_le64(@size, bits)
  bytes = (@count + width) / 8
  @size += bytes
  @pending = bits >> (8 * bytes)
  @count = (@count + width) % 8
}
