import random

fn compress(pixels: [u8]) -> List<u8> {
  var encoder = Encoder()
  encoder.compress(pixels)
}

// The usual way, a pixel and a bit at a time.
fn plain_compress(pixels: [u8]) -> List<u8> {
  var codes: List<(Int, Int)> = [(128, 8)], table = Map<(Int, u8), Int>(), width = 8
  var string: Int? = none
  for pixel in pixels {
    prefix = string else {
      string = Int(pixel)
      continue
    }

    string = table.get((prefix, pixel))
    if string is not none { continue }
    codes.push((prefix, width))
    next = 130 + table.size
    if next == 4096 {
      codes.push((128, 12))
      table.clear()
      width = 8
    } else {
      table[(prefix, pixel)] = next
      width = u64(next).bit_width()
    }

    string = Int(pixel)
  }

  if string is some(last) { codes.push((last, width)) }
  codes.push((129, min(u64(130 + table.size).bit_width(), 12)))
  var bytes = List<u8>(), at = 0
  for (code, bits) in codes {
    for bit in 0..bits {
      if at % 8 == 0 { bytes.push(0) }
      bytes[at / 8] |= u8((code >> bit) & 1) << (at % 8)
      at += 1
    }
  }

  bytes
}

test "three equal pixels, worked by hand" {
  expect compress(List.filled(3, u8(5))) == [128, 5, 130, 129]
}

test "runs compress as they do in the plain version" (runs: List<(u8, u8)>) {
  var pixels = List<u8>()
  for (color, length) in runs { pixels.grow_by(length, color % 3 * 63) }
  expect compress(pixels) == plain_compress(pixels)
}

test "noise that widens the codes and fills the table compresses as in the plain version" {
  var rng = random.new(1), pixels = List<u8>()
  for _ in 0..12_000 { pixels.grow_by(1 + rng.below(3), u8(rng.below(color_count))) }
  expect compress(pixels) == plain_compress(pixels)

  // Some of these end just as the codes widen.
  var encoder = Encoder()
  for size in 0..300 {
    expect encoder.compress(pixels[..size]) == plain_compress(pixels[..size])
  }
}

test "pictures that end just as the table fills compress as in the plain version" {
  // No pair of pixels comes twice, so each has a code of its own.
  var pixels = List<u8>(), encoder = Encoder()
  for stride in 1..64 by 2 {
    for i in 0..color_count { pixels.push(u8(i * stride % color_count)) }
  }

  for size in codes_per_table - 2..=codes_per_table + 2 {
    expect encoder.compress(pixels[..size]) == plain_compress(pixels[..size])
  }
}

test "a picture of one color compresses as in the plain version" {
  pixels = List.filled(each(64, 65, 5050, 5051, 20_000), u8(127))
  expect compress(pixels) == plain_compress(pixels)
}
