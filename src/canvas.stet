// A picture whose pixels are positions in one palette: first the scenery's inks, and then each
// light's shades, from the faintest spray to a white core.
import masks
import ./gif { Color }
import ./lzw
import ./show { Light }

pub table Ink | rgb: u32 {
  zenith      | 0x05071a
  sky         | 0x080c24
  horizon     | 0x0d1330
  grid        | 0x1a2348
  label       | 0x6f7cae
  hedge       | 0x0a2220
  leaf        | 0x113630
  rim         | 0x3a4260
  pool        | 0x06142c
  missed      | 0xff4040
}

table light_rgb(light: Light) -> u32 {
  :white  => 0xd8e6ff
  :red    => 0xff3040
  :amber  => 0xff8a1e
  :gold   => 0xffd23c
  :green  => 0x46e664
  :aqua   => 0x32dcf0
  :blue   => 0x3c6eff
  :violet => 0xa55aff
  :pink   => 0xff64b4
}

pub const shades = 12
const pure_shade = 8
const first_shade = Ink.all.size

pub const palette: List<Color> = Ink.all.map(ink => mix(ink.rgb, ink.rgb, 0, 1))
  + Light.all.flat_map(light => List.filled_by(shades, shade => shade_of(light, shade + 1)))

fn shade_of(light: Light, shade: Int) -> Color {
  if shade <= pure_shade { return mix(Ink.sky.rgb, light_rgb(light), shade, pure_shade) }
  mix(light_rgb(light), 0xffffff, shade - pure_shade, shades - pure_shade + 2)
}

fn mix(from: u32, to: u32, parts: Int, whole: Int) -> Color {
  [_, red, green, blue] = List.filled_by(4, i => {
    u8((Int(from.be_bytes()[i]) * (whole - parts) + Int(to.be_bytes()[i]) * parts) / whole)
  }) else panic("there are four bytes")

  Color { red, green, blue }
}

// Drawing may stray past the edges, and that part is left out.
pub type Canvas {
  pub readonly width: Size,
  pub readonly height: Size,
  pub readonly pixels: List<u8>,
}

pub fn Canvas.new(width: Size, height: Size) -> Canvas {
  Canvas { width, height, pixels: List.filled(width * height, u8(Int(Ink.zenith))) }
}

pub fn Canvas.fill(edit self, x: Int, y: Int, width: Size, height: Size, ink: Ink) {
  left = x.clamp(0, @width)
  right = (x + width).clamp(0, @width)
  for row in max(y, 0)..min(y + height, @height) {
    @pixels[row * @width + left..row * @width + right].fill(u8(Int(ink)))
  }
}

// Brightens a pixel by some shades. It takes the color of the last light to fall on it.
pub fn Canvas.glow(edit self, x: Int, y: Int, light: Light, amount: Int) {
  if not (0 <= x < @width and 0 <= y < @height) { return }
  edit pixel = @pixels[y * @width + x]
  pixel = brighter[Int(glow_of(light, amount)) + pixel]
}

// Where a light and an amount begin in `brighter`.
pub type Glow = u16

pub fn glow_of(light: Light, amount: Int) -> Glow {
  require 1 <= amount <= shades

  u16((Int(light) * shades + amount - 1) * lzw.color_count)
}

// For each Glow, what each pixel becomes. It's large enough for any u16 plus any u8.
const brighter: [u8; (1 << 16) + 256] = {
  var results = [u8(0); (1 << 16) + 256]
  for light in Light.all {
    for amount in 1..=shades {
      for pixel in 0..lzw.color_count {
        shade = min(shade_in(u8(pixel)) + amount, shades)
        results[Int(glow_of(light, amount)) + pixel] = shade_pixel(light, shade)
      }
    }
  }

  results
}

pub const glow_group = 4

// Brightens pixels one after the other, with a Glow for each group of them. A place is a row times
// the width, plus a column.
pub simd fn Canvas.glow_all(edit self, places: [u32], glows: [Glow]) {
  require places.size == glows.size * glow_group

  // Testing the places all at once is quicker than testing each as it's used.
  var furthest: u32 = 0
  for i, place in places {
    // With this, the loops below need no test of a place.
    invariant every k in 0..i { places[k] <= furthest }

    furthest = max(furthest, place)
  }

  edit pixels = @pixels[..Int(furthest) + 1]
  for g in 0..glows.size / 2 {
    glow_pixels(edit pixels, places, glows, 2 * g)
    glow_pixels(edit pixels, places, glows, 2 * g + 1)
  }

  if glows.size % 2 == 1 { glow_pixels(edit pixels, places, glows, glows.size - 1) }
}

inline fn glow_pixels(edit pixels: [u8], places: [u32], glows: [Glow], group: Size) {
  table = brighter[Int(glows[group])..Int(glows[group]) + 256]
  for k in 0..glow_group {
    edit pixel = pixels[places[group * glow_group + k]]
    pixel = table[pixel]
  }
}

// Copies some rows from a canvas of the same size.
pub fn Canvas.restore(edit self, other: Canvas, from: Size, to: Size) {
  @pixels[from * @width..to * @width].copy_from(other.pixels[from * @width..to * @width])
}

// Returns 0 for scenery.
inline fn shade_in(pixel: u8) -> u8 {
  if pixel < first_shade { 0 } else { (pixel - u8(first_shade)) % shades + 1 }
}

fn shade_pixel(light: Light, shade: Int) -> u8 { u8(first_shade + Int(light) * shades + shade - 1) }

// Mirrors the lit pixels of one row in a lower one, dimmed and moved sideways.
pub fn Canvas.reflect(edit self, from: Size, to: Size, shift: Int) {
  require from < to

  (width, count) = (@width, @width - shift.abs())
  @pixels.edit_split(to * width, (edit above, edit below) => {
    dim(above[from * width + max(-shift, 0)..][..count], edit below[max(shift, 0)..][..count])
  })
}

// Most of a row is sky, so it's taken in blocks, and only those with some light are looked into.
simd fn dim(from: [u8], edit to: [u8]) {
  require from.size == to.size

  whole = from.size.round_down(64)
  for at in 0..whole by 64 {
    var block = [u8(0); 64]
    for k in 0..64 { block[k] = from[at + k] }
    if masks.bitmask_x64(k => block[k] >= first_shade) == 0 { continue }
    for k in 0..64 { block[k] = dimmed(block[k], to[at + k]) }
    to[at..at + 64].copy_from(block)
  }

  for x in whole..from.size { to[x] = dimmed(from[x], to[x]) }
}

// A lit pixel keeps a third of its shade. If that's none, what's behind it shows.
inline fn dimmed(pixel: u8, behind: u8) -> u8 {
  shade = shade_in(pixel)
  if shade >= 3 { pixel - min(shade - shade / 3, pixel) } else { behind }
}

// A glyph is three dots wide and five high, and each octal digit is one of its rows.
table glyph(character: u8) -> Int {
  '0'  => 0o75557
  '1'  => 0o26227
  '2'  => 0o71747
  '3'  => 0o71717
  '4'  => 0o55711
  '5'  => 0o74717
  '6'  => 0o74757
  '7'  => 0o71111
  '8'  => 0o75757
  '9'  => 0o75717
  '-'  => 0o00700
  else => 0
}

// Writes a number, with dots of this size.
pub fn Canvas.write(edit self, x: Int, y: Int, dot: Size, number: Str) {
  for i, character in number.bytes {
    for bit in 0..15 {
      if (glyph(character) >> (14 - bit)) & 1 == 1 {
        @fill(x + (4 * i + bit % 3) * dot, y + bit / 3 * dot, dot, dot, :label)
      }
    }
  }
}
