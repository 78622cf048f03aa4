// A picture whose pixels are positions in one palette: first the scenery's inks, and then each
// light's shades, from the faintest spray to a white core.
import arrays
import hint
import ./gif { Color }
import ./lzw
import ./show { Light }

pub table Ink | rgb: u32 {
  zenith      | 0x05071a
  sky         | 0x080c24
  horizon     | 0x0d1330
  grid        | 0x1a2348
  label       | 0x6f7cae
  hedge       | 0x0a2220
  leaf        | 0x113630
  rim         | 0x3a4260
  pool        | 0x06142c
  missed      | 0xff4040
}

table light_rgb(light: Light) -> u32 {
  :white  => 0xd8e6ff
  :red    => 0xff3040
  :amber  => 0xff8a1e
  :gold   => 0xffd23c
  :green  => 0x46e664
  :aqua   => 0x32dcf0
  :blue   => 0x3c6eff
  :violet => 0xa55aff
  :pink   => 0xff64b4
}

pub const shades = 12
const pure_shade = 8
const first_shade = Ink.all.size

pub const palette: List<Color> = Ink.all.map(ink => mix(ink.rgb, ink.rgb, 0, 1))
  + Light.all.flat_map(light => List.filled_by(shades, shade => shade_of(light, shade + 1)))

fn shade_of(light: Light, shade: Int) -> Color {
  if shade <= pure_shade { return mix(Ink.sky.rgb, light_rgb(light), shade, pure_shade) }
  mix(light_rgb(light), 0xffffff, shade - pure_shade, shades - pure_shade + 2)
}

fn mix(from: u32, to: u32, parts: Int, whole: Int) -> Color {
  [_, red, green, blue] = List.filled_by(4, i => {
    u8((Int(from.be_bytes()[i]) * (whole - parts) + Int(to.be_bytes()[i]) * parts) / whole)
  }) else panic("there are four bytes")

  Color { red, green, blue }
}

// Drawing may stray past the edges, and that part is left out.
pub type Canvas {
  pub readonly width: Size,
  pub readonly height: Size,
  pub readonly pixels: List<u8>,
}

pub fn Canvas.new(width: Size, height: Size) -> Canvas {
  Canvas { width, height, pixels: List.filled(width * height, u8(Int(Ink.zenith))) }
}

pub fn Canvas.fill(edit self, x: Int, y: Int, width: Size, height: Size, ink: Ink) {
  left = x.clamp(0, @width)
  right = (x + width).clamp(0, @width)
  for row in max(y, 0)..min(y + height, @height) {
    @pixels[row * @width + left..row * @width + right].fill(u8(Int(ink)))
  }
}

// Brightens a pixel by some shades. It takes the color of the last light to fall on it.
pub fn Canvas.glow(edit self, x: Int, y: Int, light: Light, amount: Int) {
  if not (0 <= x < @width and 0 <= y < @height) { return }
  edit pixel = @pixels[y * @width + x]
  pixel = brighter[Int(glow_of(light, amount)) + pixel]
}

// Where a light and an amount begin in `brighter`.
pub type Glow = u16

pub fn glow_of(light: Light, amount: Int) -> Glow {
  require 1 <= amount <= shades

  u16((Int(light) * shades + amount - 1) * lzw.color_count)
}

// For each Glow, what each pixel becomes. It's large enough for any u16 plus any u8.
const brighter: [u8; (1 << 16) + 256] = arrays.filled_by(i => {
  (glow, pixel) = (i / lzw.color_count, u8(i % lzw.color_count))
  light = Light.all.get(glow / shades) else return 0
  shade_pixel(light, min(shade_in(pixel) + glow % shades + 1, shades))
})

// Brightens pixels one after the other. A place is a row times the width, plus a column.
pub fn Canvas.glow_all(edit self, places: [u32], glows: [Glow]) {
  require places.size == glows.size

  hint.no_inline()

  edit pixels = @pixels[..]
  whole = places.size.round_down(8)
  for first in 0..whole by 8 {
    (some_places, some_glows) = (places[first..first + 8], glows[first..first + 8])
    for k in 0..8 {
      edit pixel = pixels[some_places[k]]
      pixel = brighter[Int(some_glows[k]) + pixel]
    }
  }

  for i in whole..places.size {
    edit pixel = pixels[places[i]]
    pixel = brighter[Int(glows[i]) + pixel]
  }
}

// Copies some rows from a canvas of the same size.
pub fn Canvas.restore(edit self, other: Canvas, from: Size, to: Size) {
  @pixels[from * @width..to * @width].copy_from(other.pixels[from * @width..to * @width])
}

// Returns 0 for scenery.
inline fn shade_in(pixel: u8) -> u8 {
  if pixel < first_shade { 0 } else { (pixel - u8(first_shade)) % shades + 1 }
}

fn shade_pixel(light: Light, shade: Int) -> u8 { u8(first_shade + Int(light) * shades + shade - 1) }

// Mirrors the lit pixels of one row in a lower one, dimmed and moved sideways.
pub fn Canvas.reflect(edit self, from: Size, to: Size, shift: Int) {
  require from < to

  (width, count) = (@width, @width - shift.abs())
  @pixels.edit_split(to * width, (edit above, edit below) => {
    dim(above[from * width + max(-shift, 0)..][..count], edit below[max(shift, 0)..][..count])
  })
}

simd fn dim(from: [u8], edit to: [u8]) {
  require from.size == to.size

  for x, pixel in from {
    shade = shade_in(pixel)
    to[x] = if shade >= 3 { pixel - min(shade - shade / 3, pixel) } else { to[x] }
  }
}

// A glyph is three dots wide and five high, and each octal digit is one of its rows.
table glyph(character: u8) -> Int {
  '0'  => 0o75557
  '1'  => 0o26227
  '2'  => 0o71747
  '3'  => 0o71717
  '4'  => 0o55711
  '5'  => 0o74717
  '6'  => 0o74757
  '7'  => 0o71111
  '8'  => 0o75757
  '9'  => 0o75717
  '-'  => 0o00700
  else => 0
}

// Writes a number, with dots of this size.
pub fn Canvas.write(edit self, x: Int, y: Int, dot: Size, number: Str) {
  for i, character in number.bytes {
    for bit in 0..15 {
      if (glyph(character) >> (14 - bit)) & 1 == 1 {
        @fill(x + (4 * i + bit % 3) * dot, y + bit / 3 * dot, dot, dot, :label)
      }
    }
  }
}
