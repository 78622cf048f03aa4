// The plain version of ../canvas.stet, which the tests compare it with.
import ../canvas { Ink, shades }
import ../show { Light }

const first_shade = Ink.all.size

// Drawing may stray past the edges, and that part is left out.
pub type Canvas {
  pub readonly width: Size,
  pub readonly height: Size,
  pub readonly pixels: List<u8>,
}

pub fn Canvas.new(width: Size, height: Size) -> Canvas {
  Canvas { width, height, pixels: List.filled(width * height, u8(Int(Ink.zenith))) }
}

pub fn Canvas.fill(edit self, x: Int, y: Int, width: Size, height: Size, ink: Ink) {
  left = x.clamp(0, @width)
  right = (x + width).clamp(0, @width)
  for row in max(y, 0)..min(y + height, @height) {
    @pixels[row * @width + left..row * @width + right].fill(u8(Int(ink)))
  }
}

// Brightens a pixel by some shades. It takes the color of the last light to fall on it.
pub fn Canvas.glow(edit self, x: Int, y: Int, light: Light, amount: Int) {
  require amount >= 1

  if not (0 <= x < @width and 0 <= y < @height) { return }
  edit pixel = @pixels[y * @width + x]
  pixel = shade_pixel(light, min(shade_in(pixel) + amount, shades))
}

// Returns 0 for scenery.
fn shade_in(pixel: u8) -> Int {
  if pixel < first_shade { 0 } else { (pixel - first_shade) % shades + 1 }
}

fn shade_pixel(light: Light, shade: Int) -> u8 { u8(first_shade + Int(light) * shades + shade - 1) }

// Mirrors the lit pixels of one row in another, dimmed and moved sideways.
pub fn Canvas.reflect(edit self, from: Size, to: Size, shift: Int) {
  for x in max(shift, 0)..min(@width + shift, @width) {
    pixel = @pixels[from * @width + x - shift]
    shade = shade_in(pixel)
    if shade >= 3 { @pixels[to * @width + x] = pixel - u8(shade - shade / 3) }
  }
}

// A glyph is three dots wide and five high, and each octal digit is one of its rows.
table glyph(character: u8) -> Int {
  '0'  => 0o75557
  '1'  => 0o26227
  '2'  => 0o71747
  '3'  => 0o71717
  '4'  => 0o55711
  '5'  => 0o74717
  '6'  => 0o74757
  '7'  => 0o71111
  '8'  => 0o75757
  '9'  => 0o75717
  '-'  => 0o00700
  else => 0
}

// Writes a number, with dots of this size.
pub fn Canvas.write(edit self, x: Int, y: Int, dot: Size, number: Str) {
  for i, character in number.bytes {
    for bit in 0..15 {
      if (glyph(character) >> (14 - bit)) & 1 == 1 {
        @fill(x + (4 * i + bit % 3) * dot, y + bit / 3 * dot, dot, dot, :label)
      }
    }
  }
}
