// Shows scenery as . or #, and a lit pixel as its shade.
fn sketch(canvas: Canvas) -> List<Text> {
  canvas.pixels.chunks(canvas.width).map(
    row => row
      .map(pixel => {
        if shade_in(pixel) > 0 { shade_in(pixel).hex(1) } else if pixel == 0 { "." } else { "#" }
      })
      .join("")
  )
}

test "the palette fits a pixel, and has each light in its pure color" {
  expect palette.size == first_shade + Light.all.size * shades and palette.size <= lzw.color_count
  expect palette[shade_pixel(:red, pure_shade)] == Color { red: 0xff, green: 0x30, blue: 0x40 }
}

test "light adds up to the brightest shade, and is dimmer in a reflection" {
  var canvas = Canvas(4, 2)
  for x in -1..6 {
    for _ in 0..=x { canvas.glow(x, 0, :pink, 4) }
  }

  canvas.reflect(0, 1, 1)
  expect sketch(canvas) == ["48cc", ".124"]
  expect canvas.pixels[7] == shade_pixel(:pink, 4)
}

test "a number is cut off at the edge" {
  var canvas = Canvas(10, 5)
  canvas.write(0, 0, 1, "-42")
  expect sketch(canvas) == ["....#.#.##", "....#.#...", "###.###.##", "......#.#.", "......#.##"]
}
