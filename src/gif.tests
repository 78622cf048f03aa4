import codec

const format = Format { width: 3, height: 1, hundredths_per_frame: 4 }

test "a header has a full palette" {
  bytes = header(format, [Color { red: 1, green: 2, blue: 3 }])
  expect codec.hex(bytes[6..19]) == "03000100f60000010203000000"
  expect bytes.starts_with("GIF89a") and bytes.size == 13 + 3 * 128 + 19
}

test "a frame, worked by hand" {
  var frame = List<u8>(), encoder = Encoder()
  put_frame(edit frame, edit encoder, format, List.filled(3, u8(5)))
  expect codec.hex(frame)
    == ["21f9040004000000", "2c000000000300010000", "07", "0480058281", "00"].join("")
}
