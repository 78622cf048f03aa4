// Why a side reads back, whatever bytes come after it.
part of packing

// Whether a side's codes are those in the two words that are loaded for it.
spec fn is_read(bytes: [u8], at: Size, side: Side, codes: Codes) -> Bool {
  if not (at < bytes.size and bytes[at] <= 8 and at + 9 + bytes[at] <= bytes.size) { return false }
  size = bytes[at]
  every k in side * side_lanes..(side + 1) * side_lanes {
    word = if k % side_lanes < half_lanes {
      bytes.load_le64(at + 1)
    } else {
      bytes.load_le64(at + 1 + size)
    }

    codes[k] == code_in(word, size, k % half_lanes)
  }
}

proof fn side_reads_back(bytes: [u8], at: Size, codes: Codes, side: Side) {
  require appears_at(bytes, packed_side(codes, side), at)
  require at < bytes.size and at + 9 + bytes[at] <= bytes.size
  claim bytes[at] == size_for(codes, side) and is_read(bytes, at, side, codes)

  (size, first) = (size_for(codes, side), side * side_lanes)
  prove bytes[at] == packed_side(codes, side)[0]

  half_reads_back(bytes.load_le64(at + 1), codes, first, size)
  half_reads_back(bytes.load_le64(at + 1 + size), codes, first + half_lanes, size)
}

proof fn half_reads_back(word: u64, codes: Codes, first: Half, size: HalfSize) {
  require every i in 0..size {
    word.le_bytes()[i] == word_of(codes, first, size).le_bytes()[i]
  }

  require every k in 0..4 { Int(codes[first + k]) >> (2 * size) == 0 }
  claim every k in 0..4 { code_in(word, size, k) == codes[first + k] }
}
