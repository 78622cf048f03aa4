// Packs a small number for each of a bank's lanes into bytes. Each side has a size, and then two
// halves of that many bytes, with four lanes in each. The size is as small as the numbers allow.
part proofs/packing

import ./banks { lanes, side_lanes }

pub type Codes = [u16; lanes]

type Side = Int where 0 <= it < 2
type HalfSize = Int where 0 <= it <= 8

// The first lane of a half.
type Half = Int where 0 <= it <= lanes - half_lanes

const half_lanes = side_lanes / 2

pub const most_bytes = 2 * (1 + 2 * 8)

// A half is read as a u64, so this many bytes have to follow the last one.
pub const padding = 8

pub spec fn packed(codes: Codes) -> [u8] {
  opaque

  // Only a bank of zeros is as short as two bytes.
  claim result.size >= 2
  claim result.size > 2 or every k in 0..lanes { codes[k] == 0 }

  packed_side(codes, 0) + packed_side(codes, 1)
}

spec fn packed_side(codes: Codes, side: Side) -> [u8] {
  claim result.size == 1 + 2 * size_for(codes, side)

  (size, first) = (size_for(codes, side), side * side_lanes)
  [u8(size)]
    + word_of(codes, first, size).le_bytes()[..size]
    + word_of(codes, first + half_lanes, size).le_bytes()[..size]
}

inline fn size_for(codes: Codes, side: Side) -> HalfSize {
  claim every k in 0..side_lanes { Int(codes[side * side_lanes + k]) >> (2 * result) == 0 }

  var all: u16 = 0
  for k in 0..side_lanes { all |= codes[side * side_lanes + k] }
  (all.bit_width() + 1) / 2
}

inline fn word_of(codes: Codes, first: Half, size: HalfSize) -> u64 {
  var word: u64 = 0
  for k in 0..half_lanes { word |= u64(codes[first + k]) <<% (2 * size * k) }
  word
}

inline fn code_in(word: u64, size: HalfSize, k: Int) -> u16 {
  require 0 <= k < half_lanes

  u16((word >> (2 * size * k)) & ((1 << (2 * size)) - 1))
}

// Returns where the bank ends. The bytes after that are spoiled.
pub inline fn put(edit out: [u8], at: Size, codes: Codes) -> Size {
  claim at <= result <= out.size and out[..result] == (old out)[..at] + packed(codes)

  middle = put_side(edit out, at, codes, 0)
  put_side(edit out, middle, codes, 1)
}

inline fn put_side(edit out: [u8], at: Size, codes: Codes, side: Side) -> Size {
  claim at <= result <= out.size and out[..result] == (old out)[..at] + packed_side(codes, side)

  (size, first) = (size_for(codes, side), side * side_lanes)
  out[at] = u8(size)
  if size > 0 {
    out.store_le64(at + 1, word_of(codes, first, size))
    out.store_le64(at + 1 + size, word_of(codes, first + half_lanes, size))
  }

  at + 1 + 2 * size
}

// Returns a bank's codes, and where they end.
pub inline fn read(bytes: [u8], at: Size) -> (Codes, Size) {
  // Whatever was packed reads back.
  claim every codes: Codes {
    if appears_at(bytes, packed(codes), at) {
      result.0 == codes and result.1 == at + packed(codes).size
    }
  }

  var found = [u16(0); lanes]
  middle = read_side(bytes, at, 0, edit found)
  end = read_side(bytes, middle, 1, edit found)
  prove every codes: Codes {
    if appears_at(bytes, packed(codes), at) { found == codes and end == at + packed(codes).size }
  } by {
    unfold packed(codes)
    side_reads_back(bytes, at, codes, 0)
    side_reads_back(bytes, middle, codes, 1)
  }

  (found, end)
}

inline fn read_side(bytes: [u8], at: Size, side: Side, edit codes: Codes) -> Size {
  claim is_read(bytes, at, side, codes) and result == at + 1 + 2 * bytes[at]
  claim every k in 0..lanes { k / side_lanes == side or codes[k] == old codes[k] }

  size: HalfSize = bytes[at]
  first = side * side_lanes
  (low, high) = (bytes.load_le64(at + 1), bytes.load_le64(at + 1 + size))
  for k in 0..half_lanes { codes[first + k] = code_in(low, size, k) }
  for k in 0..half_lanes { codes[first + half_lanes + k] = code_in(high, size, k) }
  at + 1 + 2 * size
}
