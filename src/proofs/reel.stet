// What a reel's bytes mean.
part of reel

spec fn is_sum(after: Positions, before: Positions, moves: Moves) -> Bool {
  every k in 0..lanes { after[k] == before[k] + moves[k] }
}

spec fn are_sums(after: [Positions], before: [Positions], moves: [Moves]) -> Bool {
  after.size == moves.size
    and before.size == moves.size
    and every b in 0..moves.size { is_sum(after[b], before[b], moves[b]) }
}

// The bytes for the first `count` banks' changes of speed.
spec fn changes(before: [Moves], after: [Moves], count: Int) -> [u8] {
  require count <= before.size, count <= after.size
  claim result.size >= 2 * count
  claim result.size > 2 * count or every b in 0..count { before[b] == after[b] }

  if count <= 0 { return [] }
  changes(before, after, count - 1) + packing.packed(codes_of(before[count - 1], after[count - 1]))
}

// Whether these are the bytes for the tick between two places.
spec fn is_entry(entry: [u8], from: Place, to: Place) -> Bool {
  to.tick == from.tick + 1
    and to.at == from.at + entry.size
    and to.moves.size == from.moves.size
    and are_sums(to.positions, from.positions, to.moves)
    and if entry.size == 0 {
      to.moves == from.moves and to.last_change == from.last_change
    } else {
      to.last_change == to.tick
        and entry[0] == to.tick - from.last_change
        and entry[1..] == changes(from.moves, to.moves, to.moves.size)
    }
}

// If a tick has no entry, the next byte mustn't seem to begin one for it.
spec fn leads_to(bytes: [u8], from: Place, to: Place) -> Bool {
  opaque

  from.at <= to.at <= bytes.size
    and is_entry(bytes[from.at..to.at], from, to)
    and (from.at < to.at or to.at == bytes.size or bytes[to.at] != to.tick - to.last_change)
}

// Whether more can be added after `end`.
spec fn is_open(bytes: [u8], places: [Place], end: Place) -> Bool {
  end.at == bytes.size and every place in places {
    place.last_change <= place.tick <= end.tick
      and (place.at < bytes.size or place.last_change == end.last_change)
  }
}

proof fn later_banks_are_ignored(before: [Moves], first: [Moves], second: [Moves], count: Int) {
  require 0 <= count <= min(before.size, min(first.size, second.size))
  require every b in 0..count { first[b] == second[b] }
  decreases count
  claim changes(before, first, count) == changes(before, second, count)

  if count > 0 { later_banks_are_ignored(before, first, second, count - 1) }
}

proof fn bank_appears(bytes: [u8], at: Int, before: [Moves], after: [Moves], b: Int, count: Int) {
  require 0 <= b < count <= min(before.size, after.size)
  require appears_at(bytes, changes(before, after, count), at)
  decreases count
  claim appears_at(
    bytes,
    packing.packed(codes_of(before[b], after[b])),
    at + changes(before, after, b).size,
  )

  last = count - 1
  if b < last { bank_appears(bytes, at, before, after, b, last) }
}
