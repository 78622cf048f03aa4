// The commands for a pump's valves, or for its swivels, over a few hundred ticks. Motors mostly
// keep their speed, so a reel's bytes have only the ticks in which one doesn't. For each they have
// the ticks since the last, and then each bank's changes of speed.
part proofs/reel

import ./banks { LaneStep, lanes, lanes_where }
import ./packing { Codes }
import ./units { fully_open, max_lean }

// An opening or a lean, for each of a bank's motors.
pub type Position = i32 where -max_lean <= it <= fully_open
pub type Positions = [Position; lanes]
pub type Steps = [LaneStep; lanes]

type Move = i32 where -(max_lean + fully_open) <= it <= max_lean + fully_open
type Moves = [Move; lanes]

// A longer gap is cut up by ticks in which nothing changes.
const longest_gap = 255

// Whether every motor can get from one position to the other in a tick.
pub spec fn is_in_reach(steps: [Steps], from: [Positions], to: [Positions]) -> Bool {
  from.size == steps.size and to.size == steps.size and every b in 0..steps.size {
    every k in 0..lanes { (to[b][k] - from[b][k]).abs() <= steps[b][k] }
  }
}

// Where the motors are in one tick, and how far they've just moved. The next change is at byte
// `at`.
pub type Place {
  pub readonly tick: Int,
  pub readonly positions: List<Positions>,
  moves: List<Moves>,
  at: Size,
  last_change: Int,
}

pub type Reel {
  pub readonly steps: List<Steps>,
  pub readonly start: Place,
  pub readonly end: Place,
  bytes: List<u8>,
  pub readonly places: ProofOnly<List<Place>>,  // all that were recorded
}
  claim @places.size >= 1 and @places[0] == @start and @places[@places.size - 1] == @end
  claim every i, place in @places {
    place.tick == @start.tick + i and place.positions.size == @steps.size
  }
  // No motor moves by more than its step.
  claim every i in 1..@places.size {
    is_in_reach(@steps, @places[i - 1].positions, @places[i].positions)
  }
  // The bytes lead from each place to the next.
  claim every i in 1..@places.size { leads_to(@bytes, @places[i - 1], @places[i]) }

pub type Recorder { pub readonly reel: Reel, scratch: List<u8> }
  claim is_open(@reel.bytes, @reel.places, @reel.end)

// Starts a reel with the positions at a tick.
pub fn Recorder.new(
  take steps: List<Steps>,
  tick: Int,
  take positions: List<Positions>,
) -> Recorder {
  require positions.size == steps.size
  claim result.reel.steps == steps and result.reel.end.positions == positions

  start = Place {
    tick,
    moves: List<Moves>.filled(steps.size, [0; lanes]),
    positions,
    at: 0,
    last_change: tick,
  }

  Recorder {
    scratch: List.filled(1 + steps.size * packing.most_bytes, 0),
    reel: Reel { steps, places: proof_only([start]), end: start, start, bytes: [] },
  }
}

// Adds the next tick's positions.
pub simd fn Recorder.add(edit self, positions: [Positions]) {
  proved require is_in_reach(@reel.steps, @reel.end.positions, positions)
  claim @reel.steps == old @reel.steps and @reel.end.positions == positions
  claim @reel.places == old @reel.places + [@reel.end]

  size = @reel.end.move_to(positions, edit @scratch)
  if size > 0 { @reel.bytes.extend(@scratch[..size]) }
  prove @reel.bytes == old @reel.bytes + @scratch[..size]
  @reel.places = proof_only(@reel.places + [@reel.end])
}

// Goes on a tick. It writes the bytes that say how, if any are needed, and returns their count.
inline fn Place.move_to(edit self, positions: [Positions], edit out: [u8]) -> Size {
  require positions.size == @positions.size, @moves.size == @positions.size
  claim @positions == positions
  claim result <= out.size and is_entry(out[..result], old self, self)

  var size: Size = 1
  for b in 0..positions.size {
    invariant every c in 0..b {
      @positions[c] == positions[c] and is_sum(@positions[c], (old @positions)[c], @moves[c])
    }

    invariant size == 1 + changes(old @moves, @moves, b).size
    invariant b == 0 or (size <= out.size and out[1..size] == changes(old @moves, @moves, b))

    spec earlier = @moves
    moves = difference(positions[b], @positions[b])
    size = packing.put(edit out, size, codes_of(@moves[b], moves))
    (@positions[b], @moves[b]) = (positions[b], moves)
    proof later_banks_are_ignored(old @moves, earlier, @moves, b)
  }

  @tick += 1
  gap = @tick - @last_change
  if size == 1 + 2 * positions.size and gap < longest_gap { return 0 }
  out[0] = u8(gap)
  (@at, @last_change) = (@at + size, @tick)
  size
}

inline fn difference(after: Positions, before: Positions) -> Moves {
  claim is_sum(after, before, result)

  var moves = [Move(0); lanes]
  for k in 0..lanes { moves[k] = after[k] - before[k] }
  moves
}

// A small change of speed, either way, has a small code.
inline fn codes_of(before: Moves, after: Moves) -> Codes {
  claim every k in 0..lanes { before[k] + change_of(result[k]) == after[k] }

  var codes = [u16(0); lanes]
  for k in 0..lanes {
    change = after[k] - before[k]
    codes[k] = u16(if change < 0 { -2 * change - 1 } else { 2 * change })
  }

  codes
}

inline fn change_of(code: u16) -> i32 {
  magnitude = (i32(code) + 1) / 2
  if code % 2 == 1 { -magnitude } else { magnitude }
}

pub fn Recorder.finish(take self) -> Reel {
  claim result.steps == @reel.steps and result.places == @reel.places

  padding = [u8(0); packing.padding]
  Reel { ..@reel, bytes: concat([@reel.bytes, padding]) }
}

// Whether a place is the one that was recorded for its tick.
pub spec fn Reel.has(self, place: Place) -> Bool {
  @start.tick <= place.tick <= @end.tick and place == @places[place.tick - @start.tick]
}

pub fn Reel.rewind(self, edit place: Place) {
  claim place == @start

  place.positions.copy_from(@start.positions)
  place.moves.copy_from(@start.moves)
  (place.tick, place.at, place.last_change) = (@start.tick, @start.at, @start.last_change)
}

// Goes on a tick, and returns false if no motor moved.
pub simd fn Reel.play(self, edit place: Place) -> Bool {
  proved require @has(place) and place.tick < @end.tick
  claim @has(place) and place.tick == old place.tick + 1
  claim result or place.positions == old place.positions

  spec next = @places[place.tick + 1 - @start.tick]
  place.follow(@bytes, proof_only(next))
}

inline fn Place.follow(edit self, bytes: [u8], next: ProofOnly<Place>) -> Bool {
  proved require leads_to(bytes, self, next)
  claim self == next
  claim result or @positions == old @positions

  @tick += 1
  if @last_change + bytes[@at] == @tick {
    @at = read_changes(bytes, @at + 1, edit @moves, proof_only(next.moves))
    @last_change = @tick
  }

  add_moves(edit @positions, @moves, proof_only(next.positions))
}

// Returns where the changes end.
inline fn read_changes(
  bytes: [u8],
  from: Size,
  edit moves: [Moves],
  next: ProofOnly<List<Moves>>,
) -> Size {
  proved require next.size == moves.size
    and appears_at(bytes, changes(moves, next, next.size), from)
  claim moves == next and result == from + changes(old moves, next, next.size).size

  var at = from
  for b in 0..moves.size {
    invariant at == from + changes(old moves, next, b).size

    proof bank_appears(bytes, from, old moves, next, b, next.size)
    (codes, end) = packing.read(bytes, at)
    var row = copy moves[b]
    for k in 0..lanes { row[k] += change_of(codes[k]) }
    (moves[b], at) = (row, end)
  }

  at
}

// Returns false if there are none.
inline fn add_moves(
  edit positions: [Positions],
  moves: [Moves],
  next: ProofOnly<List<Positions>>,
) -> Bool {
  proved require are_sums(next, positions, moves)
  claim positions == next
  claim result or positions == old positions

  var has_moved = false
  for b, row in moves {
    invariant has_moved or every c in 0..b { next[c] == (old positions)[c] }

    var after = copy positions[b]
    for k in 0..lanes { after[k] += row[k] }
    positions[b] = after
    if lanes_where(k => row[k] != 0) != 0 { has_moved = true }
  }

  has_moved
}
