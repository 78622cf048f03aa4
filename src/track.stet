// The commands for a pump's valves, or for its swivels, through a whole show.
import ./banks { lanes }
import ./reel { Place, Positions, Recorder, Reel, Steps, is_in_reach }

// `rows` has the positions that were recorded, from the first tick to the last.
pub type Track {
  pub readonly steps: List<Steps>,
  first_tick: Int,
  last_tick: Int,
  reels: List<Reel>,
  rows: ProofOnly<List<List<Positions>>>,
}
  claim @first_tick <= @last_tick and @rows.size == @last_tick - @first_tick + 1
  // Every motor starts at 0, and never moves by more than its step.
  claim @rows[0].size == @steps.size and every bank in @rows[0] {
    every k in 0..lanes { bank[k] == 0 }
  }
  claim every i in 1..@rows.size { is_in_reach(@steps, @rows[i - 1], @rows[i]) }
  // The reels follow each other, and have those rows.
  claim @reels.size >= 1
    and @reels[0].start.tick == @first_tick
    and @reels[@reels.size - 1].end.tick == @last_tick
  claim every r in 1..@reels.size { @reels[r].start.tick == @reels[r - 1].end.tick }
  claim every part in @reels {
    every place in part.places {
      @first_tick <= place.tick <= @last_tick and place.positions == @rows[place.tick - @first_tick]
    }
  }

// Where the motors are at any tick. They stay where their last commands left them.
pub spec fn Track.at(self, tick: Int) -> [Positions] {
  claim result.size == @steps.size

  @rows[min(max(tick, @first_tick), @last_tick) - @first_tick]
}

// No motor moves by more than its step between any two ticks, whichever playheads read them.
pub proof fn is_never_too_fast(track: Track, tick: Int) {
  claim is_in_reach(track.steps, track.at(tick), track.at(tick + 1))
}

// Nothing has moved by the given tick.
pub fn Track.new(take steps: List<Steps>, tick: Int) -> Track {
  claim result.steps == steps

  at_rest = Recorder(steps, tick, List<Positions>.filled(steps.size, [0; lanes])).finish()
  Track {
    steps,
    first_tick: tick,
    last_tick: tick,
    rows: proof_only([at_rest.end.positions]),
    reels: [at_rest],
  }
}

// The reel has to begin when and where the last one ended.
pub fn Track.add(edit self, take next: Reel) {
  require next.steps == @steps and next.start.tick == @last_tick
  require next.start.positions == @reels[@reels.size - 1].end.positions
  claim @steps == old @steps
  claim @rows == old @rows + next.places[1..].map(place => place.positions)

  @rows = proof_only(@rows + next.places[1..].map(place => place.positions))
  @last_tick = next.end.tick
  @reels.push(next)
}

// Nothing moves outside these ticks, and there may be none.
pub fn Track.span(self) -> (Int, Int) { (@first_tick + 1, @last_tick) }

// A place in a track that's being played.
pub type Playhead {
  pub readonly track: Frozen<Track>,
  pub readonly tick: Int,
  reel: Size,
  place: Place,
}
  claim @reel < @track.reels.size and @track.reels[@reel].has(@place)
  claim @place.tick == min(max(@tick, @track.first_tick), @track.last_tick)

pub inline fn Playhead.positions(self) -> [Positions] {
  // They're just as they were recorded, wherever the playhead began.
  claim result == @track.at(@tick)

  @place.positions
}

// Returns a playhead that has obeyed the commands up to and including a tick.
pub fn Playhead.new(track: Frozen<Track>, tick: Int) -> Playhead {
  claim identical(result.track, track) and result.tick == tick

  goal = min(max(tick, track.first_tick), track.last_tick)
  r = track.reels.partition_point(part => part.start.tick <= goal) - 1
  var place = track.reels[r].start
  while place.tick < goal { _ = track.reels[r].play(edit place) }

  Playhead { track, tick, reel: r, place }
}

// Obeys the next tick's commands, and returns false if no motor moved.
pub fn Playhead.advance(edit self) -> Bool {
  claim never allocates
  claim identical(@track, old @track) and @tick == old @tick + 1
  claim result or @track.at(@tick) == @track.at(@tick - 1)

  @tick += 1
  if not @track.first_tick < @tick <= @track.last_tick { return false }
  while @place.tick == @track.reels[@reel].end.tick {
    invariant @reel < @track.reels.size
      and @track.reels[@reel].has(@place)
      and @place.tick == @tick - 1

    @reel += 1
    @track.reels[@reel].rewind(edit @place)
  }

  @track.reels[@reel].play(edit @place)
}

// Returns where every bank's motors are in each of some ticks, tick by tick.
pub fn unpack(track: Frozen<Track>, from: Int, ticks: Size) -> List<[i16; lanes]> {
  // Every piece of a file sees the same track, so no motor jumps from one piece to the next.
  claim result.size == ticks * track.steps.size
  claim every i in 0..ticks { has_tick(result, i * track.steps.size, track.at(from + i)) }

  var playhead = Playhead(track, from), rows = List<[i16; lanes]>()
  rows.reserve(ticks * playhead.positions().size)
  for done in 0..ticks {
    invariant rows.size == done * track.steps.size

    add_tick(edit rows, playhead.positions())
    _ = playhead.advance()
  }

  rows
}

// Whether a tick's positions are in the rows from `first` on.
spec fn has_tick(rows: [[i16; lanes]], first: Int, all: [Positions]) -> Bool {
  0 <= first and first + all.size <= rows.size and every b, positions in all {
    every k in 0..lanes { rows[first + b][k] == positions[k] }
  }
}

inline fn add_tick(edit rows: List<[i16; lanes]>, all: [Positions]) {
  claim (old rows).is_prefix_of(rows) and rows.size == old rows.size + all.size
  claim has_tick(rows, old rows.size, all)

  for positions in all { rows.push(banks.row_of(k => i16(positions[k]))) }
}
