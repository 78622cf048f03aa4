// The commands for a pump's valves, or for its swivels, packed into a few bits each. They can only
// be read through a Playhead, which keeps each motor within its speed from one tick to the next.
import ./banks { LaneStep, lanes, lanes_where }
import ./packing
import ./units { fully_open, max_lean }

// An opening or a lean, for each of a bank's motors.
pub type Position = i32 where -max_lean <= it <= fully_open
pub type Positions = [Position; lanes]
pub type Steps = [LaneStep; lanes]

// A motor starts at 0, and stays where its last command left it. The reels follow each other.
pub type Track { steps: List<Steps>, reels: List<Reel> }

pub fn Track.new(take steps: List<Steps>, take reels: List<Reel>) -> Track {
  Track { steps, reels }
}

pub fn Track.bank_count(self) -> Size { @steps.size }

// Nothing moves outside these ticks, and there may be none.
pub fn Track.span(self) -> (Int, Int) {
  (@reels.first()?.first_tick else 0, @reels.last()?.last_tick else -1)
}

// Where the motors are in one tick, and how they go on from there. Motors mostly keep their speed,
// so `bytes` has only the ticks in which one doesn't. For each it has the ticks since the last, and
// then each side's changes of speed, in as few bits as the largest of them needs.
pub type Reel { first_tick: Int, last_tick: Int, start: List<Positions>, bytes: List<u8> }

// A longer gap is cut up by ticks in which nothing changes.
const longest_gap = 255

data Motion { positions: Positions, speeds: [i32; lanes] = [0; lanes] }

pub type Recorder { reel: Reel, motions: List<Motion>, last_change: Int, scratch: List<u8> }

// Starts a reel with the positions at a tick.
pub fn Recorder.new(tick: Int, take start: List<Positions>) -> Recorder {
  Recorder {
    motions: start.map(positions => Motion { positions }),
    scratch: List.filled(1 + start.size * packing.most_bytes, 0),
    reel: Reel { first_tick: tick, last_tick: tick, start, bytes: [] },
    last_change: tick,
  }
}

// Adds the next tick's positions.
pub simd fn Recorder.add(edit self, positions: [Positions]) {
  require positions.size == @motions.size

  @reel.last_tick += 1
  edit out = @scratch[..]
  var at = 1
  for b, edit motion in @motions {
    var speeds = [i32(0); lanes], codes = [u16(0); lanes]
    for k in 0..lanes {
      speeds[k] = positions[b][k] - motion.positions[k]
      change = speeds[k] - motion.speeds[k]
      codes[k] = u16(if change < 0 { -2 * change - 1 } else { 2 * change })
    }

    motion = Motion { positions: positions[b], speeds }
    at = packing.put(edit out, at, codes)
  }

  gap = @reel.last_tick - @last_change
  if at > 1 + 2 * @motions.size or gap == longest_gap {
    out[0] = u8(gap)
    @reel.bytes.extend(out[..at])
    @last_change = @reel.last_tick
  }
}

pub fn Recorder.finish(take self) -> Reel {
  @reel.bytes.grow_by(packing.padding, 0)
  Reel { ..@reel, bytes: copy @reel.bytes[..] }
}

// A place in a track that's being played.
pub type Playhead {
  pub readonly positions: List<Positions>,
  pub readonly tick: Int,

  // Where the commands say to be. The place is `at` in the reel before `next_reel`.
  motions: List<Motion>,
  next_reel: Size,
  at: Size = 0,
  last_change: Int = 0,
}

// Returns a playhead that has obeyed the commands up to and including a tick.
pub fn Playhead.new(track: Track, tick: Int) -> Playhead {
  next_reel = max(track.reels.partition_point(reel => reel.first_tick <= tick) - 1, 0)
  var playhead = Playhead {
    positions: List<Positions>.filled(track.steps.size, [0; lanes]),
    tick,
    motions: List.filled(track.steps.size, Motion { positions: [0; lanes] }),
    next_reel,
  }

  if track.reels.get(next_reel) is some(reel) and reel.first_tick <= tick {
    playhead.tick = reel.first_tick - 1
    while playhead.tick < min(tick, reel.last_tick) { playhead.unpack(track) }
    playhead.tick = tick
    playhead.positions = playhead.motions.map(motion => motion.positions)
  }

  playhead
}

// Obeys the next tick's commands, and returns true if any motor moved. The track has to be the one
// that the playhead was made with.
pub simd fn Playhead.advance(edit self, track: Track) -> Bool {
  require track.steps.size == @positions.size, @motions.size == @positions.size
  claim never allocates

  // No motor moves by more than its step.
  claim @positions.size == old @positions.size
  claim every b in 0..@positions.size {
    every k in 0..lanes {
      (@positions[b][k] - old @positions[b][k]).abs() <= track.steps[b][k]
    }
  }

  @unpack(track)
  var moved: u32 = 0
  for b in 0..@positions.size {
    before = @positions[b]
    after = toward(before, @motions[b].positions, track.steps[b])
    moved |= lanes_where(k => after[k] != before[k])
    @positions[b] = after
  }

  moved != 0
}

// Moves each motor as near to its target as one step allows.
inline fn toward(now: Positions, target: Positions, steps: Steps) -> Positions {
  claim every k in 0..lanes {
    if (target[k] - now[k]).abs() <= steps[k] {
      result[k] == target[k]
    } else {
      (result[k] - now[k]).abs() == steps[k]
        and (target[k] - result[k]).abs() == (target[k] - now[k]).abs() - steps[k]
    }
  }

  var next = now
  for k in 0..lanes {
    next[k] = min(max(target[k], now[k] - steps[k]), now[k] + steps[k])
  }

  next
}

// Works out the next tick's `motions`.
simd fn Playhead.unpack(edit self, track: Track) {
  @tick += 1
  if track.reels.get(@next_reel) is some(next) and next.first_tick == @tick {
    for b, edit motion in @motions { motion = Motion { positions: next.start[b] } }
    (@next_reel, @at, @last_change) = (@next_reel + 1, 0, @tick)
    return
  }

  reel = track.reels.get(@next_reel - 1) else return
  if @tick > reel.last_tick { return }
  bytes = reel.bytes[..]
  if @last_change + bytes[@at] == @tick {
    var at = @at + 1
    for edit motion in @motions {
      (codes, end) = packing.read(bytes, at)
      at = end
      for k in 0..lanes {
        magnitude = (i32(codes[k]) + 1) / 2
        motion.speeds[k] += if codes[k] % 2 == 1 { -magnitude } else { magnitude }
      }
    }

    (@at, @last_change) = (at, @tick)
  }

  for edit motion in @motions {
    for k in 0..lanes { motion.positions[k] += motion.speeds[k] }
  }
}
