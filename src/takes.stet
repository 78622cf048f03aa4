// What's remembered of one playing of a leg. A long show has tens of thousands of these, so each is
// packed into bytes, as numbers of varying length.
import leb128
import ./leg { Leg, Lesson, Limit, Player, Script, Sighting }
import ./outcome { Throw }

// The lowest water of a featured cue, from its beat to the end of its hold, with when the first of
// that water peaks and the height of the highest.
pub data Low { cue: u32, height: i32, launched: i32, first_peak: i32, highest: i32 }

// Adds later water of the same cue. It keeps the first of the lowest.
pub fn Low.add(edit self, later: Low) {
  if later.height < @height { (@height, @launched) = (later.height, later.launched) }
  @highest = max(@highest, later.highest)
}

// `entry` and `exit` are the numbers of the states that it began and ended in. `bytes` has the
// script, and then the lessons, the missed ceilings, the hurried cues and the lows.
pub type Take { pub readonly entry: u32, pub readonly exit: u32, script_size: u32, bytes: List<u8> }

// A script as a Take holds it. Different scripts have different bytes.
pub type PackedScript { bytes: List<u8> = [] }

pub fn PackedScript.new() -> PackedScript { PackedScript {} }

pub fn PackedScript.set(edit self, script: Script) {
  @bytes.clear()
  put(edit @bytes, script.launches.size)
  var last_cue = 0
  for launch in script.launches {
    leb128.put_zigzag(edit @bytes, launch.cue - last_cue)
    put(edit @bytes, launch.after)
    put(edit @bytes, Int(launch.opening) * 2 + Int(launch.is_patient))
    last_cue = launch.cue
  }

  put_limits(edit @bytes, script.limits)
}

// The player has just played the leg, from that script.
pub fn Take.new(leg: Leg, entry: u32, exit: u32, script: PackedScript, player: Player) -> Take {
  var bytes = List<u8>()
  bytes.reserve(4 * script.bytes.size)
  bytes.extend(script.bytes)
  put(edit bytes, player.lessons.size)
  for lesson in player.lessons {
    put(edit bytes, lesson.cue)
    put(edit bytes, lesson.flight)
    put(edit bytes, lesson.opening)
  }

  put_limits(edit bytes, player.missed_ceilings)
  put(edit bytes, player.hurried.size)
  for cue in player.hurried { put(edit bytes, cue) }
  for low in lows_of(player.sightings) {
    put(edit bytes, low.cue)
    put(edit bytes, low.height)
    put(edit bytes, low.launched - leg.from)
    put(edit bytes, low.first_peak - leg.from)
    put(edit bytes, low.highest)
  }

  Take { entry, exit, script_size: u32(script.bytes.size), bytes: copy bytes[..] }
}

fn lows_of(sightings: [Sighting]) -> List<Low> {
  var lows = List<Low>()
  for seen in sightings.sorted_by(each => each.cue) {
    Throw { height, launched, peaks_at, .. } = seen.throw
    next = Low { cue: seen.cue, height, launched, first_peak: peaks_at, highest: height }
    if edit lows.last() is some(low) and low.cue == next.cue {
      low.add(next)
    } else {
      lows.push(next)
    }
  }

  lows
}

pub fn Take.is_of(self, entry: u32, script: PackedScript) -> Bool {
  @entry == entry and @bytes[..@script_size] == script.bytes
}

pub inline fn Take.unpack(
  self,
  leg: Leg,
  learn: fn(Lesson),
  miss: fn(Limit),
  hurry: fn(u32),
  droop: fn(Low),
) {
  var reader = Reader { bytes: @bytes, at: @script_size }
  for _ in 0..reader.next() {
    learn(Lesson {
      cue: u32(reader.next()),
      flight: u16(reader.next()),
      opening: u16(reader.next()),
    })
  }

  for _ in 0..reader.next() {
    miss(Limit { jet: u32(reader.next()), after: u16(reader.next()), opening: u16(reader.next()) })
  }

  for _ in 0..reader.next() { hurry(u32(reader.next())) }
  while reader.at < @bytes.size {
    droop(Low {
      cue: u32(reader.next()),
      height: i32(reader.next()),
      launched: i32(leg.from + reader.next()),
      first_peak: i32(leg.from + reader.next()),
      highest: i32(reader.next()),
    })
  }
}

fn put_limits(edit bytes: List<u8>, limits: [Limit]) {
  put(edit bytes, limits.size)
  for limit in limits {
    put(edit bytes, limit.jet)
    put(edit bytes, limit.after)
    put(edit bytes, limit.opening)
  }
}

inline fn put(edit bytes: List<u8>, n: Int) { leb128.put(edit bytes, u64(n)) }

data Reader { bytes: [u8], at: Int }

inline fn Reader.next(edit self) -> Int {
  Int(leb128.read(@bytes, edit @at) else panic("a take holds whole numbers"))
}
