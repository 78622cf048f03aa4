// What's remembered of one playing of a leg. A long show has tens of thousands of these, so each is
// packed into bytes, as numbers of varying length.
import leb128
import ./observer { Lesson, Observer, Sighting }
import ./outcome { Throw }
import ./script { Leg, Limit, Script }

// What a rehearsal keeps of a featured cue's water, from its beat to the end of its hold.
pub data Extremes {
  lowest: i32,
  lowest_launch: i32,  // when the first water of that height left
  highest: i32,
  first_peak: i32,  // when the water for the beat peaks
}

// Adds later water of the same cue.
pub fn Extremes.add(edit self, later: Extremes) {
  if later.lowest < @lowest {
    (@lowest, @lowest_launch) = (later.lowest, later.lowest_launch)
  }

  @highest = max(@highest, later.highest)
}

// `entry` and `exit` are the numbers of the states that it began and ended in. `bytes` has the
// script, and then the lessons, the missed ceilings, the hurried cues and the extremes.
pub type Take { pub readonly entry: u32, pub readonly exit: u32, script_size: u32, bytes: List<u8> }

// A script as a Take holds it. Different scripts have different bytes.
pub type PackedScript { bytes: List<u8> = [] }

pub fn PackedScript.new() -> PackedScript { PackedScript {} }

pub fn PackedScript.set(edit self, script: Script) {
  @bytes.clear()
  put(edit @bytes, script.launches.size)
  var last_cue = 0
  for launch in script.launches {
    leb128.put_zigzag(edit @bytes, launch.cue - last_cue)
    put(edit @bytes, launch.after)
    put(edit @bytes, Int(launch.opening) * 2 + Int(launch.is_patient))
    last_cue = launch.cue
  }

  put_limits(edit @bytes, script.limits)
}

// The observer has just watched the leg being played from that script.
pub fn Take.new(leg: Leg, entry: u32, exit: u32, script: PackedScript, observer: Observer) -> Take {
  var bytes = List<u8>()
  bytes.reserve(4 * script.bytes.size)
  bytes.extend(script.bytes)
  put(edit bytes, observer.lessons.size)
  for lesson in observer.lessons {
    put(edit bytes, lesson.cue)
    put(edit bytes, lesson.flight)
    put(edit bytes, lesson.opening)
  }

  put_limits(edit bytes, observer.missed_ceilings)
  put(edit bytes, observer.hurried.size)
  for cue in observer.hurried { put(edit bytes, cue) }
  for (cue, seen) in extremes_of(observer.sightings) {
    put(edit bytes, cue)
    put(edit bytes, seen.lowest)
    put(edit bytes, seen.lowest_launch - leg.from)
    put(edit bytes, seen.highest)
    put(edit bytes, seen.first_peak - leg.from)
  }

  Take { entry, exit, script_size: u32(script.bytes.size), bytes: copy bytes[..] }
}

fn extremes_of(sightings: [Sighting]) -> List<(u32, Extremes)> {
  var found = List<(u32, Extremes)>()
  for seen in sightings.sorted_by(each => each.cue) {
    Throw { height, launched, peaks_at, .. } = seen.throw
    next = Extremes {
      lowest: height,
      lowest_launch: launched,
      highest: height,
      first_peak: peaks_at,
    }

    if edit found.last() is some(latest) and latest.0 == seen.cue {
      latest.1.add(next)
    } else {
      found.push((seen.cue, next))
    }
  }

  found
}

pub fn Take.is_of(self, entry: u32, script: PackedScript) -> Bool {
  @entry == entry and @bytes[..@script_size] == script.bytes
}

pub inline fn Take.unpack(
  self,
  leg: Leg,
  learn: fn(Lesson),
  miss: fn(Limit),
  hurry: fn(u32),
  see: fn(u32, Extremes),
) {
  var reader = Reader { bytes: @bytes, at: @script_size }
  for _ in 0..reader.next() {
    learn(Lesson {
      cue: u32(reader.next()),
      flight: u16(reader.next()),
      opening: u16(reader.next()),
    })
  }

  for _ in 0..reader.next() {
    miss(Limit { jet: u32(reader.next()), after: u16(reader.next()), opening: u16(reader.next()) })
  }

  for _ in 0..reader.next() { hurry(u32(reader.next())) }
  while reader.at < @bytes.size {
    cue = u32(reader.next())
    see(cue, Extremes {
      lowest: i32(reader.next()),
      lowest_launch: i32(leg.from + reader.next()),
      highest: i32(reader.next()),
      first_peak: i32(leg.from + reader.next()),
    })
  }
}

fn put_limits(edit bytes: List<u8>, limits: [Limit]) {
  put(edit bytes, limits.size)
  for limit in limits {
    put(edit bytes, limit.jet)
    put(edit bytes, limit.after)
    put(edit bytes, limit.opening)
  }
}

inline fn put(edit bytes: List<u8>, n: Int) { leb128.put(edit bytes, u64(n)) }

data Reader { bytes: [u8], at: Int }

inline fn Reader.next(edit self) -> Int {
  Int(leb128.read(@bytes, edit @at) else panic("a take holds whole numbers"))
}
