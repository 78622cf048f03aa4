// When each beat is heard, from the start of the recording. Beats are in thousandths, unless
// they're said to be whole.
part proofs/timing

import ./pauses { Pauses }
import ./tempos { Tempos }
import ./units { ms_per_tick }

const ns_per_ms = 1_000_000
const ns_per_tick = ms_per_tick * ns_per_ms
const ns_per_minute = 60_000 * ns_per_ms

// Beat `at` is heard this far into the recording.
pub data Mark { at: Size, ms: Size }

// The first mark is on beat 0.
pub type Timing { pub readonly tempos: Tempos, pauses: Pauses, pub readonly marks: List<Mark> }
  claim @marks.size > 0 and @marks[0].at == 0 and leave_room(@marks, @pauses)

pub fn Timing.new(take tempos: Tempos, take pauses: Pauses) -> Timing {
  Timing { tempos, pauses, marks: [Mark { at: 0, ms: 0 }] }
}

pub table Misfit | message: Str {
  too_early      | "the beats before this mark would take less than half their written time"
  too_late       | "the beats before this mark would take more than twice their written time"
}

// Marks are added in order. One on beat 0 is a lead-in, and replaces the mark at 0 s.
pub fn Timing.add(edit self, mark: Mark) {
  require if mark.at == 0 { @marks.size == 1 } else { @marks[@marks.size - 1].at < mark.at }
  claim if succeeds {
    @marks == if mark.at == 0 { [mark] } else { old @marks + [mark] }
  }

  if mark.at == 0 {
    @marks = [mark]
    return
  }

  last = @marks[@marks.size - 1]
  written = @written(last.at, mark.at)
  heard = i128(@room(last, mark)) * tempos.millisecond

  // Written time is rounded up, which mustn't rule out a factor of exactly a half.
  if 2 * heard < written - tempos.most_excess * (mark.at - last.at) { fail Misfit.too_early }
  if heard > 2 * written { fail Misfit.too_late }
  @marks.push(mark)
}

fn Timing.written(self, from: Size, to: Size) -> i128 {
  @tempos.time_of(to) - @tempos.time_of(from)
}

fn Timing.paused(self, from: Size, to: Size) -> Int {
  @pauses.total_before(to) - @pauses.total_before(from)
}

// Returns the milliseconds that the pauses between two marks leave for the beats.
fn Timing.room(self, mark: Mark, next: Mark) -> Int {
  next.ms - mark.ms - @paused(mark.at, next.at)
}

// Returns a beat's time in nanoseconds, rounded down.
pub fn Timing.time_of(self, beat: Size) -> i128 {
  claim result == @time(beat)

  passed = @marks.partition_point(mark => mark.at <= beat)
  mark = @marks[passed - 1]
  written = @written(mark.at, beat)
  proof is_between_marks(self, beat)
  played = match @marks.get(passed) {
    some(next) => share_of(@room(mark, next), written, @written(mark.at, next.at))
    none => written / tempos.nanosecond
  }

  i128(mark.ms + @paused(mark.at, beat)) * ns_per_ms + played
}

// Returns a fraction of some milliseconds, in nanoseconds. It takes two divisions to fit an i128.
fn share_of(ms: Int, part: i128, whole: i128) -> i128 {
  claim if ms >= 0 and part >= 0 and whole > 0 { result == part * ms * ns_per_ms / whole }

  scaled = part * ms
  scaled / whole * ns_per_ms + scaled % whole * ns_per_ms / whole
}

// Returns the tick that's nearest to a beat, with halves up.
pub fn Timing.tick_of(self, beat: Size) -> Int {
  claim -5_000_000 <= @time(beat) - result * 10_000_000 < 5_000_000

  Int((@time_of(beat) + ns_per_tick / 2) / ns_per_tick)
}

// Returns the last whole beat that has come, by its time before that's rounded to a tick.
pub fn Timing.whole_beat_at(self, tick: Int) -> Int {
  claim (result < 0) == (tick * 10_000_000 < @time(0))
  claim if result >= 0 {
    @time(result * 1000) <= tick * 10_000_000 < @time((result + 1) * 1000)
  }

  now = i128(tick) * ns_per_tick
  start = @time_of(0)
  if now < start {
    return Int(((now - start) * @tempos.opening).floor_div(1000 * ns_per_minute))
  }

  var come = 0, to_come = 1
  while @time_of(to_come * 1000) <= now {
    invariant 0 <= come < to_come and come * 1000 <= 1 << 56 and @time(come * 1000) <= now

    (come, to_come) = (to_come, 2 * to_come)
  }

  while to_come - come > 1 {
    invariant 0 <= come < to_come and to_come * 1000 <= 1 << 56
    invariant @time(come * 1000) <= now < @time(to_come * 1000)

    middle = (come + to_come) / 2
    if @time_of(middle * 1000) <= now { come = middle } else { to_come = middle }
  }

  come
}
