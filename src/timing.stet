// When each beat is heard, from the start of the recording. Beats are in thousandths, unless
// they're said to be whole.
import ./pauses { Pauses }
import ./tempos { Tempos }
import ./units { ms_per_tick }

const ns_per_ms = 1_000_000
const ns_per_tick = ms_per_tick * ns_per_ms
const ns_per_minute = 60_000 * ns_per_ms

pub type Timing { pub readonly tempos: Tempos, pauses: Pauses }

pub fn Timing.new(take tempos: Tempos, take pauses: Pauses) -> Timing { Timing { tempos, pauses } }

// Returns a beat's time in nanoseconds, rounded down.
pub fn Timing.time_of(self, beat: Size) -> i128 {
  @tempos.time_of(beat) / tempos.nanosecond + i128(@pauses.total_before(beat)) * ns_per_ms
}

// Returns the tick that's nearest to a beat, with halves up.
pub fn Timing.tick_of(self, beat: Size) -> Int {
  Int((@time_of(beat) + ns_per_tick / 2) / ns_per_tick)
}

// Returns the last whole beat that has come, by its time before that's rounded to a tick.
pub fn Timing.whole_beat_at(self, tick: Int) -> Int {
  now = i128(tick) * ns_per_tick
  start = @time_of(0)
  if now < start {
    return Int(((now - start) * @tempos.opening).floor_div(1000 * ns_per_minute))
  }

  var come = 0, to_come = 1
  while @time_of(to_come * 1000) <= now { (come, to_come) = (to_come, 2 * to_come) }
  while to_come - come > 1 {
    middle = (come + to_come) / 2
    if @time_of(middle * 1000) <= now { come = middle } else { to_come = middle }
  }

  come
}
