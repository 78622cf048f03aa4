// How long the music takes as it's written, without its pauses or marks. Beats are in thousandths.
part proofs/tempos

// In thousandths of a beat a minute.
pub type Tempo = Int where 10_000 <= it <= 600_000

// Written time is counted in units this fine, and rounded up, so that even 100,000 beats are less
// than a picosecond too long.
pub const nanosecond = 1_000_000_000_000
pub const millisecond = 1_000_000 * nanosecond

// The most that this adds to a thousandth of a beat: a unit for its pace, and one for a ramp.
pub const most_excess = 2

// The time that a thousandth of a beat takes.
type Pace = Int where millisecond / 10 <= it <= 6 * millisecond

fn pace_of(tempo: Tempo) -> Pace { Int((i128(millisecond) * 60_000 + tempo - 1) / tempo) }

// From beat `at`, whose written time is `start`, the pace goes in a straight line for `over` beats.
// Then it stays at `to`.
data Change { at: Size, over: Size, from: Pace, to: Pace, start: i128 }

fn Change.time_of(self, beat: Size) -> i128 {
  require @at <= beat
  claim result == @time(beat)

  gradual = min(beat - @at, @over)
  @start + @ramp_time(gradual) + i128(@to) * (beat - @at - gradual)
}

// Returns the area under that line, for its first beats.
fn Change.ramp_time(self, beats: Size) -> i128 {
  require beats <= @over
  claim result == @ramp(beats)

  if beats == 0 { return 0 }
  scaled = (i128(@from) * (2 * @over - beats) + i128(@to) * beats) * beats
  (scaled + 2 * @over - 1) / (2 * @over)
}

// The first change is the opening tempo, at beat 0.
pub type Tempos { pub readonly opening: Tempo, changes: List<Change> }
  claim @changes.size > 0 and @changes[0].at == 0 and follow_on(@changes)

pub fn Tempos.new(opening: Tempo) -> Tempos {
  pace = pace_of(opening)
  Tempos { opening, changes: [Change { at: 0, over: 0, from: pace, to: pace, start: 0 }] }
}

pub table Refusal | message: Str {
  at_the_start    | "a tempo change has to be after beat 0"
  out_of_order    | "a tempo change has to be on a later beat than the one before it"
  too_soon        | "the tempo change before this one hasn't ended yet"
}

pub fn Tempos.change(edit self, tempo: Tempo, at: Size, over: Size) {
  last = @changes[@changes.size - 1]
  if at == 0 { fail Refusal.at_the_start }
  if at <= last.at { fail Refusal.out_of_order }
  if at < last.at + last.over { fail Refusal.too_soon }
  @changes.push(Change { at, over, from: last.to, to: pace_of(tempo), start: last.time_of(at) })
}

// Returns the written time from beat 0.
pub fn Tempos.time_of(self, beat: Size) -> i128 {
  claim result == @time(beat)

  @changes[@changes.partition_point(change => change.at <= beat) - 1].time_of(beat)
}
