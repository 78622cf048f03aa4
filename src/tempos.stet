// How long the music takes as it's written, without its pauses or marks. Beats are in thousandths.

// In thousandths of a beat a minute.
pub type Tempo = Int where 10_000 <= it <= 600_000

// Written time is counted in units this fine, and rounded up, so that even 100,000 beats are less
// than a picosecond too long.
pub const nanosecond = 1_000_000_000_000
pub const millisecond = 1_000_000 * nanosecond

// The time that a thousandth of a beat takes.
type Pace = Int where millisecond / 10 <= it <= 6 * millisecond

fn pace_of(tempo: Tempo) -> Pace { Int((i128(millisecond) * 60_000 + tempo - 1) / tempo) }

pub type Tempos { pub readonly opening: Tempo, pace: Pace }

pub fn Tempos.new(opening: Tempo) -> Tempos { Tempos { opening, pace: pace_of(opening) } }

// Returns the written time from beat 0.
pub fn Tempos.time_of(self, beat: Size) -> i128 { i128(@pace) * beat }
