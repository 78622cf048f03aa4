// Reads the lines of a show file that say when its beats fall.
import ./pauses { Pauses }
import ./statement { Range, Statement }
import ./tempos { Tempos }
import ./timing { Timing }

pub const most_seconds = 600_000
pub const beats = Range { low: 0, high: 100_000 }
const beats_per_minute = Range { low: 10, high: 600 }
const pause_seconds = Range { low: 0.01, high: 600 }

pub type TimingLines { tempos: Tempos, pauses: Pauses = Pauses() }

pub fn TimingLines.new(opening: Statement) -> TimingLines {
  TimingLines { tempos: Tempos(opening.number("tempo", opening.subject, beats_per_minute)) }
}

pub fn TimingLines.read_change(edit self, edit line: Statement) {
  tempo = line.number("tempo", line.subject, beats_per_minute)
  at = line.take_number("at", beats)
  over = line.take_number("over", beats, "0")
  @tempos.change(tempo, at, over) catch refusal { fail line.mistake(refusal.message) }
}

pub fn TimingLines.read_pause(edit self, edit line: Statement) {
  length = line.number("pause", line.subject, pause_seconds)
  at = line.take_number("at", beats)
  @pauses.add(at, length) catch _ {
    fail line.mistake("a pause has to be on a later beat than the one before it")
  }
}

pub fn TimingLines.timing(self) -> Timing { Timing(@tempos, @pauses) }
