// Reads the lines of a show file that say when its beats fall.
import ./pauses { Pauses }
import ./statement { Mistake, Range, Statement }
import ./tempos { Tempos }
import ./timing { Mark, Timing }

pub const most_seconds = 600_000
pub const beats = Range { low: 0, high: 100_000 }
const beats_per_minute = Range { low: 10, high: 600 }
const pause_seconds = Range { low: 0.01, high: 600 }
const mark_seconds = Range { low: 0, high: 600_000 }

data MarkLine { line: Int, mark: Mark }

pub type TimingLines { tempos: Tempos, pauses: Pauses = Pauses(), marks: List<MarkLine> = [] }
  claim every i in 1..@marks.size { @marks[i - 1].mark.at < @marks[i].mark.at }

pub fn TimingLines.new(opening: Statement) -> TimingLines {
  TimingLines { tempos: Tempos(opening.number("tempo", opening.subject, beats_per_minute)) }
}

pub fn TimingLines.read_change(edit self, edit line: Statement) {
  tempo = line.number("tempo", line.subject, beats_per_minute)
  at = line.take_number("at", beats)
  over = line.take_number("over", beats, "0")
  @tempos.change(tempo, at, over) catch refusal { fail line.mistake(refusal.message) }
}

pub fn TimingLines.read_pause(edit self, edit line: Statement) {
  length = line.number("pause", line.subject, pause_seconds)
  at = line.take_number("at", beats)
  @pauses.add(at, length) catch _ {
    fail line.mistake("a pause has to be on a later beat than the one before it")
  }
}

pub fn TimingLines.read_mark(edit self, edit line: Statement) {
  ms = line.number("mark", line.subject, mark_seconds)
  at = line.take_number("at", beats)
  if @marks.last() is some(last) and at <= last.mark.at {
    fail line.mistake("a mark has to be on a later beat than the one before it")
  }

  @marks.push(MarkLine { line: line.line, mark: Mark { at, ms } })
}

// Marks are only fitted now, since a tempo change or a pause before one may be on a later line.
pub fn TimingLines.timing(self) -> Timing {
  // Every beat that's marked falls at its marked time.
  claim if succeeds {
    every each in @marks { result.time(each.mark.at) == each.mark.ms * 1_000_000 }
  }

  var fitted = Timing(@tempos, @pauses)
  for done, MarkLine { line, mark } in @marks {
    invariant every i in 0..done { fitted.marks.has(@marks[i].mark) }

    fitted.add(mark) catch misfit { fail Mistake { line, message: misfit.message } }
  }

  fitted
}
