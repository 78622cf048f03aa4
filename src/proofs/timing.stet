// Why a marked beat falls at its marked time, and a later beat never falls before an earlier one.
part of timing

// Whether the marks are in order, and far enough apart for the pauses between them.
spec fn leave_room(marks: [Mark], waits: Pauses) -> Bool {
  every j in 0..marks.size {
    every i in 0..j {
      marks[i].at < marks[j].at and unpaused(marks[i], waits) <= unpaused(marks[j], waits)
    }
  }
}

spec fn unpaused(mark: Mark, waits: Pauses) -> Int { mark.ms - waits.total_before(mark.at) }

spec fn Timing.passed(self, beat: Size) -> Int {
  claim 1 <= result <= @marks.size
  claim @marks[result - 1].at <= beat
  claim result == @marks.size or beat < @marks[result].at

  @marks.partition_point(mark => mark.at <= beat)
}

spec fn share(ms: Int, part: Int, whole: Int) -> Int {
  if whole > 0 { part * ms * ns_per_ms / whole } else { 0 }
}

// The nanoseconds of music from mark `i` to a beat.
spec fn Timing.played(self, i: Int, beat: Size) -> Int {
  mark = @marks.get(i) else return 0
  start = @tempos.time(mark.at)
  next = @marks.get(i + 1) else return (@tempos.time(beat) - start) / tempos.nanosecond
  room = unpaused(next, @pauses) - unpaused(mark, @pauses)
  share(room, @tempos.time(beat) - start, @tempos.time(next.at) - start)
}

// This is `time_of`, in numbers that can't overflow.
pub spec fn Timing.time(self, beat: Size) -> Int {
  i = @passed(beat) - 1
  (unpaused(@marks[i], @pauses) + @pauses.total_before(beat)) * ns_per_ms + @played(i, beat)
}

proof fn music_goes_forward(timing: Timing, i: Int, beat: Size, later: Size) {
  require 0 <= i < timing.marks.size and timing.marks[i].at <= beat <= later
  require if timing.marks.get(i + 1) is some(next) { later <= next.at }
  claim 0 <= timing.played(i, beat) <= timing.played(i, later)
  claim if timing.marks.get(i + 1) is some(next) {
    timing.played(i, later)
      <= (unpaused(next, timing.pauses) - unpaused(timing.marks[i], timing.pauses)) * ns_per_ms
  }

  (mark, written) = (timing.marks[i], timing.tempos)
  tempos.time_goes_forward(written, mark.at, beat)
  tempos.time_goes_forward(written, beat, later)
  if timing.marks.get(i + 1) is some(next) { tempos.time_goes_forward(written, later, next.at) }
}

proof fn is_between_marks(timing: Timing, beat: Size) {
  spec i = timing.passed(beat) - 1
  claim timing.marks[i].ms * ns_per_ms <= timing.time(beat)
  claim timing.tempos.time(timing.marks[i].at) <= timing.tempos.time(beat)
  claim if timing.marks.get(i + 1) is some(next) {
    timing.time(beat) <= next.ms * ns_per_ms
      and timing.tempos.time(beat) <= timing.tempos.time(next.at)
  }

  music_goes_forward(timing, i, beat, beat)
  tempos.time_goes_forward(timing.tempos, timing.marks[i].at, beat)
  if timing.marks.get(i + 1) is some(next) {
    tempos.time_goes_forward(timing.tempos, beat, next.at)
  }
}

pub proof fn marked_beats_are_on_time(timing: Timing, mark: Mark) {
  require timing.marks.has(mark)
  claim timing.time(mark.at) == mark.ms * 1_000_000
}

pub proof fn beats_keep_their_order(timing: Timing, beat: Size, later: Size) {
  require beat <= later
  claim timing.time(beat) <= timing.time(later)

  (i, j) = (timing.passed(beat) - 1, timing.passed(later) - 1)
  prove i <= j
  if i == j {
    music_goes_forward(timing, i, beat, later)
  } else {
    is_between_marks(timing, beat)
    is_between_marks(timing, later)
    pauses.total_grows(timing.pauses, timing.marks[i + 1].at, timing.marks[j].at)
  }
}
