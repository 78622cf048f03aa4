// Why written time never goes backward.
part of tempos

// Twice the area under a ramp's first beats, times its length.
spec fn Change.area(self, beats: Int) -> Int { (@from * (2 * @over - beats) + @to * beats) * beats }

spec fn Change.ramp(self, beats: Int) -> Int {
  if @over == 0 { 0 } else { (@area(beats) + 2 * @over - 1) / (2 * @over) }
}

spec fn Change.time(self, beat: Int) -> Int {
  gradual = min(beat - @at, @over)
  @start + @ramp(gradual) + @to * (beat - @at - gradual)
}

// Whether the changes are in order, and none starts before an earlier one has been played out.
spec fn follow_on(changes: [Change]) -> Bool {
  every j in 0..changes.size {
    every i in 0..j {
      changes[i].at < changes[j].at and changes[i].time(changes[i + 1].at) <= changes[j].start
    }
  }
}

spec fn Tempos.begun(self, beat: Size) -> Int {
  claim 1 <= result <= @changes.size
  claim @changes[result - 1].at <= beat
  claim result == @changes.size or beat < @changes[result].at

  @changes.partition_point(change => change.at <= beat)
}

// This is `time_of`, in numbers that can't overflow.
pub spec fn Tempos.time(self, beat: Size) -> Int { @changes[@begun(beat) - 1].time(beat) }

proof fn ramp_goes_forward(change: Change, beats: Int, more: Int) {
  require 0 <= beats <= more <= change.over
  claim change.ramp(beats) <= change.ramp(more)

  // The area between the two is a trapezoid's.
  height = change.from * (2 * change.over - beats - more) + change.to * (beats + more)
  prove height >= 0

  // So it's a product of two numbers that aren't negative.
  prove change.area(more) - change.area(beats) == (more - beats) * height
}

proof fn change_goes_forward(change: Change, beat: Int, later: Int) {
  require change.at <= beat <= later
  claim change.start <= change.time(beat) <= change.time(later)

  ramp_goes_forward(change, min(beat - change.at, change.over), min(later - change.at, change.over))
}

pub proof fn time_goes_forward(tempos: Tempos, beat: Size, later: Size) {
  require beat <= later
  claim tempos.time(beat) <= tempos.time(later)

  (i, j) = (tempos.begun(beat) - 1, tempos.begun(later) - 1)
  if i == j {
    change_goes_forward(tempos.changes[i], beat, later)
  } else {
    change_goes_forward(tempos.changes[i], beat, tempos.changes[i + 1].at)
  }
}
