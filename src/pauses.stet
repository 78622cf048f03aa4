// Where the music waits. Beats are in thousandths, and times in milliseconds.

// It's just after beat `at`. `total` has the earlier pauses in it too.
data Pause { at: Size, total: Size }

pub type Pauses { pauses: List<Pause> }
  claim every j in 0..@pauses.size {
    every i in 0..j {
      @pauses[i].at < @pauses[j].at and @pauses[i].total <= @pauses[j].total
    }
  }

pub fn Pauses.new() -> Pauses { Pauses { pauses: [] } }

pub data OutOfOrder {}

pub fn Pauses.add(edit self, at: Size, length: Size) {
  // Its own beat keeps its time, and all later ones move by its length.
  claim if succeeds {
    every beat: Size {
      @total_before(beat) == (old self).total_before(beat) + if beat > at { length } else { 0 }
    }
  }

  if @pauses.last() is some(last) and at <= last.at { fail OutOfOrder {} }
  @pauses.push(Pause { at, total: @total_before(at) + length })
}

// Returns how long the music has waited by the time of a beat.
pub fn Pauses.total_before(self, beat: Size) -> Size {
  count = @pauses.partition_point(pause => pause.at < beat)
  if count == 0 { 0 } else { @pauses[count - 1].total }
}

pub proof fn total_grows(pauses: Pauses, beat: Size, later: Size) {
  require beat <= later
  claim pauses.total_before(beat) <= pauses.total_before(later)
}
