// Where the music waits. Beats are in thousandths, and times in milliseconds.

// It's just after beat `at`. `total` has the earlier pauses in it too.
data Pause { at: Size, total: Size }

pub type Pauses { pauses: List<Pause> }

pub fn Pauses.new() -> Pauses { Pauses { pauses: [] } }

pub data OutOfOrder {}

pub fn Pauses.add(edit self, at: Size, length: Size) {
  if @pauses.last() is some(last) and at <= last.at { fail OutOfOrder {} }
  @pauses.push(Pause { at, total: @total_before(at) + length })
}

// Returns how long the music has waited by the time of a beat.
pub fn Pauses.total_before(self, beat: Size) -> Size {
  count = @pauses.partition_point(pause => pause.at < beat)
  if count == 0 { 0 } else { @pauses[count - 1].total }
}
