// Lists a show's whole beats as labels, which an audio editor can load beside the recording.
import ./show { Show }
import ./units

// Each line has a label's start, its end and its text.
pub fn text(show: Show) -> Text {
  var lines = ""
  for beat in 0..=show.last_beat.ceil_div(1000) {
    seconds = units.hundredths(show.timing.tick_of(beat * 1000))
    lines.add("{seconds}\t{seconds}\t{beat}\n")
  }

  lines
}
