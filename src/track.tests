import ./banks { LaneStep }
import ./reel { Position }

// Records one bank's positions from tick -2, with a new reel every so many ticks.
fn track_of(rows: [Positions], step: i32, reel_ticks: Int) -> Frozen<Track> {
  var track = Track([[LaneStep(step); lanes]], -3)
  for first in 0..rows.size by reel_ticks {
    var recorder = Recorder(track.steps, first - 3, [rows.get(first - 1) else [Position(0); lanes]])
    for row in rows[first..].first_items(reel_ticks) { recorder.add([row]) }
    track.add(recorder.finish())
  }

  Frozen.of(track)
}

test "a motor starts at 0, and needs no command to stay" {
  rows = [40, 80, 100, 100, 100, 60].map(opening => [Position(i32(opening)); lanes])
  var playhead = Playhead(track_of(rows, 40, each(1, 4, 100)), -5), moves = List<(Int, Int)>()
  for tick in -4..=5 {
    if playhead.advance() { moves.push((tick, playhead.positions()[0][7])) }
  }

  expect moves == [(-2, 40), (-1, 80), (0, 100), (3, 60)]
}

test "playing a track repeats the moves that made it, from any tick" (
  targets: List<(Positions, u8)>,
  step: LaneStep,
  reel_ticks: u16,
  from: u8,
) {
  var rows = List<Positions>(), row = [Position(0); lanes]
  for (target, ticks) in targets.first_items(8) {
    for _ in 0..=2 * Int(ticks) {
      row = banks.row_of(k => Position(target[k].clamp(row[k] - step, row[k] + step)))
      rows.push(row)
    }
  }

  track = track_of(rows, step, 1 + Int(reel_ticks))
  var playhead = Playhead(track, Int(from) - 5)
  for i in Int(from) - 3..rows.size + 3 {
    expect playhead.positions()[0]
      == if i < 0 { [Position(0); lanes] } else { rows.get(i) else row }
    _ = playhead.advance()
  }
}

test "the sharpest turn fits" {
  rows = [-6000, 6000, -6000, 6000, 0].map(lean => [Position(i32(lean)); lanes])
  track = track_of(rows, 12_000, 9)
  for i, row in rows { expect Playhead(track, i - 2).positions()[0] == row }
}
