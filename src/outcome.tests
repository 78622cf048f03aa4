import ./samples

test "a miss is anything over 2%, 5 cm or 30 ms" {
  cue = samples.trio_with("cue star at=1 height=5").pumps[0].jets[0].cues[0]
  short = Cue { ..cue, height: units.meter }
  expect not is_missed(cue, 4_900_000, 103) and not is_missed(cue, 5_100_000, 100)
  expect is_missed(cue, 4_899_999, 100) and is_missed(cue, 5_100_001, 100)
  expect is_missed(cue, 5_000_000, 104)
  expect not is_missed(short, 950_000, 100) and is_missed(short, 949_999, 100)
}

fn is_missed(cue: Cue, height: i32, peaks_at: i32) -> Bool {
  throw = Throw { launched: 0, height, peaks_at, obstacle: :slow_valve }
  miss_of(cue, Outcome(throw)) is not none
}
