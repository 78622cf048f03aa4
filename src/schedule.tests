import ./samples

// Returns each shot's cue and start.
fn order_of(cues: Str) -> List<(Int, Int)> {
  jet = samples.trio_with(cues).pumps[0].jets[0]
  schedule = Schedule(jet, units.speed_to_reach(12 * units.meter))
  schedule.running_order(jet.cues).map(shot => (Int(shot.cue), Int(shot.start)))
}

test "water leaves early by the time that it takes to rise" {
  expect order_of("cue star at=0,5 height=4.905") == [(0, -100), (1, 400)]
  expect order_of("cue star at=5 height=4.905 lean=30") == [(0, 400)]
}

test "a tall jet leaves before a short one that peaks just ahead of it" {
  short = "cue star at=5 height=0.2"
  expect order_of("{short}\ncue star at=5.2 height=4.905") == [(1, 420), (0, 480)]
  expect order_of("{short}\ncue star at=5.2 height=4.905 hold=1") == [(1, 420)]
  expect order_of("{short}\ncue star at=5.8 height=4.905") == [(1, 480)]
}

test "the next ceiling speaks for all the later ones" (given: List<(u8, Opening)>, step: u8) {
  all = given.map(((tick, opening)) => Ceiling { tick, opening: u16(opening) })
  var ceilings = copy all
  tighten(edit ceilings, Int(step) + 1)
  for tick in 0..256 by 5 {
    next = ceilings.first_where(ceiling => ceiling.tick >= tick)
    var lowest = fully_open
    for ceiling in all.filter(ceiling => ceiling.tick >= tick) {
      lowest = min(lowest, ceiling.opening + (ceiling.tick - tick) * (Int(step) + 1))
    }

    expect (next?.opening_at(tick, Int(step) + 1) else fully_open) == lowest
  }
}

test "half a correction is rounded toward the whole, so that it gets there" {
  var schedule = Schedule { shots: [Shot { cue: 0, start: -30, opening: 500 }] }
  schedule.meet_halfway([Shot { cue: 0, start: -10, opening: 501 }])
  expect schedule.shots == [Shot { cue: 0, start: -20, opening: 501 }]
}
