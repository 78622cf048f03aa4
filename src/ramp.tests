import ./samples

fn ramps_for(edges: Edges) -> Ramps {
  show =
    samples.trio_with("jet j from=trunk x=0 nozzle=9 travel=0.04 swivel=200\ncue j at=0 height=1")
  Ramps(show.pumps[0].jets[3], Passage { from: 10, to: 20 }, edges)
}

fn positions(ramp: Ramp, from: Int, to: Int) -> List<Int> {
  List.filled_by(to - from + 1, i => ramp.at(from + i))
}

test "the nozzle turns and then the valve opens, just in time for the passage" {
  ramps = ramps_for(Edges { lean: -300, opening: 6000, last_opening: 0 })
  expect positions(ramps.turn, 3, 10) == [0, 0, -200, -300, -300, -300, -300, -300]
  expect positions(ramps.open, 3, 10) == [0, 0, 0, 0, 2500, 5000, 6000, 6000]
}

test "the valve begins to shut in the tick after the passage" {
  last_opening = each(Position(5001), Position(7500))
  shut = ramps_for(Edges { lean: 0, opening: 0, last_opening }).shut
  expect positions(shut, 20, 24)
    == [Int(last_opening), last_opening - 2500, last_opening - 5000, 0, 0]
  expect shut.end() == 23
}

test "a motor that's at 0 takes no time" {
  ramps = ramps_for(Edges { lean: 0, opening: 0, last_opening: 0 })
  expect ramps.turn.start == 9 and ramps.shut.end() == 20
}
