test "a lane's speed is the whole-number quotient" (openings: Openings, pressures: Pressures) {
  for k, speed in speeds_through(openings, pressures) {
    expect speed == pressures[k / side_lanes] * Int(openings[k]) / fully_open
  }
}

fn plain_opening_for(speed: Int, pressure: Int) -> Int {
  if speed == 0 { return 0 }
  if speed >= pressure { return fully_open }
  (speed * fully_open + pressure / 2) / pressure
}

test "a lane's opening is the nearest whole number" (speeds: Speeds, pressures: Pressures) {
  for k, opening in openings_for(speeds, pressures) {
    expect opening == plain_opening_for(speeds[k], pressures[k / side_lanes])
  }
}

test "quotients that are exactly whole, or exactly halfway, aren't rounded the wrong way" {
  pressure = each(0, 1, 3, 20_000, 60_000, 140_000, 440_000, 442_944)
  for n in 0..=fully_open by 7 {
    expect speeds_through([LaneOpening(i32(n)); lanes], [pressure; 2])[0]
      == pressure * n / fully_open
    expect openings_for([LaneSpeed(i32(n)); lanes], [pressure; 2])[0]
      == plain_opening_for(n, pressure)
  }
}

test "a lane leans as a single jet does" (height: units.Height, lean: units.Lean) {
  upward = units.speed_to_reach(height)
  row = cosines([LaneLean(i32(lean)); lanes])
  speeds = speeds_along([LaneSpeed(i32(upward)); lanes], row)
  expect speeds[0] == units.speed_along(upward, lean) and upward_parts(speeds, row)[0] == upward
  expect ticks_to_peak(speeds)[0] == units.ticks_to_peak(speeds[0])
}

test "the series gives the table's cosine for every lean" {
  for first in -max_lean..=max_lean by lanes {
    leans: Leans = row_of(k => LaneLean(i32(min(first + k, max_lean))))
    for k, cosine in cosines(leans) { expect cosine == units.cosine(leans[k]) }
  }
}

test "a lane's water is the whole-number quotient" (areas: Areas, speeds: Speeds) {
  for k, amount in water_of(areas, speeds) {
    expect amount == Int(areas[k]) * Int(speeds[k]) / units.flow_scale
  }

  expect water_of([LaneArea(31_000_000); lanes], [LaneSpeed(442_000); lanes])[0] == 13_702_000
}
