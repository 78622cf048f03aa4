test "water that's thrown 4.905 m rises for a second and is down after two" {
  upward = speed_to_reach(4_905_000)
  expect upward == 98_100 and peak_height(upward) == 4_905_000
  expect ticks_to_peak(upward) == 100 and height_at(upward, 100) == 4_905_000
  expect height_at(upward, 200) == 0 and ticks_to_land(upward) == 201
}

test "a leaning jet splits its speed as a right triangle does" {
  expect upward_part(100_000, 60 * degree) == 50_000
  expect sideways_part(100_000, 30 * degree) == 50_000
  expect sideways_part(100_000, -30 * degree) == -50_000
  expect upward_part(100_000, 0) == 100_000 and sideways_part(100_000, 0) == 0
}

test "leaning doesn't change the height that's reached" (height: Height, lean: Lean) {
  upward = speed_to_reach(height)
  expect upward_part(speed_along(upward, lean), lean) == upward
}

test hundredths {
  0      => "0.00"
  -5     => "-0.05"
  12_345 => "123.45"
}
