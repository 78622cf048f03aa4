// Jets are worked on sixteen at a time, one in each lane of a vector. That's a bank. Each of its
// two sides has up to eight jets at one junction, so they have the same pressure. A lane without a
// jet stays shut.
import ./units { Speed, fully_open, max_lean, one }

pub const side_lanes = 8
pub const lanes = 2 * side_lanes

pub type Lane = Int where 0 <= it < lanes
pub data Seat { bank: Size, lane: Lane }

// These are the numbers of units.stet, at the width of a lane.
pub type LaneOpening = i32 where 0 <= it <= fully_open
pub type LaneSpeed = i32 where 0 <= it <= max_speed
pub type LaneLean = i32 where -max_lean <= it <= max_lean

// A motor's step, or the ticks that it needs to get anywhere, is at most this.
pub const widest_turn = 2 * max_lean

pub type LaneStep = i32 where 1 <= it <= widest_turn

// The widest nozzle has a little under 2^25.
pub type LaneArea = i32 where 0 <= it < 1 << 25

pub type Areas = [LaneArea; lanes]
pub type Openings = [LaneOpening; lanes]
pub type Speeds = [LaneSpeed; lanes]
pub type Leans = [LaneLean; lanes]

pub const max_speed = (1 << 20) - 1

// A value for each side of a bank.
pub type Pressures = [Speed; 2]

pub inline fn for_lane<T: Plain>(sides: [T; 2], lane: Lane) -> T {
  if lane < side_lanes { sides[0] } else { sides[1] }
}

// Returns a row with a value for each lane.
pub inline fn row_of<T: Plain>(value: fn(Lane) -> T) -> [T; lanes] {
  var row = [value(0); lanes]
  for k in 0..lanes { row[k] = value(k) }
  row
}

// Returns each side's sum of area × amount.
pub inline fn side_sums(areas: Areas, amount: fn(Lane) -> LaneSpeed) -> [Int; 2] {
  var products = [0; lanes], left = 0, right = 0
  for k in 0..lanes { products[k] = Int(areas[k]) * Int(amount(k)) }
  for k in 0..side_lanes { left += products[k] }
  for k in 0..side_lanes { right += products[side_lanes + k] }
  [left, right]
}

// Vectors can't divide whole numbers, so the quotients here come from floats. They're still exact.
// Half a unit is added to each dividend, which keeps the quotient much further from a whole number
// than a float's rounding could move it.

// Returns the speed that each opening gives: pressure × opening / fully_open.
pub inline fn speeds_through(openings: Openings, pressures: Pressures) -> Speeds {
  [left, right] = pressures
  per_unit = [F64(left) * (1.0 / F64(fully_open)), F64(right) * (1.0 / F64(fully_open))]
  var speeds = [F64(0); lanes]
  for k in 0..lanes {
    speeds[k] = F64(openings[k]).mul_add(for_lane(per_unit, k), 0.5 / F64(fully_open))
  }

  whole_speeds(speeds)
}

inline fn whole_speeds(exact: [F64; lanes]) -> Speeds {
  var speeds = [LaneSpeed(0); lanes]
  for k in 0..lanes { speeds[k] = i32(exact[k].to_int_clamped(0, max_speed)) }
  speeds
}

// Returns the opening that comes nearest to each speed. With no pressure, that's fully open.
pub inline fn openings_for(speeds: Speeds, pressures: Pressures) -> Openings {
  [left, right] = pressures
  inverse = [1.0 / F64(max(left, 1)), 1.0 / F64(max(right, 1))]
  half = [F64(left / 2) + 0.5, F64(right / 2) + 0.5]
  var exact = [F64(0); lanes], openings = [LaneOpening(0); lanes]
  for k in 0..lanes {
    exact[k] = F64(speeds[k]).mul_add(F64(fully_open), for_lane(half, k)) * for_lane(inverse, k)
  }

  for k in 0..lanes { openings[k] = i32(exact[k].to_int_clamped(0, fully_open)) }
  openings
}

// These are whole numbers of parts of `one`. They're only multiplied and divided by, as floats.
pub type Cosines = [F64; lanes]

// Vectors can't look these up quickly, so they come from the cosine's series. A test checks that it
// agrees with the table in units.stet for every lean.
pub inline fn cosines(leans: Leans) -> Cosines {
  var row = [F64(0); lanes]
  for k in 0..lanes {
    square = F64(leans[k]) * F64(leans[k])
    fourth = square * square
    low = series[3]
      .mul_add(square, series[2])
      .mul_add(fourth, series[1].mul_add(square, series[0] + 0.5))
    high =
      series[7].mul_add(square, series[6]).mul_add(fourth, series[5].mul_add(square, series[4]))
    row[k] = high.mul_add(fourth * fourth, low).floor()
  }

  row
}

// The factor for each even power of a lean.
const series: [F64; 8] = {
  var factors = [F64(one); 8]
  for i in 1..8 {
    ratio = -(1.0 / F64(units.degree)).to_radians().powi(2) / F64(2 * i * (2 * i - 1))
    factors[i] = factors[i - 1] * ratio
  }

  factors
}

// As in units.stet. Each product has at most 50 bits, and so is exact.
pub inline fn upward_parts(speeds: Speeds, cosines: Cosines) -> Speeds {
  var parts = [F64(0); lanes]
  for k in 0..lanes { parts[k] = F64(speeds[k]) * (cosines[k] * (1.0 / F64(one))) }
  whole_speeds(parts)
}

// Returns the water that each jet throws in a tick: area × speed / flow_scale.
pub inline fn water_of(areas: Areas, speeds: Speeds) -> [i32; lanes] {
  var exact = [F64(0); lanes], amounts = [i32(0); lanes]
  for k in 0..lanes {
    exact[k] = F64(areas[k]).mul_add(F64(speeds[k]), 0.5) * (1.0 / F64(units.flow_scale))
  }

  for k in 0..lanes { amounts[k] = i32(exact[k].to_int_clamped(0, 1 << 26)) }
  amounts
}

// As in units.stet. A quotient that isn't whole is at least 2^-30 from one that is.
pub inline fn speeds_along(upward: Speeds, cosines: Cosines) -> Speeds {
  var speeds = [F64(0); lanes]
  for k in 0..lanes { speeds[k] = (F64(upward[k]) * F64(one) / cosines[k]).ceil() }

  whole_speeds(speeds)
}

// As in units.stet.
pub inline fn ticks_to_peak(upward: Speeds) -> [i32; lanes] {
  var ticks = [i32(0); lanes]
  for k in 0..lanes { ticks[k] = (upward[k] + units.gravity / 2) / units.gravity }
  ticks
}

// Returns a bit for each lane that passes a test.
pub inline fn lanes_where(test: fn(Lane) -> Bool) -> u32 {
  var mask: u32 = 0
  for k in 0..lanes {
    mask |= if test(k) { u32(1) << k } else { 0 }
  }

  mask
}

pub inline fn each_lane(mask: u32, visit: fn(Lane)) {
  var left = mask
  while left != 0 {
    visit(left.trailing_zeros())
    left &= left - 1
  }
}
