// Jets are worked on sixteen at a time, one in each lane of a vector. That's a bank. Each of its
// two sides has up to eight jets at one junction, so they have the same pressure. A lane without a
// jet stays shut.
part proofs/banks

import ./units { Speed, fully_open, max_lean, one }

pub const side_lanes = 8
pub const lanes = 2 * side_lanes

pub type Lane = Int where 0 <= it < lanes
pub data Seat { bank: Size, lane: Lane }

// These are the numbers of units.stet, at the width of a lane.
pub type LaneOpening = i32 where 0 <= it <= fully_open
pub type LaneSpeed = i32 where 0 <= it <= max_speed
pub type LaneLean = i32 where -max_lean <= it <= max_lean

// A motor's step, or the ticks that it needs to get anywhere, is at most this.
pub const widest_turn = 2 * max_lean

pub type LaneStep = i32 where 1 <= it <= widest_turn

// The widest nozzle has a little under 2^25.
pub type LaneArea = i32 where 0 <= it < 1 << 25

pub type LaneFlag = i32 where 0 <= it <= 1

pub type Flags = [LaneFlag; lanes]
pub type Areas = [LaneArea; lanes]
pub type Openings = [LaneOpening; lanes]
pub type Speeds = [LaneSpeed; lanes]
pub type Leans = [LaneLean; lanes]

pub const max_speed = (1 << 20) - 1

// No jet throws this much in a tick.
const max_water = 1 << 26

// A value for each side of a bank.
pub type Pressures = [Speed; 2]

pub inline fn for_lane<T: Plain>(sides: [T; 2], lane: Lane) -> T {
  if lane < side_lanes { sides[0] } else { sides[1] }
}

// Returns a row with a value for each lane.
pub inline fn row_of<T: Plain>(value: fn(Lane) -> T) -> [T; lanes] {
  var row = [value(0); lanes]
  for k in 0..lanes { row[k] = value(k) }
  row
}

// A side's sum of area × amount.
pub spec fn side_sum(areas: Areas, amounts: Speeds, side: Int) -> Int {
  opaque

  require 0 <= side < 2
  claim result >= 0

  first = side * side_lanes
  range_list(0, side_lanes).sum(k => areas[first + k] * amounts[first + k])
}

pub inline fn side_sums(areas: Areas, amounts: Speeds) -> [Int; 2] {
  claim result[0] == side_sum(areas, amounts, 0) and result[1] == side_sum(areas, amounts, 1)

  var products = [0; lanes], left = 0, right = 0
  for k in 0..lanes { products[k] = Int(areas[k]) * Int(amounts[k]) }
  for k in 0..side_lanes { left += products[k] }
  for k in 0..side_lanes { right += products[side_lanes + k] }
  [left, right]
}

// Vectors can't divide whole numbers, so the quotients here come from floats. Each dividend is
// moved by half a unit, which keeps the quotient further from a whole number than a float's
// rounding could move it.

// The speed that an opening gives.
pub spec fn speed_through(opening: Int, pressure: Int) -> Int { pressure * opening / fully_open }

pub inline fn speeds_through(openings: Openings, pressures: Pressures) -> Speeds {
  claim every k in 0..lanes {
    result[k] == speed_through(openings[k], for_lane(pressures, k))
  }

  [left, right] = pressures
  per_unit = [F64(left) * (1.0 / F64(fully_open)), F64(right) * (1.0 / F64(fully_open))]
  var speeds = [F64(0); lanes]
  for k in 0..lanes {
    invariant every j in 0..k {
      whole(speeds[j], max_speed) == speed_through(openings[j], for_lane(pressures, j))
    }

    speeds[k] = F64(openings[k]).mul_add(for_lane(per_unit, k), 0.5 / F64(fully_open))
    proof speed_is_exact(openings[k], for_lane(pressures, k), speeds[k])
  }

  whole_speeds(speeds)
}

inline fn whole_speeds(exact: [F64; lanes]) -> Speeds {
  claim every k in 0..lanes { result[k] == whole(exact[k], max_speed) }

  var speeds = [LaneSpeed(0); lanes]
  for k in 0..lanes { speeds[k] = i32(exact[k].to_int_clamped(0, max_speed)) }
  speeds
}

// The opening that comes nearest to a speed. With no pressure, that's fully open.
pub spec fn opening_for(speed: Int, pressure: Int) -> Int {
  claim 0 <= result <= fully_open

  if speed <= 0 { return 0 }
  if speed >= pressure { fully_open } else { (speed * fully_open + pressure / 2) / pressure }
}

pub inline fn openings_for(speeds: Speeds, pressures: Pressures) -> Openings {
  claim every k in 0..lanes { result[k] == opening_for(speeds[k], for_lane(pressures, k)) }

  [left, right] = pressures
  inverse = [1.0 / F64(max(left, 1)), 1.0 / F64(max(right, 1))]
  half = [F64(left / 2) + 0.5, F64(right / 2) + 0.5]
  var exact = [F64(0); lanes], openings = [LaneOpening(0); lanes]
  for k in 0..lanes {
    invariant every j in 0..k {
      whole(exact[j], fully_open) == opening_for(speeds[j], for_lane(pressures, j))
    }

    exact[k] = F64(speeds[k]).mul_add(F64(fully_open), for_lane(half, k)) * for_lane(inverse, k)
    proof opening_is_exact(speeds[k], for_lane(pressures, k), exact[k])
  }

  for k in 0..lanes { openings[k] = i32(exact[k].to_int_clamped(0, fully_open)) }
  openings
}

// The least pressure that gives a speed through an opening. No pump has as much as `max_speed`.
pub spec fn pressure_for(speed: Int, opening: Int) -> Int {
  claim 0 <= result <= max_speed

  if speed <= 0 { return 0 }
  if opening <= 0 { max_speed } else { min((speed * fully_open).ceil_div(opening), max_speed) }
}

pub inline fn pressures_for(speeds: Speeds, openings: Openings) -> Speeds {
  claim every k in 0..lanes { result[k] == pressure_for(speeds[k], openings[k]) }

  var divisors = [F64(0); lanes], exact = [F64(0); lanes]
  for k in 0..lanes { divisors[k] = F64(max(openings[k], 1)) }
  for k in 0..lanes {
    invariant every j in 0..k {
      whole(exact[j], max_speed) == pressure_for(speeds[j], max(openings[j], 1))
    }

    exact[k] = (F64(speeds[k]).mul_add(F64(fully_open), -0.5) / divisors[k]).ceil()
    proof pressure_is_exact(speeds[k], max(openings[k], 1), exact[k])
  }

  var pressures = whole_speeds(exact)
  for k in 0..lanes {
    pressures[k] = if (openings[k] == 0) & (speeds[k] > 0) { max_speed } else { pressures[k] }
  }

  pressures
}

type LaneCosine = i32 where one / 2 <= it <= one
pub type Cosines = [LaneCosine; lanes]

// Vectors can't look these up quickly, so they come from the cosine's series.
pub inline fn cosines(leans: Leans) -> Cosines {
  var exact = [F64(0); lanes], row = [LaneCosine(one); lanes]
  for k in 0..lanes { exact[k] = series_cosine(leans[k]) }
  for k in 0..lanes { row[k] = i32(exact[k].to_int_clamped(one / 2, one)) }
  row
}

// The series gives the cosines of units.stet. The build tries it on every lean.
claim series_is_exact

const series_is_exact: Bool = series_matches_table()

fn series_matches_table() -> Bool {
  for first in -max_lean..=max_lean by lanes {
    leans: Leans = row_of(k => LaneLean(i32(min(first + k, max_lean))))
    for k, cosine in cosines(leans) {
      if cosine != units.cosine(leans[k]) { return false }
    }
  }

  true
}

// This has half a unit added, so that its whole part is the nearest.
inline fn series_cosine(lean: LaneLean) -> F64 {
  square = F64(lean) * F64(lean)
  fourth = square * square
  low = series[3]
    .mul_add(square, series[2])
    .mul_add(fourth, series[1].mul_add(square, series[0] + 0.5))
  high = series[7].mul_add(square, series[6]).mul_add(fourth, series[5].mul_add(square, series[4]))
  high.mul_add(fourth * fourth, low)
}

// The factor for each even power of a lean.
const series: [F64; 8] = {
  var factors = [F64(one); 8]
  for i in 1..8 {
    ratio = -(1.0 / F64(units.degree)).to_radians().powi(2) / F64(2 * i * (2 * i - 1))
    factors[i] = factors[i - 1] * ratio
  }

  factors
}

// As in units.stet.
pub inline fn upward_parts(speeds: Speeds, cosines: Cosines) -> Speeds {
  var parts = [LaneSpeed(0); lanes]
  for k in 0..lanes { parts[k] = i32(u64(speeds[k]) * u64(cosines[k]) / one) }
  parts
}

// Returns the water that each jet throws in a tick.
pub inline fn water_of(areas: Areas, speeds: Speeds) -> [i32; lanes] {
  claim every k in 0..lanes { result[k] == areas[k] * speeds[k] / units.flow_scale }

  var exact = [F64(0); lanes], amounts = [i32(0); lanes]
  for k in 0..lanes {
    invariant every j in 0..k {
      whole(exact[j], max_water) == areas[j] * speeds[j] / units.flow_scale
    }

    exact[k] = F64(areas[k]).mul_add(F64(speeds[k]), 0.5) * (1.0 / F64(units.flow_scale))
    proof water_is_exact(areas[k], speeds[k], exact[k])
  }

  for k in 0..lanes { amounts[k] = i32(exact[k].to_int_clamped(0, max_water)) }
  amounts
}

// As in units.stet.
pub inline fn speeds_along(upward: Speeds, cosines: Cosines) -> Speeds {
  claim every k in 0..lanes { result[k] == speed_along(upward[k], cosines[k]) }

  // The division is only done in vectors if the conversion has a loop of its own.
  var divisors = [F64(0); lanes], speeds = [F64(0); lanes]
  for k in 0..lanes { divisors[k] = F64(cosines[k]) }
  for k in 0..lanes {
    invariant every j in 0..k {
      whole(speeds[j], max_speed) == speed_along(upward[j], cosines[j])
    }

    speeds[k] = (F64(upward[k]).mul_add(F64(one), -0.5) / divisors[k]).ceil()
    proof speed_along_is_exact(upward[k], cosines[k], speeds[k])
  }

  whole_speeds(speeds)
}

spec fn speed_along(upward: Int, cosine: LaneCosine) -> Int {
  min((upward * one).ceil_div(cosine), max_speed)
}

pub inline fn ticks_to_peak(upward: Speeds) -> [i32; lanes] {
  claim every k in 0..lanes { result[k] == units.ticks_to_peak(upward[k]) }

  var ticks = [i32(0); lanes]
  for k in 0..lanes { ticks[k] = (upward[k] + units.gravity / 2) / units.gravity }
  ticks
}

// Returns a bit for each lane that passes a test.
pub inline fn lanes_where(test: fn(Lane) -> Bool) -> u32 {
  var mask: u32 = 0
  for k in 0..lanes {
    mask |= if test(k) { u32(1) << k } else { 0 }
  }

  mask
}

pub inline fn each_lane(mask: u32, visit: fn(Lane)) {
  var left = mask
  while left != 0 {
    visit(left.trailing_zeros())
    left &= left - 1
  }
}
