// Jets are worked on eight at a time, one in each lane of a vector. A bank is up to eight jets at
// one junction, so they all have the same pressure. A lane without a jet stays shut.
import ./units { Speed, fully_open, max_lean, one }

pub const lanes = 8

pub type Lane = Int where 0 <= it < lanes
pub data Seat { bank: Size, lane: Lane }

// These are the numbers of units.stet, at the width of a lane.
pub type LaneOpening = i32 where 0 <= it <= fully_open
pub type LaneSpeed = i32 where 0 <= it <= max_speed
pub type LaneLean = i32 where -max_lean <= it <= max_lean

// A motor's step, or the ticks that it needs to get anywhere, is at most this.
pub const widest_turn = 2 * max_lean

pub type LaneStep = i32 where 1 <= it <= widest_turn

pub type Openings = [LaneOpening; lanes]
pub type Speeds = [LaneSpeed; lanes]
pub type Leans = [LaneLean; lanes]

pub const max_speed = (1 << 20) - 1

// Vectors can't divide whole numbers, so the quotients here come from floats. They're still exact.
// Half a unit is added to each dividend, which keeps the quotient much further from a whole number
// than a float's rounding could move it.

// Returns the speed that each opening gives: pressure × opening / fully_open.
pub inline fn speeds_through(openings: Openings, pressure: Speed) -> Speeds {
  per_unit = F64(pressure) * (1.0 / F64(fully_open))
  var speeds = [LaneSpeed(0); lanes]
  for k in 0..lanes {
    speed = F64(openings[k]).mul_add(per_unit, 0.5 / F64(fully_open))
    speeds[k] = i32(speed.to_int_clamped(0, max_speed))
  }

  speeds
}

// Returns the opening that comes nearest to each speed. With no pressure, that's fully open.
pub inline fn openings_for(speeds: Speeds, pressure: Speed) -> Openings {
  inverse = 1.0 / F64(max(pressure, 1))
  half = F64(pressure / 2) + 0.5
  var openings = [LaneOpening(0); lanes]
  for k in 0..lanes {
    opening = F64(speeds[k]).mul_add(F64(fully_open), half) * inverse
    openings[k] = i32(opening.to_int_clamped(0, fully_open))
  }

  openings
}

pub type Cosine = i32 where 0 <= it <= one

pub inline fn cosines(leans: Leans) -> [Cosine; lanes] {
  var row = [Cosine(0); lanes]
  for k in 0..lanes { row[k] = i32(units.cosine(leans[k])) }
  row
}

// Returns the part of each speed that a sine or a cosine gives.
pub inline fn parts_of(speeds: Speeds, fractions: [Cosine; lanes]) -> Speeds {
  var parts = [LaneSpeed(0); lanes]
  for k in 0..lanes { parts[k] = i32(Int(speeds[k]) * Int(fractions[k]) / one) }
  parts
}

// As in units.stet. A quotient that isn't whole is at least 2^-30 from one that is.
pub inline fn speeds_along(upward: Speeds, cosines: [Cosine; lanes]) -> Speeds {
  var speeds = [LaneSpeed(0); lanes]
  for k in 0..lanes {
    speed = (F64(upward[k]) * F64(one) / F64(cosines[k])).ceil()
    speeds[k] = i32(speed.to_int_clamped(0, max_speed))
  }

  speeds
}

// As in units.stet.
pub inline fn ticks_to_peak(upward: Speeds) -> [i32; lanes] {
  var ticks = [i32(0); lanes]
  for k in 0..lanes { ticks[k] = (upward[k] + units.gravity / 2) / units.gravity }
  ticks
}

// Returns a bit for each lane that passes a test.
pub inline fn lanes_where(test: fn(Lane) -> Bool) -> u32 {
  var mask: u32 = 0
  for k in 0..lanes {
    mask |= if test(k) { u32(1) << k } else { 0 }
  }

  mask
}

pub inline fn each_lane(mask: u32, visit: fn(Lane)) {
  var left = mask
  while left != 0 {
    visit(left.trailing_zeros())
    left &= left - 1
  }
}
