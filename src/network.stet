// The pressures and flows in one pump's tree of pipes.
//
// Every loss of head goes with the square of the flow, so each part acts like a hole of some area.
// Holes side by side add up, and two in a row act like one of area ab / √(a² + b²). That solves the
// tree exactly, in one pass toward the pump and one pass back.
import ./banks { Areas, LaneSpeed, Openings, Pressures, Seat, lanes, side_lanes }
import ./show { Pipe, Pump }
import ./units { Opening, Speed, fully_open, one }

// A pipe loses half of its water's velocity head at the inlet, and another fiftieth for each bore
// of its length. These are in millionths.
const inlet_loss = 500_000
const friction_loss = 20_000

// What leads to a junction. For junction 0 that's the pump, whose head falls as a pipe's does.
pub data Segment { from: Size, area: Area, volume: Size }
pub type Area = Int where it >= 1

// `jets` has the pump's number for the jet in each lane that's in use.
pub data Bank { junctions: [u32; 2], areas: Areas = [0; lanes], jets: [u32; lanes] = [0; lanes] }

type Fraction = Int where 0 <= it <= one

// The two areas are what's open beyond a junction. They're added up and used within one solve.
type Junction {
  from: Size,
  area: Area,
  pressure: Speed,
  nozzle_area: u64 = 0,  // times `fully_open`
  pipe_area: u64 = 0,
  passed: Fraction = one,  // how much of the pressure its segment passes on
}

pub type Network {
  pub readonly source: Speed,  // the pump's pressure when nothing flows
  pub readonly segments: List<Segment>,
  pub readonly banks: List<Bank>,
  pub readonly seats: List<Seat>,  // for each jet
  junctions: List<Junction>,
}
  // Each jet has a lane of its own.
  claim every j, seat in @seats {
    seat.bank < @banks.size and every i in 0..j { @seats[i] != seat }
  }
  // No solve leaves anything behind for the next.
  claim every junction in @junctions { junction.nozzle_area == 0 and junction.pipe_area == 0 }
  // No pressure is above the pump's own.
  claim every junction in @junctions { junction.pressure <= @source }
  // The pipes form a tree, and every jet is on it.
  claim @segments.size >= 1 and @junctions.size == @segments.size
  claim every j in 1..@segments.size { @junctions[j].from < j and @segments[j].from < j }
  claim every bank in @banks {
    bank.junctions[0] < @segments.size and bank.junctions[1] < @segments.size
  }

// Every valve starts shut.
pub fn Network.new(pump: Pump) -> Network {
  claim result.seats.size == pump.jets.size

  is_tree = every n in 0..pump.pipes.size { pump.pipes[n].from <= n }
  if not is_tree { panic("a pipe comes after the one that feeds it") }
  source = units.speed_to_reach(pump.head)
  outlet = Segment { from: 0, area: pump.free_flow * units.flow_scale / source, volume: 0 }
  segments = [outlet] + pump.pipes.map(pipe_segment)

  // Each junction fills one side before it starts another.
  var filled = List<Bank>(), seats = List<Seat>(), sides = 0
  var free = List<Seat?>.filled(segments.size, none)
  for j, jet in pump.jets {
    invariant seats.size == j and sides >= 0 and filled.size == (sides + 1) / 2
    invariant every later, taken in seats {
      side_of(taken) < sides and every i in 0..later { seats[i] != taken }
    }

    invariant every junction, place in free {
      if place is some(next) {
        side_of(next) < sides
          and (every taken in seats { side_of(taken) != side_of(next) or taken.lane < next.lane })
          and every other in 0..free.size {
            if other != junction and free[other] is some(rival) { side_of(rival) != side_of(next) }
          }
      }
    }

    seat = free[jet.from] else {
      if sides % 2 == 0 { filled.push(Bank { junctions: [u32(jet.from); 2] }) }
      filled[sides / 2].junctions[sides % 2] = u32(jet.from)
      sides += 1
      Seat { bank: filled.size - 1, lane: (sides - 1) % 2 * side_lanes }
    }

    filled[seat.bank].areas[seat.lane] = i32(circle_area(jet.nozzle))
    filled[seat.bank].jets[seat.lane] = u32(j)
    seats.push(seat)
    free[jet.from] = if (seat.lane + 1) % side_lanes == 0 {
      none
    } else {
      Seat { ..seat, lane: seat.lane + 1 }
    }
  }

  junctions =
    segments.map(segment => Junction { from: segment.from, area: segment.area, pressure: source })
  Network { source, segments, banks: filled, seats, junctions }
}

spec fn side_of(seat: Seat) -> Int { 2 * seat.bank + seat.lane / side_lanes }

fn pipe_segment(pipe: Pipe) -> Segment {
  area = circle_area(pipe.bore)
  loss = inlet_loss + friction_loss * pipe.length / pipe.bore
  Segment {
    from: pipe.from,
    area: area * 1_000_000 / (loss * 1_000_000).isqrt(),
    volume: area * pipe.length / units.flow_scale,
  }
}

// 355 / 113 is within a ten millionth of π.
pub fn circle_area(diameter: Size) -> Area { diameter * diameter * 355 / (113 * 4 * 1000) }

// Works out the pressure at each junction, given each bank's openings.
pub simd fn Network.solve(edit self, openings: [Openings]) {
  require openings.size == @banks.size
  claim never allocates

  edit junctions = @junctions[..]
  for b, bank in @banks {
    var row = [LaneSpeed(0); lanes]
    for k in 0..lanes { row[k] = openings[b][k] }
    areas = banks.side_sums(bank.areas, row)
    for side in 0..2 {
      junctions[bank.junctions[side]].nozzle_area += u64(areas[side])
    }
  }

  for j in reverse 1..junctions.size {
    invariant every done in j..junctions.size {
      junctions[done].nozzle_area == 0 and junctions[done].pipe_area == 0
    }

    from = junctions[j].from
    passed_on = junctions[j].settle()
    junctions[from].pipe_area += passed_on
  }

  _ = junctions[0].settle()
  junctions[0].pressure = (@source * junctions[0].passed + one / 2) / one
  for j in 1..junctions.size {
    before = junctions[junctions[j].from].pressure
    junctions[j].pressure = (before * junctions[j].passed + one / 2) / one
  }
}

// Works out what the segment passes on, and returns the area that it and all beyond it act like.
inline fn Junction.settle(edit self) -> u64 {
  load = (@nozzle_area + fully_open / 2) / fully_open + @pipe_area
  @nozzle_area = 0
  @pipe_area = 0
  @passed = fraction_passed(u64(@area), load)
  load * u64(@passed) / one
}

// Returns area / √(area² + load²). Both are first scaled so that the larger has 30 bits, which
// keeps the precision of small ones, and the squares of large ones in range. With no load, that's
// exactly one.
inline fn fraction_passed(area: u64, load: u64) -> Fraction {
  require area >= 1

  // The shifts to the left only lose zeros.
  zeros = (area | load).leading_zeros()
  a = Int((area <<% zeros) >> 34)
  b = Int((load <<% zeros) >> 34)
  Int(u64(a * one) / u64(square_root(a * a + b * b)))
}

// This is `isqrt`, but the float's root is used while it's still being checked.
inline fn square_root(n: Int) -> Int {
  require 0 <= n < 1 << 61
  claim result * result <= n < (result + 1) * (result + 1)

  root = F64(n).sqrt().to_int(0, 1 << 31) else panic("the root has at most 31 bits")
  if 0 <= n - root * root <= 2 * root { return root }
  n.isqrt()
}

// Takes the pressures from a network of the same pump, which is quicker than solving it again.
pub fn Network.copy_pressures(edit self, other: Network) {
  require @source == other.source

  @junctions.copy_from(other.junctions)
}

// Returns the pressure at a junction, as of the last solve.
pub fn Network.pressure(self, junction: Size) -> Speed { @junctions[junction].pressure }

// Whether two networks have the same pump, pipes and jets, whatever their valves are doing.
pub spec fn Network.has_layout_of(self, other: Network) -> Bool {
  @source == other.source
    and @segments == other.segments
    and @banks == other.banks
    and @seats == other.seats
}

// Whether no junction's pressure is above its limit.
pub inline fn Network.is_under(self, limits: [Speed]) -> Bool {
  require limits.size == @junctions.size

  every j in 0..limits.size { @junctions[j].pressure <= limits[j] }
}

// The pressures behind a bank's valves.
pub spec fn Network.behind(self, bank: Int) -> Pressures {
  some(found) = @banks.get(bank) else return [0, 0]
  [
    @junctions.get(found.junctions[0])?.pressure else 0,
    @junctions.get(found.junctions[1])?.pressure else 0,
  ]
}

pub inline fn Network.pressures_at(self, bank: Size) -> Pressures {
  claim result == @behind(bank)

  [left, right] = @banks[bank].junctions
  [@pressure(left), @pressure(right)]
}

pub fn Network.junction_of(self, seat: Seat) -> Size {
  @banks[seat.bank].junctions[seat.lane / side_lanes]
}

// A valve is linear: half open, it gives half the speed, and so a quarter of the height.
pub fn Network.speed_of(self, seat: Seat, opening: Opening) -> Speed {
  @pressure(@junction_of(seat)) * opening / fully_open
}

// Lays out a value for each jet by bank and lane.
pub fn Network.spread<T: Plain>(self, values: [T], unused: T) -> List<[T; lanes]> {
  claim result.size == @banks.size and values.size >= @seats.size
  claim every jet, seat in @seats { identical(result[seat.bank][seat.lane], values[jet]) }

  var rows = List.filled(@banks.size, [unused; lanes])
  for jet, seat in @seats { rows[seat.bank][seat.lane] = values[jet] }
  rows
}
