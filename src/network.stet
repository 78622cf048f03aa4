// The pressures and flows in one pump's tree of pipes.
//
// Every loss of head goes with the square of the flow, so each part acts like a hole of some area.
// Holes side by side add up, and two in a row act like one of area ab / √(a² + b²). That solves the
// tree exactly, in one pass toward the pump and one pass back.
import ./banks { Openings, Seat, lanes }
import ./show { Pipe, Pump }
import ./units { Opening, Speed, fully_open, one }

// A pipe loses half of its water's velocity head at the inlet, and another fiftieth for each bore
// of its length. These are in millionths.
const inlet_loss = 500_000
const friction_loss = 20_000

// What leads to a junction. For junction 0 that's the pump, whose head falls as a pipe's does.
pub data Segment { from: Size, area: Area, volume: Size }
pub type Area = Int where it >= 1

// The widest nozzle has a little under 2^25.
pub type NozzleArea = i32 where 0 <= it < 1 << 25

// `jets` has the pump's number for the jet in each lane that's in use.
pub data Bank { junction: Size, jets: List<Size>, areas: [NozzleArea; lanes] }

type Fraction = Int where 0 <= it <= one

// The two areas are what's open beyond a junction. They're added up and used within one solve.
type Junction {
  from: Size,
  area: Area,
  pressure: Speed,
  nozzle_area: Size = 0,  // times `fully_open`
  pipe_area: Size = 0,
  passed: Fraction = one,  // how much of the pressure its segment passes on
}

pub type Network {
  pub readonly source: Speed,  // the pump's pressure when nothing flows
  pub readonly segments: List<Segment>,
  pub readonly banks: List<Bank>,
  pub readonly seats: List<Seat>,  // for each jet
  junctions: List<Junction>,
}

// Every valve starts shut.
pub fn Network.new(pump: Pump) -> Network {
  source = units.speed_to_reach(pump.head)
  outlet = Segment { from: 0, area: pump.free_flow * units.flow_scale / source, volume: 0 }
  segments = [outlet] + pump.pipes.map(pipe_segment)

  var banks = List<Bank>(), seats = List<Seat>(), latest = List<Size?>.filled(segments.size, none)
  for j, jet in pump.jets {
    if latest[jet.from].map(bank => banks[bank].jets.size == lanes) else true {
      latest[jet.from] = banks.size
      banks.push(Bank { junction: jet.from, jets: [], areas: [0; lanes] })
    }

    bank = latest[jet.from] else panic("the junction has just been given a bank")
    seats.push(Seat { bank, lane: banks[bank].jets.size })
    banks[bank].areas[seats[j].lane] = i32(circle_area(jet.nozzle))
    banks[bank].jets.push(j)
  }

  junctions =
    segments.map(segment => Junction { from: segment.from, area: segment.area, pressure: source })
  Network { source, segments, banks, seats, junctions }
}

fn pipe_segment(pipe: Pipe) -> Segment {
  area = circle_area(pipe.bore)
  loss = inlet_loss + friction_loss * pipe.length / pipe.bore
  Segment {
    from: pipe.from,
    area: area * 1_000_000 / (loss * 1_000_000).isqrt(),
    volume: area * pipe.length / units.flow_scale,
  }
}

// 355 / 113 is within a ten millionth of π.
fn circle_area(diameter: Size) -> Area { diameter * diameter * 355 / (113 * 4 * 1000) }

// Works out the pressure at each junction, given each bank's openings.
pub simd fn Network.solve(edit self, openings: [Openings]) {
  require openings.size == @banks.size
  claim never allocates

  edit junctions = @junctions[..]
  for b, bank in @banks {
    var area = 0
    for k in 0..lanes { area += Int(bank.areas[k]) * Int(openings[b][k]) }
    junctions[bank.junction].nozzle_area += area
  }

  for j in reverse 0..junctions.size {
    edit junction = junctions[j]
    load = (junction.nozzle_area + fully_open / 2) / fully_open + junction.pipe_area
    passed = fraction_passed(junction.area, load)
    from = junction.from
    junction.passed = passed
    junction.nozzle_area = 0
    junction.pipe_area = 0
    if j > 0 { junctions[from].pipe_area += load * passed / one }
  }

  for j in 0..junctions.size {
    before = if j == 0 { @source } else { junctions[junctions[j].from].pressure }
    junctions[j].pressure = (before * junctions[j].passed + one / 2) / one
  }
}

// Returns area / √(area² + load²). Both are first scaled so that the larger has 30 bits, which
// keeps the precision of small ones, and the squares of large ones in range. With no load, that's
// exactly one.
inline fn fraction_passed(area: Area, load: Size) -> Fraction {
  zeros = u64(area | load).leading_zeros()
  a = (u64(area) << zeros) >> 34
  b = (u64(load) << zeros) >> 34
  Int(a * one / u64(Int(a * a + b * b).isqrt()))
}

// Takes the pressures from a network of the same pump, which is quicker than solving it again.
pub fn Network.copy_pressures(edit self, other: Network) { @junctions.copy_from(other.junctions) }

// Returns the pressure at a junction, as of the last solve.
pub fn Network.pressure(self, junction: Size) -> Speed { @junctions[junction].pressure }

// Returns the pressure behind a bank's valves.
pub fn Network.pressure_at(self, bank: Size) -> Speed { @pressure(@banks[bank].junction) }

// A valve is linear: half open, it gives half the speed, and so a quarter of the height.
pub fn Network.speed_of(self, bank: Size, opening: Opening) -> Speed {
  @pressure_at(bank) * opening / fully_open
}

// Returns the water that a jet throws in a tick.
pub fn Network.water_of(self, seat: Seat, speed: Speed) -> Size {
  Int(@banks[seat.bank].areas[seat.lane]) * speed / units.flow_scale
}

// Lays out a value for each jet by bank and lane.
pub fn Network.spread<T: Plain>(self, values: [T], unused: T) -> List<[T; lanes]> {
  var rows = List.filled(@banks.size, [unused; lanes])
  for jet, seat in @seats { rows[seat.bank][seat.lane] = values[jet] }
  rows
}
