// The plain version of ../network.stet, which the tests compare it with.
//
// The pressures and flows in one pump's tree of pipes.
//
// Every loss of head goes with the square of the flow, so each part acts like a hole of some area.
// Holes side by side add up, and two in a row act like one of area ab / √(a² + b²). That solves the
// tree exactly, in one pass toward the pump and one pass back.
import ../show { Pipe, Pump }
import ../units { Opening, Speed, fully_open, one }

// A pipe loses half of its water's velocity head at the inlet, and another fiftieth for each bore
// of its length. These are in millionths.
const inlet_loss = 500_000
const friction_loss = 20_000

// What leads to a junction. For junction 0 that's the pump, whose head falls as a pipe's does.
pub data Segment { from: Size, area: Area, volume: Size }
pub data Nozzle { from: Size, area: Area }
pub type Area = Int where it >= 1

pub type Network {
  pub readonly source: Speed,  // the pump's pressure when nothing flows
  pub readonly segments: List<Segment>,
  pub readonly nozzles: List<Nozzle>,
  pressures: List<Speed>,

  // Scratch space for each junction: the area that's open beyond it, and then the fraction of the
  // pressure that its segment passes on.
  scratch: List<Int>,
}

// Every valve starts shut.
pub fn Network.new(pump: Pump) -> Network {
  source = units.speed_to_reach(pump.head)
  outlet = Segment { from: 0, area: pump.free_flow * units.flow_scale / source, volume: 0 }
  segments = [outlet] + pump.pipes.map(pipe_segment)
  Network {
    source,
    pressures: List.filled(segments.size, source),
    scratch: List.filled(segments.size, 0),
    segments,
    nozzles: pump.jets.map(jet => Nozzle { from: jet.from, area: circle_area(jet.nozzle) }),
  }
}

fn pipe_segment(pipe: Pipe) -> Segment {
  area = circle_area(pipe.bore)
  loss = inlet_loss + friction_loss * pipe.length / pipe.bore
  Segment {
    from: pipe.from,
    area: area * 1_000_000 / (loss * 1_000_000).isqrt(),
    volume: area * pipe.length / units.flow_scale,
  }
}

// 355 / 113 is within a ten millionth of π.
fn circle_area(diameter: Size) -> Area { diameter * diameter * 355 / (113 * 4 * 1000) }

// Works out the pressure at each junction, given each jet's opening.
pub fn Network.solve(edit self, openings: [Opening]) {
  require openings.size == @nozzles.size

  @scratch.fill(0)
  for jet, nozzle in @nozzles { @scratch[nozzle.from] += nozzle.area * openings[jet] }

  for edit load in @scratch { load = (load + fully_open / 2) / fully_open }

  for junction in reverse 0..@segments.size {
    segment = @segments[junction]
    load = @scratch[junction]
    passed = fraction_passed(segment.area, load)
    @scratch[junction] = passed
    if junction > 0 { @scratch[segment.from] += load * passed / one }
  }

  for junction, segment in @segments {
    before = if junction == 0 { @source } else { @pressures[segment.from] }
    @pressures[junction] = (before * @scratch[junction] + one / 2) / one
  }
}

// Returns area / √(area² + load²). Both are first scaled so that the larger has 30 bits, which
// keeps the precision of small ones, and the squares of large ones in range.
fn fraction_passed(area: Area, load: Size) -> Int {
  if load == 0 { return one }
  excess = u64(max(area, load)).bit_width() - 30
  (a, b) = if excess > 0 {
    (area >> excess, load >> excess)
  } else {
    (area << -excess, load << -excess)
  }

  a * one / (a * a + b * b).isqrt()
}

// Returns the pressure behind a jet's valve, as of the last solve.
pub fn Network.pressure_at(self, jet: Size) -> Speed { @pressures[@nozzles[jet].from] }

// A valve is linear: half open, it gives half the speed, and so a quarter of the height.
pub fn Network.speed_of(self, jet: Size, opening: Opening) -> Speed {
  @pressure_at(jet) * opening / fully_open
}

// Returns the water that a jet throws in a tick.
pub fn Network.water_of(self, jet: Size, speed: Speed) -> Size {
  @nozzles[jet].area * speed / units.flow_scale
}
