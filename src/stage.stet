// Performs a plan. It sees only the commands, as a real fountain would, and steps the valves,
// pressures, flows and droplets together.
import parallel
import ./banks { LaneOpening, Openings, Speeds, lanes, side_lanes }
import ./final_run { PumpPlan }
import ./network { Network }
import ./planner { Plan }
import ./show { Show }
import ./track { Playhead }
import ./units
import ./water { Droplet, Water }

pub data RanDry { tick: Int }

// One pump's share of the stage. Its junctions and jets are numbered from these offsets in the
// water.
type Circuit {
  network: Network,
  first_pipe: Size,
  first_jet: Size,
  valves: Playhead,
  swivels: Playhead,
  openings: List<Openings>,
  throws: List<Throws>,
  flows: List<Size>,  // through each segment, in a tick
}

// What leaves a bank's nozzles in a tick.
data Throws { amounts: [i32; lanes] = [0; lanes], speeds: Speeds = [0; lanes] }

pub type Stage {
  pub readonly tick: Int,  // the next to be stepped
  pub readonly water: Water,
  last_tick: Int,  // of the last command or cue
  circuits: List<Circuit>,
}

// The stage begins at the first command or at the start of the music, with its pipes filled. If
// it's only needed from a later tick, it begins a little before that, with nothing in the air. By
// that tick, all the water that it has missed would have landed.
pub fn Stage.new(show: Show, plan: Plan, needed_from: Int? = none) -> Stage {
  claim if succeeds { result.water.total == show.basin }

  (first_tick, last_tick) = span(show, plan)
  top_speed = units.speed_to_reach(show.pumps.map(pump => pump.head).max() else 0)
  tick =
    max(first_tick, needed_from.map(from => from - units.ticks_to_land(top_speed)) else first_tick)
  var circuits = List<Circuit>(), pipe_count = 0, jet_count = 0
  for p, pump in show.pumps {
    network = Network(pump)
    var circuit = Circuit {
      network,
      first_pipe: pipe_count,
      first_jet: jet_count,
      valves: Playhead(plan.pumps[p].valves, tick - 1),
      swivels: Playhead(plan.pumps[p].swivels, tick - 1),
      openings: List<Openings>.filled(network.banks.size, [0; lanes]),
      throws: List.filled(network.banks.size, Throws {}),
      flows: List.filled(pump.pipes.size + 1, 0),
    }

    circuit.follow_valves()
    circuits.push(circuit)
    pipe_count += pump.pipes.size + 1
    jet_count += pump.jets.size
  }

  var water = Water(show.basin, pipe_count, jet_count, top_speed, first_tick: tick)
  for circuit in circuits {
    for junction, segment in circuit.network.segments {
      water.draw(circuit.first_pipe + junction, segment.volume) catch _ { fail RanDry { tick } }
    }
  }

  Stage { tick, water, last_tick, circuits }
}

// Returns the ticks of the first command and of the last command or cue, taking in tick 0.
fn span(show: Show, plan: Plan) -> (Int, Int) {
  var first = 0, last = 0
  for p, pump in show.pumps {
    PumpPlan { valves, swivels, .. } = plan.pumps[p]
    seats = Network(pump).seats
    longest_delay = pump.jets.map(jet => jet.valve_delay).max() else 0
    (from, to) = valves.span()
    var valve = Playhead(valves, from - 1), swivel = Playhead(swivels, from - 1)
    for tick in from..longest_delay {
      if swivel.advance() { first = min(first, tick) }
      _ = valve.advance()
      for j, seat in seats {
        if valve.positions()[seat.bank][seat.lane] > 0 {
          first = min(first, tick - pump.jets[j].valve_delay)
        }
      }
    }

    last = max(last, pump.jets.filter_map(jet => jet.cues.last()?.until).max() else 0)
    valve = Playhead(valves, last)
    for tick in last + 1..=to {
      if valve.advance() { last = tick }
    }
  }

  (first, last)
}

pub fn Stage.is_over(self) -> Bool { @tick > @last_tick and @water.is_air_empty() }

pub fn Stage.step(edit self) {
  // The basin, the pipes and the air still hold all the water that there was.
  claim @water.basin + @water.pipes.sum() + @water.ring.sum(droplet => droplet.amount)
    == old @water.total
  claim never allocates

  tick = @tick
  @water.land(tick)
  for edit circuit in @circuits {
    _ = circuit.swivels.advance()
    if circuit.valves.advance() { circuit.follow_valves() }
    circuit.pump(edit @water) catch _ { fail RanDry { tick } }
    circuit.spray(edit @water, tick)
  }

  @tick += 1
}

// Works out the flows that the valves now give. The pipes are rigid, so each takes in exactly what
// leaves it.
simd fn Circuit.follow_valves(edit self) {
  for b, positions in @valves.positions() {
    @openings[b] = banks.row_of(k => LaneOpening(positions[k]))
  }

  @network.solve(@openings)
  @flows.fill(0)
  for b, bank in @network.banks {
    speeds = banks.speeds_through(@openings[b], @network.pressures_at(b))
    amounts = banks.water_of(bank.areas, speeds)
    @throws[b] = Throws { amounts, speeds }
    for side in 0..2 {
      var flow: i32 = 0
      for k in 0..side_lanes { flow += amounts[side * side_lanes + k] }
      @flows[bank.junctions[side]] += flow
    }
  }

  segments = @network.segments
  for junction in reverse 1..segments.size { @flows[segments[junction].from] += @flows[junction] }
}

// Brings a tick's water from the basin to the junctions whose jets will throw it.
fn Circuit.pump(self, edit water: Water) {
  claim water.total == old water.total

  segments = @network.segments
  water.draw(@first_pipe, @flows[0])
  for junction in 1..segments.size {
    water.pass(@first_pipe + segments[junction].from, @first_pipe + junction, @flows[junction])
  }
}

fn Circuit.spray(self, edit water: Water, tick: Int) {
  claim water.total == old water.total

  for jet, seat in @network.seats {
    amount = @throws[seat.bank].amounts[seat.lane]
    if amount == 0 { continue }
    speed = @throws[seat.bank].speeds[seat.lane]
    lean = @swivels.positions()[seat.bank][seat.lane]
    water.launch(@first_pipe + @network.junction_of(seat), Droplet {
      amount,
      launched: i32(tick),
      jet: u32(@first_jet + jet),
      upward: i32(units.upward_part(speed, lean)),
      sideways: i32(units.sideways_part(speed, lean)),
    })
  }
}

// What a whole performance came to. `end` is the first tick at which all is still.
pub data Summary { start: Int, end: Int, in_pipes: Int, most_in_air: Int }

// A long show is performed in this many parts, side by side.
const most_parts = 16
const least_part_ticks = 4096

// `part_ticks` doesn't affect the result.
pub fn perform(show: Show, plan: Plan, part_ticks: Int = least_part_ticks) -> Summary {
  at_rest = Stage(show, plan).water.basin
  (start, last_tick) = span(show, plan)
  count = ((last_tick - start) / part_ticks).clamp(1, most_parts)

  // Before a part is needed, its basin is at least as full as it should be. So it's never the first
  // to run dry there, or the lowest.
  parts = parallel.filled_by(count, part => {
    var stage = Stage(show, plan, needed_from: start + (last_tick - start) * part / count)
    until = start + (last_tick - start) * (part + 1) / count
    var lowest = at_rest
    while stage.tick < until or (part == count - 1 and not stage.is_over()) {
      stage.step()
      lowest = min(lowest, stage.water.basin)
    }

    (lowest, stage.tick)
  })

  lowest = parts.map(part => part.0).min() else at_rest
  Summary {
    start,
    end: parts[count - 1].1,
    in_pipes: show.basin - at_rest,
    most_in_air: at_rest - lowest,
  }
}
