// Performs a plan. It sees only the commands, as a real fountain would, and steps the valves,
// pressures, flows and droplets together.
import parallel
import ./banks { Openings, Seat, Speeds, lanes, side_lanes }
import ./network { Network }
import ./planner { Plan }
import ./reel { Positions }
import ./setup {
  Rig, Setup, amount_at, earlier_water_is_down, speed_at, thrown_by_jets, thrown_by_pumps,
}
import ./show { Show }
import ./track { Playhead }
import ./units
import ./water { Droplet, Water }

pub data RanDry { tick: Int }

// One pump's share of the stage. Its junctions and jets are numbered from these offsets in the
// water.
type Circuit {
  rig: Rig,
  first_pipe: Size,
  first_jet: Size,
  valves: Playhead,
  swivels: Playhead,
  flow: Flow,
}
  claim identical(@valves.track, @rig.valves) and identical(@swivels.track, @rig.swivels)
  claim @swivels.tick == @valves.tick and @flow.is_of(@rig, @valves.tick)

// What a pump's valves let through in a tick.
type Flow { network: Network, openings: List<Openings>, throws: List<Throws>, segments: List<Size> }

// Whether this is what a rig's commands give in a tick.
spec fn Flow.is_of(self, rig: Rig, tick: Int) -> Bool {
  @network.has_layout_of(rig.at_rest)
    and rig.network_at(tick) == @network
    and @throws.size == @network.banks.size
    and every b, throws in @throws { throws.are_of(@network, rig.valves.at(tick), b) }
}

spec fn Throws.are_of(self, network: Network, valves: [Positions], bank: Size) -> Bool {
  every lane in 0..lanes {
    @speeds[lane] == speed_at(network, valves, Seat { bank, lane })
      and @amounts[lane] == amount_at(network, valves, Seat { bank, lane })
  }
}

// What leaves a bank's nozzles in a tick.
data Throws { amounts: [i32; lanes] = [0; lanes], speeds: Speeds = [0; lanes] }

pub type Stage {
  pub readonly setup: Setup,
  pub readonly tick: Int,  // the next to be stepped
  pub readonly water: Water,
  circuits: List<Circuit>,
}

// Whether the stage has, from tick `from` on, just the water that the whole show would give it.
pub spec fn Stage.is_true_from(self, from: Int) -> Bool {
  @water.total == @setup.basin
    and @tick >= @setup.first_tick
    and are_at(@circuits, @setup.rigs, @tick - 1)
    and every later: Int {
      if later >= max(from, @tick - 1) {
        @water.aloft_after(later) == @setup.thrown_before(@tick, later)
      }
    }
}

spec fn are_at(circuits: [Circuit], rigs: [Rig], tick: Int) -> Bool {
  circuits.size == rigs.size and every p, circuit in circuits {
    identical(circuit.rig, rigs[p]) and circuit.valves.tick == tick
  }
}

pub fn Stage.new(show: Show, plan: Plan, needed_from: Int? = none) -> Stage {
  claim if succeeds { result.water.total == show.basin }
  claim if succeeds {
    result.is_true_from(needed_from else result.setup.first_tick)
  }

  setup = Setup(show, plan)
  Stage.before(setup, needed_from else setup.first_tick)
}

// The stage begins with its pipes filled and nothing in the air, at the show's first tick or else a
// little before it's needed. By then, all the water that it has missed would have landed.
fn Stage.before(setup: Setup, needed_from: Int) -> Stage {
  claim if succeeds {
    identical(result.setup, setup) and result.is_true_from(needed_from)
  }

  claim if succeeds { result.tick <= max(needed_from, setup.first_tick) }

  tick = max(setup.first_tick, needed_from - units.ticks_to_land(setup.top_speed))
  var circuits = List<Circuit>(), pipe_count = 0, jet_count = 0
  for p, rig in setup.rigs {
    invariant are_at(circuits, setup.rigs[..p], tick - 1)

    circuits.push(Circuit(rig, pipe_count, jet_count, tick - 1))
    pipe_count += rig.at_rest.segments.size
    jet_count += rig.at_rest.seats.size
  }

  var water = Water(setup.basin, pipe_count, jet_count, setup.top_speed, first_tick: tick)
  for circuit in circuits {
    for junction, segment in circuit.rig.at_rest.segments {
      water.draw(circuit.first_pipe + junction, segment.volume) catch _ { fail RanDry { tick } }
    }
  }

  prove every later: Int {
    if later >= needed_from and tick > setup.first_tick { setup.thrown_before(tick, later) == 0 }
  } by {
    earlier_water_is_down(setup, tick, later)
  }

  Stage { setup, tick, water, circuits }
}

pub fn Stage.is_over(self) -> Bool { @tick > @setup.last_tick and @water.is_air_empty() }

pub fn Stage.step(edit self) {
  // The basin, the pipes and the air still hold all the water that there was.
  claim @water.basin + @water.pipes.sum() + @water.ring.sum(droplet => droplet.amount)
    == old @water.total

  // Wherever the stage began, they add up with the air of the show as one.
  claim every from: Int {
    if succeeds and (old self).is_true_from(from) {
      @is_true_from(from)
        and (@tick <= from
          or @water.basin + @water.pipes.sum() + @setup.in_air(@tick - 1) == @setup.basin)
    }
  }

  claim identical(@setup, old @setup) and (fails or @tick == old @tick + 1)
  claim never allocates

  tick = @tick
  @water.land(tick)
  step_all(edit @circuits, @setup.rigs, edit @water, tick) catch _ { fail RanDry { tick } }
  prove @water.air == @water.aloft_after(tick)
  @tick += 1
}

inline fn step_all(edit circuits: [Circuit], _rigs: [Rig], edit water: Water, tick: Int) {
  claim water.total == old water.total and water.tick == old water.tick
  claim if succeeds and are_at(old circuits, _rigs, tick - 1) {
    are_at(circuits, _rigs, tick) and every later: Int {
      water.aloft_after(later)
        == (old water).aloft_after(later) + thrown_by_pumps(_rigs, _rigs.size, tick, later)
    }
  }

  for p in 0..circuits.size {
    invariant if are_at(old circuits, _rigs, tick - 1) {
      every later: Int {
        water.aloft_after(later)
          == (old water).aloft_after(later) + thrown_by_pumps(_rigs, p, tick, later)
      }
    }

    circuits[p].advance()
    circuits[p].pump(edit water)
    circuits[p].spray(edit water)
  }
}

// Returns a circuit that has obeyed the commands up to and including a tick.
fn Circuit.new(rig: Rig, first_pipe: Size, first_jet: Size, tick: Int) -> Circuit {
  claim identical(result.rig, rig) and result.valves.tick == tick

  network = rig.at_rest
  var flow = Flow {
    network,
    openings: List<Openings>.filled(network.banks.size, [0; lanes]),
    throws: List.filled(network.banks.size, Throws {}),
    segments: List.filled(network.segments.size, 0),
  }

  valves = Playhead(rig.valves, tick)
  flow.follow(rig, valves)
  Circuit { rig, first_pipe, first_jet, valves, swivels: Playhead(rig.swivels, tick), flow }
}

fn Circuit.advance(edit self) {
  claim identical(@rig, old @rig) and @valves.tick == old @valves.tick + 1

  _ = @swivels.advance()
  if @valves.advance() { @flow.follow(@rig, @valves) }
}

// Works out the flows that the valves now give. The pipes are rigid, so each takes in exactly what
// leaves it.
simd fn Flow.follow(edit self, rig: Rig, valves: Playhead) {
  proved require @network.has_layout_of(rig.at_rest) and @throws.size == @network.banks.size
  proved require identical(valves.track, rig.valves)
  claim @is_of(rig, valves.tick)

  rig.solve(valves.positions(), edit @network, edit @openings)
  @segments.fill(0)
  for b, bank in @network.banks {
    invariant every c in 0..b { @throws[c].are_of(@network, rig.valves.at(valves.tick), c) }

    speeds = banks.speeds_through(@openings[b], @network.pressures_at(b))
    amounts = banks.water_of(bank.areas, speeds)
    @throws[b] = Throws { amounts, speeds }
    for side in 0..2 {
      var flow: i32 = 0
      for k in 0..side_lanes { flow += amounts[side * side_lanes + k] }
      @segments[bank.junctions[side]] += flow
    }
  }

  for junction in reverse 1..@segments.size {
    @segments[@network.segments[junction].from] += @segments[junction]
  }
}

// Brings a tick's water from the basin to the junctions whose jets will throw it.
fn Circuit.pump(self, edit water: Water) {
  claim water.total == old water.total
    and water.tick == old water.tick
    and water.ring == old water.ring

  (segments, flows) = (@flow.network.segments[..], @flow.segments[..])
  water.draw(@first_pipe, flows[0])
  for junction in 1..segments.size {
    water.pass(@first_pipe + segments[junction].from, @first_pipe + junction, flows[junction])
  }
}

fn Circuit.spray(self, edit water: Water) {
  claim water.total == old water.total and water.tick == old water.tick
  claim every later: Int {
    water.aloft_after(later) == (old water).aloft_after(later) + @rig.thrown(@valves.tick, later)
  }

  tick = @valves.tick
  leans = @swivels.positions()
  spec openings = @rig.valves.at(tick)
  for jet, seat in @flow.network.seats {
    invariant every later: Int {
      water.aloft_after(later)
        == (old water).aloft_after(later)
          + thrown_by_jets(@flow.network, openings, leans, jet, later - tick)
    }

    amount = @flow.throws[seat.bank].amounts[seat.lane]
    prove amount == amount_at(@flow.network, openings, seat)
    if amount == 0 { continue }
    speed = @flow.throws[seat.bank].speeds[seat.lane]
    prove speed == speed_at(@flow.network, openings, seat)
    lean = leans[seat.bank][seat.lane]
    water.launch(@first_pipe + @flow.network.junction_of(seat), Droplet {
      amount,
      launched: i32(tick),
      jet: u32(@first_jet + jet),
      upward: i32(units.upward_part(speed, lean)),
      sideways: i32(units.sideways_part(speed, lean)),
    })
  }
}

// What a whole performance came to. `end` is the first tick at which all is still.
pub data Summary { start: Int, end: Int, in_pipes: Int, most_in_air: Int }

// Whether `most` is the most water that the show has in the air, from one tick up to another.
spec fn is_most_in_air(setup: Setup, from: Int, to: Int, most: Int) -> Bool {
  (every tick in from..to { setup.in_air(tick) <= most })
    and (most == 0 or any tick in from..to { setup.in_air(tick) == most })
}

// A long show is performed in this many parts, side by side.
const most_parts = 16
const least_part_ticks = 4096

// `part_ticks` doesn't affect the result.
pub fn perform(show: Show, plan: Plan, part_ticks: Int = least_part_ticks) -> Summary {
  // The parts leave out no tick, and have the water of the show as one.
  claim if succeeds and Setup(show, plan) returns whole {
    result.start == whole.first_tick
      and result.end > whole.last_tick
      and is_most_in_air(whole, result.start, result.end, result.most_in_air)
  }

  setup = Setup(show, plan)
  in_pipes = Stage.before(setup, setup.first_tick).water.pipes.sum()
  count = ((setup.last_tick - setup.first_tick) / part_ticks).clamp(1, most_parts)
  bounds = List.filled_by(
    count + 1,
    n => setup.first_tick + (setup.last_tick - setup.first_tick) / count * n,
  )
  parts = parallel.filled_by(
    count,
    n => perform_part(setup, bounds[n], bounds[n + 1], is_last: n == count - 1),
  )

  var end = setup.first_tick, most_in_air = 0
  for n, part in parts {
    invariant if n < count { end == bounds[n] } else { end > setup.last_tick }
    invariant end >= setup.first_tick and is_most_in_air(setup, setup.first_tick, end, most_in_air)

    (end, most_in_air) = (part.end, max(most_in_air, part.most_in_air))
  }

  Summary { start: setup.first_tick, end, in_pipes, most_in_air }
}

data Part { end: Int, most_in_air: Int }

// The last part goes on until all is still.
fn perform_part(setup: Setup, from: Int, to: Int, is_last: Bool) -> Part {
  require setup.first_tick <= from <= to
  claim if succeeds { is_most_in_air(setup, from, result.end, result.most_in_air) }
  claim if succeeds {
    if is_last { result.end >= to and result.end > setup.last_tick } else { result.end == to }
  }

  var stage = Stage.before(setup, from), most_in_air = 0
  while stage.tick < to or (is_last and not stage.is_over()) {
    invariant identical(stage.setup, setup)
      and stage.is_true_from(from)
      and (is_last or stage.tick <= to)

    stage.step()
    if stage.tick > from { most_in_air = max(most_in_air, stage.water.air) }
  }

  Part { end: stage.tick, most_in_air }
}
