// Performs a plan. It sees only the commands, as a real fountain would, and steps the valves,
// pressures, flows and droplets together.
import ./banks { Openings, lanes }
import ./network { Network }
import ./planner { Plan }
import ./show { Show }
import ./track { Playhead }
import ./water { Droplet, Water }
import ./units

pub data RanDry { tick: Int }

type Motors { valve: Playhead = Playhead(), swivel: Playhead = Playhead() }

// One pump's share of the stage. Its junctions and jets are numbered from these offsets in the
// water.
type Circuit {
  network: Network,
  first_pipe: Size,
  first_jet: Size,
  motors: List<Motors>,
  openings: List<Openings>,
  flows: List<Size>,  // through each segment, in a tick
}

pub type Stage {
  pub readonly tick: Int,  // the next to be stepped
  pub readonly water: Water,
  last_tick: Int,  // of the last command or cue
  circuits: List<Circuit>,
}

// The stage begins at the first command or at the start of the music, with its pipes filled.
pub fn Stage.new(show: Show, plan: Plan) -> Stage {
  claim if succeeds { result.water.total == show.basin }

  var circuits = List<Circuit>(), pipe_count = 0, jet_count = 0, top_speed = 0
  for pump in show.pumps {
    network = Network(pump)
    top_speed = max(top_speed, network.source)
    circuits.push(Circuit {
      network,
      first_pipe: pipe_count,
      first_jet: jet_count,
      motors: List.filled(pump.jets.size, Motors {}),
      openings: List<Openings>.filled(network.banks.size, [0; lanes]),
      flows: List.filled(pump.pipes.size + 1, 0),
    })

    pipe_count += pump.pipes.size + 1
    jet_count += pump.jets.size
  }

  (tick, last_tick) = span(show, plan)
  var water = Water(show.basin, pipe_count, jet_count, top_speed)
  for circuit in circuits {
    for junction, segment in circuit.network.segments {
      water.draw(circuit.first_pipe + junction, segment.volume) catch _ { fail RanDry { tick } }
    }
  }

  Stage { tick, water, last_tick, circuits }
}

fn span(show: Show, plan: Plan) -> (Int, Int) {
  var first = 0, last = 0
  for p, pump in show.pumps {
    for j, jet in pump.jets {
      planned = plan.pumps[p][j]
      if planned.valve.commands.first() is some(command) { first = min(first, command.tick) }
      if planned.swivel.commands.first() is some(command) { first = min(first, command.tick) }
      if planned.valve.commands.last() is some(command) {
        last = max(last, command.tick + jet.valve_delay)
      }

      if jet.cues.last() is some(cue) { last = max(last, cue.until) }
    }
  }

  (first, last)
}

pub fn Stage.is_over(self) -> Bool { @tick > @last_tick and @water.is_air_empty() }

// The show and the plan have to be the ones that the stage was made with.
pub fn Stage.step(edit self, show: Show, plan: Plan) {
  // The basin, the pipes and the air still hold all the water that there was.
  claim @water.basin + @water.pipes.sum() + @water.ring.sum(droplet => droplet.amount)
    == old @water.total
  claim never allocates

  tick = @tick
  @water.land(tick)
  for p, edit circuit in @circuits {
    var has_moved = false
    for j, edit motors in circuit.motors {
      opening =
        motors.valve.play_to(plan.pumps[p][j].valve, tick - show.pumps[p].jets[j].valve_delay)
      seat = circuit.network.seats[j]
      if opening != circuit.openings[seat.bank][seat.lane] { has_moved = true }
      circuit.openings[seat.bank][seat.lane] = i32(opening)
      _ = motors.swivel.play_to(plan.pumps[p][j].swivel, tick)
    }

    if has_moved { circuit.network.solve(circuit.openings) }
    circuit.pump(edit @water) catch _ { fail RanDry { tick } }
    circuit.spray(edit @water, tick)
  }

  @tick += 1
}

// Brings a tick's water from the basin to the junctions whose jets will throw it. The pipes are
// rigid, so each takes in exactly what leaves it.
fn Circuit.pump(edit self, edit water: Water) {
  claim water.total == old water.total

  @flows.fill(0)
  for seat in @network.seats {
    speed = @network.speed_of(seat.bank, @openings[seat.bank][seat.lane])
    @flows[@network.banks[seat.bank].junction] += @network.water_of(seat, speed)
  }

  segments = @network.segments
  for junction in reverse 1..segments.size { @flows[segments[junction].from] += @flows[junction] }
  water.draw(@first_pipe, @flows[0])
  for junction in 1..segments.size {
    water.pass(@first_pipe + segments[junction].from, @first_pipe + junction, @flows[junction])
  }
}

fn Circuit.spray(self, edit water: Water, tick: Int) {
  claim water.total == old water.total

  for jet, seat in @network.seats {
    speed = @network.speed_of(seat.bank, @openings[seat.bank][seat.lane])
    amount = @network.water_of(seat, speed)
    if amount == 0 { continue }
    lean = @motors[jet].swivel.value
    water.launch(@first_pipe + @network.banks[seat.bank].junction, Droplet {
      amount,
      launched: i32(tick),
      jet: u32(@first_jet + jet),
      upward: i32(units.upward_part(speed, lean)),
      sideways: i32(units.sideways_part(speed, lean)),
    })
  }
}

// What a whole performance came to. `end` is the first tick at which all is still.
pub data Summary { start: Int, end: Int, in_pipes: Int, most_in_air: Int }

pub fn perform(show: Show, plan: Plan) -> Summary {
  var stage = Stage(show, plan)
  start = stage.tick
  at_rest = stage.water.basin
  var lowest = at_rest
  while not stage.is_over() {
    stage.step(show, plan)
    lowest = min(lowest, stage.water.basin)
  }

  Summary { start, end: stage.tick, in_pipes: show.basin - at_rest, most_in_air: at_rest - lowest }
}
