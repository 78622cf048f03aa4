// All that a performance depends on, and the water that it has in the air at each tick. That's
// defined for the show as one, however a performance is cut up.
part proofs/setup

import ./banks { LaneOpening, Openings, Seat, lanes }
import ./final_run { PumpPlan }
import ./network { Network }
import ./planner { Plan }
import ./reel { Positions }
import ./show { Show }
import ./track { Playhead, Track }
import ./units { Speed }

// A pump's pipes, with every valve shut, and its commands.
pub data Rig { at_rest: Network, valves: Frozen<Track>, swivels: Frozen<Track> }

pub type Setup {
  pub readonly rigs: List<Rig>,
  pub readonly basin: Size,
  pub readonly top_speed: Speed,
  pub readonly first_tick: Int,  // of the first command, or the start of the music
  pub readonly last_tick: Int,   // of the last command or cue
}
  claim every rig in @rigs { rig.at_rest.source <= @top_speed }

pub fn Setup.new(show: Show, plan: Plan) -> Setup {
  claim result.basin == show.basin and result.rigs.size == show.pumps.size
  claim every p, rig in result.rigs {
    plan.pumps.get(p) is some(own)
      and identical(rig.valves, own.valves)
      and identical(rig.swivels, own.swivels)
  }

  var rigs = List<Rig>(), top_speed: Speed = 0
  for p, pump in show.pumps {
    rigs.push(Rig {
      at_rest: Network(pump),
      valves: plan.pumps[p].valves,
      swivels: plan.pumps[p].swivels,
    })

    top_speed = max(top_speed, rigs[p].at_rest.source)
  }

  (first_tick, last_tick) = span(show, plan)
  Setup { rigs, basin: show.basin, top_speed, first_tick, last_tick }
}

// Returns the ticks of the first command and of the last command or cue, taking in tick 0.
fn span(show: Show, plan: Plan) -> (Int, Int) {
  var first = 0, last = 0
  for p, pump in show.pumps {
    PumpPlan { valves, swivels, .. } = plan.pumps[p]
    seats = Network(pump).seats
    longest_delay = pump.jets.map(jet => jet.valve_delay).max() else 0
    (from, to) = valves.span()
    var valve = Playhead(valves, from - 1), swivel = Playhead(swivels, from - 1)
    for tick in from..longest_delay {
      if swivel.advance() { first = min(first, tick) }
      _ = valve.advance()
      for j, seat in seats {
        if valve.positions()[seat.bank][seat.lane] > 0 {
          first = min(first, tick - pump.jets[j].valve_delay)
        }
      }
    }

    last = max(last, pump.jets.filter_map(jet => jet.cues.last()?.until).max() else 0)
    valve = Playhead(valves, last)
    for tick in last + 1..=to {
      if valve.advance() { last = tick }
    }
  }

  (first, last)
}

// The water that's in the air after a tick is all that's been thrown and hasn't come down.
pub spec fn Setup.in_air(self, tick: Int) -> Int { @thrown_before(tick + 1, later: tick) }

// Each of these is the part of some water that's still in the air after tick `later`.
pub spec fn Setup.thrown_before(self, tick: Int, later: Int) -> Int {
  decreases max(tick - @first_tick, 0)

  if tick <= @first_tick { return 0 }
  @thrown_before(tick - 1, later) + thrown_by_pumps(@rigs, @rigs.size, tick - 1, later)
}

pub spec fn thrown_by_pumps(rigs: [Rig], count: Int, tick: Int, later: Int) -> Int {
  rig = rigs.get(count - 1) else return 0
  thrown_by_pumps(rigs, count - 1, tick, later) + rig.thrown(tick, later)
}

pub spec fn Rig.network_at(self, tick: Int) -> Network? {
  solved(@at_rest, openings_of(@valves.at(tick)))
}

pub spec fn Rig.thrown(self, tick: Int, later: Int) -> Int {
  network = @network_at(tick) else return 0
  thrown_by_jets(network, @valves.at(tick), @swivels.at(tick), network.seats.size, later - tick)
}

// The water from the first `count` jets that flies for more than `ticks`.
pub spec fn thrown_by_jets(
  network: Network,
  valves: [Positions],
  swivels: [Positions],
  count: Int,
  ticks: Int,
) -> Int {
  seat = network.seats.get(count - 1) else return 0
  speed = speed_at(network, valves, seat)
  lean = swivels.get(seat.bank).map(row => row[seat.lane]) else 0
  upward = speed * units.cosine(min(lean, units.max_lean)) / units.one
  own = if 2 * upward / units.gravity >= ticks { amount_at(network, valves, seat) } else { 0 }
  thrown_by_jets(network, valves, swivels, count - 1, ticks) + own
}

pub spec fn speed_at(network: Network, valves: [Positions], seat: Seat) -> Int {
  claim 0 <= result <= network.source

  row = valves.get(seat.bank) else return 0
  banks.speed_through(max(row[seat.lane], 0), banks.for_lane(network.behind(seat.bank), seat.lane))
}

pub spec fn amount_at(network: Network, valves: [Positions], seat: Seat) -> Int {
  bank = network.banks.get(seat.bank) else return 0
  bank.areas[seat.lane] * speed_at(network, valves, seat) / units.flow_scale
}

// Solves a network afresh for its valves' positions, so that earlier ticks can't affect it.
// `openings` is scratch space.
pub inline fn Rig.solve(
  self,
  valves: [Positions],
  edit network: Network,
  edit openings: [Openings],
) {
  require openings.size == valves.size
  proved require network.has_layout_of(@at_rest)
  claim solved(@at_rest, openings_of(valves)) == network and network.has_layout_of(@at_rest)
  claim openings == openings_of(valves)

  for b, positions in valves { openings[b] = banks.row_of(k => LaneOpening(positions[k])) }

  prove openings == openings_of(valves)
  network.copy_pressures(@at_rest)
  prove network == @at_rest
  network.solve(openings)
}

pub spec fn openings_of(valves: [Positions]) -> [Openings] {
  valves.map(positions => opening_row(positions))
}

spec fn opening_row(positions: Positions) -> Openings {
  opaque

  claim every k in 0..lanes { result[k] == max(positions[k], 0) }

  var row = [LaneOpening(0); lanes]
  for k in 0..lanes { row[k] = max(positions[k], 0) }
  row
}

// Only claims use this. To them, it's none if the solver would panic.
fn solved(at_rest: Network, openings: [Openings]) -> Network? {
  claim if result is some(network) { network.source == at_rest.source }

  if openings.size != at_rest.banks.size { return none }
  var network = at_rest
  network.solve(openings)
  network
}
