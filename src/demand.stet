// Adds up what a tick's asks would draw from a pump, to find the share that the background can
// have.
import ./asks { Asks }
import ./banks {
  LaneFlag, LaneSpeed, Flags, Pressures, Speeds, lanes, max_speed, side_lanes, for_lane,
}
import ./flows
import ./network { Network }
import ./priority { Load, Loss, Share, whole }
import ./units { Speed, fully_open }

// This is all scratch space, with an item for each bank or each junction.
pub type Demand {
  pub readonly background: List<Speeds>,
  pub readonly safe_pressures: List<Speed>,
  speeds: List<Speeds>,
  needs: List<Speed>,
  featured_flows: List<Size>,
  background_flows: List<Size>,
  loads: List<Load>,
  heads: List<Int>,
  losses: List<Loss>,
}

pub fn Demand.new(network: Network) -> Demand {
  (bank_count, junction_count) = (network.banks.size, network.segments.size)
  Demand {
    background: List<Speeds>.filled(bank_count, [0; lanes]),
    safe_pressures: List<Speed>.filled(junction_count, 0),
    speeds: List<Speeds>.filled(bank_count, [0; lanes]),
    needs: List<Speed>.filled(junction_count, 0),
    featured_flows: List<Size>.filled(junction_count, 0),
    background_flows: List<Size>.filled(junction_count, 0),
    loads: List.filled(junction_count, Load { from: 0 }),
    heads: List.filled(junction_count, 0),
    losses: List.filled(junction_count, Loss {}),
  }
}

// Call this first, for each set of asks.
pub inline fn Demand.find_needs(edit self, network: Network, featured: [Flags], asks: [Asks]) {
  @needs.fill(0)
  for b, bank in network.banks {
    needs = needs_of(asks[b], featured[b])
    for side in 0..2 {
      edit need = @needs[bank.junctions[side]]
      need = max(need, greatest_on_side(needs, side))
    }
  }
}

// A valve that can't open any further in this tick needs the pressure to make up for it. So the
// background can only rise as fast as the featured valves can follow.
inline fn needs_of(asks: Asks, featured: Flags) -> Speeds {
  var needs = banks.pressures_for(asks.speed, asks.high)
  for k in 0..lanes {
    needs[k] = if featured[k] == 1 { needs[k] } else { 0 }
  }

  needs
}

inline fn greatest_on_side(row: Speeds, side: Int) -> LaneSpeed {
  require 0 <= side < 2

  var greatest: LaneSpeed = 0
  for k in 0..side_lanes { greatest = max(greatest, row[side * side_lanes + k]) }
  greatest
}

// In most ticks the featured jets are nowhere near short. This overestimates the flows of every
// round whose pressures stay under `safe_pressures`. If the whole background fits even so, those
// rounds don't have to work out its share.
pub inline fn Demand.has_plenty(edit self, network: Network, asks: [Asks]) -> Bool {
  for junction, edit limit in @safe_pressures { limit = network.pressure(junction) * 17 / 16 }
  for b, bank in network.banks {
    [left, right] = bank.junctions
    @speeds[b] = unhindered(asks[b], [@safe_pressures[left], @safe_pressures[right]])
  }

  flows.add_up(network, @speeds, edit @featured_flows)
  for j, segment in network.segments {
    @loads[j] = Load {
      from: segment.from,
      featured_flow: @featured_flows[j] / segment.area,
      need: @needs[j],
    }
  }

  priority.is_enough(network.source, @loads, whole, edit @heads)
}

// Returns the speed that each jet asks for, or the least that its valve can give if that's more.
inline fn unhindered(asks: Asks, pressures: Pressures) -> Speeds {
  var speeds = banks.speeds_through(asks.low, pressures)
  for k in 0..lanes { speeds[k] = max(speeds[k], asks.speed[k]) }
  speeds
}

// Returns the speeds that the featured jets would have, and those that the background would.
inline fn draws_of(asks: Asks, featured: Flags, pressures: Pressures) -> (Speeds, Speeds) {
  speeds = unhindered(asks, pressures)
  most = banks.speeds_through(asks.high, pressures)
  var of_featured = [LaneSpeed(0); lanes], of_background = [LaneSpeed(0); lanes]
  for k in 0..lanes {
    // The background ignores `high`, or a lowered jet would be scaled again from there.
    of_background[k] = if featured[k] == 1 {
      0
    } else {
      min(speeds[k], i32(for_lane(pressures, k)))
    }

    of_featured[k] = if featured[k] == 1 { min(speeds[k], most[k]) } else { 0 }
  }

  (of_featured, of_background)
}

// Adds up what the jets would draw at the present pressures, and asks how much of it can be spared.
pub inline fn Demand.background_share(
  edit self,
  network: Network,
  featured: [Flags],
  asks: [Asks],
) -> Share {
  for b in 0..network.banks.size {
    (@speeds[b], @background[b]) = draws_of(asks[b], featured[b], network.pressures_at(b))
  }

  flows.add_up(network, @speeds, edit @featured_flows)
  flows.add_up(network, @background, edit @background_flows)
  for j, segment in network.segments {
    @loads[j] = Load {
      from: segment.from,
      featured_flow: @featured_flows[j] / segment.area,
      background_flow: @background_flows[j] / segment.area,
      need: @needs[j],
    }
  }

  guess = priority.guess_share(network.source, @loads, edit @losses)
  priority.background_share(network.source, @loads, guess, edit @heads)
}
