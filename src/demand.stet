// Adds up what a tick's asks would draw from a pump, to find the share that the background can
// have.
part proofs/demand

import ./asks { Asks }
import ./banks {
  LaneFlag, LaneSpeed, Flags, Pressures, Seat, Speeds, lanes, max_speed, side_lanes, for_lane,
  speed_through,
}
import ./flows
import ./network { Bank, Network }
import ./priority { Load, Loss, Share, whole }
import ./units { Speed, fully_open }

// The greatest need of a featured jet at a junction, among the first `count` banks.
spec fn need_at(all: [Bank], featured: [Flags], asks: [Asks], junction: Int, count: Int) -> Int {
  claim 0 <= result <= max_speed

  b = count - 1
  if not (0 <= b < all.size and b < featured.size and b < asks.size) { return 0 }
  needs = needs_of(asks[b], featured[b])
  left = if all[b].junctions[0] == junction { greatest_on_side(needs, 0) } else { 0 }
  right = if all[b].junctions[1] == junction { greatest_on_side(needs, 1) } else { 0 }
  max(need_at(all, featured, asks, junction, b), max(left, right))
}

// Whether there's a row of flags and one of asks for each bank.
pub spec fn fits(network: Network, featured: [Flags], asks: [Asks]) -> Bool {
  featured.size == network.banks.size and asks.size == network.banks.size
}

// The speeds that the featured jets would have at a network's pressures, or that the others would.
pub spec fn speeds_of(
  network: Network,
  featured: [Flags],
  asks: [Asks],
  are_featured: Bool,
) -> [Speeds] {
  require fits(network, featured, asks)

  range_list(0, asks.size)
    .map(b => row_of_speeds(asks[b], featured[b], network.behind(b), are_featured))
}

spec fn row_of_speeds(
  asks: Asks,
  featured: Flags,
  pressures: Pressures,
  are_featured: Bool,
) -> Speeds {
  opaque

  claim every k in 0..lanes {
    result[k]
      == if (featured[k] == 1) == are_featured {
        speed_of(asks, k, for_lane(pressures, k), are_featured)
      } else {
        0
      }
  }

  var row = [LaneSpeed(0); lanes]
  for k in 0..lanes {
    if (featured[k] == 1) == are_featured {
      row[k] = i32(speed_of(asks, k, for_lane(pressures, k), are_featured))
    }
  }

  row
}

// A jet would have the speed that it asks for, as far as its valve and the pressure allow.
spec fn speed_of(asks: Asks, k: banks.Lane, pressure: Speed, is_featured: Bool) -> Int {
  claim 0 <= result <= max_speed

  most = if is_featured { speed_through(asks.high[k], pressure) } else { pressure }
  min(max(asks.speed[k], speed_through(asks.low[k], pressure)), most)
}

// The speed that some jets' flow has in a junction's segment, up to the most that a Load holds.
spec fn speed_in(network: Network, speeds: [Speeds], junction: Int) -> Int {
  require 0 <= junction < network.segments.size
  claim 0 <= result <= 1 << 56

  min(flows.flow_into(network, speeds, junction) / network.segments[junction].area, 1 << 56)
}

// What the asks come to at each junction, at a network's pressures.
pub spec fn loads_of(network: Network, featured: [Flags], asks: [Asks]) -> [Load] {
  require fits(network, featured, asks)

  range_list(0, network.segments.size).map(j => Load {
    from: network.segments[j].from,
    featured_flow: speed_in(network, speeds_of(network, featured, asks, true), j),
    background_flow: speed_in(network, speeds_of(network, featured, asks, false), j),
    need: need_at(network.banks, featured, asks, j, asks.size),
  })
}

// The most that the background can have while every featured jet gets the pressure that it needs.
pub spec fn fair_share(network: Network, featured: [Flags], asks: [Asks]) -> Int {
  opaque

  require fits(network, featured, asks)

  priority.largest_share(network.source, loads_of(network, featured, asks), whole)
}

// Whether the fair share leaves a jet the head that it needs.
pub spec fn is_fed(network: Network, featured: [Flags], asks: [Asks], seat: Seat) -> Bool {
  require fits(network, featured, asks), seat.bank < asks.size

  need = asks[seat.bank].need(seat.lane)
  (loads, share) = (loads_of(network, featured, asks), fair_share(network, featured, asks))
  junction = network.banks[seat.bank].junctions[seat.lane / side_lanes]
  priority.head_at(network.source, loads, share, junction) >= need * need
}

// This is all scratch space, with an item for each bank or each junction.
pub type Demand {
  pub readonly background: List<Speeds>,
  pub readonly safe_pressures: List<Speed>,
  speeds: List<Speeds>,
  needs: List<Speed>,
  featured_flows: List<Size>,
  background_flows: List<Size>,
  loads: List<Load>,
  heads: List<Int>,
  losses: List<Loss>,
}
  claim @background.size == @speeds.size
  claim @loads.size == @needs.size and @safe_pressures.size == @needs.size

pub fn Demand.new(network: Network) -> Demand {
  (bank_count, junction_count) = (network.banks.size, network.segments.size)
  Demand {
    background: List<Speeds>.filled(bank_count, [0; lanes]),
    safe_pressures: List<Speed>.filled(junction_count, 0),
    speeds: List<Speeds>.filled(bank_count, [0; lanes]),
    needs: List<Speed>.filled(junction_count, 0),
    featured_flows: List<Size>.filled(junction_count, 0),
    background_flows: List<Size>.filled(junction_count, 0),
    loads: List.filled(junction_count, Load { from: 0 }),
    heads: List.filled(junction_count, 0),
    losses: List.filled(junction_count, Loss {}),
  }
}

pub spec fn Demand.knows_needs(self, network: Network, featured: [Flags], asks: [Asks]) -> Bool {
  fits(network, featured, asks)
    and @needs.size == network.segments.size
    and every j in 0..@needs.size {
      @needs[j] == need_at(network.banks, featured, asks, j, asks.size)
    }
}

// Call this first, for each set of asks.
pub inline fn Demand.find_needs(edit self, network: Network, featured: [Flags], asks: [Asks]) {
  require featured.size == network.banks.size, asks.size == network.banks.size
  require @needs.size == network.segments.size
  claim @knows_needs(network, featured, asks)

  @needs.fill(0)
  for b, bank in network.banks {
    invariant every j in 0..@needs.size {
      @needs[j] == need_at(network.banks, featured, asks, j, b)
    }

    needs = needs_of(asks[b], featured[b])
    [left, right] = bank.junctions
    @needs[left] = max(@needs[left], greatest_on_side(needs, 0))
    @needs[right] = max(@needs[right], greatest_on_side(needs, 1))
  }
}

// A valve that can't open any further in this tick needs the pressure to make up for it. So the
// background can only rise as fast as the featured valves can follow.
inline fn needs_of(asks: Asks, featured: Flags) -> Speeds {
  claim every k in 0..lanes {
    result[k] == if featured[k] == 1 { asks.need(k) } else { 0 }
  }

  var needs = banks.pressures_for(asks.speed, asks.high)
  for k in 0..lanes {
    needs[k] = if featured[k] == 1 { min(needs[k], asks.most_need[k]) } else { 0 }
  }

  needs
}

inline fn greatest_on_side(row: Speeds, side: Int) -> LaneSpeed {
  require 0 <= side < 2
  claim every k in 0..side_lanes { row[side * side_lanes + k] <= result }
  claim any k in 0..side_lanes { row[side * side_lanes + k] == result }

  var greatest: LaneSpeed = 0
  for k in 0..side_lanes { greatest = max(greatest, row[side * side_lanes + k]) }
  greatest
}

// Whether `later` is the same network, solved for openings that leave it under `safe_pressures`.
pub spec fn Demand.is_safe(self, network: Network, later: Network) -> Bool {
  later.has_layout_of(network)
    and @safe_pressures.size == later.segments.size
    and later.is_under(@safe_pressures)
}

// In most ticks the featured jets are nowhere near short. This overestimates the flows of every
// round whose pressures stay under `safe_pressures`. If the whole background fits even so, those
// rounds don't have to work out its share.
pub inline fn Demand.has_plenty(
  edit self,
  network: Network,
  _featured: [Flags],
  asks: [Asks],
) -> Bool {
  require @speeds.size == asks.size
  proved require @knows_needs(network, _featured, asks)
  claim @knows_needs(network, _featured, asks)
  claim every later: Network {
    if result and @is_safe(network, later) { fair_share(later, _featured, asks) == whole }
  }

  for junction, edit limit in @safe_pressures { limit = network.pressure(junction) * 17 / 16 }
  for b, bank in network.banks {
    invariant is_at_limits(network, asks, @safe_pressures, @speeds, b)

    [left, right] = bank.junctions
    @speeds[b] = overestimate(asks[b], [@safe_pressures[left], @safe_pressures[right]])
  }

  flows.add_up(network, @speeds, edit @featured_flows)
  for j, segment in network.segments {
    @loads[j] = Load {
      from: segment.from,
      featured_flow: @featured_flows[j] / segment.area,
      need: @needs[j],
    }
  }

  prove every later: Network {
    if @is_safe(network, later) and priority.features_are_fed(network.source, @loads, whole) {
      fair_share(later, _featured, asks) == whole
    }
  } by {
    overestimate_is_safe(later, _featured, asks, @safe_pressures, @speeds, @loads)
  }

  priority.is_enough(network.source, @loads, whole, edit @heads)
}

// Whether each speed is at least what its jet asks for, and what its valve's lowest opening gives.
spec fn is_overestimate(speeds: Speeds, asks: Asks, pressures: Pressures) -> Bool {
  every k in 0..lanes {
    speeds[k] >= max(asks.speed[k], speed_through(asks.low[k], for_lane(pressures, k)))
  }
}

inline fn overestimate(asks: Asks, pressures: Pressures) -> Speeds {
  claim is_overestimate(result, asks, pressures)

  per_1024 = [i32(pressures[0] * 1024 / fully_open + 1), i32(pressures[1] * 1024 / fully_open + 1)]
  var speeds = [LaneSpeed(0); lanes]
  for k in 0..lanes {
    invariant every j in 0..k {
      speeds[j] >= max(asks.speed[j], speed_through(asks.low[j], for_lane(pressures, j)))
    }

    speeds[k] = max(asks.speed[k], min(asks.low[k] * for_lane(per_1024, k) / 1024, max_speed))
  }

  speeds
}

// Returns the speeds that the featured jets would have, and those that the background would.
inline fn draws_of(asks: Asks, featured: Flags, pressures: Pressures) -> (Speeds, Speeds) {
  claim every k in 0..lanes {
    speed = speed_of(asks, k, for_lane(pressures, k), featured[k] == 1)
    if featured[k] == 1 {
      result.0[k] == speed and result.1[k] == 0
    } else {
      result.0[k] == 0 and result.1[k] == speed
    }
  }

  claim result.0 == row_of_speeds(asks, featured, pressures, true)
  claim result.1 == row_of_speeds(asks, featured, pressures, false)

  least = banks.speeds_through(asks.low, pressures)
  most = banks.speeds_through(asks.high, pressures)
  var of_featured = [LaneSpeed(0); lanes], of_background = [LaneSpeed(0); lanes]
  for k in 0..lanes {
    speed = max(asks.speed[k], least[k])

    // The background ignores `high`, or a lowered jet would be scaled again from there.
    of_background[k] = if featured[k] == 1 { 0 } else { min(speed, i32(for_lane(pressures, k))) }

    of_featured[k] = if featured[k] == 1 { min(speed, most[k]) } else { 0 }
  }

  (of_featured, of_background)
}

// Adds up what the jets would draw at the present pressures, and asks how much of it can be spared.
pub inline fn Demand.background_share(
  edit self,
  network: Network,
  featured: [Flags],
  asks: [Asks],
) -> Share {
  require @speeds.size == asks.size
  proved require @knows_needs(network, featured, asks)
  claim @knows_needs(network, featured, asks)
  claim result == fair_share(network, featured, asks)
  claim @background == speeds_of(network, featured, asks, false)

  for b in 0..network.banks.size {
    (@speeds[b], @background[b]) = draws_of(asks[b], featured[b], network.pressures_at(b))
  }

  prove @speeds == speeds_of(network, featured, asks, true)
  prove @background == speeds_of(network, featured, asks, false)
  flows.add_up(network, @speeds, edit @featured_flows)
  flows.add_up(network, @background, edit @background_flows)
  for j, segment in network.segments {
    @loads[j] = Load {
      from: segment.from,
      featured_flow: @featured_flows[j] / segment.area,
      background_flow: @background_flows[j] / segment.area,
      need: @needs[j],
    }
  }

  prove @loads == loads_of(network, featured, asks)
  guess = priority.guess_share(network.source, @loads, edit @losses)
  priority.background_share(network.source, @loads, guess, edit @heads)
}
