// Chooses a pump's valve openings for one tick. Each opening changes the pressure for all the
// others, so they're adjusted together, in rounds, until they settle.
import ./asks { Asks }
import ./banks {
  LaneOpening, LaneSpeed, Openings, Seat, Speeds, lanes, lanes_where, max_speed, side_lanes,
}
import ./network { Network }
import ./priority { Load, Loss, Share, whole }
import ./show { Pump }
import ./units { Speed, fully_open }

// A round removes about as large a part of the error as the pipes keep of the pump's head. Whatever
// is left after the last round is taken up in the next tick, which starts from there.
const max_rounds = 40

pub const unlimited: Openings = [fully_open; lanes]

// Its lists have an item for each bank.
pub type Balance {
  pub readonly network: Network,  // solved for `openings`
  pub readonly openings: List<Openings>,

  // How far each valve may open without robbing a featured jet. That overrides an ask's `low`.
  pub readonly allowed: List<Openings>,
  pub readonly is_limited: Bool = false,  // if it's false, they may all open fully
  pub readonly featured: List<[LaneFlag; lanes]>,

  // Scratch space, for each bank or each junction.
  demands: List<Speeds>,
  safe_pressures: List<Speed>,
  loads: List<Load>,
  per_area: List<F64>,
  heads: List<Int>,
  losses: List<Loss>,
}
  claim @allowed.size == @openings.size
  claim @is_limited or every row in @allowed {
    every k in 0..lanes { row[k] == fully_open }
  }

pub type LaneFlag = i32 where 0 <= it <= 1

pub fn Balance.new(pump: Pump) -> Balance {
  network = Network(pump)
  (bank_count, junction_count) = (network.banks.size, network.segments.size)
  Balance {
    openings: List<Openings>.filled(bank_count, [0; lanes]),
    allowed: List.filled(bank_count, unlimited),
    featured: network.spread(pump.jets.map(jet => LaneFlag(i32(Int(jet.is_featured)))), 0),
    demands: List<Speeds>.filled(bank_count, [0; lanes]),
    safe_pressures: List<Speed>.filled(junction_count, 0),
    loads: network.segments.map(segment => Load { from: segment.from }),
    per_area: network.segments.map(segment => 1.0 / F64(segment.area)),
    heads: List.filled(junction_count, 0),
    losses: List.filled(junction_count, Loss {}),
    network,
  }
}

// Whether every opening is one that its valve can choose.
pub spec fn Balance.is_within(self, asks: [Asks]) -> Bool {
  asks.size == @openings.size and every b in 0..asks.size {
    every k in 0..lanes { asks[b].low[k] <= @openings[b][k] <= asks[b].high[k] }
  }
}

// The same, but a valve may be as far below its `low` as it's told to be.
pub spec fn Balance.is_nearly_within(self, asks: [Asks]) -> Bool {
  asks.size == @openings.size and asks.size == @allowed.size and every b in 0..asks.size {
    every k in 0..lanes {
      min(asks[b].low[k], @allowed[b][k]) <= @openings[b][k] <= asks[b].high[k]
    }
  }
}

// Finds the openings that the jets should have. A background valve may be left below its `low`.
pub simd fn Balance.settle(edit self, asks: [Asks]) {
  require asks.size == @openings.size
  claim never allocates
  claim @is_nearly_within(asks)

  var round = 0
  if @has_plenty(asks) {
    @allow(whole)
    while round < max_rounds and (round == 0 or @network.is_under(@safe_pressures)) {
      invariant round == 0 or @is_nearly_within(asks)

      if @adjust(asks, keeps_to_low: false) { return }
      round += 1
    }
  }

  @find_needs(asks)
  for later in round..max_rounds {
    invariant later == 0 or @is_nearly_within(asks)

    @allow(@background_share(asks))
    if @adjust(asks, keeps_to_low: false) { return }
  }
}

// Call this after `settle`. If a background valve can't close as far as it should have, this leaves
// it where it can get to, and has the other valves make up for it.
pub simd fn Balance.keep_within_reach(edit self, asks: [Asks]) {
  require asks.size == @openings.size
  proved require @is_nearly_within(asks)
  claim never allocates
  claim @is_within(asks)

  if not @is_limited { return }
  var is_too_low = false
  for b, ask in asks {
    invariant is_too_low or every c in 0..b {
      every k in 0..lanes { @openings[c][k] >= asks[c].low[k] }
    }

    if lanes_where(k => @openings[b][k] < ask.low[k]) != 0 { is_too_low = true }
  }

  if not is_too_low { return }
  for round in 0..max_rounds {
    invariant round == 0 or @is_within(asks)

    if @adjust(asks, keeps_to_low: true) { return }
  }
}

// Gives each valve the opening that suits the present pressure. Returns true if they've settled.
inline fn Balance.adjust(edit self, asks: [Asks], keeps_to_low: Bool) -> Bool {
  require asks.size == @openings.size
  claim @is_nearly_within(asks)
  claim if keeps_to_low { @is_within(asks) }

  var changes = [i32(0); lanes]
  for b, ask in asks {
    var openings = banks.openings_for(ask.speed, @network.pressures_at(b))
    (allowed, before) = (@allowed[b], @openings[b])
    for k in 0..lanes {
      most = if keeps_to_low { max(allowed[k], ask.low[k]) } else { allowed[k] }
      openings[k] = min(max(openings[k], ask.low[k]), min(ask.high[k], most))
      changes[k] |= max(openings[k] - before[k], before[k] - openings[k])
    }

    @openings[b] = openings
  }

  if lanes_where(k => changes[k] > 0) != 0 { @network.solve(@openings) }
  lanes_where(k => changes[k] > 1) == 0
}

inline fn Balance.allow(edit self, share: Share) {
  if share == whole {
    if @is_limited { @allowed.fill(unlimited) }
  } else {
    for b, edit allowed in @allowed {
      var speeds = copy @demands[b]
      for k in 0..lanes { speeds[k] = i32(u32(speeds[k]) * u32(share) / whole) }
      var openings = banks.openings_for(speeds, @network.pressures_at(b))
      featured = @featured[b]
      for k in 0..lanes {
        openings[k] = if featured[k] == 1 { fully_open } else { openings[k] }
      }

      allowed = openings
    }
  }

  @is_limited = share < whole
}

// Takes up where another balance left off. `allowed` is empty if that one wasn't limited.
pub fn Balance.set(edit self, openings: [Openings], allowed: [Openings]) {
  @openings.copy_from(openings)
  @network.solve(@openings)
  @is_limited = not allowed.is_empty()
  if @is_limited { @allowed.copy_from(allowed) } else { @allowed.fill(unlimited) }
}

// Starts from another balance of the same pump.
pub fn Balance.copy_openings(edit self, other: Balance) {
  @openings.copy_from(other.openings)
  @network.copy_pressures(other.network)
}

pub fn Balance.speed_of(self, seat: Seat) -> Speed {
  @network.speed_of(seat, @openings[seat.bank][seat.lane])
}

// An estimate in floats is raised by this factor, which is far more than they could have lost.
const margin = 1.00001

// In most ticks the featured jets are nowhere near short. This overestimates the flows and needs of
// every round whose pressures stay under `safe_pressures`. If the whole background fits even so,
// those rounds don't have to work out its share.
inline fn Balance.has_plenty(edit self, asks: [Asks]) -> Bool {
  for junction, edit load in @loads {
    load = Load { from: load.from }
    @safe_pressures[junction] = @network.pressure(junction) * 17 / 16
  }

  for b, ask in asks {
    bank = @network.banks[b]
    var per_1024 = [i32(0); 2]
    for side in 0..2 {
      per_1024[side] = i32(@safe_pressures[bank.junctions[side]] * 1024 / fully_open + 1)
    }

    featured = @featured[b]
    var speeds = [LaneSpeed(0); lanes], needs = [LaneSpeed(0); lanes]
    for k in 0..lanes {
      speeds[k] = max(ask.speed[k], min(ask.low[k] * banks.for_lane(per_1024, k) / 1024, max_speed))
      need = F32(ask.speed[k]) * F32(F64(fully_open) * margin) / F32(max(ask.high[k], 1))
      rounded_up = i32(need.to_int_clamped(0, max_speed - 1)) + 1
      needs[k] = if (featured[k] == 1) & (ask.speed[k] > 0) { rounded_up } else { 0 }
    }

    flows = banks.side_sums(bank.areas, k => speeds[k])
    for side in 0..2 {
      var need: LaneSpeed = 0
      for k in 0..side_lanes { need = max(need, needs[side * side_lanes + k]) }
      edit load = @loads[bank.junctions[side]]
      load.featured_flow += flows[side]
      load.need = max(load.need, need)
    }
  }

  for junction in reverse 0..@loads.size {
    load = @loads[junction]
    if junction > 0 { @loads[load.from].featured_flow += load.featured_flow }
    speed = F64(load.featured_flow) * (@per_area[junction] * margin)
    @loads[junction].featured_flow = speed.to_int_clamped(0, max_speed)
  }

  priority.is_enough(@network.source, @loads, whole, edit @heads)
}

// A valve that can't open any further in this tick needs the pressure to make up for it. So the
// background can only rise as fast as the featured valves can follow. Every need above the pump's
// own pressure is equally out of reach.
inline fn Balance.find_needs(edit self, asks: [Asks]) {
  out_of_reach = @network.source + 1
  for edit load in @loads { load.need = 0 }
  for b, ask in asks {
    featured = @featured[b]
    banks.each_lane(lanes_where(k => (featured[k] == 1) & (ask.speed[k] > 0)), k => {
      edit load = @loads[@network.junction_of(Seat { bank: b, lane: k })]
      wanted = Int(ask.speed[k]) * fully_open
      need = if ask.high[k] == 0 { out_of_reach } else { wanted.ceil_div(ask.high[k]) }
      load.need = max(load.need, min(need, out_of_reach))
    })
  }
}

// Adds up what the jets would draw at the present pressures, and asks how much of it can be spared.
inline fn Balance.background_share(edit self, asks: [Asks]) -> Share {
  for edit load in @loads { load = Load { from: load.from, need: load.need } }
  for b, ask in asks {
    bank = @network.banks[b]
    pressures = @network.pressures_at(b)
    least = banks.speeds_through(ask.low, pressures)
    most = banks.speeds_through(ask.high, pressures)
    featured = @featured[b]
    var demands = [LaneSpeed(0); lanes], featured_demands = [LaneSpeed(0); lanes]
    for k in 0..lanes {
      // The background ignores `high`, or a lowered jet would be scaled again from there.
      speed = max(ask.speed[k], least[k])
      demands[k] = if featured[k] == 1 { 0 } else { min(speed, i32(banks.for_lane(pressures, k))) }
      featured_demands[k] = if featured[k] == 1 { min(speed, most[k]) } else { 0 }
    }

    featured_flows = banks.side_sums(bank.areas, k => featured_demands[k])
    background_flows = banks.side_sums(bank.areas, k => demands[k])
    @demands[b] = demands
    for side in 0..2 {
      edit load = @loads[bank.junctions[side]]
      load.featured_flow += featured_flows[side]
      load.background_flow += background_flows[side]
    }
  }

  for junction in reverse 0..@loads.size {
    load = @loads[junction]
    if junction > 0 {
      @loads[load.from].featured_flow += load.featured_flow
      @loads[load.from].background_flow += load.background_flow
    }

    area = @network.segments[junction].area
    @loads[junction].featured_flow = load.featured_flow / area
    @loads[junction].background_flow = load.background_flow / area
  }

  guess = priority.guess_share(@network.source, @loads, edit @losses)
  priority.background_share(@network.source, @loads, guess, edit @heads)
}
