// Chooses a pump's valve openings for one tick. Each opening changes the pressure for all the
// others, so they're adjusted together, in rounds, until they settle.
import ./asks { Asks }
import ./banks { Flags, LaneFlag, Openings, Seat, for_lane, lanes, lanes_where, opening_for }
import ./demand { Demand }
import ./network { Network }
import ./priority { Share, whole }
import ./show { Pump }
import ./units { Speed, fully_open }

// A round removes about as large a part of the error as the pipes keep of the pump's head. Whatever
// is left after the last round is taken up when the asks next change.
const max_rounds = 400

pub const unlimited: Openings = [fully_open; lanes]

// Its lists have an item for each bank.
pub type Balance {
  pub readonly network: Network,  // solved for `openings`
  pub readonly openings: List<Openings>,

  // How far each valve may open without robbing a featured jet. That overrides an ask's `low`.
  pub readonly allowed: List<Openings>,
  pub readonly is_limited: Bool = false,  // if it's false, they may all open fully
  pub readonly featured: List<Flags>,
  demand: Demand,
}
  claim @allowed.size == @openings.size and @openings.size == @network.banks.size
  claim @is_limited or every row in @allowed {
    every k in 0..lanes { row[k] == fully_open }
  }

pub fn Balance.new(pump: Pump) -> Balance {
  network = Network(pump)
  bank_count = network.banks.size
  Balance {
    openings: List<Openings>.filled(bank_count, [0; lanes]),
    allowed: List.filled(bank_count, unlimited),
    featured: network.spread(pump.jets.map(jet => LaneFlag(i32(Int(jet.is_featured)))), 0),
    demand: Demand(network),
    network,
  }
}

// Whether the featured valves may open fully, and each of the others as far as gives the
// background's fair share of its speed, at a network's pressures.
spec fn Balance.is_fair(self, network: Network, asks: [Asks]) -> Bool {
  if not demand.fits(network, @featured, asks) { return false }
  share = demand.fair_share(network, @featured, asks)
  @allows(network, share, demand.speeds_of(network, @featured, asks, are_featured: false))
}

spec fn Balance.allows(self, network: Network, share: Int, speeds: [banks.Speeds]) -> Bool {
  speeds.size == @allowed.size and @featured.size == @allowed.size and every b in 0..@allowed.size {
    every k in 0..lanes {
      @allowed[b][k]
        == if @featured[b][k] == 1 or share == whole {
          fully_open
        } else {
          opening_for(speeds[b][k] * share / whole, for_lane(network.behind(b), k))
        }
    }
  }
}

// Whether each valve has the nearest opening to its speed that it can choose, at a network's
// pressures, or else all that it's allowed.
spec fn Balance.is_chosen(self, network: Network, asks: [Asks], keeps_to_low: Bool) -> Bool {
  asks.size == @openings.size and asks.size == @allowed.size and every b in 0..asks.size {
    every k in 0..lanes {
      nearest = opening_for(asks[b].speed[k], for_lane(network.behind(b), k))
      most = if keeps_to_low { max(@allowed[b][k], asks[b].low[k]) } else { @allowed[b][k] }
      @openings[b][k] == min(min(max(nearest, asks[b].low[k]), asks[b].high[k]), most)
    }
  }
}

// Whether every opening is one that its valve can choose, and is only over what it's allowed if the
// valve can't close any further.
pub spec fn Balance.is_within(self, asks: [Asks]) -> Bool {
  asks.size == @openings.size and asks.size == @allowed.size and every b in 0..asks.size {
    every k in 0..lanes {
      asks[b].low[k] <= @openings[b][k] <= min(asks[b].high[k], max(@allowed[b][k], asks[b].low[k]))
    }
  }
}

// The same, but each valve keeps to what it's allowed, even if that's below its `low`.
pub spec fn Balance.is_nearly_within(self, asks: [Asks]) -> Bool {
  asks.size == @openings.size and asks.size == @allowed.size and every b in 0..asks.size {
    every k in 0..lanes {
      min(asks[b].low[k], @allowed[b][k]) <= @openings[b][k] <= min(asks[b].high[k], @allowed[b][k])
    }
  }
}

spec fn Balance.is_settled_at(self, last: Network, asks: [Asks]) -> Bool {
  last.has_layout_of(@network)
    and @is_fair(last, asks)
    and @is_chosen(last, asks, keeps_to_low: false)
}

// Finds the openings that the jets should have. A background valve may be left below its `low`.
pub simd fn Balance.settle(edit self, asks: [Asks]) {
  require asks.size == @openings.size
  claim never allocates
  claim @is_nearly_within(asks)

  // The openings are the fair ones, at the pressures that the last round began with.
  claim any last: Network { @is_settled_at(last, asks) }

  spec var began = @network
  @demand.find_needs(@network, @featured, asks)
  var round = 0
  if @demand.has_plenty(@network, @featured, asks) {
    @allow(whole)
    while round < max_rounds and (round == 0 or @network.is_under(@demand.safe_pressures)) {
      invariant round == 0 or (@is_nearly_within(asks) and @is_settled_at(began, asks))
      invariant @network.has_layout_of(old @network) and not @is_limited

      // The search that's skipped would have given the same.
      prove demand.fair_share(@network, @featured, asks) == whole
      spec began = @network
      if @adjust(asks, keeps_to_low: false) { return }
      round += 1
    }
  }

  for later in round..max_rounds {
    invariant later == 0 or (@is_nearly_within(asks) and @is_settled_at(began, asks))
    invariant @network.has_layout_of(old @network)
      and @demand.knows_needs(@network, @featured, asks)

    @allow(@demand.background_share(@network, @featured, asks))

    // Saying this here keeps the proof of the next call quick.
    prove @is_fair(@network, asks)
    spec began = @network
    if @adjust(asks, keeps_to_low: false) { return }
  }
}

// If `settle` leaves any background valve open at all, the head that's left at each featured jet
// is all that it needs.
pub proof fn background_gives_way_first(
  balance: Balance,
  last: Network,
  asks: [Asks],
  open: Seat,
  fed: Seat,
) {
  spec featured = balance.featured

  require balance.is_fair(last, asks), balance.is_chosen(last, asks, keeps_to_low: false)
  require open.bank < asks.size and featured[open.bank][open.lane] == 0
  require fed.bank < asks.size and featured[fed.bank][fed.lane] == 1

  claim if balance.openings[open.bank][open.lane] > 0 { demand.is_fed(last, featured, asks, fed) }

  if balance.openings[open.bank][open.lane] > 0 {
    demand.any_share_feeds(last, featured, asks, fed)
  }
}

// Call this after `settle`. If a background valve can't close as far as it should have, this leaves
// it where it can get to, and has the other valves make up for it.
pub simd fn Balance.keep_within_reach(edit self, asks: [Asks]) {
  require asks.size == @openings.size
  proved require @is_nearly_within(asks)
  claim never allocates
  claim @is_within(asks)

  if not @is_limited { return }
  var is_too_low = false
  for b, ask in asks {
    invariant is_too_low or every c in 0..b {
      every k in 0..lanes { @openings[c][k] >= asks[c].low[k] }
    }

    if lanes_where(k => @openings[b][k] < ask.low[k]) != 0 { is_too_low = true }
  }

  if not is_too_low { return }
  for round in 0..max_rounds {
    invariant round == 0 or @is_within(asks)

    if @adjust(asks, keeps_to_low: true) { return }
  }
}

// Gives each valve the opening that suits the present pressure. Returns true if they've settled.
inline fn Balance.adjust(edit self, asks: [Asks], keeps_to_low: Bool) -> Bool {
  require asks.size == @openings.size

  // Every round of `settle` keeps to the fair share, whether or not it searched for it.
  proved require keeps_to_low or @is_fair(@network, asks)

  claim keeps_to_low or @is_fair(old @network, asks)
  claim @is_chosen(old @network, asks, keeps_to_low)
  claim @network.has_layout_of(old @network)
  claim if keeps_to_low { @is_within(asks) } else { @is_nearly_within(asks) }

  var changes = [i32(0); lanes]
  for b, ask in asks {
    var openings = banks.openings_for(ask.speed, @network.pressures_at(b))
    (allowed, before) = (@allowed[b], @openings[b])
    for k in 0..lanes {
      most = if keeps_to_low { max(allowed[k], ask.low[k]) } else { allowed[k] }
      openings[k] = min(max(openings[k], ask.low[k]), min(ask.high[k], most))
      changes[k] |= max(openings[k] - before[k], before[k] - openings[k])
    }

    @openings[b] = openings
  }

  if lanes_where(k => changes[k] > 0) != 0 { @network.solve(@openings) }
  lanes_where(k => changes[k] > 1) == 0
}

inline fn Balance.allow(edit self, share: Share) {
  require @demand.background.size == @allowed.size, @featured.size == @allowed.size
  claim @allows(@network, share, @demand.background)

  if share == whole {
    if @is_limited { @allowed.fill(unlimited) }
  } else {
    for b, edit allowed in @allowed {
      var speeds = copy @demand.background[b]
      for k in 0..lanes { speeds[k] = i32(u32(speeds[k]) * u32(share) / whole) }
      var openings = banks.openings_for(speeds, @network.pressures_at(b))
      featured = @featured[b]
      for k in 0..lanes {
        openings[k] = if featured[k] == 1 { fully_open } else { openings[k] }
      }

      allowed = openings
    }
  }

  @is_limited = share < whole
}

// Takes up where another balance left off. `allowed` is empty if that one wasn't limited.
pub fn Balance.set(edit self, openings: [Openings], allowed: [Openings]) {
  @openings.copy_from(openings)
  @network.solve(@openings)
  @is_limited = not allowed.is_empty()
  if @is_limited { @allowed.copy_from(allowed) } else { @allowed.fill(unlimited) }
}

// Starts from another balance of the same pump.
pub fn Balance.copy_openings(edit self, other: Balance) {
  @openings.copy_from(other.openings)
  @network.copy_pressures(other.network)
}

pub fn Balance.speed_of(self, seat: Seat) -> Speed {
  @network.speed_of(seat, @openings[seat.bank][seat.lane])
}
