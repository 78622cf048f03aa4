// The plain version of ../balance.stet, which the tests compare it with.
//
// Chooses a pump's valve openings for one tick. Each opening changes the pressure for all the
// others, so they're adjusted together, in rounds, until they settle.
import ./network { Network }
import ../priority { Load, Share, whole }
import ../show { Pump }
import ../units { Opening, Speed, fully_open }

// A round removes about as large a part of the error as the pipes keep of the pump's head. Whatever
// is left after the last round is taken up in the next tick, which starts from there.
const max_rounds = 400

// The speed that a jet should have, and the openings that its valve can choose from. A valve that's
// only on its way somewhere has no speed, and so takes the lowest. A featured jet never
// needs more pressure than its `most_need`.
pub data Ask { speed: Speed, low: Opening, high: Opening, most_need: Speed? = none }
  where low <= high

pub type Balance {
  pub readonly network: Network,  // solved for `openings`
  pub readonly openings: List<Opening>,

  // How far each valve may open without robbing a featured jet. That overrides an Ask's `low`.
  pub readonly allowed: List<Opening>,
  pub readonly share: Share = whole,
  is_featured: List<Bool>,

  // Scratch space, for each jet or each junction.
  demands: List<Speed>,
  loads: List<Load>,
  heads: List<Int>,
}

pub fn Balance.new(pump: Pump) -> Balance {
  network = Network(pump)
  Balance {
    openings: List.filled(pump.jets.size, 0),
    allowed: List.filled(pump.jets.size, fully_open),
    is_featured: pump.jets.map(jet => jet.is_featured),
    demands: List.filled(pump.jets.size, 0),
    loads: network.segments.map(segment => Load { from: segment.from }),
    heads: List.filled(network.segments.size, 0),
    network,
  }
}

// Finds the openings that the jets should have. A background valve may be left below its `low`.
pub fn Balance.settle(edit self, asks: [Ask]) {
  require asks.size == @openings.size

  for _ in 0..max_rounds {
    @allow(@background_share(asks))
    if @adjust(asks, keeps_to_low: false) { return }
  }
}

// Call this after `settle`. If a background valve can't close as far as it should have, this leaves
// it where it can get to, and has the other valves make up for it.
pub fn Balance.keep_within_reach(edit self, asks: [Ask]) {
  require asks.size == @openings.size

  if every jet in 0..asks.size { @openings[jet] >= asks[jet].low } { return }
  for _ in 0..max_rounds {
    if @adjust(asks, keeps_to_low: true) { return }
  }
}

// Whether a featured jet is short of its speed by enough to matter, which is 0.5% of its height.
pub fn Balance.is_featured_jet_short(self, asks: [Ask]) -> Bool {
  any jet in 0..asks.size {
    @is_featured[jet] and @speed_of(jet) * 400 < asks[jet].speed * 399
  }
}

fn Balance.allow(edit self, share: Share) {
  @share = share
  for jet, edit allowed in @allowed {
    allowed = if @is_featured[jet] or share == whole {
      fully_open
    } else {
      opening_for(@demands[jet] * share / whole, @network.pressure_at(jet))
    }
  }
}

// Gives each valve the opening that suits the present pressure, and returns true if they've
// settled.
fn Balance.adjust(edit self, asks: [Ask], keeps_to_low: Bool) -> Bool {
  var largest_change = 0
  for jet, ask in asks {
    wanted = opening_for(ask.speed, @network.pressure_at(jet)).clamp(ask.low, ask.high)
    opening = min(wanted, if keeps_to_low { max(@allowed[jet], ask.low) } else { @allowed[jet] })
    largest_change = max(largest_change, (opening - @openings[jet]).abs())
    @openings[jet] = opening
  }

  if largest_change > 0 { @network.solve(@openings) }
  largest_change <= 1
}

// Replaces the openings with the ones that the valves really have.
pub fn Balance.set(edit self, openings: [Opening]) {
  if @openings == openings { return }
  @openings.copy_from(openings)
  @network.solve(@openings)
}

pub fn Balance.speed_of(self, jet: Size) -> Speed { @network.speed_of(jet, @openings[jet]) }

fn opening_for(speed: Speed, pressure: Speed) -> Opening {
  if speed == 0 { return 0 }
  if speed >= pressure { return fully_open }
  (speed * fully_open + pressure / 2) / pressure
}

// Adds up what the jets would draw at the present pressures, and asks how much of it can be spared.
fn Balance.background_share(edit self, asks: [Ask]) -> Share {
  for edit load in @loads { load = Load { from: load.from } }
  var has_need = false
  for jet, ask in asks {
    nozzle = @network.nozzles[jet]
    edit load = @loads[nozzle.from]
    least = @network.speed_of(jet, ask.low)
    if @is_featured[jet] {
      load.featured_flow += nozzle.area * ask.speed.clamp(least, @network.speed_of(jet, ask.high))
      need = pressure_needed(ask, @network.source)
      load.need = max(load.need, min(need, ask.most_need else need))
      has_need = has_need or ask.speed > 0
    } else {
      // This ignores `high`, or a jet that's been lowered would be scaled again from there.
      @demands[jet] = ask.speed.clamp(least, @network.pressure_at(jet))
      load.background_flow += nozzle.area * @demands[jet]
    }
  }

  if not has_need { return whole }
  for junction in reverse 0..@loads.size {
    load = @loads[junction]
    if junction > 0 {
      @loads[load.from].featured_flow += load.featured_flow
      @loads[load.from].background_flow += load.background_flow
    }

    area = @network.segments[junction].area
    @loads[junction].featured_flow = load.featured_flow / area
    @loads[junction].background_flow = load.background_flow / area
  }

  priority.background_share(@network.source, @loads, guess: whole, edit @heads)
}

// A valve that can't open any further in this tick needs the pressure to make up for it. So the
// background can only rise as fast as the featured valves can follow. Every need above the pump's
// own pressure is equally out of reach.
fn pressure_needed(ask: Ask, source: Speed) -> Speed {
  if ask.speed == 0 { return 0 }
  if ask.speed * fully_open > source * ask.high { return source + 1 }
  (ask.speed * fully_open).ceil_div(ask.high)
}
