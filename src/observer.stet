// Watches a leg being played, and takes notes for the planner. It changes nothing that it sees.
import ./asks { Asks }
import ./balance { Balance }
import ./banks { Lane, LaneSpeed, Openings, Seat, Speeds, each_lane, lanes, lanes_where, max_speed }
import ./outcome { Throw }
import ./pilots { Pilots, Tick, holding, is_under, rising, shortfall_parts }
import ./script { Leg, Limit }
import ./units { fully_open }

// Next time, this cue should leave this long before its beat, through this opening.
pub data Lesson { cue: u32, flight: u16, opening: u16 }

// Water that peaked on its cue's beat, or else lower or higher than the rest of its hold in a leg.
pub data Sighting { cue: u32, throw: Throw }

// When the last of a cue's own water leaves, and when it peaks.
pub data HoldEnd { cue: u32, last_launch: i32, last_peak: i32 }

// A rehearsal learns lessons, and watches only the featured jets. The final run learns nothing, and
// watches every jet.
pub type Purpose = rehearsal | final_run

// The speeds beyond which a bank's water is worth a Sighting.
data Watch {
  lowest: Speeds = [0; lanes],
  highest: Speeds = [max_speed; lanes],

  // In the final run, the lanes whose latest water was a cue's own, and when that peaks.
  playing: u32 = 0,
  cue: [u32; lanes] = [0; lanes],
  peaks_at: [i32; lanes] = [0; lanes],
}

// Returns the lanes, of those that are playing, whose water is the lowest or the highest yet.
inline fn Watch.new_extremes(self, playing: u32, upward: Speeds) -> u32 {
  playing & lanes_where(k => (upward[k] < @lowest[k]) | (upward[k] > @highest[k]))
}

inline fn Watch.widen(edit self, k: Lane, upward: LaneSpeed) {
  @lowest[k] = min(@lowest[k], upward)
  @highest[k] = max(@highest[k], upward)
}

inline fn Watch.note_holds(edit self, playing: u32, pilots: Pilots, peaks_at: [i32; lanes]) {
  @playing = playing
  @cue = pilots.cue
  @peaks_at = peaks_at
}

pub type Observer {
  // The notes on this leg. A ceiling is missed where a valve that couldn't close in time left a
  // featured jet short. A featured cue is hurried if the background gave way only because its valve
  // was behind.
  pub readonly lessons: List<Lesson> = [],
  pub readonly missed_ceilings: List<Limit> = [],
  pub readonly hurried: List<u32> = [],
  pub readonly sightings: List<Sighting> = [],
  pub readonly hold_ends: List<HoldEnd> = [],

  purpose: Purpose,
  watches: List<Watch>,
  learners: List<Seat> = [],  // the jets that have a lesson in this tick

  // Scratch space, for trying what other asks would have come to.
  trial: Balance,
  trial_asks: List<Asks>,
}

pub fn Observer.new(purpose: Purpose, balance: Balance) -> Observer {
  count = balance.openings.size
  Observer {
    purpose,
    watches: List.filled(count, Watch {}),
    trial: balance,
    trial_asks: List.filled(count, Asks.shut()),
  }
}

pub inline fn Observer.begin_leg(edit self) {
  @lessons.clear()
  @missed_ceilings.clear()
  @hurried.clear()
  @sightings.clear()
  @hold_ends.clear()
  @watches.fill(Watch {})
}

pub fn Observer.begin_shot(edit self, seat: Seat) {
  edit watch = @watches[seat.bank]
  if @purpose is :final_run or @trial.featured[seat.bank][seat.lane] == 1 {
    watch.lowest[seat.lane] = max_speed
    watch.highest[seat.lane] = 0
  }
}

// Call this once bank `b` has been steered into a new tick.
pub inline fn Observer.note_hold_ends(edit self, b: Size, pilots: Pilots, tick: Tick) {
  watch = @watches[b]
  each_lane(watch.playing & lanes_where(k => pilots.phase[k] != holding), k => {
    @hold_ends.push(HoldEnd {
      cue: watch.cue[k],
      last_launch: tick - 1,
      last_peak: watch.peaks_at[k],
    })
  })
}

// The valves of bank `b` have just moved from `before`.
pub inline fn Observer.see_water(
  edit self,
  b: Size,
  pilots: Pilots,
  upward: Speeds,
  peaks_at: [i32; lanes],
  tick: Tick,
  before: Openings,
) {
  edit watch = @watches[b]
  var playing = lanes_where(k => pilots.phase[k] == holding)
  before_beat = lanes_where(k => pilots.phase[k] == rising)
  if before_beat != 0 {
    on_beat = before_beat & lanes_where(k => peaks_at[k] >= pilots.at[k])
    playing |= on_beat

    // The schedule can learn from a shot's first tick, and from the one that peaks on the beat.
    if @purpose is :rehearsal {
      first = before_beat & lanes_where(k => pilots.start[k] == tick)
      each_lane(on_beat | first, k => @learners.push(Seat { bank: b, lane: k }))
    }
  }

  each_lane(watch.new_extremes(playing, upward), k => {
    watch.widen(k, upward[k])
    height = i32(units.peak_height(upward[k]))
    obstacle = pilots.obstacle(k, tick, upward[k], before[k])
    throw = Throw { launched: tick, height, peaks_at: peaks_at[k], obstacle }
    @sightings.push(Sighting { cue: pilots.cue[k], throw })
  })

  if @purpose is :final_run { watch.note_holds(playing, pilots, peaks_at) }
}

// The lanes in which any bank has a featured jet that's short, or a valve that's held back.
pub type Shortage { short: u32 = 0, held_back: u32 = 0 }

pub inline fn Shortage.new() -> Shortage { Shortage {} }

pub inline fn Shortage.add(
  edit self,
  b: Size,
  pilots: Pilots,
  speeds: Speeds,
  balance: Balance,
  asks: Asks,
) {
  (featured, allowed) = (balance.featured[b], balance.allowed[b])
  @short |= lanes_where(
    k => (featured[k] == 1) & is_under(speeds[k], asks.speed[k], shortfall_parts)
  )
  @held_back |= lanes_where(
    k => (pilots.wants_water[k] == 1) & (allowed[k] < fully_open) & (pilots.valve[k] >= allowed[k])
  )
}

// Takes the notes that depend on all the banks.
pub inline fn Observer.end_tick(
  edit self,
  leg: Leg,
  tick: Tick,
  shortage: Shortage,
  all: [Pilots],
  balance: Balance,
  asks: [Asks],
) {
  if shortage.short != 0 { @note_ceilings(all, balance, u16(tick - leg.from)) }
  if shortage.held_back != 0 and @purpose is :rehearsal { @note_hurried(all, balance, asks) }
  if not @learners.is_empty() { @note_lessons(all, balance, asks) }
}

// Each valve that's to blame for a featured jet being short will close sooner next time.
inline fn Observer.note_ceilings(edit self, all: [Pilots], balance: Balance, after: u16) {
  for b, allowed in balance.allowed {
    each_lane(lanes_where(k => all[b].valve[k] > allowed[k]), k => {
      jet = balance.network.banks[b].jets[k]
      @missed_ceilings.push(Limit { jet, after, opening: u16(allowed[k]) })
    })
  }
}

// The background has given way. If it wouldn't have for patient shots, there's pressure to spare.
inline fn Observer.note_hurried(edit self, all: [Pilots], balance: Balance, asks: [Asks]) {
  known = @hurried.size
  for b, pilots in all {
    behind = lanes_where(k => (pilots.is_behind[k] == 1) & (balance.featured[b][k] == 1))
    each_lane(behind, k => { _ = @hurried.push_unique(pilots.cue[k]) })
  }

  if @hurried.size == known { return }
  for b, pilots in all {
    @trial_asks[b] = pilots.patiently(asks[b], balance.network.source)
  }

  @settle_trial(balance)
  if @trial.is_limited { @hurried.truncate(known) }
}

// Next time, the learners aim for what they'd have had if their valves had been in place.
inline fn Observer.note_lessons(edit self, all: [Pilots], balance: Balance, asks: [Asks]) {
  for b, pilots in all { @trial_asks[b] = pilots.without_travel(asks[b]) }
  @settle_trial(balance)
  for seat in @learners {
    pilots = all[seat.bank]
    upward = units.upward_part(@trial.speed_of(seat), pilots.swivel[seat.lane])
    @lessons.push(Lesson {
      cue: pilots.cue[seat.lane],
      flight: u16(units.ticks_to_peak(upward)),
      opening: u16(@trial.openings[seat.bank][seat.lane]),
    })
  }

  @learners.clear()
}

inline fn Observer.settle_trial(edit self, from: Balance) {
  @trial.copy_openings(from)
  @trial.settle(@trial_asks)
}
