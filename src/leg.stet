// Plays one leg of a pump's rehearsal, which is a short stretch of ticks. What happens depends only
// on the leg's State and Script, so a leg needn't be played twice with the same ones.
//
// A leg begins and ends in the middle of a tick, once the nozzles have turned and before the valves
// move. At that point the jets' asks follow from the rest, so a State doesn't have to hold them.
import ./asks { Asks }
import ./balance { Balance }
import ./banks { LaneStep, Seat, Speeds, each_lane, lanes, lanes_where, max_speed }
import ./network { Network }
import ./outcome { Throw }
import ./pilots {
  Pilots, Tick, are_within, far_off, holding, is_under, resting, rising, shortfall_parts,
}
import ./reel { Steps }
import ./score { Score }
import ./show { Pump }
import ./script { Leg, Limit, Launch, Script }
import ./state {
  State, age_in, has_given_way_in, is_patient_in, is_word_for, jet_word, phase_in, shot_word,
  swivel_in, valve_in,
}
import ./units { fully_open }

// Next time, this cue should leave this long before its beat, through this opening.
pub data Lesson { cue: u32, flight: u16, opening: u16 }

// Water that peaked on its cue's beat, or else lower or higher than the rest of its hold in a leg.
pub data Sighting { cue: u32, throw: Throw }

// When the last of a cue's own water leaves, and when it peaks.
pub data HoldEnd { cue: u32, last_launch: i32, last_peak: i32 }

// A rehearsal learns lessons, and watches only the featured jets. The final run learns nothing, and
// watches every jet.
pub type Purpose = rehearsal | final_run

// A bank's places in the script, and the speeds beyond which its water is worth a Sighting.
data Watch {
  launch: [u32; lanes] = [0; lanes],
  limit: [u32; lanes] = [0; lanes],
  lowest: Speeds = [0; lanes],
  highest: Speeds = [max_speed; lanes],

  // In the final run, the lanes whose latest water was a cue's own, and when that peaks.
  playing: u32 = 0,
  cue: [u32; lanes] = [0; lanes],
  peaks_at: [i32; lanes] = [0; lanes],
}

inline fn Watch.note_holds(edit self, pilots: Pilots, on_beat: u32, peaks_at: [i32; lanes]) {
  @playing = on_beat | lanes_where(k => pilots.phase[k] == holding)
  @cue = pilots.cue
  @peaks_at = peaks_at
}

pub type Player {
  pub readonly pilots: List<Pilots>,

  // What came of the last leg. A ceiling is missed where a valve that couldn't close in time left a
  // featured jet short. A featured cue is hurried if the background gave way only because its valve
  // was behind.
  pub readonly lessons: List<Lesson> = [],
  pub readonly missed_ceilings: List<Limit> = [],
  pub readonly hurried: List<u32> = [],
  pub readonly sightings: List<Sighting> = [],
  pub readonly hold_ends: List<HoldEnd> = [],

  purpose: Purpose,
  real: Balance,
  ideal: Balance,
  asks: List<Asks>,
  ideal_asks: List<Asks>,
  watches: List<Watch>,
  learners: List<Seat> = [],
  has_changed: Bool = false,  // whether the asks differ from the last tick's
}
  claim @pilots.size == @real.openings.size and @asks.size == @pilots.size

// Whether the balance has the valves where they are.
pub spec fn Player.is_balanced(self) -> Bool {
  every b in 0..@pilots.size { @real.openings[b] == @pilots[b].valve }
}

// Whether the valves are ready to move, and are only asked for what they can reach.
pub spec fn Player.is_ready(self) -> Bool {
  @is_balanced() and every b in 0..@pilots.size { @pilots[b].can_reach(@asks[b]) }
}

// Whether the motors are where a state has them.
pub spec fn Player.is_in(self, state: State) -> Bool {
  seats = @real.network.seats
  seats.size <= state.words.size
    and every jet in 0..seats.size { is_word_for(state.words[jet], @pilots, seats[jet]) }
}

// Whether each jet's lane has the steps of its own motors.
pub spec fn are_steps_of(pump: Pump, seats: [Seat], valves: [Steps], swivels: [Steps]) -> Bool {
  seats.size == pump.jets.size and every jet, seat in seats {
    seat.bank < valves.size
      and seat.bank < swivels.size
      and valves[seat.bank][seat.lane] == pump.jets[jet].valve_step()
      and swivels[seat.bank][seat.lane] == pump.jets[jet].swivel_step()
  }
}

pub fn Player.new(pump: Pump, purpose: Purpose) -> Player {
  claim if Network(pump) returns layout {
    are_steps_of(
      pump,
      layout.seats,
      result.pilots.map(bank => bank.valve_step),
      result.pilots.map(bank => bank.swivel_step),
    )
  }

  real = Balance(pump)
  valve_steps = real.network.spread(pump.jets.map(jet => LaneStep(i32(jet.valve_step()))), 1)
  swivel_steps = real.network.spread(pump.jets.map(jet => LaneStep(i32(jet.swivel_step()))), 1)
  count = valve_steps.size
  Player {
    pilots: List.filled_by(count, b => Pilots {
      valve_step: valve_steps[b],
      swivel_step: swivel_steps[b],
    }),
    purpose,
    ideal: real,
    real,
    asks: List.filled(count, Asks.shut()),
    ideal_asks: List.filled(count, Asks.shut()),
    watches: List.filled(count, Watch {}),
  }
}

pub fn Player.valve_steps(self) -> List<Steps> { @pilots.map(bank => bank.valve_step) }

pub fn Player.swivel_steps(self) -> List<Steps> { @pilots.map(bank => bank.swivel_step) }

// Returns the state at the leg's end.
pub fn Player.play(edit self, score: Score, leg: Leg, state: State, script: Script) -> State {
  @load(score, leg, state, script)
  if not is_silent(state, script) {
    for tick in leg.from..leg.to {
      @finish_tick(leg, i32(tick))
      @begin_tick(score, leg, script, i32(tick + 1))
    }
  }

  @state(leg.to)
}

// Whether nothing is due in a leg, so that its ticks can be skipped.
pub fn is_silent(state: State, script: Script) -> Bool {
  script.launches.is_empty() and script.limits.is_empty() and state.is_at_rest()
}

// Gets ready to play a leg.
pub simd fn Player.load(edit self, score: Score, leg: Leg, state: State, script: Script) {
  claim @is_ready() and @is_in(state)

  // No motor jumps from one leg to the next.
  claim if (old self).is_in(state) { are_within(old @pilots, @pilots, 0, 0) }

  @lessons.clear()
  @missed_ceilings.clear()
  @hurried.clear()
  @sightings.clear()
  @hold_ends.clear()
  @watches.fill(Watch {})
  for edit pilots in @pilots {
    pilots = Pilots {
      valve_step: pilots.valve_step,
      swivel_step: pilots.swivel_step,
      valve: pilots.valve,
      swivel: pilots.swivel,
    }
  }

  var at = @real.network.seats.size, launch = 0, limit = 0
  for jet in 0..@real.network.seats.size {
    invariant @pilots.size == old @pilots.size and jet <= state.words.size
    invariant every j in 0..jet { is_word_for(state.words[j], @pilots, @real.network.seats[j]) }
    invariant if (old self).is_in(state) { are_within(old @pilots, @pilots, 0, 0) }

    seat = @real.network.seats[jet]
    (word, k) = (state.words[jet], seat.lane)
    edit pilots = @pilots[seat.bank]
    pilots.valve[k] = i32(valve_in(word))
    pilots.swivel[k] = i32(swivel_in(word))
    pilots.has_given_way[k] = i32(has_given_way_in(word))
    phase = phase_in(word)
    if phase != resting {
      (cue, shot) = (state.words[at], state.words[at + 1])
      pilots.begin_shot(k, cue, score.targets[cue], leg.from - age_in(shot), is_patient_in(shot))
      pilots.phase[k] = i32(phase)
      @watch_afresh(seat)
      at += 2
    }

    @expect_launch(score, leg, script, jet, launch)
    while script.launches.get(launch) is some(next) and score.targets[next.cue].jet == jet {
      launch += 1
    }

    @expect_limit(leg, script, jet, limit)
    while script.limits.get(limit) is some(next) and next.jet == jet { limit += 1 }
  }

  @real.set(@pilots.map(pilots => pilots.valve), state.allowed else [])
  for b, edit pilots in @pilots {
    pilots.aim()
    @asks[b] = pilots.ask(i32(leg.from), @real.network.pressures_at(b), @real.network.source)
  }

  @has_changed = state.allowed is none
}

pub fn Player.state(self, tick: Int) -> State {
  claim @is_in(result)

  var words = List<u32>()
  seats = @real.network.seats
  words.reserve(
    seats.size + 2 * @pilots.sum(pilots => pilots.phase.count(phase => phase != resting))
  )
  for seat in seats {
    (pilots, k) = (@pilots[seat.bank], seat.lane)
    words.push(
      jet_word(pilots.valve[k], pilots.swivel[k], pilots.phase[k], pilots.has_given_way[k])
    )
  }

  for seat in seats {
    (pilots, k) = (@pilots[seat.bank], seat.lane)
    if pilots.phase[k] == resting { continue }

    // After its first tick, a shot's age only matters to a sweep.
    oldest = if pilots.sweep[k] == 0.0 { 1 } else { pilots.hold[k] }
    words.push(pilots.cue[k])
    words.push(shot_word(min(tick - pilots.start[k], oldest), pilots.is_patient[k]))
  }

  if @has_changed { return State { words } }
  State { words, allowed: if @real.is_limited { copy @real.allowed } else { [] } }
}

fn Player.watch_afresh(edit self, seat: Seat) {
  edit watch = @watches[seat.bank]
  if @purpose is :final_run or @real.featured[seat.bank][seat.lane] == 1 {
    watch.lowest[seat.lane] = max_speed
    watch.highest[seat.lane] = 0
  }
}

// Has a jet get ready for the script's launch at `index`, if that's one of its own.
fn Player.expect_launch(edit self, score: Score, leg: Leg, script: Script, jet: Size, index: Size) {
  Seat { bank, lane } = @real.network.seats[jet]
  edit pilots = @pilots[bank]
  @watches[bank].launch[lane] = u32(index)
  if script.launches.get(index) is some(launch) and score.targets[launch.cue].jet == jet {
    pilots.next_start[lane] = i32(leg.from + launch.after)
    pilots.next_opening[lane] = launch.opening
    pilots.next_lean[lane] = score.targets[launch.cue].lean
  } else {
    pilots.next_start[lane] = far_off
  }
}

fn Player.expect_limit(edit self, leg: Leg, script: Script, jet: Size, index: Size) {
  Seat { bank, lane } = @real.network.seats[jet]
  edit pilots = @pilots[bank]
  @watches[bank].limit[lane] = u32(index)
  if script.limits.get(index) is some(limit) and limit.jet == jet {
    pilots.ceiling_tick[lane] = i32(leg.from + limit.after)
    pilots.ceiling_opening[lane] = limit.opening
  } else {
    pilots.ceiling_tick[lane] = far_off
  }
}

// Starts the shots that are due, turns the nozzles, and works out what the jets ask for.
pub simd fn Player.begin_tick(edit self, score: Score, leg: Leg, script: Script, tick: Tick) {
  proved require @is_balanced()
  claim @is_ready()
  claim are_within(old @pilots, @pilots, valve_steps: 0, swivel_steps: 1)

  var changes = [i32(0); lanes]
  for b in 0..@pilots.size {
    invariant are_within(old @pilots, @pilots, valve_steps: 0, swivel_steps: 1)
    invariant every c in b..@pilots.size { @pilots[c].swivel == (old @pilots)[c].swivel }

    due = lanes_where(k => @pilots[b].next_start[k] <= tick)
    each_lane(due, k => {
      index = Int(@watches[b].launch[k])
      Launch { cue, is_patient, .. } = script.launches[index]
      @pilots[b].begin_shot(k, cue, score.targets[cue], tick, is_patient)
      @watch_afresh(Seat { bank: b, lane: k })
      @expect_launch(score, leg, script, score.targets[cue].jet, index + 1)
    })

    each_lane(lanes_where(k => @pilots[b].ceiling_tick[k] < tick), k => {
      index = Int(@watches[b].limit[k])
      @expect_limit(leg, script, script.limits[index].jet, index + 1)
    })

    edit pilots = @pilots[b]
    if pilots.steer(tick) or due != 0 { pilots.aim() }
    watch = @watches[b]
    each_lane(watch.playing & lanes_where(k => pilots.phase[k] != holding), k => {
      @hold_ends.push(HoldEnd {
        cue: watch.cue[k],
        last_launch: tick - 1,
        last_peak: watch.peaks_at[k],
      })
    })

    asks = pilots.ask(tick, @real.network.pressures_at(b), @real.network.source)
    edit before = @asks[b]
    for k in 0..lanes {
      changes[k] |= (asks.speed[k] ^ before.speed[k])
        | (asks.low[k] ^ before.low[k])
        | (asks.high[k] ^ before.high[k])
        | (asks.most_need[k] ^ before.most_need[k])
    }

    before = asks
  }

  @has_changed = lanes_where(k => changes[k] != 0) != 0
}

// Moves the valves, and sees what the jets throw.
pub simd fn Player.finish_tick(edit self, leg: Leg, tick: Tick) {
  proved require @is_ready()
  claim @is_balanced()
  claim are_within(old @pilots, @pilots, valve_steps: 1, swivel_steps: 0)

  if @has_changed {
    @real.settle(@asks)
    @real.keep_within_reach(@asks)
  }

  var short: u32 = 0, giving_way: u32 = 0
  for b, edit pilots in @pilots {
    before = copy pilots.valve
    pilots.move_valves(@real.openings[b], @real.allowed[b])
    speeds = banks.speeds_through(pilots.valve, @real.network.pressures_at(b))
    upward = banks.upward_parts(speeds, pilots.cosine)
    var peaks_at = banks.ticks_to_peak(upward)
    for k in 0..lanes { peaks_at[k] += tick }

    if @real.is_limited {
      (featured, asked) = (@real.featured[b], @asks[b].speed)
      short |= lanes_where(k => (featured[k] == 1) & is_under(speeds[k], asked[k], shortfall_parts))
      allowed = @real.allowed[b]
      giving_way |= lanes_where(
        k => (pilots.wants_water[k] == 1)
          & (allowed[k] < fully_open)
          & (pilots.valve[k] >= allowed[k])
      )
    }

    // The schedule can learn from a shot's first tick, and from the one that peaks on the beat.
    edit watch = @watches[b]
    on_beat = lanes_where(k => (pilots.phase[k] == rising) & (peaks_at[k] >= pilots.at[k]))
    if @purpose is :rehearsal {
      first = lanes_where(k => (pilots.phase[k] == rising) & (pilots.start[k] == tick))
      each_lane(on_beat | first, k => @learners.push(Seat { bank: b, lane: k }))
    }

    extreme = lanes_where(k => (upward[k] < watch.lowest[k]) | (upward[k] > watch.highest[k]))
    each_lane(extreme & (on_beat | lanes_where(k => pilots.phase[k] == holding)), k => {
      watch.lowest[k] = min(watch.lowest[k], upward[k])
      watch.highest[k] = max(watch.highest[k], upward[k])
      height = i32(units.peak_height(upward[k]))
      obstacle = pilots.obstacle(k, tick, upward[k], before[k])
      throw = Throw { launched: tick, height, peaks_at: peaks_at[k], obstacle }
      @sightings.push(Sighting { cue: pilots.cue[k], throw })
    })

    if @purpose is :final_run { watch.note_holds(pilots, on_beat, peaks_at) }
    pilots.end(upward, peaks_at)
  }

  if short != 0 { @note_ceilings(u16(tick - leg.from)) }
  if giving_way != 0 and @purpose is :rehearsal { @note_hurried() }
  if not @learners.is_empty() { @learn() }
}

// The background has given way. If it wouldn't have for patient shots, there's pressure to spare.
inline fn Player.note_hurried(edit self) {
  known = @hurried.size
  for b, pilots in @pilots {
    behind = lanes_where(k => (pilots.is_behind[k] == 1) & (@real.featured[b][k] == 1))
    each_lane(behind, k => { _ = @hurried.push_unique(pilots.cue[k]) })
  }

  if @hurried.size == known { return }
  for b, pilots in @pilots {
    @ideal_asks[b] = pilots.patiently(@asks[b], @real.network.source)
  }

  @ideal.copy_openings(@real)
  @ideal.settle(@ideal_asks)
  if @ideal.is_limited { @hurried.truncate(known) }
}

// Each valve that's to blame for a featured jet being short will close sooner next time.
inline fn Player.note_ceilings(edit self, after: u16) {
  for b, allowed in @real.allowed {
    each_lane(lanes_where(k => @pilots[b].valve[k] > allowed[k]), k => {
      jet = @real.network.banks[b].jets[k]
      @missed_ceilings.push(Limit { jet, after, opening: u16(allowed[k]) })
    })
  }
}

// Next time, these shots aim for what they'd have had if their valves had been in place.
inline fn Player.learn(edit self) {
  for b, pilots in @pilots { @ideal_asks[b] = pilots.without_travel(@asks[b]) }
  @ideal.copy_openings(@real)
  @ideal.settle(@ideal_asks)
  for seat in @learners {
    pilots = @pilots[seat.bank]
    upward = units.upward_part(@ideal.speed_of(seat), pilots.swivel[seat.lane])
    @lessons.push(Lesson {
      cue: pilots.cue[seat.lane],
      flight: u16(units.ticks_to_peak(upward)),
      opening: u16(@ideal.openings[seat.bank][seat.lane]),
    })
  }

  @learners.clear()
}
