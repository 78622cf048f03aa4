// Plays one leg of a pump's rehearsal, which is a short stretch of ticks. What happens depends only
// on the leg's State and Script, so a leg needn't be played twice with the same ones.
//
// A leg begins and ends in the middle of a tick, once the nozzles have turned and before the valves
// move. At that point the jets' asks follow from the rest, so a State doesn't have to hold them.
import ./asks { Asks }
import ./balance { Balance }
import ./banks { LaneStep, Seat, each_lane, lanes, lanes_where }
import ./network { Network }
import ./observer { Observer, Purpose, Shortage }
import ./pilots { Pilots, Tick, are_within, far_off, resting }
import ./reel { Steps }
import ./score { Score }
import ./script { Launch, Leg, Script }
import ./show { Pump }
import ./state {
  State, age_in, has_given_way_in, is_patient_in, is_word_for, jet_word, phase_in, shot_word,
  swivel_in, valve_in,
}

// Where a bank's jets are in the script.
data Places { launch: [u32; lanes] = [0; lanes], limit: [u32; lanes] = [0; lanes] }

pub type Player {
  pub readonly pilots: List<Pilots>,
  pub readonly observer: Observer,  // what came of the last leg
  balance: Balance,
  asks: List<Asks>,
  places: List<Places>,
  has_changed: Bool = false,  // whether the asks differ from the last tick's
}
  claim @pilots.size == @balance.openings.size and @asks.size == @pilots.size

// Whether the balance has the valves where they are.
pub spec fn Player.is_balanced(self) -> Bool {
  every b in 0..@pilots.size { @balance.openings[b] == @pilots[b].valve }
}

// Whether the valves are ready to move, and are only asked for what they can reach.
pub spec fn Player.is_ready(self) -> Bool {
  @is_balanced() and every b in 0..@pilots.size { @pilots[b].can_reach(@asks[b]) }
}

// Whether the motors are where a state has them.
pub spec fn Player.is_in(self, state: State) -> Bool {
  seats = @balance.network.seats
  seats.size <= state.words.size
    and every jet in 0..seats.size { is_word_for(state.words[jet], @pilots, seats[jet]) }
}

// Whether each jet's lane has the steps of its own motors.
pub spec fn are_steps_of(pump: Pump, seats: [Seat], valves: [Steps], swivels: [Steps]) -> Bool {
  seats.size == pump.jets.size and every jet, seat in seats {
    seat.bank < valves.size
      and seat.bank < swivels.size
      and valves[seat.bank][seat.lane] == pump.jets[jet].valve_step()
      and swivels[seat.bank][seat.lane] == pump.jets[jet].swivel_step()
  }
}

pub fn Player.new(pump: Pump, purpose: Purpose) -> Player {
  claim if Network(pump) returns layout {
    are_steps_of(
      pump,
      layout.seats,
      result.pilots.map(bank => bank.valve_step),
      result.pilots.map(bank => bank.swivel_step),
    )
  }

  balance = Balance(pump)
  valve_steps = balance.network.spread(pump.jets.map(jet => LaneStep(i32(jet.valve_step()))), 1)
  swivel_steps = balance.network.spread(pump.jets.map(jet => LaneStep(i32(jet.swivel_step()))), 1)
  count = valve_steps.size
  Player {
    pilots: List.filled_by(count, b => Pilots {
      valve_step: valve_steps[b],
      swivel_step: swivel_steps[b],
    }),
    observer: Observer(purpose, balance),
    balance,
    asks: List.filled(count, Asks.shut()),
    places: List.filled(count, Places {}),
  }
}

pub fn Player.valve_steps(self) -> List<Steps> { @pilots.map(bank => bank.valve_step) }

pub fn Player.swivel_steps(self) -> List<Steps> { @pilots.map(bank => bank.swivel_step) }

// Returns the state at the leg's end.
pub fn Player.play(edit self, score: Score, leg: Leg, state: State, script: Script) -> State {
  @load(score, leg, state, script)
  if not is_silent(state, script) {
    for tick in leg.from..leg.to {
      @finish_tick(leg, i32(tick))
      @begin_tick(score, leg, script, i32(tick + 1))
    }
  }

  @state(leg.to)
}

// Whether nothing is due in a leg, so that its ticks can be skipped.
pub fn is_silent(state: State, script: Script) -> Bool {
  script.launches.is_empty() and script.limits.is_empty() and state.is_at_rest()
}

// Gets ready to play a leg.
pub simd fn Player.load(edit self, score: Score, leg: Leg, state: State, script: Script) {
  claim @is_ready() and @is_in(state)

  // No motor jumps from one leg to the next.
  claim if (old self).is_in(state) { are_within(old @pilots, @pilots, 0, 0) }

  @observer.begin_leg()
  @places.fill(Places {})
  for edit pilots in @pilots {
    pilots = Pilots {
      valve_step: pilots.valve_step,
      swivel_step: pilots.swivel_step,
      valve: pilots.valve,
      swivel: pilots.swivel,
    }
  }

  var at = @balance.network.seats.size, launch = 0, limit = 0
  for jet in 0..@balance.network.seats.size {
    invariant @pilots.size == old @pilots.size and jet <= state.words.size
    invariant every j in 0..jet {
      is_word_for(state.words[j], @pilots, @balance.network.seats[j])
    }

    invariant if (old self).is_in(state) { are_within(old @pilots, @pilots, 0, 0) }

    seat = @balance.network.seats[jet]
    (word, k) = (state.words[jet], seat.lane)
    edit pilots = @pilots[seat.bank]
    pilots.valve[k] = i32(valve_in(word))
    pilots.swivel[k] = i32(swivel_in(word))
    pilots.has_given_way[k] = i32(has_given_way_in(word))
    phase = phase_in(word)
    if phase != resting {
      (cue, shot) = (state.words[at], state.words[at + 1])
      pilots.begin_shot(k, cue, score.targets[cue], leg.from - age_in(shot), is_patient_in(shot))
      pilots.phase[k] = i32(phase)
      @observer.begin_shot(seat)
      at += 2
    }

    @expect_launch(score, leg, script, jet, launch)
    while script.launches.get(launch) is some(next) and score.targets[next.cue].jet == jet {
      launch += 1
    }

    @expect_limit(leg, script, jet, limit)
    while script.limits.get(limit) is some(next) and next.jet == jet { limit += 1 }
  }

  @balance.set(@pilots.map(pilots => pilots.valve), state.allowed else [])
  for b, edit pilots in @pilots {
    pilots.aim()
    @asks[b] = pilots.ask(i32(leg.from), @balance.network.pressures_at(b), @balance.network.source)
  }

  @has_changed = state.allowed is none
}

pub fn Player.state(self, tick: Int) -> State {
  claim @is_in(result)

  var words = List<u32>()
  seats = @balance.network.seats
  words.reserve(
    seats.size + 2 * @pilots.sum(pilots => pilots.phase.count(phase => phase != resting))
  )
  for seat in seats {
    (pilots, k) = (@pilots[seat.bank], seat.lane)
    words.push(
      jet_word(pilots.valve[k], pilots.swivel[k], pilots.phase[k], pilots.has_given_way[k])
    )
  }

  for seat in seats {
    (pilots, k) = (@pilots[seat.bank], seat.lane)
    if pilots.phase[k] == resting { continue }

    // After its first tick, a shot's age only matters to a sweep.
    oldest = if pilots.sweep[k] == 0.0 { 1 } else { pilots.hold[k] }
    words.push(pilots.cue[k])
    words.push(shot_word(min(tick - pilots.start[k], oldest), pilots.is_patient[k]))
  }

  if @has_changed { return State { words } }
  State { words, allowed: if @balance.is_limited { copy @balance.allowed } else { [] } }
}

// Has a jet get ready for the script's launch at `index`, if that's one of its own.
fn Player.expect_launch(edit self, score: Score, leg: Leg, script: Script, jet: Size, index: Size) {
  Seat { bank, lane } = @balance.network.seats[jet]
  edit pilots = @pilots[bank]
  @places[bank].launch[lane] = u32(index)
  if script.launches.get(index) is some(launch) and score.targets[launch.cue].jet == jet {
    pilots.next_start[lane] = i32(leg.from + launch.after)
    pilots.next_opening[lane] = launch.opening
    pilots.next_lean[lane] = score.targets[launch.cue].lean
  } else {
    pilots.next_start[lane] = far_off
  }
}

fn Player.expect_limit(edit self, leg: Leg, script: Script, jet: Size, index: Size) {
  Seat { bank, lane } = @balance.network.seats[jet]
  edit pilots = @pilots[bank]
  @places[bank].limit[lane] = u32(index)
  if script.limits.get(index) is some(limit) and limit.jet == jet {
    pilots.ceiling_tick[lane] = i32(leg.from + limit.after)
    pilots.ceiling_opening[lane] = limit.opening
  } else {
    pilots.ceiling_tick[lane] = far_off
  }
}

// Starts the shots that are due, turns the nozzles, and works out what the jets ask for.
pub simd fn Player.begin_tick(edit self, score: Score, leg: Leg, script: Script, tick: Tick) {
  proved require @is_balanced()
  claim @is_ready()
  claim are_within(old @pilots, @pilots, valve_steps: 0, swivel_steps: 1)

  var changes = [i32(0); lanes]
  for b in 0..@pilots.size {
    invariant are_within(old @pilots, @pilots, valve_steps: 0, swivel_steps: 1)
    invariant every c in b..@pilots.size { @pilots[c].swivel == (old @pilots)[c].swivel }

    due = lanes_where(k => @pilots[b].next_start[k] <= tick)
    each_lane(due, k => {
      index = Int(@places[b].launch[k])
      Launch { cue, is_patient, .. } = script.launches[index]
      @pilots[b].begin_shot(k, cue, score.targets[cue], tick, is_patient)
      @observer.begin_shot(Seat { bank: b, lane: k })
      @expect_launch(score, leg, script, score.targets[cue].jet, index + 1)
    })

    each_lane(lanes_where(k => @pilots[b].ceiling_tick[k] < tick), k => {
      index = Int(@places[b].limit[k])
      @expect_limit(leg, script, script.limits[index].jet, index + 1)
    })

    edit pilots = @pilots[b]
    if pilots.steer(tick) or due != 0 { pilots.aim() }
    @observer.note_hold_ends(b, pilots, tick)

    asks = pilots.ask(tick, @balance.network.pressures_at(b), @balance.network.source)
    edit before = @asks[b]
    for k in 0..lanes {
      changes[k] |= (asks.speed[k] ^ before.speed[k])
        | (asks.low[k] ^ before.low[k])
        | (asks.high[k] ^ before.high[k])
        | (asks.most_need[k] ^ before.most_need[k])
    }

    before = asks
  }

  @has_changed = lanes_where(k => changes[k] != 0) != 0
}

// Moves the valves, and shows the observer what the jets throw.
pub simd fn Player.finish_tick(edit self, leg: Leg, tick: Tick) {
  proved require @is_ready()
  claim @is_balanced()
  claim are_within(old @pilots, @pilots, valve_steps: 1, swivel_steps: 0)

  if @has_changed {
    @balance.settle(@asks)
    @balance.keep_within_reach(@asks)
  }

  var shortage = Shortage()
  for b, edit pilots in @pilots {
    before = copy pilots.valve
    pilots.move_valves(@balance.openings[b], @balance.allowed[b])
    speeds = banks.speeds_through(pilots.valve, @balance.network.pressures_at(b))
    upward = banks.upward_parts(speeds, pilots.cosine)
    var peaks_at = banks.ticks_to_peak(upward)
    for k in 0..lanes { peaks_at[k] += tick }

    if @balance.is_limited { shortage.add(b, pilots, speeds, @balance, @asks[b]) }
    @observer.see_water(b, pilots, upward, peaks_at, tick, before)
    pilots.end(upward, peaks_at)
  }

  @observer.end_tick(leg, tick, shortage, @pilots, @balance, @asks)
}
