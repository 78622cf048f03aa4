// Steers a bank of jets through a rehearsal, a tick at a time. Each field has a lane for each jet.
part proofs/pilots

import ./asks { Asks }
import ./banks {
  Flags, Lane, LaneFlag, LaneOpening, LaneSpeed, LaneStep, Leans, Openings, Pressures, Speeds,
  lanes, lanes_where, max_speed, widest_turn,
}
import ./outcome { Obstacle, late_ticks }
import ./score { Target }
import ./units { Speed, fully_open, one }

// No show comes near this tick.
pub const far_off = 1 << 27

pub type Tick = i32 where -far_off <= it <= far_off
type Ticks = [Tick; lanes]

// A shot is rising until its water peaks on the beat. That's its first tick, if all goes well.
pub const resting = 0
pub const rising = 1
pub const holding = 2

// A speed may be off by one part in so many, which is twice as much in height or in head.
const trim_parts = 1000          // before its valve counts as not being in place
pub const shortfall_parts = 400  // before a featured jet counts as short
const overshoot_parts = 200      // before its valve is blamed for water that's too high

// A patient jet never needs the last one of this many parts of the pump's pressure.
const reserve_parts = 400

// Whether a speed is under the one that's wanted by more than one part in so many.
pub inline fn is_under(speed: LaneSpeed, wanted: LaneSpeed, parts: Parts) -> Bool {
  speed * parts < wanted * (parts - 1)
}

pub type Parts = i32 where 1 <= it <= trim_parts

pub data Pilots {
  valve_step: [LaneStep; lanes],
  swivel_step: [LaneStep; lanes],
  valve: Openings = [0; lanes],
  swivel: Leans = [0; lanes],
  phase: [i32; lanes] = [resting; lanes],
  has_given_way: Flags = [0; lanes],  // and its valve has yet to catch up

  // The present shot. At some ticks from its start, it leans by `lean + sweep × ticks + nudge`.
  cue: [u32; lanes] = [0; lanes],
  start: Ticks = [0; lanes],
  at: Ticks = [0; lanes],
  hold: Ticks = [0; lanes],
  upward: Speeds = [0; lanes],
  lean: Leans = [0; lanes],
  sweep: [F64; lanes] = [0.0; lanes],
  nudge: [F64; lanes] = [0.0; lanes],
  is_patient: Flags = [0; lanes],

  // The next shot and the next ceiling.
  next_start: Ticks = [far_off; lanes],
  next_opening: Openings = [0; lanes],
  next_lean: Leans = [0; lanes],
  ceiling_tick: Ticks = [far_off; lanes],
  ceiling_opening: Openings = [fully_open; lanes],

  // These follow from the rest. `speed` is what reaches `upward` at the present lean.
  cosine: banks.Cosines = [one; lanes],
  speed: Speeds = [0; lanes],
  ceiling: Openings = [fully_open; lanes],
  wants_water: Flags = [0; lanes],
  is_behind: Flags = [0; lanes],
}

// Whether two lists have the same motors, and each valve and swivel is within so many steps.
pub spec fn are_within(
  before: [Pilots],
  after: [Pilots],
  valve_steps: Int,
  swivel_steps: Int,
) -> Bool {
  before.size == after.size
    and every b in 0..after.size { after[b].is_within(before[b], valve_steps, swivel_steps) }
}

pub spec fn Pilots.is_within(self, before: Pilots, valve_steps: Int, swivel_steps: Int) -> Bool {
  @valve_step == before.valve_step and @swivel_step == before.swivel_step and every k in 0..lanes {
    (@valve[k] - before.valve[k]).abs() <= valve_steps * @valve_step[k]
      and (@swivel[k] - before.swivel[k]).abs() <= swivel_steps * @swivel_step[k]
  }
}

pub fn Pilots.begin_shot(
  edit self,
  k: Lane,
  cue: u32,
  target: Target,
  start: Int,
  is_patient: Bool,
) {
  @is_patient[k] = i32(Int(is_patient))
  @phase[k] = rising
  @cue[k] = cue
  @start[k] = i32(start)
  @at[k] = target.at
  @hold[k] = target.hold
  @upward[k] = target.upward
  @lean[k] = target.lean
  (@sweep[k], @nudge[k]) = sweep_of(Int(target.last_lean) - target.lean, max(target.hold, 1))
}

// Returns a sweep and its nudge, which is half a unit of the dividend, as in banks.stet.
inline fn sweep_of(turn: Int, hold: Int) -> (F64, F64) {
  per_tick = 1.0 / F64(hold)
  (F64(turn) * per_tick, F64(turn.sign()) * 0.5 * per_tick)
}

inline fn turn_after(age: F64, sweep: F64, nudge: F64) -> Int {
  age.mul_add(sweep, nudge).to_int_clamped(-widest_turn, widest_turn)
}

// Returns how far a motor may still be from where the next shot needs it. It arrives a tick early,
// which leaves it a step either way to make up for a pressure that wasn't foreseen.
inline fn leeway(start: Tick, tick: Tick, step: LaneStep) -> i32 {
  (start - 1 - tick).clamp(0, widest_turn) * step
}

// Ends each hold whose valve has to leave for the next shot, since the next beat matters more. Then
// it turns the nozzles, and returns true if any moved.
pub inline fn Pilots.steer(edit self, tick: Tick) -> Bool {
  claim every k in 0..lanes { (@swivel[k] - old @swivel[k]).abs() <= @swivel_step[k] }

  var phase = @phase, swept = [i32(0); lanes], swivel = @swivel
  for k in 0..lanes {
    distance = max(@next_opening[k] - @valve[k], @valve[k] - @next_opening[k])
    is_due = distance > leeway(@next_start[k], tick, @valve_step[k])
    phase[k] = if (phase[k] == holding) & is_due { resting } else { phase[k] }
  }

  var ages = [F64(0); lanes], turned = [i32(0); lanes]
  for k in 0..lanes { ages[k] = F64(min(tick - @start[k], @hold[k])) }
  for k in 0..lanes { turned[k] = i32(turn_after(ages[k], @sweep[k], @nudge[k])) }

  for k in 0..lanes {
    swept[k] = if phase[k] == resting { swivel[k] } else { @lean[k] + turned[k] }
  }

  for k in 0..lanes {
    // A nozzle turns as soon as its valve is opening, or it would throw a low arch's water upright.
    needed = @next_opening[k] - leeway(@next_start[k], tick, @valve_step[k])
    slack = if needed > @valve[k] { 0 } else { leeway(@next_start[k], tick, @swivel_step[k]) }
    in_reach = min(max(swept[k], @next_lean[k] - slack), @next_lean[k] + slack)
    wanted = if phase[k] == rising { swept[k] } else { in_reach }
    swivel[k] = min(max(wanted, swivel[k] - @swivel_step[k]), swivel[k] + @swivel_step[k])
  }

  has_turned = lanes_where(k => swivel[k] != @swivel[k]) != 0
  @phase = phase
  @swivel = swivel
  has_turned
}

// Call this after a nozzle has turned or a shot has begun.
pub inline fn Pilots.aim(edit self) {
  @cosine = banks.cosines(@swivel)
  @speed = banks.speeds_along(@upward, @cosine)
}

// Whether each valve can get to any of its ask's openings in one step.
pub spec fn Pilots.can_reach(self, asks: Asks) -> Bool {
  every k in 0..lanes {
    @valve[k] - @valve_step[k] <= asks.low[k] and asks.high[k] <= @valve[k] + @valve_step[k]
  }
}

// Returns what the jets would like from their valves, which have these pressures behind them.
pub inline fn Pilots.ask(edit self, tick: Tick, pressures: Pressures, source: Speed) -> Asks {
  claim @can_reach(result)

  // Only a patient jet needs less, and that's still its speed, or all but 0.5% of the pump's head.
  claim every k in 0..lanes {
    result.most_need[k] == max_speed
      or (@is_patient[k] == 1 and result.most_need[k] >= min(result.speed[k], source * 399 / 400))
  }

  var speeds = [LaneSpeed(0); lanes], lows = [LaneOpening(0); lanes], highs = copy lows
  var ceiling = @ceiling, wants_water = @wants_water
  for k in 0..lanes {
    step = @valve_step[k]
    ticks_left = (@ceiling_tick[k] - tick).clamp(0, fully_open)
    ceiling[k] = min(@ceiling_opening[k] + ticks_left * step, fully_open)
    low = max(@valve[k] - step, 0)
    high = min(max(ceiling[k], low), min(@valve[k] + step, fully_open))

    // A resting valve stays as nearly shut as it can, and opens just in time.
    needed = @next_opening[k] - leeway(@next_start[k], tick, step)
    opening = min(max(needed, low), high)
    is_resting = @phase[k] == resting
    wants_water[k] = if is_resting & (needed <= 0) { 0 } else { 1 }
    speeds[k] = if is_resting { 0 } else { @speed[k] }
    lows[k] = if is_resting { opening } else { low }
    highs[k] = if is_resting { opening } else { high }
  }

  @ceiling = ceiling
  @wants_water = wants_water
  @is_behind = valves_behind(speeds, highs, banks.speeds_through(@valve, pressures), source)
  waiting: Flags = banks.row_of(k => @is_patient[k] & @is_behind[k])
  Asks(speeds, lows, highs, most_needs(waiting, speeds, source))
}

inline fn without_reserve(source: Speed) -> LaneSpeed {
  i32(source * (reserve_parts - 1) / reserve_parts)
}

// A valve is behind if it has yet to open as far as its speed calls for, or if it never could.
inline fn valves_behind(asked: Speeds, highs: Openings, present: Speeds, source: Speed) -> Flags {
  plenty = without_reserve(source)
  var behind = [LaneFlag(0); lanes]
  for k in 0..lanes {
    is_opening = is_under(present[k], asked[k], trim_parts) & (highs[k] < fully_open)
    behind[k] = if is_opening | (asked[k] > plenty) { 1 } else { 0 }
  }

  behind
}

// A jet that's waiting for its valve needs only the pressure that gives its speed wide open.
inline fn most_needs(waiting: Flags, asked: Speeds, source: Speed) -> Speeds {
  plenty = without_reserve(source)
  var needs = [LaneSpeed(0); lanes]
  for k in 0..lanes {
    needs[k] = if waiting[k] == 1 { min(asked[k], plenty) } else { max_speed }
  }

  needs
}

// Returns the same asks, as they'd be if every shot were patient.
pub inline fn Pilots.patiently(self, asks: Asks, source: Speed) -> Asks {
  Asks(asks.speed, asks.low, asks.high, most_needs(@is_behind, asks.speed, source))
}

// Returns the same asks, as they'd be if the valves could jump to any opening for their shots.
pub inline fn Pilots.without_travel(self, asks: Asks) -> Asks {
  var low = asks.low, high = asks.high
  for k in 0..lanes {
    low[k] = if asks.speed[k] > 0 { 0 } else { low[k] }
    high[k] = if asks.speed[k] > 0 { @ceiling[k] } else { high[k] }
  }

  Asks(asks.speed, low, high, asks.most_need)
}

// The openings are within the asks' reach. `allowed` is what the featured jets can spare.
pub inline fn Pilots.move_valves(edit self, openings: Openings, allowed: Openings) {
  var has_given_way = @has_given_way
  for k in 0..lanes {
    limit = min(allowed[k], @ceiling[k])
    is_held_back = (limit < fully_open) & (openings[k] >= limit)
    is_giving_way = is_held_back | ((has_given_way[k] == 1) & (openings[k] < fully_open))
    has_given_way[k] = if is_giving_way { @wants_water[k] } else { 0 }
  }

  @valve = openings
  @has_given_way = has_given_way
}

// Ends a tick in which the jets threw water at these speeds, to peak at these ticks. Lowered water
// peaks sooner, so a shot is timed by its peaks and not by the clock.
pub inline fn Pilots.end(edit self, upward: Speeds, peaks_at: [i32; lanes]) {
  var phase = @phase, has_given_way = @has_given_way
  for k in 0..lanes {
    is_met = (phase[k] != resting) & ((@upward[k] - upward[k]) * trim_parts < @upward[k])
    has_given_way[k] = if is_met { 0 } else { has_given_way[k] }
    phase[k] = if (phase[k] == rising) & (peaks_at[k] >= @at[k]) { holding } else { phase[k] }
    phase[k] = if peaks_at[k] >= @at[k] + @hold[k] { resting } else { phase[k] }
  }

  @phase = phase
  @has_given_way = has_given_way
}

// Returns what's to blame if this tick's water is a miss. The valve has just moved from `before`.
pub fn Pilots.obstacle(
  self,
  k: Lane,
  tick: Tick,
  upward: LaneSpeed,
  before: LaneOpening,
) -> Obstacle {
  is_too_high = (upward - @upward[k]) * overshoot_parts > @upward[k]
  if is_too_high { return :slow_valve }
  if @valve[k] == fully_open { return :low_pressure }
  if @has_given_way[k] == 1 { return :featured_jets }

  // A shot waits for pressure with its valve wide open, or else the schedule has put it off.
  was_put_off = tick == @start[k] and tick + units.ticks_to_peak(upward) > @at[k] + late_ticks
  if before == fully_open or was_put_off { :low_pressure } else { :slow_valve }
}
