// The plain version of ../pilots.stet and ../observer.stet, which the tests compare them with.
//
// Steers one jet through a rehearsal, a tick at a time, and notes how each of its cues turned out.
import ./balance { Ask }
import ../outcome { Obstacle, Outcome, Throw }
import ./schedule { Ceiling, Schedule, Shot }
import ../show { Jet, Step }
import ./track { Track }
import ../units { Opening, Speed, fully_open }

// A shot is `rising` until its water peaks on the beat. That's its first tick, if all goes well.
type Phase = resting | rising(Shot) | holding(Shot)

pub type Pilot {
  pub readonly valve: Track,  // in the time that commands are sent, which is early by the delay
  pub readonly swivel: Track,
  pub readonly outcomes: List<Outcome?>,  // none for a cue that another took the jet from
  pub readonly missed_ceilings: List<Ceiling> = [],

  // These are in reverse, so that the next one is last.
  shots: List<Shot>,
  ceilings: List<Ceiling>,

  patient_cues: List<Size>,
  patient_need: Speed? = none,  // what would do for a patient shot, if the valve is behind
  phase: Phase = :resting,
  upward: Speed = 0,  // what the present shot asks for
  ceiling: Opening = fully_open,
  wants_water: Bool = false,
  has_given_way: Bool = false,
  last_opening: Opening = 0,
}

pub fn Pilot.new(jet: Jet, schedule: Schedule) -> Pilot {
  Pilot {
    valve: Track(jet.valve_step()),
    swivel: Track(jet.swivel_step()),
    outcomes: List.filled(jet.cues.size, none),
    shots: schedule.running_order(jet.cues).reversed(),
    ceilings: schedule.ceilings.reversed(),
    patient_cues: schedule.patient_cues,
  }
}

// Returns a tick that's early enough for the first shot, or none if the jet has no cues.
pub fn Pilot.first_tick(self) -> Int? {
  first = try @shots.last()
  first.start - 1 - max(fully_open.ceil_div(@valve.step), units.max_lean.ceil_div(@swivel.step))
}

pub fn Pilot.is_done(self) -> Bool {
  @shots.is_empty() and @phase is :resting and @valve.value() == 0
}

// Begins a tick. It turns the nozzle, and returns what the jet would like from its valve, which
// has this pressure behind it.
pub fn Pilot.begin(edit self, jet: Jet, tick: Int, pressure: Speed, source: Speed) -> Ask {
  @choose_shot(jet, tick)
  @turn(jet, tick)
  while @ceilings.last() is some(ceiling) and ceiling.tick < tick { _ = @ceilings.pop() }
  @ceiling = @ceilings.last()?.opening_at(tick, @valve.step) else fully_open

  low = max(@valve.value() - @valve.step, 0)
  high = @ceiling.clamp(low, min(@valve.value() + @valve.step, fully_open))
  @patient_need = none
  if @cue() is some(cue) {
    @wants_water = true
    (speed, plenty) = (units.speed_along(@upward, @swivel.value()), source * 399 / 400)
    is_narrow = pressure * @valve.value() / fully_open * 1000 < speed * 999
    if speed > plenty or (is_narrow and high < fully_open) { @patient_need = min(speed, plenty) }
    return Ask {
      speed,
      low,
      high,
      most_need: if @patient_cues.has(cue) { @patient_need } else { none },
    }
  }

  // A resting valve stays as nearly shut as it can, and opens just in time.
  needed = @shots.last().map(next => next.opening - leeway(next, tick, @valve.step)) else 0
  @wants_water = needed > 0
  opening = needed.clamp(low, high)
  Ask { speed: 0, low: opening, high: opening }
}

fn Pilot.cue(self) -> Size? {
  (:rising(shot) | :holding(shot)) = @phase else return none
  shot.cue
}

// Returns the cue that's being played, if the valve is behind.
pub fn Pilot.behind_for(self) -> Size? {
  if @patient_need is none { none } else { @cue() }
}

pub fn Pilot.patiently(self, ask: Ask) -> Ask { Ask { ..ask, most_need: @patient_need } }

pub fn Pilot.is_held_to(self, allowed: Opening) -> Bool {
  @wants_water and allowed < fully_open and @valve.value() >= allowed
}

// Returns how far a motor may still be from where a shot needs it. It arrives a tick early, which
// leaves it a step either way to make up for a pressure that wasn't foreseen.
fn leeway(shot: Shot, tick: Int, step: Step) -> Int { (shot.start - 1 - tick) * step }

// The next beat matters more than the end of a hold, but no more than this one.
fn Pilot.choose_shot(edit self, jet: Jet, tick: Int) {
  next = @shots.last() else return
  if next.start <= tick {
    @phase = :rising(next)
    @upward = units.speed_to_reach(jet.cues[next.cue].height)
    _ = @shots.pop()
  } else if @phase is :holding(_) {
    if (next.opening - @valve.value()).abs() > leeway(next, tick, @valve.step) { @phase = :resting }
  }
}

fn Pilot.turn(edit self, jet: Jet, tick: Int) {
  var lean = match @phase {
    :resting => @swivel.value()
    :rising(shot) | :holding(shot) => jet.cues[shot.cue].lean_after(tick - shot.start)
  }

  if @phase is not :rising(_) and @shots.last() is some(next) {
    is_opening = next.opening - leeway(next, tick, @valve.step) > @valve.value()
    slack = if is_opening { 0 } else { leeway(next, tick, @swivel.step) }
    lean = lean.clamp(jet.cues[next.cue].lean - slack, jet.cues[next.cue].lean + slack)
  }

  @swivel.move_toward(tick, lean)
}

// Returns the Ask of a valve that could jump to any opening for its shot.
pub fn Pilot.without_travel(self, ask: Ask) -> Ask {
  if @phase is :resting { ask } else { Ask { ..ask, low: 0, high: @ceiling } }
}

// Moves the valve toward an opening. `allowed` is what the featured jets can spare.
pub fn Pilot.move_valve(edit self, jet: Jet, tick: Int, opening: Opening, allowed: Opening) {
  @last_opening = @valve.value()
  @valve.move_toward(tick - jet.valve_delay, opening)
  if @is_held_to(min(allowed, @ceiling)) { @has_given_way = true }
  if not @wants_water or @valve.value() == fully_open { @has_given_way = false }
}

// Call this when a featured jet is short. If this valve is to blame, it'll close sooner next time.
pub fn Pilot.note_ceiling(edit self, tick: Int, allowed: Opening) {
  if @valve.value() > allowed { @missed_ceilings.push(Ceiling { tick, opening: allowed }) }
}

// Ends a tick in which the jet had this speed. If it was a shot's first tick, or the one whose
// water peaks on the beat, this returns the shot's cue, since the schedule can learn from those
// ticks.
pub fn Pilot.end(edit self, jet: Jet, tick: Int, speed: Speed) -> Size? {
  (:rising(shot) | :holding(shot)) = @phase else return none
  cue = jet.cues[shot.cue]
  upward = units.upward_part(speed, @swivel.value())
  peaks_at = tick + units.ticks_to_peak(upward)
  throw = Throw {
    launched: i32(tick),
    height: i32(units.peak_height(upward)),
    peaks_at: i32(peaks_at),
    obstacle: @obstacle(upward, was_put_off: tick == shot.start and peaks_at > cue.at + 3),
  }

  if (@upward - upward) * 1000 < @upward { @has_given_way = false }

  // Lowered water peaks sooner, so a shot is timed by its peaks and not by the clock.
  is_on_beat = @phase is :rising(_) and throw.peaks_at >= cue.at
  if is_on_beat {
    @outcomes[shot.cue] = Outcome(throw)
    @phase = :holding(shot)
  } else if edit @outcomes[shot.cue] is some(outcome) {
    if throw.height < outcome.lowest.height { outcome.lowest = throw }
    if throw.height > outcome.highest.height { outcome.highest = throw }
  }

  if edit @outcomes[shot.cue] is some(outcome) {
    outcome.last_launch = throw.launched
    outcome.last_peak = throw.peaks_at
  }

  if throw.peaks_at >= cue.until { @phase = :resting }
  if is_on_beat or tick == shot.start { shot.cue } else { none }
}

fn Pilot.obstacle(self, upward: Speed, was_put_off: Bool) -> Obstacle {
  if upward * 200 > @upward * 201 { return :slow_valve }
  if @valve.value() == fully_open { return :low_pressure }
  if @has_given_way { return :featured_jets }
  if was_put_off or @last_opening == fully_open { :low_pressure } else { :slow_valve }
}
