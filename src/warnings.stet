// Finds water that goes where no cue sent it. The water comes from playing a pump's commands, and
// the rest of the plan only says which cue each tick is for.
import parallel
import ./final_run { PumpPlan }
import ./outcome { Outcome, early_ticks }
import ./planner { Plan }
import ./playback
import ./schedule { Shot }
import ./show { Cue, Pump, Show }
import ./units { Lean, Speed }

const lean_tolerance = 5 * units.degree

pub data Peak { height: i32, at: Int }

// Returns the peak of the water that leaves in a tick.
pub inline fn Peak.new(tick: Int, speed: Speed, lean: Lean) -> Peak {
  upward = units.upward_part(speed, lean)
  Peak { height: i32(units.peak_height(upward)), at: tick + units.ticks_to_peak(upward) }
}

pub type Fault = wrong_lean(degrees: Int) | spout(Peak)
pub data Warning { cue: Size, fault: Fault }

// Returns the warnings by pump, and then by jet.
pub fn of_show(show: Show, plan: Plan) -> List<List<List<Warning>>> {
  parallel.filled_by(show.pumps.size, p => of_pump(show.pumps[p], plan.pumps[p]))
}

// Returns each jet's wrong leans, and then its spouts as they were thrown.
simd fn of_pump(pump: Pump, plan: PumpPlan) -> List<List<Warning>> {
  var lookouts =
    List.filled_by(pump.jets.size, j => Lookout(pump.jets[j].cues, plan.shots[j], plan.outcomes[j]))
  (first, last) = plan.valves.span()
  playback.play(pump, plan, none, first, last + 1, (j, jet) => {
    if jet.speed is some(speed) {
      lookouts[j].see_water(jet.tick, speed, jet.lean)
    } else {
      lookouts[j].see_shut()
    }
  })

  for edit lookout in lookouts { lookout.end_own_water() }
  lookouts.map(lookout => lookout.warnings())
}

// The ticks of a cue's own water, from the throw for its beat to the end of its hold, as played.
// If the next shot took the jet before that throw, there are none, and `last` is just before then.
data Turn { cue: u32, first: i32, last: i32 }

// Unbroken water that isn't any cue's own. `next` is whose turn was next as its tallest water left.
data Stretch { tallest: Peak, next: u32? }

// The tallest of a cue's own water so far.
data OwnWater { tallest: Peak, cue: u32 }

// Watches one jet, a tick at a time.
type Lookout {
  cues: [Cue],
  turns: List<Turn>,    // those that aren't over, with the next one last
  source: u32? = none,  // whose water left last, unless the valve has shut since
  own: OwnWater? = none,
  stretch: Stretch? = none,
  spouts: List<Warning> = [],
  lean_errors: List<Int>,  // the most that each cue has been off
}

fn Lookout.new(cues: [Cue], shots: [Shot], outcomes: [Outcome?]) -> Lookout {
  var turns = List<Turn>()
  for i, shot in reverse shots {
    turns.push(
      if outcomes[shot.cue] is some(own) {
        Turn { cue: shot.cue, first: own.on_beat.launched, last: own.last_launch }
      } else {
        Turn { cue: shot.cue, first: shots[i + 1].start, last: shots[i + 1].start - 1 }
      }
    )
  }

  Lookout { cues, turns, lean_errors: List.filled(cues.size, 0) }
}

inline fn Lookout.see_shut(edit self) {
  @end_stretch(into: none)
  @source = none
}

inline fn Lookout.see_water(edit self, tick: Int, speed: Speed, lean: Lean) {
  // No water is overlooked: it counts toward its cue's own, or else toward its stretch.
  spec height = units.peak_height(units.upward_part(speed, lean))
  claim if @turns.last() is some(present) and present.first <= tick <= present.last {
    (@own?.tallest.height else 0) >= height
  } else {
    (@stretch?.tallest.height else 0) >= height
  }

  while @turns.last() is some(turn) and turn.last < tick {
    @end_own_water()
    _ = @turns.pop()
  }

  peak = Peak(tick, speed, lean)
  if @turns.last() is some(turn) and turn.first <= tick {
    @end_stretch(into: turn.cue)
    @source = turn.cue
    if peak.height > (@own?.tallest.height else 0) {
      @own = OwnWater { tallest: peak, cue: turn.cue }
    }

    edit most = @lean_errors[turn.cue]
    most = max(most, lean_error(@cues[turn.cue], tick - turn.first, peak, lean))
  } else if peak.height > (@stretch?.tallest.height else 0) {
    @stretch = Stretch { tallest: peak, next: @turns.last()?.cue }
  }
}

inline fn Lookout.end_own_water(edit self) {
  // A cue's own water gets one warning if it's too high for that cue, and otherwise none.
  claim @spouts
    == if old @own is some(ended) and is_spout(ended.tallest, @cues[ended.cue].height) {
      old @spouts + [Warning { cue: ended.cue, fault: :spout(ended.tallest) }]
    } else {
      old @spouts
    }

  OwnWater { tallest, cue } = @own else return
  if is_spout(tallest, @cues[cue].height) { @spouts.push(Warning { cue, fault: :spout(tallest) }) }
  @own = none
}

// `into` is the cue whose own water follows, or none if the valve has shut.
inline fn Lookout.end_stretch(edit self, into: u32?) {
  // A stretch that's too high for all of the jet's cues is warned of, and a warning is its water.
  claim (@spouts == old @spouts
      and if old @stretch is some(ended) {
        @cues.any(cue => not is_spout(ended.tallest, cue.height))
      })
    or (old @stretch is some(ended)
      and @spouts.last() is some(added)
      and added.fault == :spout(ended.tallest)
      and @spouts == old @spouts + [added])

  Stretch { tallest, next } = @stretch else return
  cue = into else @source else next else panic("a valve only opens for a cue")
  if is_spout(tallest, @cues[cue].height) and is_spout(tallest, @cues[@source else cue].height) {
    @spouts.push(Warning { cue, fault: :spout(tallest) })
  }

  @stretch = none
}

fn Lookout.warnings(self) -> List<Warning> {
  var leans = List<Warning>()
  for cue, error in @lean_errors {
    if wrong_lean(error) is some(fault) { leans.push(Warning { cue, fault }) }
  }

  leans + @spouts
}

// Returns how far off a cue's own water leaves, `age` ticks after the throw for its beat. The end
// of a hold doesn't count, since the nozzle may have to turn for the next cue.
inline fn lean_error(cue: Cue, age: Size, peak: Peak, lean: Lean) -> Int {
  counts = age == 0 or peak.at <= cue.asked_end - early_ticks
  if counts { (lean - cue.lean_after(age)).abs() } else { 0 }
}

pub fn wrong_lean(error: Int) -> Fault? {
  // It's over 5 degrees, and is given to the nearest, with halves rounded up.
  claim if error <= 500 {
    result is none
  } else {
    result is some(:wrong_lean(degrees)) and -50 <= error - 100 * degrees < 50
  }

  if error <= lean_tolerance { return none }
  :wrong_lean((error + units.degree / 2) / units.degree)
}

pub fn is_spout(peak: Peak, height: Int) -> Bool {
  // It's over 25% and over 25 cm above the height that it should have.
  claim result == (100 * peak.height > 125 * height and peak.height > height + 250_000)

  peak.height > height + max(height, units.meter) / 4
}
