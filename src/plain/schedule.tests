// The plain version of ../schedule.stet, which the tests compare it with.
//
// When one jet's water has to leave, and where its valve has to be by then. This is worked out
// backward from the beats, and each rehearsal corrects it.
import ../show { Cue, Jet, Step }
import ../units { Opening, Speed, fully_open }

// A cue's first water leaves at tick `start`, through this opening.
pub data Shot { cue: Size, start: Int, opening: Opening }

// A background valve has to be down to this opening by this tick, or a featured jet would droop.
pub data Ceiling { tick: Int, opening: Opening }

pub data Schedule {
  shots: List<Shot>,  // one for each cue, in the cues' order
  ceilings: List<Ceiling> = [],
  patient_cues: List<Size> = [],
}

// The first guess is that the jet has the pump to itself, and that the pipes lose nothing.
pub fn Schedule.new(jet: Jet, source: Speed) -> Schedule {
  Schedule {
    shots: List.filled_by(jet.cues.size, index => {
      cue = jet.cues[index]
      speed = min(units.speed_along(units.speed_to_reach(cue.height), cue.lean), source)
      Shot {
        cue: index,
        start: launch_tick(cue, units.upward_part(speed, cue.lean)),
        opening: speed * fully_open / source,
      }
    }),
  }
}

pub fn launch_tick(cue: Cue, upward: Speed) -> Int { cue.at - units.ticks_to_peak(upward) }

// Returns the shots in the order that they leave, which isn't the cues' order if a tall jet follows
// closely on a short one. A shot is left out if a later cue is using the jet by then.
pub fn Schedule.running_order(self, cues: [Cue]) -> List<Shot> {
  var order = List<Shot>()
  for shot in @shots.sorted_by(shot => (shot.start, -shot.cue)) {
    if order.last() is some(ahead) and ahead.cue > shot.cue {
      hold = cues[ahead.cue].until - cues[ahead.cue].at
      if shot.start <= ahead.start + hold { continue }
    }

    order.push(shot)
  }

  order
}

// Takes back half of each correction. Background jets compete for what's left, and if all of them
// corrected in full, they'd overshoot one way and then the other.
pub fn Schedule.meet_halfway(edit self, before: Schedule) {
  for cue, edit shot in @shots {
    shot.start += (before.shots[cue].start - shot.start) / 2
    shot.opening += (before.shots[cue].opening - shot.opening) / 2
  }
}

// Sorts ceilings, and lowers each so that a valve that's under it can still get under the next.
// After that, only the next one matters at any tick.
pub fn tighten(edit ceilings: [Ceiling], step: Step) {
  ceilings.sort_by_int(ceiling => ceiling.tick)
  for i in reverse 1..ceilings.size {
    later = ceilings[i]
    edit ceiling = ceilings[i - 1]
    ceiling.opening = min(ceiling.opening, later.opening_at(ceiling.tick, step))
  }
}

// Returns the widest opening at an earlier tick from which a valve can still get under the ceiling.
pub fn Ceiling.opening_at(self, tick: Int, step: Step) -> Opening {
  require tick <= @tick

  min(@opening + (@tick - tick) * step, fully_open)
}
