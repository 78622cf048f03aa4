// When one jet's water has to leave, and where its valve has to be by then. This is worked out
// backward from the beats, and each rehearsal corrects it.
import ./show { Cue, Jet, Step }
import ./units { Opening, Speed, fully_open }

// A cue's first water leaves at tick `start`, through this opening. If a featured jet's valve falls
// behind, the background has to make up for that, unless the shot is patient.
pub data Shot { cue: u32, start: i32, opening: u16, is_patient: Bool = false }

// A background valve has to be down to this opening by this tick, or a featured jet would droop.
pub data Ceiling { tick: i32, opening: u16 }

pub data Schedule {
  shots: List<Shot>,  // one for each cue, in the cues' order
  ceilings: List<Ceiling> = [],
}

// The first guess is that the jet has the pump to itself, and that the pipes lose nothing.
pub fn Schedule.new(jet: Jet, source: Speed) -> Schedule {
  Schedule {
    shots: List.filled_by(jet.cues.size, index => {
      cue = jet.cues[index]
      speed = min(units.speed_along(units.speed_to_reach(cue.height), cue.lean), source)
      Shot {
        cue: u32(index),
        start: i32(launch_tick(cue, units.upward_part(speed, cue.lean))),
        opening: u16(speed * fully_open / source),
      }
    }),
  }
}

pub fn launch_tick(cue: Cue, upward: Speed) -> Int {
  // On the beat, the water is within half a tick of its peak.
  claim 2 * (upward - units.gravity * (cue.at - result)).abs() <= units.gravity

  cue.at - units.ticks_to_peak(upward)
}

// Returns the shots in the order that they leave, which isn't the cues' order if a tall jet follows
// closely on a short one. A shot is left out if a later cue is using the jet by then.
pub fn Schedule.running_order(self, cues: [Cue]) -> List<Shot> {
  // No water rises for long, so each shot only has a few others to pass.
  var order = copy @shots
  for i in 1..order.size {
    shot = order[i]
    var at = i
    while at > 0 and order[at - 1].start >= shot.start {
      order[at] = order[at - 1]
      at -= 1
    }

    order[at] = shot
  }

  var kept = 0
  for i in 0..order.size {
    shot = order[i]
    if kept > 0 and order[kept - 1].cue > shot.cue {
      ahead = order[kept - 1]
      if shot.start <= ahead.start + cues[ahead.cue].until - cues[ahead.cue].at { continue }
    }

    order[kept] = shot
    kept += 1
  }

  order.truncate(kept)
  order
}

// Takes back half of each correction. Background jets compete for what's left, and if all of them
// corrected in full, they'd overshoot one way and then the other.
pub fn Schedule.meet_halfway(edit self, corrected: [Shot]) {
  for cue, edit shot in @shots {
    goal = corrected[cue]
    shot.start = goal.start + (shot.start - goal.start) / 2
    shot.opening = u16(goal.opening + (Int(shot.opening) - goal.opening) / 2)
  }
}

// Sorts ceilings, and drops each that a valve has to be under anyway, to get under a later one.
// After that, only the next one matters at any tick.
pub fn tighten(edit ceilings: List<Ceiling>, step: Step) {
  ceilings.sort_by_int(ceiling => Int(ceiling.tick) * (fully_open + 1) - ceiling.opening)
  var first_kept = ceilings.size
  for i in reverse 0..ceilings.size {
    ceiling = ceilings[i]
    if ceiling.opening
        < (ceilings.get(first_kept)?.opening_at(ceiling.tick, step) else fully_open) {
      first_kept -= 1
      ceilings[first_kept] = ceiling
    }
  }

  ceilings.remove_range(0, first_kept)
}

// Returns the widest opening at an earlier tick from which a valve can still get under the ceiling.
pub fn Ceiling.opening_at(self, tick: Int, step: Step) -> Opening {
  require tick <= @tick

  min(@opening + (@tick - tick) * step, fully_open)
}
