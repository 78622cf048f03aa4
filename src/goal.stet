// The heights that a pump's featured cues are held to, and where a draft falls below them.
import ./draft { Draft }
import ./final_run { PumpPlan }
import ./outcome { is_too_low }
import ./show { Cue, CueId, Pump }

// A height for one of a featured jet's cues.
pub data Goal { id: CueId, height: Int }

// Returns a goal for each featured cue, jet by jet.
pub fn asked_heights(pump: Pump) -> List<Goal> {
  claim every j, jet in pump.jets {
    not jet.is_featured or every c, cue in jet.cues {
      result.has(Goal { id: CueId { jet: j, cue: c }, height: cue.height })
    }
  }

  var goals = List<Goal>()
  for j, jet in pump.jets {
    if not jet.is_featured { continue }
    for c, cue in jet.cues {
      goals.push(Goal { id: CueId { jet: j, cue: c }, height: cue.height })
    }
  }

  goals
}

// Lowers each of those goals to the height that its cue keeps to, if the pump has only its featured
// jets. A cue that's crowded out throws nothing.
pub fn best_alone(pump: Pump) -> List<Goal> {
  spec asked = asked_heights(pump)
  claim result.size == asked.size
    and every i, goal in result { goal.id == asked[i].id and goal.height <= asked[i].height }

  alone = Pump {
    name: pump.name,
    head: pump.head,
    free_flow: pump.free_flow,
    pipes: pump.pipes,
    jets: pump.jets.filter(jet => jet.is_featured),
  }

  seen = Draft(alone).extremes()

  // A featured jet's place in `alone` is the number of featured jets before it.
  var places = List<Size>(), featured = 0
  for jet in pump.jets {
    places.push(featured)
    if jet.is_featured { featured += 1 }
  }

  var goals = asked_heights(pump)
  for edit goal in goals {
    id_alone = CueId { ..goal.id, jet: places[goal.id.jet] }
    goal.height = min(goal.height, seen.get(id_alone)?.lowest else 0)
  }

  goals
}

// Whether no cue's water is visibly lower than its goal, from its beat to the end of its hold. Nor
// is it visibly lower than the cue asks, unless the goal is.
pub spec fn keeps_to(pump: Pump, plan: PumpPlan, goals: [Goal]) -> Bool {
  every goal in goals {
    goal.id.jet < min(pump.jets.size, plan.outcomes.size)
      and pump.jets[goal.id.jet].cues.get(goal.id.cue) is some(cue)
      and plan.outcomes[goal.id.jet].get(goal.id.cue) is some(played)
      and reaches(cue, played?.lowest.height else 0, goal.height)
      and if reaches(cue, goal.height, cue.height) {
        reaches(cue, played?.lowest.height else 0, cue.height)
      }
  }
}

spec fn reaches(cue: Cue, height: Int, wanted: Int) -> Bool {
  height + max(cue.height / 50, 50_000) >= wanted
}

// Returns the lowest water that keeps to a goal.
fn Goal.least(self, cue: Cue) -> Int {
  wanted = if is_too_low(cue, @height) { @height } else { max(@height, cue.height) }
  wanted - outcome.tolerance(cue)
}

pub fn Goal.is_met(self, pump: Pump, plan: PumpPlan) -> Bool {
  lowest = plan.outcomes[@id.jet][@id.cue]?.lowest.height else 0
  lowest >= @least(pump.cue(@id))
}

// A cue's lowest water left at this tick, and was visibly lower than its goal.
pub data Droop { goal: Goal, tick: Int }

// Returns the latest rehearsal's droops.
pub fn droops_in(draft: Draft, pump: Pump, goals: [Goal]) -> List<Droop> {
  extremes = draft.extremes()
  var droops = List<Droop>()
  for goal in goals {
    (cue, seen) = (pump.cue(goal.id), extremes.get(goal.id))
    if (seen?.lowest else 0) < goal.least(cue) {
      droops.push(Droop { goal, tick: seen?.lowest_launch else cue.at })
    }
  }

  droops
}
