// Shuts the background where a featured cue would still droop.
//
// Sharing out each tick's pressure nearly always protects the featured jets. But their valves are
// wider when the background is on, and so take longer to close, and once in a while that costs one
// of them some height.
import ./draft { Draft }
import ./goal { Goal, droops_in }
import ./schedule
import ./show { CueId, Pump }
import ./units

// How many ticks either side of a featured jet's droop the background is first shut for.
const first_margin = 25

// Returns false if no shutting leaves the draft without droops.
pub fn cure_droops(edit draft: Draft, pump: Pump, goals: [Goal]) -> Bool {
  shut = shut_around_droops(edit draft, pump, goals) else return false
  reopen(edit draft, pump, goals, shut)
  true
}

// The ticks in which the background is shut, and the cues that it's shut for.
data Shut { ticks: Set<Int> = Set(), shelters: Map<CueId, Shelter> = Map() }

// The ticks in which a featured cue's water leaves. The background may be shut for that cue in
// those, and for a margin either side.
data Shelter { first: Int, last: Int, margin: Int = first_margin }

fn Shelter.new(pump: Pump, goal: Goal) -> Shelter {
  cue = pump.cue(goal.id)
  first = schedule.launch_tick(cue, units.speed_to_reach(goal.height))
  Shelter { first, last: first + cue.until - cue.at }
}

fn Shut.shelter_for(edit self, pump: Pump, goal: Goal) -> edit Shelter {
  @shelters.get_or_insert(goal.id, Shelter(pump, goal))
}

// Shuts the background for longer and longer around each droop, until there are none.
fn shut_around_droops(edit draft: Draft, pump: Pump, goals: [Goal]) -> Shut? {
  show_ticks = draft.score.last_tick - draft.score.first_tick
  var shut = Shut {}, margin = first_margin
  loop {
    droops = droops_in(draft, pump, goals)
    if droops.is_empty() { return shut }

    // Once a margin has covered the whole show, a wider one can't help.
    if margin / 2 > show_ticks { return none }
    for droop in droops {
      for tick in droop.tick - margin..=droop.tick + margin { shut.ticks.add(tick) }
      edit shelter = shut.shelter_for(pump, droop.goal)
      shelter.first = min(shelter.first, droop.tick)
      shelter.last = max(shelter.last, droop.tick)
    }

    draft.perfect(pump, shut.ticks.keys())
    margin *= 2
  }
}

// The latest rehearsal has no droops, with the background `shut`. But a long hold's droops are
// found one at a time, so the margin for the last can be as long as the hold. This keeps just the
// ticks in the shelters, and widens a shelter if its cue droops again. At worst, that puts them all
// back.
fn reopen(edit draft: Draft, pump: Pump, goals: [Goal], take shut: Shut) {
  var rehearsed = shut.ticks.size
  loop {
    var kept = Set<Int>()
    for _, shelter in shut.shelters {
      for tick in shelter.first - shelter.margin..=shelter.last + shelter.margin {
        if shut.ticks.has(tick) { kept.add(tick) }
      }
    }

    if kept.size != rehearsed { draft.perfect(pump, kept.keys()) }
    rehearsed = kept.size
    droops = droops_in(draft, pump, goals)
    if droops.is_empty() { return }
    for droop in droops { shut.shelter_for(pump, droop.goal).margin *= 2 }
  }
}
