// Turns cues into commands. The pressure that a cue will find depends on when the others launch,
// and that depends on the pressures that they find. So the show is rehearsed a few times, and each
// rehearsal corrects the schedule for the next.
import parallel
import ./final_run { PumpPlan }
import ./network { Network }
import ./outcome { Outcome, is_late, is_too_high, is_too_low }
import ./rehearsal { Memory }
import ./schedule { Ceiling, Schedule }
import ./score { Score }
import ./show { Cue, CueId, Jet, Pump, Show }
import ./takes { Extremes }
import ./units

const max_rehearsals = 16

// A ceiling is never raised again, so none is kept from these first rehearsals, whose timing is
// off.
const rough_rehearsals = 3

// How many ticks either side of a featured jet's droop the background is first shut for.
const first_margin = 25

pub data Plan { pumps: List<PumpPlan> }

// Pumps don't affect each other, so they're planned side by side.
pub fn plan(show: Show) -> Plan {
  claim result.pumps.size == show.pumps.size
  claim every p, pump in show.pumps {
    if plan_pump(pump) returns own { identical(result.pumps[p], own) }
  }

  Plan { pumps: parallel.map(show.pumps, plan_pump) }
}

// Sharing out each tick's pressure nearly always protects the featured jets. But their valves are
// wider when the background is on, and so take longer to close, and once in a while that costs one
// of them some height. So the plan is checked against one with no background at all. Where a
// featured jet is lower, the background is shut for longer and longer around that moment. Then
// it's reopened wherever that has run far beyond the cues that drooped.
fn plan_pump(pump: Pump) -> PumpPlan {
  claim if Network(pump) returns layout { result.has_motors_of(pump, layout) }

  // No featured cue is missed for being low, unless it would be with no background at all. Even
  // then, it isn't lower than that by more than a miss.
  claim if best_alone(pump) returns best and without_background(pump) returns alone {
    keeps_to(pump, result, best) or identical(result, alone)
  }

  var draft = Draft(pump)
  draft.perfect(pump, shut: [])
  draft.try_patience(pump)
  asked = asked_heights(pump)
  if draft.droops(pump, asked).is_empty() { return draft.checked_run(pump, asked) }

  best = best_alone(pump)
  var shut = Set<Int>(), margin = first_margin, shelters = Map<CueId, Shelter>()
  loop {
    droops = draft.droops(pump, best)
    if droops.is_empty() { break }

    // Once a margin has covered the whole show, a wider one can't help.
    length = draft.score.last_tick - draft.score.first_tick
    if margin / 2 > length { return without_background(pump) }
    for droop in droops {
      for tick in droop.tick - margin..=droop.tick + margin { shut.add(tick) }
      edit shelter = shelters.get_or_insert(droop.goal.id, Shelter(pump, droop.goal))
      shelter.first = min(shelter.first, droop.tick)
      shelter.last = max(shelter.last, droop.tick)
    }

    draft.perfect(pump, shut.keys())
    margin *= 2
  }

  draft.reopen(pump, best, shut, shelters)
  draft.checked_run(pump, best)
}

// The ticks in which a featured cue's water leaves. The background may be shut for that cue in
// those, and for a margin either side.
data Shelter { first: Int, last: Int, margin: Int = first_margin }

fn Shelter.new(pump: Pump, goal: Goal) -> Shelter {
  cue = pump.cue(goal.id)
  first = schedule.launch_tick(cue, units.speed_to_reach(goal.height))
  Shelter { first, last: first + cue.until - cue.at }
}

// The latest rehearsal has no droops, with the background `shut`. But a long hold's droops are
// found one at a time, so the margin for the last can be as long as the hold. This keeps just the
// ticks in the shelters, and widens a shelter if its cue droops again. At worst, that puts them all
// back.
fn Draft.reopen(
  edit self,
  pump: Pump,
  goals: [Goal],
  shut: Set<Int>,
  take shelters: Map<CueId, Shelter>,
) {
  var rehearsed = shut.size
  loop {
    var kept = Set<Int>()
    for _, shelter in shelters {
      for tick in shelter.first - shelter.margin..=shelter.last + shelter.margin {
        if shut.has(tick) { kept.add(tick) }
      }
    }

    if kept.size != rehearsed { @perfect(pump, kept.keys()) }
    rehearsed = kept.size
    droops = @droops(pump, goals)
    if droops.is_empty() { return }
    for droop in droops {
      shelters.get_or_insert(droop.goal.id, Shelter(pump, droop.goal)).margin *= 2
    }
  }
}

// A height for one of a featured jet's cues.
data Goal { id: CueId, height: Int }

// Returns a goal for each featured cue, jet by jet.
fn asked_heights(pump: Pump) -> List<Goal> {
  claim every j, jet in pump.jets {
    not jet.is_featured or every c, cue in jet.cues {
      result.has(Goal { id: CueId { jet: u32(j), cue: u32(c) }, height: cue.height })
    }
  }

  var goals = List<Goal>()
  for j, jet in pump.jets {
    if not jet.is_featured { continue }
    for c, cue in jet.cues {
      goals.push(Goal { id: CueId { jet: u32(j), cue: u32(c) }, height: cue.height })
    }
  }

  goals
}

// Lowers each of those goals to the height that its cue keeps to, if the pump has only its featured
// jets. A cue that's crowded out throws nothing.
fn best_alone(pump: Pump) -> List<Goal> {
  spec asked = asked_heights(pump)
  claim result.size == asked.size
    and every i, goal in result { goal.id == asked[i].id and goal.height <= asked[i].height }

  alone = Pump {
    name: pump.name,
    head: pump.head,
    free_flow: pump.free_flow,
    pipes: pump.pipes,
    jets: pump.jets.filter(jet => jet.is_featured),
  }

  var draft = Draft(alone)
  draft.perfect(alone, shut: [])
  seen = draft.extremes()

  // A featured jet's place in `alone` is the number of featured jets before it.
  var places = List<u32>(), featured: u32 = 0
  for jet in pump.jets {
    places.push(featured)
    if jet.is_featured { featured += 1 }
  }

  var goals = asked_heights(pump)
  for edit goal in goals {
    id_alone = CueId { ..goal.id, jet: places[goal.id.jet] }
    goal.height = min(goal.height, seen.get(id_alone)?.lowest else 0)
  }

  goals
}

// Whether no cue's water is visibly lower than its goal, from its beat to the end of its hold. Nor
// is it visibly lower than the cue asks, unless the goal is.
spec fn keeps_to(pump: Pump, plan: PumpPlan, goals: [Goal]) -> Bool {
  every goal in goals {
    goal.id.jet < min(pump.jets.size, plan.outcomes.size)
      and pump.jets[goal.id.jet].cues.get(goal.id.cue) is some(cue)
      and plan.outcomes[goal.id.jet].get(goal.id.cue) is some(played)
      and reaches(cue, played?.lowest.height else 0, goal.height)
      and if reaches(cue, goal.height, cue.height) {
        reaches(cue, played?.lowest.height else 0, cue.height)
      }
  }
}

spec fn reaches(cue: Cue, height: Int, wanted: Int) -> Bool {
  height + max(cue.height / 50, 50_000) >= wanted
}

// Returns the lowest water that keeps to a goal.
fn Goal.least(self, cue: Cue) -> Int {
  wanted = if is_too_low(cue, @height) { @height } else { max(@height, cue.height) }
  wanted - outcome.tolerance(cue)
}

fn is_met(pump: Pump, plan: PumpPlan, goal: Goal) -> Bool {
  lowest = plan.outcomes[goal.id.jet][goal.id.cue]?.lowest.height else 0
  lowest >= goal.least(pump.cue(goal.id))
}

// A cue's lowest water left at this tick, and was visibly lower than its goal.
data Droop { goal: Goal, tick: Int }

// Returns the latest rehearsal's droops.
fn Draft.droops(self, pump: Pump, goals: [Goal]) -> List<Droop> {
  extremes = @extremes()
  var droops = List<Droop>()
  for goal in goals {
    (cue, seen) = (pump.cue(goal.id), extremes.get(goal.id))
    if (seen?.lowest else 0) < goal.least(cue) {
      droops.push(Droop { goal, tick: seen?.lowest_launch else cue.at })
    }
  }

  droops
}

// The last resort is the featured jets' own plan, with every background cue giving way.
fn without_background(pump: Pump) -> PumpPlan {
  featured = pump.jets.map(jet => if jet.is_featured { jet } else { Jet { ..jet, cues: [] } })
  quiet = Pump { ..pump, jets: featured }
  var draft = Draft(quiet)
  draft.perfect(quiet, shut: [])
  var alone = draft.final_run(pump)
  for j, edit outcomes in alone.outcomes {
    if not pump.jets[j].is_featured { outcomes = pump.jets[j].cues.map(gave_way) }
  }

  alone
}

fn gave_way(cue: Cue) -> Outcome? {
  nothing = outcome.Throw {
    launched: cue.at,
    height: 0,
    peaks_at: cue.at,
    obstacle: :featured_jets,
  }

  Outcome(nothing)
}

// A pump's schedules, and the memory whose latest rehearsal is of those.
type Draft {
  score: Score,
  memory: Memory,
  schedules: List<Schedule> = [],
  patient: List<CueId> = [],    // the cues whose shots are patient
  hurried: Set<CueId> = Set(),  // in any last rehearsal, or one whose ceilings were kept
}

fn Draft.new(pump: Pump) -> Draft {
  score = Score(pump)
  Draft { memory: Memory(score), score }
}

// Starts from a first guess, and rehearses until the schedules stop changing. The background valves
// are shut at the given ticks.
fn Draft.perfect(edit self, pump: Pump, shut: [Int]) {
  source = units.speed_to_reach(pump.head)
  @schedules = pump.jets.map(jet => Schedule(jet, source))
  for jet, edit first in @schedules {
    if pump.jets[jet].is_featured { continue }
    first.ceilings = shut.map(tick => Ceiling { tick: i32(tick), opening: 0 })
    schedule.tighten(edit first.ceilings, pump.jets[jet].valve_step())
  }

  for id in @patient { @schedules[id.jet].shots[id.cue].is_patient = true }
  for count in 1..=max_rehearsals {
    @memory.rehearse(pump, @score, @schedules)
    notes = @memory.notes(@score, @schedules)
    is_settled = every jet in 0..pump.jets.size {
      notes.corrected[jet] == @schedules[jet].shots and notes.missed_ceilings[jet].is_empty()
    }

    if is_settled or count > rough_rehearsals { @hurried.extend(notes.hurried) }
    if is_settled or count == max_rehearsals { return }
    for jet, edit next in @schedules {
      if pump.jets[jet].is_featured or count == 1 {
        next.shots.copy_from(notes.corrected[jet])
      } else {
        next.meet_halfway(notes.corrected[jet])
      }

      if count > rough_rehearsals and not notes.missed_ceilings[jet].is_empty() {
        next.ceilings.extend(notes.missed_ceilings[jet])
        schedule.tighten(edit next.ceilings, pump.jets[jet].valve_step())
      }
    }
  }
}

// A featured valve that's behind takes all the pressure that there is, though its cue may be made
// just as well without. So this makes each hurried cue patient, for as long as that does it no
// harm. A cue is only taken up once and refused once, so the rounds come to an end.
fn Draft.try_patience(edit self, pump: Pump) {
  if @hurried.is_empty() { return }
  at_first = @extremes()
  var refused = Set<CueId>()
  loop {
    patient = @hurried.keys().filter(id => not refused.has(id))
    if patient == @patient { return }
    @patient = patient
    @perfect(pump, shut: [])
    latest = @extremes()
    for id in @patient {
      is_made =
        latest.get(id) is some(now) and is_unharmed(pump.cue(id), now, at_first.get(id) else now)
      if not is_made { refused.add(id) }
    }
  }
}

// Whether a cue is high enough, and is only late or too high if it was before.
fn is_unharmed(cue: Cue, now: Extremes, before: Extremes) -> Bool {
  not is_too_low(cue, now.lowest)
    and (not is_late(cue, now.first_peak) or is_late(cue, before.first_peak))
    and (not is_too_high(cue, now.highest) or is_too_high(cue, before.highest))
}

fn Draft.extremes(self) -> Map<CueId, Extremes> { @memory.extremes(@score) }

fn Draft.final_run(take self, pump: Pump) -> PumpPlan {
  Draft { score, memory, schedules, .. } = take self
  path = memory.into_path(final_run.legs_in_reel)
  final_run.run(pump, score, rehearsal.running_of(pump, schedules), path)
}

// The latest rehearsal had no droops. But that was pieced together from memory, so this checks the
// outcomes that are really reported.
fn Draft.checked_run(take self, pump: Pump, goals: [Goal]) -> PumpPlan {
  claim keeps_to(pump, result, goals)

  plan = @final_run(pump)
  if not goals.all(goal => is_met(pump, plan, goal)) {
    panic("the final run repeats the latest rehearsal")
  }

  plan
}
