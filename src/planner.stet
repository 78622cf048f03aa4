// Turns cues into commands. The pressure that a cue will find depends on when the others launch,
// and that depends on the pressures that they find. So the show is rehearsed a few times, and each
// rehearsal corrects the schedule for the next.
import parallel
import ./outcome { Outcome }
import ./rehearsal { JetPlan }
import ./schedule { Ceiling, Schedule }
import ./score { Score }
import ./show { Cue, Jet, Pump, Show }
import ./units

const max_rehearsals = 16

// A ceiling is never raised again, so none is kept from these first rehearsals, whose timing is
// off.
const rough_rehearsals = 3

// How many ticks either side of a featured jet's droop the background is first shut for.
const first_margin = 25

// A list for each pump, with an item for each of its jets.
pub data Plan { pumps: List<List<JetPlan>> }

// Pumps don't affect each other, so they're planned side by side.
pub fn plan(show: Show) -> Plan { Plan { pumps: parallel.map(show.pumps, plan_pump) } }

// Sharing out each tick's pressure nearly always protects the featured jets. But their valves are
// wider when the background is on, and so take longer to close, and once in a while that costs one
// of them some height. So the plan is checked against one with no background at all. Where a
// featured jet is lower, the background is shut for longer and longer around that moment.
fn plan_pump(pump: Pump) -> List<JetPlan> {
  var plans = perfect(pump, shut: [])
  if droops(pump, plans, none).is_empty() { return plans }

  featured = pump.jets.map(jet => if jet.is_featured { jet } else { Jet { ..jet, cues: [] } })
  alone = perfect(Pump { ..pump, jets: featured }, shut: [])
  var shut = Set<Int>(), margin = first_margin
  loop {
    ticks = droops(pump, plans, alone)
    if ticks.is_empty() { return plans }
    if margin > length(pump) { return without_background(pump, alone) }
    for droop in ticks {
      for tick in droop - margin..=droop + margin { shut.add(tick) }
    }

    plans = perfect(pump, shut.keys())
    margin *= 2
  }
}

// Returns the ticks at which featured jets throw visibly lower than their cues ask, leaving out
// those that do no better in the `rival` plan.
fn droops(pump: Pump, plans: [JetPlan], rival: [JetPlan]?) -> List<Int> {
  var ticks = List<Int>()
  for j, jet in pump.jets {
    if not jet.is_featured { continue }
    for c, cue in jet.cues {
      best = if rival is some(other) { min(lowest(other[j], c), cue.height) } else { cue.height }
      if lowest(plans[j], c) < best - outcome.tolerance(cue) {
        ticks.push(plans[j].outcomes[c]?.lowest.launched else cue.at)
      }
    }
  }

  ticks
}

// A cue that was crowded out threw nothing.
fn lowest(plan: JetPlan, cue: Size) -> Int { plan.outcomes[cue]?.lowest.height else 0 }

// Returns the tick at which a pump's last cue ends.
fn length(pump: Pump) -> Int {
  pump.jets.filter_map(jet => jet.cues.last()?.until).max() else 0
}

// The last resort is the featured jets' own plan, with every background cue giving way.
fn without_background(pump: Pump, take alone: List<JetPlan>) -> List<JetPlan> {
  for j, edit plan in alone {
    if not pump.jets[j].is_featured { plan.outcomes = pump.jets[j].cues.map(gave_way) }
  }

  alone
}

fn gave_way(cue: Cue) -> Outcome? {
  nothing = outcome.Throw {
    launched: i32(cue.at),
    height: 0,
    peaks_at: i32(cue.at),
    obstacle: :featured_jets,
  }

  Outcome { on_beat: nothing, lowest: nothing, highest: nothing }
}

// Rehearses until the schedules stop changing. The background valves are shut at the given ticks.
fn perfect(pump: Pump, shut: [Int]) -> List<JetPlan> {
  source = units.speed_to_reach(pump.head)
  var schedules = pump.jets.map(jet => Schedule(jet, source))
  for jet, edit first in schedules {
    if pump.jets[jet].is_featured { continue }
    first.ceilings = shut.map(tick => Ceiling { tick: i32(tick), opening: 0 })
    schedule.tighten(edit first.ceilings, pump.jets[jet].valve_step)
  }

  score = Score(pump)
  for count in 1..max_rehearsals {
    notes = rehearsal.rehearse(pump, score, schedules)
    is_settled = every jet in 0..notes.size {
      notes[jet].corrected == schedules[jet].shots and notes[jet].missed_ceilings.is_empty()
    }

    if is_settled { break }
    for jet, edit next in schedules {
      if pump.jets[jet].is_featured or count == 1 {
        next.shots.copy_from(notes[jet].corrected)
      } else {
        next.meet_halfway(notes[jet].corrected)
      }

      if count > rough_rehearsals and not notes[jet].missed_ceilings.is_empty() {
        next.ceilings.extend(notes[jet].missed_ceilings)
        schedule.tighten(edit next.ceilings, pump.jets[jet].valve_step)
      }
    }
  }

  rehearsal.final_run(pump, score, schedules)
}
