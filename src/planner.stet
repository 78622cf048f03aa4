// Turns cues into commands. Each pump gets a draft, which is then repaired wherever the background
// gives way too much (patience.stet) or too little (shutting.stet).
import parallel
import ./draft { Draft }
import ./final_run { PumpPlan }
import ./goal { Goal, asked_heights, best_alone, droops_in, keeps_to }
import ./network { Network }
import ./outcome { Outcome }
import ./patience
import ./show { Cue, Jet, Pump, Show }
import ./shutting

pub data Plan { pumps: List<PumpPlan> }

// Pumps don't affect each other, so they're planned side by side.
pub fn plan(show: Show) -> Plan {
  claim result.pumps.size == show.pumps.size
  claim every p, pump in show.pumps {
    if plan_pump(pump) returns own { identical(result.pumps[p], own) }
  }

  Plan { pumps: parallel.map(show.pumps, plan_pump) }
}

// A featured cue can't always have the height that it asks for. Then it's held to the height that
// it would have with no background at all.
fn plan_pump(pump: Pump) -> PumpPlan {
  claim if Network(pump) returns layout { result.has_motors_of(pump, layout) }

  // No featured cue is missed for being low, unless it would be with no background at all. Even
  // then, it isn't lower than that by more than a miss.
  claim if best_alone(pump) returns best and without_background(pump) returns alone {
    keeps_to(pump, result, best) or identical(result, alone)
  }

  var draft = Draft(pump)
  patience.try_on(edit draft, pump)
  asked = asked_heights(pump)
  if droops_in(draft, pump, asked).is_empty() { return checked_run(draft, pump, asked) }

  best = best_alone(pump)
  is_cured = shutting.cure_droops(edit draft, pump, best)
  if is_cured { checked_run(draft, pump, best) } else { without_background(pump) }
}

// The latest rehearsal had no droops. But that was pieced together from memory, so this checks the
// outcomes that are really reported.
fn checked_run(take draft: Draft, pump: Pump, goals: [Goal]) -> PumpPlan {
  claim keeps_to(pump, result, goals)

  plan = draft.final_run(pump)
  if not goals.all(goal => goal.is_met(pump, plan)) {
    panic("the final run repeats the latest rehearsal")
  }

  plan
}

// The last resort is the featured jets' own plan, with every background cue giving way.
fn without_background(pump: Pump) -> PumpPlan {
  featured = pump.jets.map(jet => if jet.is_featured { jet } else { Jet { ..jet, cues: [] } })
  quiet = Pump { ..pump, jets: featured }
  var alone = Draft(quiet).final_run(pump)
  for j, edit outcomes in alone.outcomes {
    if not pump.jets[j].is_featured { outcomes = pump.jets[j].cues.map(gave_way) }
  }

  alone
}

fn gave_way(cue: Cue) -> Outcome? {
  nothing = outcome.Throw {
    launched: cue.at,
    height: 0,
    peaks_at: cue.at,
    obstacle: :featured_jets,
  }

  Outcome(nothing)
}
