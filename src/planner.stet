// Turns cues into commands. The pressure that a cue will find depends on when the others launch,
// and that depends on the pressures that they find. So the show is rehearsed a few times, and each
// rehearsal corrects the schedule for the next.
import parallel
import ./final_run { PumpPlan }
import ./outcome { Outcome }
import ./rehearsal { Memory }
import ./schedule { Ceiling, Schedule }
import ./score { Score }
import ./show { Cue, Jet, Pump, Show }
import ./takes { Low }
import ./units

const max_rehearsals = 16

// A ceiling is never raised again, so none is kept from these first rehearsals, whose timing is
// off.
const rough_rehearsals = 3

// How many ticks either side of a featured jet's droop the background is first shut for.
const first_margin = 25

pub data Plan { pumps: List<PumpPlan> }

// Pumps don't affect each other, so they're planned side by side.
pub fn plan(show: Show) -> Plan { Plan { pumps: parallel.map(show.pumps, plan_pump) } }

// Sharing out each tick's pressure nearly always protects the featured jets. But their valves are
// wider when the background is on, and so take longer to close, and once in a while that costs one
// of them some height. So the plan is checked against one with no background at all. Where a
// featured jet is lower, the background is shut for longer and longer around that moment.
fn plan_pump(pump: Pump) -> PumpPlan {
  var draft = Draft(pump)
  draft.perfect(pump, shut: [])
  asked = featured_cues(pump).map(cue => Int(cue.height))
  if draft.droops(pump, asked).is_empty() { return draft.final_run(pump) }

  best = best_alone(Pump {
    name: pump.name,
    head: pump.head,
    free_flow: pump.free_flow,
    pipes: pump.pipes,
    jets: pump.jets.filter(jet => jet.is_featured),
  })

  var shut = Set<Int>(), margin = first_margin
  loop {
    ticks = draft.droops(pump, best)
    if ticks.is_empty() { return draft.final_run(pump) }
    if margin > length(pump) { return without_background(pump) }
    for droop in ticks {
      for tick in droop - margin..=droop + margin { shut.add(tick) }
    }

    draft.perfect(pump, shut.keys())
    margin *= 2
  }
}

fn featured_cues(pump: Pump) -> List<Cue> {
  pump.jets.flat_map(jet => if jet.is_featured { copy jet.cues } else { [] })
}

// Returns the height that each cue keeps to, on a pump that has only featured jets. A cue that's
// crowded out throws nothing.
fn best_alone(pump: Pump) -> List<Int> {
  var draft = Draft(pump)
  draft.perfect(pump, shut: [])
  lows = draft.memory.lows()
  cues = featured_cues(pump)
  List.filled_by(cues.size, c => min(Int(lows.get(u32(c))?.height else 0), cues[c].height))
}

// Returns the ticks at which featured jets throw visibly lower than they could. `best` has a height
// for each featured cue.
fn Draft.droops(self, pump: Pump, best: [Int]) -> List<Int> {
  lows = @memory.lows()
  var ticks = List<Int>(), count = 0
  for j, jet in pump.jets {
    if not jet.is_featured { continue }
    for c, cue in jet.cues {
      number = u32(@score.first_cues[j] + c)
      low = lows.get(number) else Low { cue: number, height: 0, launched: cue.at }
      if low.height < best[count] - outcome.tolerance(cue) { ticks.push(low.launched) }
      count += 1
    }
  }

  ticks
}

// Returns the tick at which a pump's last cue ends.
fn length(pump: Pump) -> Int {
  pump.jets.filter_map(jet => jet.cues.last()?.until).max() else 0
}

// The last resort is the featured jets' own plan, with every background cue giving way.
fn without_background(pump: Pump) -> PumpPlan {
  featured = pump.jets.map(jet => if jet.is_featured { jet } else { Jet { ..jet, cues: [] } })
  quiet = Pump { ..pump, jets: featured }
  var draft = Draft(quiet)
  draft.perfect(quiet, shut: [])
  var alone = draft.final_run(quiet)
  for j, edit outcomes in alone.outcomes {
    if not pump.jets[j].is_featured { outcomes = pump.jets[j].cues.map(gave_way) }
  }

  alone
}

fn gave_way(cue: Cue) -> Outcome? {
  nothing = outcome.Throw {
    launched: cue.at,
    height: 0,
    peaks_at: cue.at,
    obstacle: :featured_jets,
  }

  Outcome { on_beat: nothing, lowest: nothing, highest: nothing }
}

// A pump's schedules, and the memory whose latest rehearsal is of those.
type Draft { score: Score, memory: Memory, schedules: List<Schedule> = [] }

fn Draft.new(pump: Pump) -> Draft {
  score = Score(pump)
  Draft { memory: Memory(score), score }
}

// Starts from a first guess, and rehearses until the schedules stop changing. The background valves
// are shut at the given ticks.
fn Draft.perfect(edit self, pump: Pump, shut: [Int]) {
  source = units.speed_to_reach(pump.head)
  @schedules = pump.jets.map(jet => Schedule(jet, source))
  for jet, edit first in @schedules {
    if pump.jets[jet].is_featured { continue }
    first.ceilings = shut.map(tick => Ceiling { tick: i32(tick), opening: 0 })
    schedule.tighten(edit first.ceilings, pump.jets[jet].valve_step())
  }

  for count in 1..=max_rehearsals {
    @memory.rehearse(pump, @score, @schedules)
    if count == max_rehearsals { return }
    notes = @memory.notes(@score, @schedules)
    is_settled = every jet in 0..pump.jets.size {
      notes.corrected[jet] == @schedules[jet].shots and notes.missed_ceilings[jet].is_empty()
    }

    if is_settled { return }
    for jet, edit next in @schedules {
      if pump.jets[jet].is_featured or count == 1 {
        next.shots.copy_from(notes.corrected[jet])
      } else {
        next.meet_halfway(notes.corrected[jet])
      }

      if count > rough_rehearsals and not notes.missed_ceilings[jet].is_empty() {
        next.ceilings.extend(notes.missed_ceilings[jet])
        schedule.tighten(edit next.ceilings, pump.jets[jet].valve_step())
      }
    }
  }
}

fn Draft.final_run(take self, pump: Pump) -> PumpPlan {
  Draft { score, memory, schedules } = take self
  path = memory.into_path(final_run.legs_in_reel)
  final_run.run(pump, score, rehearsal.running_of(pump, schedules), path)
}
