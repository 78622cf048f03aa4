// Works out a pump's schedules. The pressure that a cue will find depends on when the others
// launch, and that depends on the pressures that they find. So the show is rehearsed a few times,
// and each rehearsal corrects the schedule for the next.
import ./final_run { PumpPlan }
import ./rehearsal { Memory }
import ./schedule { Ceiling, Schedule }
import ./score { Score }
import ./show { CueId, Pump }
import ./takes { Extremes }
import ./units

const max_rehearsals = 16

// A ceiling is never raised again, so none is kept from these first rehearsals, whose timing is
// off.
const rough_rehearsals = 3

// A pump's schedules, and the memory whose latest rehearsal is of those.
pub type Draft {
  pub patient: List<CueId> = [],  // `perfect` makes these cues' shots patient

  // The cues that were hurried in any last rehearsal, or in one whose ceilings were kept.
  pub readonly hurried: Set<CueId> = Set(),
  pub readonly score: Score,
  memory: Memory,
  schedules: List<Schedule> = [],
}

// Returns a draft that's been perfected once, with no cue patient and nothing shut.
pub fn Draft.new(pump: Pump) -> Draft {
  score = Score(pump)
  var draft = Draft { memory: Memory(score), score }
  draft.perfect(pump, shut: [])
  draft
}

// Starts from a first guess, and rehearses until the schedules stop changing. The background valves
// are shut at the given ticks.
pub fn Draft.perfect(edit self, pump: Pump, shut: [Int]) {
  source = units.speed_to_reach(pump.head)
  @schedules = pump.jets.map(jet => Schedule(jet, source))
  for jet, edit first in @schedules {
    if pump.jets[jet].is_featured { continue }
    first.ceilings = shut.map(tick => Ceiling { tick: i32(tick), opening: 0 })
    schedule.tighten(edit first.ceilings, pump.jets[jet].valve_step())
  }

  for id in @patient { @schedules[id.jet].shots[id.cue].is_patient = true }
  for count in 1..=max_rehearsals {
    @memory.rehearse(pump, @score, @schedules)
    notes = @memory.notes(@score, @schedules)
    is_settled = every jet in 0..pump.jets.size {
      notes.corrected[jet] == @schedules[jet].shots and notes.missed_ceilings[jet].is_empty()
    }

    if is_settled or count > rough_rehearsals { @hurried.extend(notes.hurried) }
    if is_settled or count == max_rehearsals { return }
    for jet, edit next in @schedules {
      if pump.jets[jet].is_featured or count == 1 {
        next.shots.copy_from(notes.corrected[jet])
      } else {
        next.meet_halfway(notes.corrected[jet])
      }

      if count > rough_rehearsals and not notes.missed_ceilings[jet].is_empty() {
        next.ceilings.extend(notes.missed_ceilings[jet])
        schedule.tighten(edit next.ceilings, pump.jets[jet].valve_step())
      }
    }
  }
}

pub fn Draft.extremes(self) -> Map<CueId, Extremes> { @memory.extremes(@score) }

pub fn Draft.final_run(take self, pump: Pump) -> PumpPlan {
  Draft { score, memory, schedules, .. } = take self
  path = memory.into_path(final_run.legs_in_reel)
  final_run.run(pump, score, rehearsal.running_of(pump, schedules), path)
}
