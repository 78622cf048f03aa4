// Turns cues into commands. The pressure that a cue will find depends on when the others launch,
// and that depends on the pressures that they find. So the show is rehearsed a few times, and each
// rehearsal corrects the schedule for the next.
import parallel
import ./balance { Ask, Balance }
import ./pilot { Outcome, Pilot }
import ./schedule { Schedule, Shot }
import ./show { Pump, Show }
import ./track { Track }
import ./units { Opening }

const max_rehearsals = 16

// A ceiling is never raised again, so none is kept from these first rehearsals, whose timing is
// off.
const rough_rehearsals = 3

// A list for each pump, with an item for each of its jets.
pub data Plan { pumps: List<List<JetPlan>> }
pub data JetPlan { valve: Track, swivel: Track, outcomes: List<Outcome?> }

// Pumps don't affect each other, so they're planned side by side.
pub fn plan(show: Show) -> Plan { Plan { pumps: parallel.map(show.pumps, plan_pump) } }

fn plan_pump(pump: Pump) -> List<JetPlan> {
  source = units.speed_to_reach(pump.head)
  var schedules = pump.jets.map(jet => Schedule(jet, source))
  var count = 0
  loop {
    var corrected = copy schedules
    pilots = rehearse(pump, edit corrected)
    count += 1
    is_settled = corrected == schedules and pilots.all(pilot => pilot.missed_ceilings.is_empty())
    if is_settled or count == max_rehearsals {
      return pilots.map(pilot => JetPlan {
        valve: pilot.valve,
        swivel: pilot.swivel,
        outcomes: pilot.outcomes,
      })
    }

    if count > rough_rehearsals {
      for jet, edit next in corrected {
        next.ceilings.extend(pilots[jet].missed_ceilings)
        schedule.tighten(edit next.ceilings, pump.jets[jet].valve_step)
      }
    }

    schedules = corrected
  }
}

// Plays the schedules once through, and corrects their shots.
fn rehearse(pump: Pump, edit schedules: [Schedule]) -> List<Pilot> {
  jets = pump.jets
  var pilots = List.filled_by(jets.size, jet => Pilot(jets[jet], schedules[jet]))
  var tick = pilots.filter_map(pilot => pilot.first_tick()).min() else return pilots
  var real = Balance(pump), ideal = Balance(pump)
  var asks = List.filled(jets.size, Ask { speed: 0, low: 0, high: 0 }), ideal_asks = copy asks
  var openings = List<Opening>.filled(jets.size, 0), lessons = List<(Size, Size)>()
  while not pilots.all(pilot => pilot.is_done()) {
    var has_changed = false
    for jet, edit pilot in pilots {
      ask = pilot.begin(jets[jet], tick)
      if ask != asks[jet] { has_changed = true }
      asks[jet] = ask
    }

    if has_changed {
      real.settle(asks)
      real.keep_within_reach(asks)
    }

    for jet, edit pilot in pilots {
      pilot.move_valve(jets[jet], tick, real.openings[jet], real.allowed[jet])
      openings[jet] = pilot.valve.value()
      ideal_asks[jet] = pilot.unhurried(asks[jet])
    }

    real.set(openings)
    lessons.clear()
    for jet, edit pilot in pilots {
      if pilot.end(jets[jet], tick, real.speed_of(jet)) is some(cue) { lessons.push((jet, cue)) }
    }

    // Next time, these shots aim for what they'd have had if their valves had been in place.
    if not lessons.is_empty() {
      ideal.set(openings)
      ideal.settle(ideal_asks)
      for (jet, cue) in lessons {
        upward = units.upward_part(ideal.speed_of(jet), pilots[jet].swivel.value())
        start = schedule.launch_tick(jets[jet].cues[cue], upward)
        schedules[jet].shots[cue] = Shot { cue, start, opening: ideal.openings[jet] }
      }
    }

    tick += 1
  }

  pilots
}
