// The plain version of ../planner.stet, which the tests compare it with.
//
// Turns cues into commands. The pressure that a cue will find depends on when the others launch,
// and that depends on the pressures that they find. So the show is rehearsed a few times, and each
// rehearsal corrects the schedule for the next.
import ./balance { Ask, Balance }
import ../outcome { Outcome }
import ./pilot { Pilot }
import ../priority
import ./schedule { Ceiling, Schedule, Shot }
import ../show { Cue, Jet, Pump, Show }
import ./track { Track }
import ../units { Opening }

const max_rehearsals = 16

// A ceiling is never raised again, so none is kept from these first rehearsals, whose timing is
// off.
const rough_rehearsals = 3

// How many ticks either side of a featured jet's droop the background is first shut for.
const first_margin = 25

// A list for each pump, with an item for each of its jets.
pub data Plan { pumps: List<List<JetPlan>> }
pub data JetPlan { valve: Track, swivel: Track, shots: List<Shot>, outcomes: List<Outcome?> }

pub fn plan(show: Show) -> Plan { Plan { pumps: show.pumps.map(plan_pump) } }

// Sharing out each tick's pressure nearly always protects the featured jets. But their valves are
// wider when the background is on, and so take longer to close, and once in a while that costs one
// of them some height. So the plan is checked against one with no background at all. Where a
// featured jet is lower, the background is shut for longer and longer around that moment. Then
// it's reopened wherever that has run far beyond the cues that drooped.
fn plan_pump(pump: Pump) -> List<JetPlan> {
  var (plans, patient) = try_patience(pump)
  if droops(pump, plans, none).is_empty() { return plans }

  featured = pump.jets.map(jet => if jet.is_featured { jet } else { Jet { ..jet, cues: [] } })
  alone = perfect(Pump { ..pump, jets: featured }, [], shut: []).0
  var shut = Set<Int>(), margin = first_margin, found = List<Droop>()
  loop {
    latest = droops(pump, plans, alone)
    if latest.is_empty() { break }
    if margin / 2 > length(pump) { return without_background(pump, alone) }
    for droop in latest {
      for tick in droop.tick - margin..=droop.tick + margin { shut.add(tick) }
    }

    found.extend(latest)
    plans = perfect(pump, patient, shut.keys()).0
    margin *= 2
  }

  // A cue's margin doubles each time that reopening makes it droop.
  var again = List<Droop>()
  loop {
    near = shut.keys().filter(tick => (found + again).any(droop => {
      cue = pump.jets[droop.jet].cues[droop.cue]
      height = min(lowest(alone[droop.jet], droop.cue), cue.height)
      rise = units.ticks_to_peak(units.speed_to_reach(height))
      reach = first_margin << again.count(other => other.is_of_same_cue(droop))
      own = if found.has(droop) { droop.tick } else { cue.at - rise }
      min(cue.at - rise, own) - reach <= tick <= max(cue.until - rise, own) + reach
    }))

    plans = perfect(pump, patient, near).0
    latest = droops(pump, plans, alone)
    if latest.is_empty() { return plans }
    again.extend(latest)
  }
}

data CueId { jet: Size, cue: Size }

// Makes each hurried cue patient, until it's found to be too low, or newly late or too high.
fn try_patience(pump: Pump) -> (List<JetPlan>, List<CueId>) {
  var patient = List<CueId>(), refused = List<CueId>()
  (at_first, first_hurried) = perfect(pump, patient, shut: [])
  var plans = copy at_first, hurried = copy first_hurried
  loop {
    next = hurried.keys().filter(id => not refused.has(id))
    if next == patient { return (plans, patient) }
    patient = next
    (again, more) = perfect(pump, patient, shut: [])
    plans = again
    hurried.add_all(more)
    for id in patient {
      cue = pump.jets[id.jet].cues[id.cue]
      now = plans[id.jet].outcomes[id.cue]
      before = at_first[id.jet].outcomes[id.cue] else now
      is_low = lowest(plans[id.jet], id.cue) < cue.height - outcome.tolerance(cue)
      is_worse = (is_late(cue, now) and not is_late(cue, before))
        or (is_high(cue, now) and not is_high(cue, before))
      if is_low or is_worse { refused.push(id) }
    }
  }
}

fn is_late(cue: Cue, played: Outcome?) -> Bool { (played?.on_beat.peaks_at else 0) > cue.at + 3 }

fn is_high(cue: Cue, played: Outcome?) -> Bool {
  (played?.highest.height else 0) > cue.height + outcome.tolerance(cue)
}

data Droop { jet: Size, cue: Size, tick: Int }

fn Droop.is_of_same_cue(self, other: Droop) -> Bool { @jet == other.jet and @cue == other.cue }

// Returns the ticks at which featured jets throw visibly lower than their cues ask, leaving out
// those that do no better in the `rival` plan.
fn droops(pump: Pump, plans: [JetPlan], rival: [JetPlan]?) -> List<Droop> {
  var found = List<Droop>()
  for j, jet in pump.jets {
    if not jet.is_featured { continue }
    for c, cue in jet.cues {
      alone = if rival is some(other) { lowest(other[j], c) } else { Int(cue.height) }
      best = if alone < cue.height - outcome.tolerance(cue) { alone } else { Int(cue.height) }
      if lowest(plans[j], c) < best - outcome.tolerance(cue) {
        found.push(Droop {
          jet: j,
          cue: c,
          tick: plans[j].outcomes[c]?.lowest.launched else cue.at,
        })
      }
    }
  }

  found
}

// A cue that was crowded out threw nothing.
fn lowest(plan: JetPlan, cue: Size) -> Int { plan.outcomes[cue]?.lowest.height else 0 }

// Valves may open up to 15 s before the music, and take 10 s to shut after the last cue.
fn length(pump: Pump) -> Int {
  1500 + (pump.jets.filter_map(jet => jet.cues.last()?.until).max() else 0) + 1000
}

// The last resort is the featured jets' own plan, with every background cue giving way.
fn without_background(pump: Pump, take alone: List<JetPlan>) -> List<JetPlan> {
  for j, edit plan in alone {
    if not pump.jets[j].is_featured { plan.outcomes = pump.jets[j].cues.map(gave_way) }
  }

  alone
}

fn gave_way(cue: Cue) -> Outcome? {
  nothing = outcome.Throw {
    launched: cue.at,
    height: 0,
    peaks_at: cue.at,
    obstacle: :featured_jets,
  }

  Outcome(nothing)
}

// Rehearses until the schedules stop changing. The background valves are shut at the given ticks.
// It also returns the cues that were hurried in the last rehearsal, or any whose ceilings are kept.
fn perfect(pump: Pump, patient: [CueId], shut: [Int]) -> (List<JetPlan>, Set<CueId>) {
  source = units.speed_to_reach(pump.head)
  var schedules = pump.jets.map(jet => Schedule(jet, source))
  for jet, edit first in schedules {
    if pump.jets[jet].is_featured { continue }
    first.ceilings = shut.map(tick => Ceiling { tick, opening: 0 })
    schedule.tighten(edit first.ceilings, pump.jets[jet].valve_step())
  }

  for id in patient { schedules[id.jet].patient_cues.push(id.cue) }
  var count = 0, hurried = Set<CueId>()
  loop {
    var corrected = copy schedules
    var found = Set<CueId>()
    pilots = rehearse(pump, edit corrected, edit found)
    count += 1
    is_settled = corrected == schedules and pilots.all(pilot => pilot.missed_ceilings.is_empty())
    if is_settled or count > rough_rehearsals { hurried.add_all(found) }
    if is_settled or count == max_rehearsals {
      plans = List.filled_by(pilots.size, jet => JetPlan {
        valve: pilots[jet].valve,
        swivel: pilots[jet].swivel,
        shots: schedules[jet].running_order(pump.jets[jet].cues),
        outcomes: pilots[jet].outcomes,
      })

      return (plans, hurried)
    }

    for jet, edit next in corrected {
      if pump.jets[jet].is_featured { continue }
      if count > 1 { next.meet_halfway(schedules[jet]) }
      if count > rough_rehearsals {
        next.ceilings.extend(pilots[jet].missed_ceilings)
        schedule.tighten(edit next.ceilings, pump.jets[jet].valve_step())
      }
    }

    schedules = corrected
  }
}

// Plays the schedules once through, and corrects their shots.
fn rehearse(pump: Pump, edit schedules: [Schedule], edit hurried: Set<CueId>) -> List<Pilot> {
  jets = pump.jets
  var pilots = List.filled_by(jets.size, jet => Pilot(jets[jet], schedules[jet]))
  var tick = pilots.filter_map(pilot => pilot.first_tick()).min() else return pilots
  var real = Balance(pump), ideal = Balance(pump)
  var asks = List.filled(jets.size, Ask { speed: 0, low: 0, high: 0 }), ideal_asks = copy asks
  var openings = List<Opening>.filled(jets.size, 0), lessons = List<(Size, Size)>()
  while not pilots.all(pilot => pilot.is_done()) {
    var has_changed = false
    for jet, edit pilot in pilots {
      ask = pilot.begin(jets[jet], tick, real.network.pressure_at(jet), real.network.source)
      if ask != asks[jet] { has_changed = true }
      asks[jet] = ask
    }

    if has_changed {
      real.settle(asks)
      real.keep_within_reach(asks)
    }

    for jet, edit pilot in pilots {
      pilot.move_valve(jets[jet], tick, real.openings[jet], real.allowed[jet])
      openings[jet] = pilot.valve.value()
      ideal_asks[jet] = pilot.without_travel(asks[jet])
    }

    real.set(openings)
    if real.is_featured_jet_short(asks) {
      for jet, edit pilot in pilots { pilot.note_ceiling(tick, real.allowed[jet]) }
    }

    // If patient shots would leave the background alone, it's giving way with pressure to spare.
    if any jet, pilot in pilots { pilot.is_held_to(real.allowed[jet]) } {
      ideal.set(openings)
      ideal.settle(List.filled_by(jets.size, jet => pilots[jet].patiently(asks[jet])))
      for jet, pilot in pilots {
        if ideal.share == priority.whole
            and jets[jet].is_featured
            and pilot.behind_for() is some(cue) {
          hurried.add(CueId { jet, cue })
        }
      }
    }

    lessons.clear()
    for jet, edit pilot in pilots {
      if pilot.end(jets[jet], tick, real.speed_of(jet)) is some(cue) { lessons.push((jet, cue)) }
    }

    // Next time, these shots aim for what they'd have had if their valves had been in place.
    if not lessons.is_empty() {
      ideal.set(openings)
      ideal.settle(ideal_asks)
      for (jet, cue) in lessons {
        upward = units.upward_part(ideal.speed_of(jet), pilots[jet].swivel.value())
        start = schedule.launch_tick(jets[jet].cues[cue], upward)
        schedules[jet].shots[cue] = Shot { cue, start, opening: ideal.openings[jet] }
      }
    }

    tick += 1
  }

  pilots
}
