// Plays a pump's schedules once through, a leg at a time.
import ./leg { Leg, Player, Script, State }
import ./outcome { Outcome }
import ./schedule { Ceiling, Schedule, Shot }
import ./score { Score }
import ./show { Pump }
import ./track { Track }
import ./network

const leg_ticks = 64

pub data JetPlan { valve: Track, swivel: Track, outcomes: List<Outcome?> }

// What a rehearsal found, for each jet.
pub data Notes { corrected: List<Shot>, missed_ceilings: List<Ceiling> = [] }

fn legs_of(score: Score) -> List<Leg> {
  List.filled_by((score.last_tick - score.first_tick).ceil_div(leg_ticks), i => {
    from = score.first_tick + i * leg_ticks
    Leg { from, to: from + leg_ticks }
  })
}

fn script_of(score: Score, leg: Leg, orders: [List<Shot>], schedules: [Schedule]) -> Script {
  var script = Script {}
  for jet, shots in orders {
    ceilings = schedules[jet].ceilings
    script.add(
      score,
      leg,
      jet,
      shots[shots.partition_point(shot => shot.start <= leg.from)..],
      ceilings[ceilings.partition_point(ceiling => ceiling.tick < leg.from)..],
    )
  }

  script
}

pub fn rehearse(pump: Pump, score: Score, schedules: [Schedule]) -> List<Notes> {
  orders = List.filled_by(schedules.size, jet => schedules[jet].running_order(pump.jets[jet].cues))
  var notes = schedules.map(schedule => Notes { corrected: schedule.shots })
  var player = Player(pump, :rehearsal), state = State.at_rest(List.filled(pump.jets.size, 0))
  for leg in legs_of(score) {
    state = player.play(score, leg, state, script_of(score, leg, orders, schedules), (_, _) => {})
    for lesson in player.lessons {
      target = score.targets[lesson.cue]
      edit shot = notes[target.jet].corrected[lesson.cue - score.first_cues[target.jet]]
      shot.start = target.at - lesson.flight
      shot.opening = lesson.opening
    }

    for limit in player.missed_ceilings {
      notes[limit.jet].missed_ceilings.push(Ceiling {
        tick: i32(leg.from + limit.after),
        opening: limit.opening,
      })
    }
  }

  notes
}

// Records the commands, and how each cue turns out.
pub fn final_run(pump: Pump, score: Score, schedules: [Schedule]) -> List<JetPlan> {
  orders = List.filled_by(schedules.size, jet => schedules[jet].running_order(pump.jets[jet].cues))
  seats = network.Network(pump).seats
  var plans = pump.jets.map(jet => JetPlan {
    valve: Track(jet.valve_step),
    swivel: Track(jet.swivel_step),
    outcomes: List.filled(jet.cues.size, none),
  })

  var player = Player(pump, :final_run), state = State.at_rest(List.filled(pump.jets.size, 0))
  for leg in legs_of(score) {
    state = player.play(
      score,
      leg,
      state,
      script_of(score, leg, orders, schedules),
      (tick, pilots) => {
        for jet, seat in seats {
          plans[jet].valve.move_toward(
            tick - pump.jets[jet].valve_delay,
            pilots[seat.bank].valve[seat.lane],
          )
          plans[jet].swivel.move_toward(tick, pilots[seat.bank].swivel[seat.lane])
        }
      },
    )

    for sighting in player.sightings {
      jet = score.targets[sighting.cue].jet
      outcome.add(edit plans[jet].outcomes[sighting.cue - score.first_cues[jet]], sighting.throw)
    }
  }

  plans
}
