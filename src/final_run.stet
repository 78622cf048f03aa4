// Plays a pump's last rehearsal again, to record its commands and how each cue turns out. The state
// at the start of every leg is known by then, so the reels are recorded side by side.
import parallel
import ./banks { lanes }
import ./leg { Leg, Player, State }
import ./outcome { Outcome }
import ./rehearsal { Prompter, Running }
import ./score { Score }
import ./show { Pump }
import ./track { Position, Positions, Recorder, Reel, Track }

// A playhead has to start from the beginning of a reel, so they're kept short.
pub const legs_in_reel = 8

// Reels are recorded this many at a time, so that few of their outcomes wait to be joined.
const batch_size = 64

// A valve's track is in the time that it obeys, so its commands are sent earlier by its delay.
// `outcomes` has a list for each jet, with none for a cue that another took the jet from.
pub data PumpPlan { valves: Track, swivels: Track, outcomes: List<List<Outcome?>> }

// Its outcomes have their cues' numbers, and only cover the reel's own ticks.
data Recording { valves: Reel, swivels: Reel, outcomes: List<(u32, Outcome)> }

pub fn run(pump: Pump, score: Score, running: [Running], path: [(List<Leg>, State)]) -> PumpPlan {
  var outcomes = pump.jets.map(jet => List<Outcome?>.filled(jet.cues.size, none))
  var valves = List<Reel>(), swivels = List<Reel>()
  for batch in path.chunks(batch_size) {
    recordings = parallel.map(batch, ((legs, state)) => record(pump, score, running, legs, state))
    for recording in take recordings {
      for (cue, part) in recording.outcomes {
        jet = score.targets[cue].jet
        join(edit outcomes[jet][cue - score.first_cues[jet]], part)
      }

      valves.push(take recording.valves)
      swivels.push(take recording.swivels)
    }
  }

  pilots = Player(pump, :final_run).pilots
  PumpPlan {
    valves: Track(pilots.map(bank => bank.valve_step), valves),
    swivels: Track(pilots.map(bank => bank.swivel_step), swivels),
    outcomes,
  }
}

// Adds a later part of a cue's hold.
fn join(edit whole: Outcome?, part: Outcome) {
  if edit whole is some(earlier) {
    earlier.add(part.lowest)
    earlier.add(part.highest)
  } else {
    whole = part
  }
}

fn record(
  pump: Pump,
  score: Score,
  running: [Running],
  legs: [Leg],
  take state: State,
) -> Recording {
  var player = Player(pump, :final_run), prompter = Prompter(running, legs[0].from)
  var openings = List<Positions>.filled(player.pilots.size, [0; lanes]), leans = copy openings
  var recorders: (Recorder, Recorder)? = none
  var outcomes = List<(u32, Outcome)>(), latest = List.filled(pump.jets.size, -1)
  for leg in legs {
    prompter.turn_to(score, running, leg)
    state = player.play(score, leg, state, prompter.script, (tick, pilots) => {
      for b, bank in pilots {
        openings[b] = banks.row_of(k => Position(bank.valve[k]))
        leans[b] = banks.row_of(k => Position(bank.swivel[k]))
      }

      if edit recorders is some((valves, swivels)) {
        valves.add(openings)
        swivels.add(leans)
      } else {
        recorders = (Recorder(tick, openings), Recorder(tick, leans))
      }
    })

    for seen in player.sightings {
      edit index = latest[score.targets[seen.cue].jet]
      if index >= 0 and outcomes[index].0 == seen.cue {
        outcomes[index].1.add(seen.throw)
      } else {
        index = outcomes.size
        outcomes.push(
          (seen.cue, Outcome { on_beat: seen.throw, lowest: seen.throw, highest: seen.throw })
        )
      }
    }
  }

  (valves, swivels) = take recorders else panic("a leg has at least one tick")
  Recording { valves: valves.finish(), swivels: swivels.finish(), outcomes: copy outcomes[..] }
}
