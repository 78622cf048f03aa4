// Plays a pump's last rehearsal again, to record its commands and how each cue turns out. The state
// at the start of every leg is known by then, so the reels are recorded side by side.
import parallel
import ./banks { lanes }
import ./leg { Leg, Player, Script, State }
import ./outcome { Outcome }
import ./pilots { Pilots }
import ./reel { Position, Positions, Recorder, Reel }
import ./rehearsal { Prompter, Running }
import ./score { Score }
import ./show { Pump }
import ./track { Track }

// A playhead has to start from the beginning of a reel, so they're kept short.
pub const legs_in_reel = 8

// Reels are recorded this many at a time, so that few of their outcomes wait to be joined.
const batch_size = 64

// A valve's track is in the time that it obeys, so its commands are sent earlier by its delay.
// `outcomes` has a list for each jet, with none for a cue that another took the jet from.
pub data PumpPlan { valves: Frozen<Track>, swivels: Frozen<Track>, outcomes: List<List<Outcome?>> }

// Its outcomes have their cues' numbers, and only cover the reel's own ticks.
data Recording { valves: Reel, swivels: Reel, outcomes: List<(u32, Outcome)> }

pub fn run(pump: Pump, score: Score, running: [Running], path: [(List<Leg>, State)]) -> PumpPlan {
  var outcomes = pump.jets.map(jet => List<Outcome?>.filled(jet.cues.size, none))
  player = Player(pump, :final_run)
  var valves = Track(player.valve_steps(), score.first_tick - 1)
  var swivels = Track(player.swivel_steps(), score.first_tick)
  for batch in path.chunks(batch_size) {
    recordings = parallel.map(batch, ((legs, state)) => record(pump, score, running, legs, state))
    for recording in take recordings {
      for (cue, part) in recording.outcomes {
        jet = score.targets[cue].jet
        join(edit outcomes[jet][cue - score.first_cues[jet]], part)
      }

      valves.add(take recording.valves)
      swivels.add(take recording.swivels)
    }
  }

  PumpPlan { valves: Frozen.of(valves), swivels: Frozen.of(swivels), outcomes }
}

// Adds a later part of a cue's hold.
fn join(edit whole: Outcome?, part: Outcome) {
  if edit whole is some(earlier) {
    earlier.add(part.lowest)
    earlier.add(part.highest)
  } else {
    whole = part
  }
}

fn record(
  pump: Pump,
  score: Score,
  running: [Running],
  legs: [Leg],
  take state: State,
) -> Recording {
  var player = Player(pump, :final_run), prompter = Prompter(running, legs[0].from)
  prompter.turn_to(score, running, legs[0])
  player.load(score, legs[0], state, prompter.script)
  var motors = Motors(player, legs[0].from)
  var outcomes = List<(u32, Outcome)>(), latest = List.filled(pump.jets.size, -1)
  for next in legs {
    prompter.turn_to(score, running, next)
    state = motors.record(edit player, score, next, state, prompter.script)
    for seen in player.sightings {
      edit index = latest[score.targets[seen.cue].jet]
      if index >= 0 and outcomes[index].0 == seen.cue {
        outcomes[index].1.add(seen.throw)
      } else {
        index = outcomes.size
        outcomes.push(
          (seen.cue, Outcome { on_beat: seen.throw, lowest: seen.throw, highest: seen.throw })
        )
      }
    }
  }

  Motors { valves, swivels, .. } = take motors
  Recording { valves: valves.finish(), swivels: swivels.finish(), outcomes: copy outcomes[..] }
}

// Records what a player's motors do. `row` is scratch space.
type Motors { valves: Recorder, swivels: Recorder, row: List<Positions> }

// The player is in the middle of a tick, so its valves are still where the tick before left them.
fn Motors.new(player: Player, tick: Int) -> Motors {
  Motors {
    valves: Recorder(player.valve_steps(), tick - 1, player.pilots.map(bank => openings_of(bank))),
    swivels: Recorder(player.swivel_steps(), tick, player.pilots.map(bank => leans_of(bank))),
    row: List<Positions>.filled(player.pilots.size, [0; lanes]),
  }
}

// Plays a leg as `Player.play` does, and records each move.
fn Motors.record(
  edit self,
  edit player: Player,
  score: Score,
  next: Leg,
  state: State,
  script: Script,
) -> State {
  player.load(score, next, state, script)
  is_silent = leg.is_silent(state, script)
  for tick in next.from..next.to {
    if not is_silent { player.finish_tick(next, i32(tick)) }
    for b, bank in player.pilots { @row[b] = openings_of(bank) }
    @valves.add(@row)

    if not is_silent { player.begin_tick(score, next, script, i32(tick + 1)) }
    for b, bank in player.pilots { @row[b] = leans_of(bank) }
    @swivels.add(@row)
  }

  player.state(next.to)
}

inline fn openings_of(bank: Pilots) -> Positions { banks.row_of(k => Position(bank.valve[k])) }

inline fn leans_of(bank: Pilots) -> Positions { banks.row_of(k => Position(bank.swivel[k])) }
