// Plays a pump's last rehearsal again, to record its commands and how each cue turns out. The state
// at the start of every leg is known by then, so the reels are recorded side by side.
import parallel
import ./banks { lanes }
import ./leg { Player }
import ./network { Network }
import ./observer { HoldEnd }
import ./outcome { Outcome }
import ./pilots { Pilots, are_within }
import ./reel { Position, Positions, Recorder, Reel }
import ./rehearsal { Prompter, Running }
import ./schedule { Shot }
import ./score { Score }
import ./script { Leg, Script }
import ./show { Pump }
import ./state { State }
import ./track { Track }

// A playhead has to start from the beginning of a reel, so they're kept short.
pub const legs_in_reel = 8

// Reels are recorded this many at a time, so that few of their outcomes wait to be joined.
const batch_size = 64

// A valve's track is in the time that it obeys, so its commands are sent earlier by its delay.
// The rest have a list for each jet.
pub data PumpPlan {
  valves: Frozen<Track>,
  swivels: Frozen<Track>,
  shots: List<List<Shot>>,         // in the order that they start
  outcomes: List<List<Outcome?>>,  // none for a cue that another took the jet from
}

// Whether the tracks hold each jet to the steps of its own motors.
pub spec fn PumpPlan.has_motors_of(self, pump: Pump, layout: Network) -> Bool {
  leg.are_steps_of(pump, layout.seats, @valves.steps, @swivels.steps)
}

// Its outcomes have their cues' numbers, and only cover the reel's own ticks.
data Recording {
  valves: Reel,
  swivels: Reel,
  outcomes: List<(u32, Outcome)>,
  hold_ends: List<HoldEnd>,
}

pub fn run(pump: Pump, score: Score, running: [Running], path: [(List<Leg>, State)]) -> PumpPlan {
  claim if Network(pump) returns layout { result.has_motors_of(pump, layout) }

  var outcomes = pump.jets.map(jet => List<Outcome?>.filled(jet.cues.size, none))
  player = Player(pump, :final_run)
  var valves = Track(player.valve_steps(), score.first_tick - 1)
  var swivels = Track(player.swivel_steps(), score.first_tick)
  for batch in path.chunks(batch_size) {
    recordings = parallel.map(batch, ((legs, state)) => record(pump, score, running, legs, state))
    for recording in take recordings {
      for (cue, part) in recording.outcomes {
        id = score.id_of(cue)
        join(edit outcomes[id.jet][id.cue], part)
      }

      for hold in recording.hold_ends {
        id = score.id_of(hold.cue)
        edit played = outcomes[id.jet][id.cue] else panic("a hold begins with water on the beat")
        played.last_launch = hold.last_launch
        played.last_peak = hold.last_peak
      }

      valves.add(take recording.valves)
      swivels.add(take recording.swivels)
    }
  }

  shots = running.map(jet => copy jet.shots)
  PumpPlan { valves: Frozen.of(valves), swivels: Frozen.of(swivels), shots, outcomes }
}

// Adds a later part of a cue's hold.
fn join(edit whole: Outcome?, part: Outcome) {
  if edit whole is some(earlier) {
    earlier.add(part.lowest)
    earlier.add(part.highest)
  } else {
    whole = part
  }
}

fn record(
  pump: Pump,
  score: Score,
  running: [Running],
  legs: [Leg],
  take state: State,
) -> Recording {
  var player = Player(pump, :final_run), prompter = Prompter(running, legs[0].from)
  prompter.turn_to(score, running, legs[0])
  player.load(score, legs[0], state, prompter.script)
  var motors = Motors(player, legs[0].from)
  var outcomes = List<(u32, Outcome)>(), latest = List.filled(pump.jets.size, -1)
  var hold_ends = List<HoldEnd>()
  for next in legs {
    // Each leg takes up the motors where the last one left them.
    invariant motors.follow(player.pilots) and player.is_in(state)

    prompter.turn_to(score, running, next)
    state = motors.record(edit player, score, next, state, prompter.script)
    hold_ends.extend(player.observer.hold_ends)
    for seen in player.observer.sightings {
      edit index = latest[score.targets[seen.cue].jet]
      if index >= 0 and outcomes[index].0 == seen.cue {
        outcomes[index].1.add(seen.throw)
      } else {
        index = outcomes.size
        outcomes.push((seen.cue, Outcome(seen.throw)))
      }
    }
  }

  Motors { valves, swivels, .. } = take motors
  Recording {
    valves: valves.finish(),
    swivels: swivels.finish(),
    outcomes: copy outcomes[..],
    hold_ends,
  }
}

// Records what a player's motors do. `row` is scratch space.
type Motors { valves: Recorder, swivels: Recorder, row: List<Positions> }

// Whether the recorders have the player's motors, and have them where it does.
spec fn Motors.follow(self, pilots: [Pilots]) -> Bool {
  (valves, swivels) = (@valves.reel, @swivels.reel)
  @row.size == pilots.size
    and valves.steps.size == pilots.size
    and swivels.steps.size == pilots.size
    and every b, bank in pilots {
      valves.steps[b] == bank.valve_step
        and swivels.steps[b] == bank.swivel_step
        and every k in 0..lanes {
          valves.end.positions[b][k] == bank.valve[k]
            and swivels.end.positions[b][k] == bank.swivel[k]
        }
    }
}

// The player is in the middle of a tick, so its valves are still where the tick before left them.
fn Motors.new(player: Player, tick: Int) -> Motors {
  claim result.follow(player.pilots)

  Motors {
    valves: Recorder(player.valve_steps(), tick - 1, player.pilots.map(bank => openings_of(bank))),
    swivels: Recorder(player.swivel_steps(), tick, player.pilots.map(bank => leans_of(bank))),
    row: List<Positions>.filled(player.pilots.size, [0; lanes]),
  }
}

// Plays a leg as `Player.play` does, and records each move.
fn Motors.record(
  edit self,
  edit player: Player,
  score: Score,
  next: Leg,
  state: State,
  script: Script,
) -> State {
  proved require @follow(player.pilots) and player.is_in(state)
  claim @follow(player.pilots) and player.is_in(result)

  player.load(score, next, state, script)
  is_silent = leg.is_silent(state, script)
  for tick in next.from..next.to {
    invariant @follow(player.pilots) and player.is_ready()

    spec before = player.pilots
    if not is_silent { player.finish_tick(next, i32(tick)) }
    @add_valves(player.pilots, proof_only(before))
    spec between = player.pilots
    if not is_silent { player.begin_tick(score, next, script, i32(tick + 1)) }
    @add_swivels(player.pilots, proof_only(between))
  }

  player.state(next.to)
}

inline fn Motors.add_valves(edit self, pilots: [Pilots], before: ProofOnly<List<Pilots>>) {
  proved require @follow(before) and are_within(before, pilots, valve_steps: 1, swivel_steps: 0)
  claim @follow(pilots)

  for b, bank in pilots { @row[b] = openings_of(bank) }
  @valves.add(@row)
}

inline fn Motors.add_swivels(edit self, pilots: [Pilots], before: ProofOnly<List<Pilots>>) {
  proved require @follow(before) and are_within(before, pilots, valve_steps: 0, swivel_steps: 1)
  claim @follow(pilots)

  for b, bank in pilots { @row[b] = leans_of(bank) }
  @swivels.add(@row)
}

inline fn openings_of(bank: Pilots) -> Positions { banks.row_of(k => Position(bank.valve[k])) }

inline fn leans_of(bank: Pilots) -> Positions { banks.row_of(k => Position(bank.swivel[k])) }
