// Rehearses a pump's schedules, and remembers how each leg went. Most of a show soon stops changing
// from one rehearsal to the next, and those legs are looked up and not played.
//
// The legs are grouped in acts, which are rehearsed side by side. Each act starts from a guess at
// the state that the one before will end in. If that was wrong it starts again, but only goes on
// until it's back on the path that it took before, which is usually within a few legs.
import ./leg { Player }
import ./schedule { Ceiling, Schedule, Shot }
import ./score { Score }
import ./script { Leg, Script }
import ./show { CueId, Pump }
import ./state { State }
import ./takes { Extremes, PackedScript, Take }

// Short legs are likelier to be seen again, but take more memory.
const least_leg_ticks = 64
const most_legs = 4096
const least_act_legs = 16
const most_acts = 24

// The start of a leg, or an act's end. `state` and `chosen` are those of the latest rehearsal.
data Stop { states: List<State> = [], takes: List<Take> = [], state: u32 = 0, chosen: Size = 0 }

fn Stop.number_of(edit self, take state: State) -> u32 {
  u32(@states.find_last(state) else {
    @states.push(state)
    @states.size - 1
  })
}

type Act { legs: List<Leg>, stops: List<Stop> }

fn Act.entry(self) -> read State { @stops[0].states[@stops[0].state] }

fn Act.exit(self) -> read State { @stops[@legs.size].states[@stops[@legs.size].state] }

// Each jet's shots in the order that they leave, and its ceilings.
pub data Running { shots: List<Shot>, ceilings: [Ceiling] }

pub fn running_of(pump: Pump, schedules: [Schedule]) -> List<Running> {
  List.filled_by(schedules.size, jet => Running {
    shots: schedules[jet].running_order(pump.jets[jet].cues),
    ceilings: schedules[jet].ceilings,
  })
}

// Writes the scripts for legs that follow each other.
pub type Prompter { pub readonly script: Script = Script {}, places: List<(Size, Size)> }

pub fn Prompter.new(running: [Running], tick: Int) -> Prompter {
  Prompter {
    places: running.map(
      jet => (
        jet.shots.partition_point(shot => shot.start <= tick),
        jet.ceilings.partition_point(ceiling => ceiling.tick < tick),
      )
    ),
  }
}

pub fn Prompter.turn_to(edit self, score: Score, running: [Running], leg: Leg) {
  @script.launches.clear()
  @script.limits.clear()
  for j, jet in running {
    var (shot, ceiling) = @places[j]
    while shot < jet.shots.size and jet.shots[shot].start <= leg.from { shot += 1 }
    while ceiling < jet.ceilings.size and jet.ceilings[ceiling].tick < leg.from { ceiling += 1 }
    @places[j] = (shot, ceiling)
    @script.add(score, leg, j, jet.shots[shot..], jet.ceilings[ceiling..])
  }
}

// In a `repair`, the act has already been rehearsed with these schedules.
fn Act.rehearse(
  edit self,
  pump: Pump,
  score: Score,
  running: [Running],
  take entry: State,
  repair: Bool,
) {
  var state = @stops[0].number_of(entry)
  if repair and state == @stops[0].state { return }
  var player = Player(pump, :rehearsal), prompter = Prompter(running, @legs[0].from)
  var script = PackedScript()
  for i, leg in @legs {
    if repair and state == @stops[i].state { return }
    prompter.turn_to(score, running, leg)
    script.set(prompter.script)
    chosen = @stops[i].takes.find_last_where(known => known.is_of(state, script)) else {
      ending = player.play(score, leg, @stops[i].states[state], prompter.script)
      exit = @stops[i + 1].number_of(ending)
      @stops[i].takes.push(Take(leg, state, exit, script, player.observer))
      @stops[i].takes.size - 1
    }

    @stops[i].state = state
    @stops[i].chosen = chosen
    state = @stops[i].takes[chosen].exit
  }

  @stops[@legs.size].state = state
}

// All that one pump's rehearsals have found.
pub type Memory { acts: List<Act> }

// `sizes` are the least ticks in a leg and legs in an act. They don't affect any result.
pub fn Memory.new(score: Score, sizes: (Int, Int) = (least_leg_ticks, least_act_legs)) -> Memory {
  ticks = score.last_tick - score.first_tick
  leg_ticks = max(sizes.0, ticks.ceil_div(most_legs))
  legs = List.filled_by(ticks.ceil_div(leg_ticks), i => {
    from = score.first_tick + i * leg_ticks
    Leg { from, to: from + leg_ticks }
  })

  Memory {
    acts: legs.chunks(max(sizes.1, legs.size.ceil_div(most_acts)))
      .map(part => Act { legs: part, stops: List.filled(part.size + 1, Stop {}) }),
  }
}

pub fn Memory.rehearse(edit self, pump: Pump, score: Score, schedules: [Schedule]) {
  running = running_of(pump, schedules)
  @acts.parallel_each((_, edit act) => {
    guess = if act.stops[0].states.is_empty() {
      first_guess(pump, running, act.legs[0].from)
    } else {
      copy act.entry()
    }

    act.rehearse(pump, score, running, guess, repair: false)
  })

  // Nearly every wrong guess is mended in one more pass. Then the acts are checked in order, in
  // case a change reached the end of one.
  exits = @acts.map(act => copy act.exit())
  @acts.parallel_each((a, edit act) => {
    if a > 0 {
      act.rehearse(pump, score, running, exits[a - 1], repair: true)
    }
  })

  for a in 1..@acts.size {
    entry = copy @acts[a - 1].exit()
    @acts[a].rehearse(pump, score, running, entry, repair: true)
  }
}

// All is still, with each nozzle where its last sweep ended. For the first act, that's right.
fn first_guess(pump: Pump, running: [Running], tick: Int) -> State {
  State.at_rest(List.filled_by(running.size, jet => {
    shots = running[jet].shots
    last = shots.get(shots.partition_point(shot => shot.start <= tick) - 1)
    last.map(shot => pump.jets[jet].cues[shot.cue].last_lean) else 0
  }))
}

// Visits the legs of the latest rehearsal, in order.
inline fn Memory.each_take(self, visit: fn(Leg, Take)) {
  for act in @acts {
    for i, leg in act.legs { visit(leg, act.stops[i].takes[act.stops[i].chosen]) }
  }
}

// What a rehearsal found, with a list for each jet, and the hurried cues.
pub data Notes {
  corrected: List<List<Shot>>,
  missed_ceilings: List<List<Ceiling>>,
  hurried: List<CueId>,
}

// The schedules are those of the latest rehearsal.
pub fn Memory.notes(self, score: Score, schedules: [Schedule]) -> Notes {
  var corrected = schedules.map(schedule => copy schedule.shots)
  var missed_ceilings = List.filled(schedules.size, List<Ceiling>()), hurried = List<u32>()
  @each_take((leg, played) => {
    played.unpack(
      leg,
      learn: lesson => {
        target = score.targets[lesson.cue]
        edit shot = corrected[target.jet][lesson.cue - score.first_cues[target.jet]]
        shot.start = target.at - lesson.flight
        shot.opening = lesson.opening
      },
      miss: limit => missed_ceilings[limit.jet].push(Ceiling {
        tick: i32(leg.from + limit.after),
        opening: limit.opening,
      }),
      hurry: cue => hurried.push(cue),
      see: (_, _) => {},
    )
  })

  Notes { corrected, missed_ceilings, hurried: hurried.map(cue => score.id_of(cue)) }
}

// Returns the extremes of each featured cue that the latest rehearsal played.
pub fn Memory.extremes(self, score: Score) -> Map<CueId, Extremes> {
  var found = Map<CueId, Extremes>()
  @each_take((leg, played) => {
    played.unpack(leg, learn: _ => {}, miss: _ => {}, hurry: _ => {}, see: (cue, seen) => {
      found.get_or_insert(score.id_of(cue), seen).add(seen)
    })
  })

  found
}

// Returns the latest rehearsal in runs of a few legs, each with the state that it starts in.
pub fn Memory.into_path(take self, joined: Int) -> List<(List<Leg>, State)> {
  var path = List<(List<Leg>, State)>()
  for act in @acts {
    for i in 0..act.legs.size by joined {
      stop = act.stops[i]
      path.push((act.legs[i..].first_items(joined), stop.states[stop.state]))
    }
  }

  path
}
