// The plain version of ../warnings.stet and ../passage_warnings.stet, which the tests compare them
// with.
//
// Lists all the water that a plan's commands throw, and then reads README.md's warnings off it.
import ./network { Network }
import ./planner { JetPlan, Plan }
import ../show { Cue, Jet, Pump, Show }
import ./track { Playhead, Track }
import ../units { Opening, Speed }

// What a jet does in one tick. `cue` is the one whose own water this is.
data Tick { number: Int, is_open: Bool, upward: Speed, lean: Int, cue: Int? }

pub data Row { jet: Text, cue: Cue, what: Text }

pub fn rows(show: Show, plan: Plan) -> List<Row> {
  var found = List<Row>()
  for p, pump in show.pumps {
    for j, ticks in play(pump, plan.pumps[p]) {
      found.extend(wrong_leans(pump.jets[j], ticks))
      found.extend(spouts(pump.jets[j], plan.pumps[p][j], ticks))
    }
  }

  found.sorted_by(row => row.cue.at)
}

// Returns the lines for a passage's file, which ends the show's own commands at tick `to`.
pub fn passage_lines(show: Show, plan: Plan, file: Str, to: Int) -> List<Text> {
  var lines = List<Text>()
  for p, pump in show.pumps {
    cut = List.filled_by(pump.jets.size, j => JetPlan {
      ..plan.pumps[p][j],
      valve: track_in(file, pump.jets[j].name, "valve"),
      swivel: track_in(file, pump.jets[j].name, "swivel"),
    })

    whole = play(pump, plan.pumps[p])
    for j, ticks in play(pump, cut) {
      for what in differences(ticks.filter(tick => tick.is_open), whole[j], to) {
        lines.push("In the passage, {pump.jets[j].name} {what}.")
      }
    }
  }

  lines
}

fn track_in(file: Str, jet: Str, control: Str) -> Track {
  var track = Track(2 * units.max_lean)
  for line in file.lines() {
    (seconds, some(value)) = line.cut_text(",{jet},{control},") else continue
    [tick, position] = [seconds, value].filter_map(text => text.replace(".", "").to_int())
      else panic("a row has two numbers")
    track.move_toward(tick, position)
  }

  track
}

fn differences(wet: [Tick], whole: [Tick], to: Int) -> List<Text> {
  var most = 0, tallest: Tick? = none
  for tick in wet {
    now = tick.number - whole[0].number
    if tick.number > to {
      most = max(most, (tick.lean - whole[min(now, whole.size - 1)].lean).abs())
    }

    fastest = whole[max(now - 100, 0)..(now + 101).clamp(0, whole.size)].map(it => it.upward).max()
    is_taller = tick.upward > (tallest?.upward else 0)
    if is_taller and tick.is_far_above(units.peak_height(fastest else 0)) { tallest = tick }
  }

  var found = List<Text>()
  if most > 500 {
    found.push("leans {(F64(most) / 100.0).round()} degrees off")
  }

  if tallest is some(spout) { found.push("spouts to {spout.peak()}") }
  found
}

fn Tick.is_far_above(self, other: Int) -> Bool {
  height = units.peak_height(@upward)
  F64(height) > 1.25 * F64(other) and height > other + 250_000
}

fn Tick.peak(self) -> Text {
  meters = units.hundredths((units.peak_height(@upward) + 5000) / 10_000)
  "{meters} m at {units.hundredths(@number + units.ticks_to_peak(@upward))} s"
}

// Returns each jet's ticks, from before any valve opens until after they've all shut.
fn play(pump: Pump, plans: [JetPlan]) -> List<List<Tick>> {
  var moments: List<Int> = [0]
  for j, jet in pump.jets {
    moments.extend(plans[j].valve.commands.map(command => command.tick + jet.valve_delay))
    moments.extend(plans[j].swivel.commands.map(command => command.tick))
    moments.extend(jet.cues.map(cue => Int(cue.until)))
  }

  moments.sort()
  var pipes = Network(pump), openings = List<Opening>.filled(plans.size, 0)
  var valves = List.filled(plans.size, Playhead())
  var ticks = List.filled(plans.size, List<Tick>())
  for number in moments[0] - 1..=moments[moments.size - 1] + 1 {
    for j, jet in pump.jets {
      openings[j] = valves[j].play_to(plans[j].valve, number - jet.valve_delay)
    }

    pipes.solve(openings)
    for j, plan in plans {
      turns = plan.swivel.commands
      lean = turns.get(turns.partition_point(turn => turn.tick <= number) - 1)?.value else 0
      ticks[j].push(Tick {
        number,
        is_open: openings[j] > 0,
        upward: units.upward_part(pipes.speed_of(j, openings[j]), lean),
        lean,
        cue: plan.outcomes.find_where(played => {
          played is some(own) and own.on_beat.launched <= number <= own.last_launch
        }),
      })
    }
  }

  ticks
}

fn wrong_leans(jet: Jet, ticks: [Tick]) -> List<Row> {
  var found = List<Row>()
  for c, cue in jet.cues {
    var most = 0
    for age, tick in ticks.filter(tick => tick.cue == c) {
      peaks_at = tick.number + units.ticks_to_peak(tick.upward)
      if tick.is_open and (age == 0 or peaks_at <= cue.asked_end - 50) {
        most = max(most, (tick.lean - cue.lean_after(age)).abs())
      }
    }

    degrees = F64(most) / 100.0
    if degrees > 5.0 {
      found.push(Row { jet: jet.name, cue, what: "leans {degrees.round()} degrees off" })
    }
  }

  found
}

fn Tick.is_stray(self) -> Bool { @is_open and @cue is none }

// A valve opens for the latest shot until that has thrown for its beat, and then for the next.
fn opening_for(plan: JetPlan, tick: Int) -> Int {
  begun = plan.shots.count(shot => shot.start <= tick)
  latest = plan.shots.get(begun - 1) else return plan.shots[0].cue
  has_thrown = plan.outcomes[latest.cue] is some(own) and own.on_beat.launched < tick
  if has_thrown { plan.shots[begun].cue } else { latest.cue }
}

// Every drop is in a run of one cue's own ticks, or else in a stretch of stray water.
fn spouts(jet: Jet, plan: JetPlan, ticks: [Tick]) -> List<Row> {
  var found = List<Row>(), end = 0
  for run in ticks.chunks_by(tick => (tick.cue, tick.is_stray())) {
    first = end
    end += run.size
    var tallest = run[0]
    for tick in run {
      if tick.upward > tallest.upward { tallest = tick }
    }

    if not tallest.is_open { continue }
    beside = [ticks[first - 1], ticks[end]].filter(tick => tick.is_open)
    var cues: List<Int> = if tallest.cue is some(own) {
      [own]
    } else {
      beside.filter_map(tick => tick.cue)
    }

    if cues.is_empty() { cues.push(opening_for(plan, tallest.number)) }

    if cues.all(cue => tallest.is_far_above(jet.cues[cue].height)) {
      cue = jet.cues[cues[cues.size - 1]]
      found.push(Row { jet: jet.name, cue, what: "spout of {tallest.peak()}" })
    }
  }

  found
}
