// Fountains for the other modules' tests, and the helpers that those tests share.
import random
import ./banks { Seat }
import ./final_run { PumpPlan }
import ./network { Network }
import ./plain/planner as plain_planner { JetPlan }
import ./plain/schedule { Shot }
import ./plain/track { Track }
import ./planner
import ./preview { Preview }
import ./show { Pump, Show }
import ./show_file
import ./track as packed
import ./units
import ./valve_program as csv { ValveProgram }
import ./outcome { Outcome }

pub fn parse(text: Str) -> Show {
  show_file.parse(text) catch mistake { panic("line {mistake.line}: {mistake.message}") }
}

// A beat is then a second, and the given lines are numbered from 3.
pub fn at_tempo_60(lines: Str) -> Show { parse("tempo 60\nbasin 500\n{lines}") }

// Three jets that share a trunk. The pump can lift any two of them to 8 m, but not all three.
pub const trio = """
  tempo 60
  basin 1000
  pump main head=12 flow=12
  pipe trunk from=main length=6 bore=50
  pipe branch from=trunk length=3 bore=40
  jet star from=trunk x=0 nozzle=16 delay=0.2 featured
  jet left from=branch x=-2 nozzle=16 delay=0.1
  jet right from=branch x=2 nozzle=16
  """

pub fn trio_with(cues: Str) -> Show { parse("{trio}\n{cues}") }

pub table Travel | seconds: Str {
  instant        | "0.01"
  quick          | "0.1"
  usual          | "0.3"
  slow           | "1.5"
}

pub data AnyJet {
  source: Int where 0 <= it <= 2,
  mm: Int where 8 <= it <= 24,
  travel: Travel,
  delay_ticks: Int where 0 <= it <= 30,
}

pub data AnyCue {
  jet: Int where 0 <= it <= 4,
  quarter: Int where 0 <= it <= 24,
  hold: Int where 0 <= it <= 12,
  decimeters: Int where 1 <= it <= 130,
  lean: Int where -40 <= it <= 40,
}

pub type AnyCues = List<AnyCue> where it.size <= 12

// The first two jets are featured.
pub fn show_of(jets: [AnyJet; 5], cues: [AnyCue]) -> Show {
  var text = """
    tempo 240
    basin 1000
    pump p0 head=12 flow=14
    pipe p1 from=p0 length=6 bore=50
    pipe p2 from=p1 length=4 bore=32

    """
  for i, jet in jets {
    text += "jet j{i} from=p{jet.source} x={i} nozzle={jet.mm} travel={jet.travel.seconds}"
    text += " delay={units.hundredths(jet.delay_ticks)} {if i < 2 { "featured" } else { "" }}\n"
  }

  var taken = Set<(Int, Int)>()
  for cue in cues {
    if taken.has((cue.jet, cue.quarter)) { continue }
    taken.add((cue.jet, cue.quarter))
    text += "cue j{cue.jet} at={cue.quarter} hold={cue.hold} height={cue.decimeters}e-1 lean={cue.lean}\n"
  }

  parse(text)
}

// Returns one of those shows, with up to a dozen cues that are spread evenly over their ranges.
pub fn crowded_show(seed: Size) -> Show {
  var rng = random.new(u64(seed))
  var jets = [AnyJet { source: 0, mm: 8, travel: :usual, delay_ticks: 0 }; 5]
  for edit jet in jets {
    (jet.source, jet.mm, jet.travel) = (rng.below(3), 8 + rng.below(17), Travel.all[rng.below(4)])
  }

  show_of(jets, List.filled_by(4 + rng.below(9), _ => AnyCue {
    jet: rng.below(5),
    quarter: rng.below(25),
    hold: rng.below(13),
    decimeters: 1 + rng.below(130),
    lean: rng.below(81) - 40,
  }))
}

// Returns a short, crowded show with any tree of pipes, and up to 20 jets on one or two pumps.
pub fn random_show(seed: u64) -> Show {
  var rng = random.new(seed), text = "tempo 240\nbasin 1000000\n"
  pumps = 1 + rng.below(2)
  junctions = pumps + rng.below(4)
  for i in 0..junctions {
    text += if i < pumps {
      "pump p{i} head={4 + rng.below(20)} flow={5 + rng.below(40)}\n"
    } else {
      "pipe p{i} from=p{rng.below(i)} length={1 + rng.below(20)} bore={25 + rng.below(80)}\n"
    }
  }

  for jet in 0..1 + rng.below(20) {
    source = rng.below(1 + rng.below(junctions))
    travel = ["0.01", "0.1", "0.3", "0.3", "1.5"][rng.below(5)]
    text += "jet j{jet} from=p{source} x={rng.below(9)} nozzle={4 + rng.below(20)} travel={travel}"
    text += " delay=0.{rng.below(4)} swivel={[9, 90, 900][rng.below(3)]}"
    text += if rng.below(4) == 0 { " featured\n" } else { "\n" }
    var beat = rng.below(6) - 1
    for _ in 0..max(rng.below(4), Int(jet == 0)) {
      beat += 1 + rng.below(6)
      text += "cue j{jet} at={beat} hold={rng.below(3) * rng.below(4)} height={1 + rng.below(130)}e-1"
      text += " lean={rng.below(61) - 30} sweep={rng.below(3) * 20 - 20}"
      text += " light={["red", "gold", "blue"][rng.below(3)]}\n"
    }
  }

  parse(text)
}

// Returns the text of a show with pressure to spare, whose featured valve can only just keep up:
// with a taller cue that follows closely, or else with a sweep.
pub fn hurried_show(seed: u64) -> Text {
  var rng = random.new(seed)
  travel = [10, 30, 30, 60, 150][rng.below(5)]
  (low, high) = (5 + rng.below(30), 50 + rng.below(45))
  (slow, fast) = (units.speed_to_reach(low * 100_000), units.speed_to_reach(high * 100_000))
  opening_ticks = travel * (fast - slow) / units.speed_to_reach(12 * units.meter)
  gap = units.ticks_to_peak(fast) - units.ticks_to_peak(slow) + opening_ticks - rng.below(4)
  cues = if rng.below(3) == 0 {
    "cue rose at=3 hold={travel / 5 + rng.below(travel / 2)}e-2 height={low}e-1 sweep={30 + rng.below(20)}"
  } else {
    "cue rose at=3 height={low}e-1\ncue rose at={300 + gap}e-2 hold={rng.below(2)} height={high}e-1"
  }

  """
    tempo 60
    basin 1000
    pump main head=12 flow={[20, 100, 10_000][rng.below(3)]}
    jet rose from=main x=0 nozzle={8 + rng.below(9)} travel={travel}e-2 swivel=900 featured
    jet fern from=main x=3 nozzle={6 + rng.below(11)} travel={[1, 10, 30, 100][rng.below(4)]}e-2
    cue fern at={rng.below(4)} hold={rng.below(2) * 6} height={1 + rng.below(6)}
    {cues}
    """
}

// Unpacks a pump's plan into the plain planner's lists of commands.
pub fn by_jet(pump: Pump, plan: PumpPlan) -> List<JetPlan> {
  seats = Network(pump).seats
  valves = moves_of(plan.valves, seats)
  swivels = moves_of(plan.swivels, seats)
  List.filled_by(seats.size, j => JetPlan {
    valve: commands(pump.jets[j].valve_step(), valves[j], pump.jets[j].valve_delay),
    swivel: commands(pump.jets[j].swivel_step(), swivels[j], 0),
    shots: plan.shots[j].map(shot => Shot {
      cue: shot.cue,
      start: shot.start,
      opening: shot.opening,
    }),
    outcomes: plan.outcomes[j],
  })
}

fn commands(step: Int, moves: [(Int, Int)], delay: Int) -> Track {
  var track = Track(step)
  for (tick, position) in moves {
    track.move_toward(tick - delay, position)
    expect track.value() == position
  }

  track
}

// Unpacks a whole plan, for the plain versions of the code that takes one.
pub fn as_plain(show: Show, plan: planner.Plan) -> plain_planner.Plan {
  plain_planner.Plan {
    pumps: List.filled_by(show.pumps.size, p => by_jet(show.pumps[p], plan.pumps[p])),
  }
}

// Plans a show, and unpacks its first pump's plan.
pub fn jet_plans(show: Show) -> List<JetPlan> { as_plain(show, planner.plan(show)).pumps[0] }

// Returns each jet's moves, as ticks and positions.
fn moves_of(track: Frozen<packed.Track>, seats: [Seat]) -> List<List<(Int, Int)>> {
  (from, to) = track.span()
  var moves = List.filled(seats.size, List<(Int, Int)>())
  var playhead = packed.Playhead(track, from - 1)
  for tick in from..=to {
    if not playhead.advance() { continue }
    for j, seat in seats {
      position = playhead.positions()[seat.bank][seat.lane]
      if position != (moves[j].last()?.1 else 0) { moves[j].push((tick, position)) }
    }
  }

  moves
}

pub fn played(jet: JetPlan, cue: Int) -> Outcome {
  jet.outcomes[cue] else panic("the cue is played")
}

pub fn centimeters(height: Int) -> Int { (height + 5000) / 10_000 }

pub fn valve_program(show: Show, plan: planner.Plan, start: Int) -> Text {
  text_of(ValveProgram(show, plan, start), plan)
}

pub fn text_of(program: ValveProgram, plan: planner.Plan) -> Text {
  List.filled_by(program.piece_count(), i => program.piece(plan, i)).flatten().utf8_lossy()
}

pub fn report_of(show: Show) -> Text { Preview(show).report(passage: none) }

pub fn miss_rows(show: Show) -> List<Text> { rows_under("why", report_of(show)) }

pub fn warning_rows(show: Show) -> List<Text> { rows_under("what", report_of(show)) }

// Returns the rows of a report's table of misses, or of its warnings, by the table's last heading.
// They have single spaces between their words.
fn rows_under(heading: Str, report: Str) -> List<Text> {
  (_, some(rest)) = report.cut_text("  {heading}\n") else return []
  lines = rest.lines()
  end = lines.find_where(line => line.ends_with(":")) else lines.size
  lines[..end].map(line => line.words().list().join(" "))
}
