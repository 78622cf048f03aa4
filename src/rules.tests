// The rules in NOTES.md, tried on whole generated shows.
import ./outcome
import ./planner { Plan }
import ./samples { AnyCue, AnyCues, AnyJet, show_of }
import ./show { Cue, Jet, Show }
import ./stage { Stage }
import ./units
import ./water { Droplet }

// Returns every droplet that a performance throws.
fn droplets_of(show: Show, plan: Plan) -> List<Droplet> {
  var stage = Stage(show, plan) catch _ { panic("the basin is large") }
  var thrown = List<Droplet>()
  (full, pipes) = (stage.water.basin, copy stage.water.pipes)
  while not stage.is_over() {
    stage.step() catch _ { panic("the basin is large") }
    stage.water.add_launched(stage.tick - 1, edit thrown)
    expect stage.water.pipes == pipes
  }

  expect stage.water.basin == full
  thrown
}

// Whether a jet threw water that peaked within 35 ms of the beat, at a height that's acceptable.
fn peaks(droplets: [Droplet], jet: Int, cue: Cue, is_acceptable: fn(F64) -> Bool) -> Bool {
  droplets.any(droplet => {
    speed = F64(droplet.upward) / 1e4
    seconds_off = F64(droplet.launched - cue.at) / 100.0 + speed / 9.81
    droplet.jet == jet and seconds_off.abs() <= 0.0351 and is_acceptable(speed * speed / 19.62)
  })
}

test "water peaks on the beat at its height, or the report says that it doesn't" (
  jets: [AnyJet; 5],
  first: AnyCue,
  more: AnyCues,
) {
  show = show_of(jets, [first] + more)
  plan = planner.plan(show)
  droplets = droplets_of(show, plan)
  for j, jet in show.pumps[0].jets {
    for c, cue in jet.cues {
      if outcome.miss_of(cue, plan.pumps[0].outcomes[j][c]) is some(:on_beat(_) | :crowded_out) {
        continue
      }

      asked = F64(cue.height) / 1e6
      expect peaks(
        droplets,
        j,
        cue,
        height => (height - asked).abs() <= max(asked * 0.02, 0.05) + 1e-6,
      )
    }
  }
}

// The height in meters that a jet's water reaches, and the tick that's nearest to when it does.
data Peak { meters: F64, tick: Int }

// Each droplet's upward speed, by its jet and the tick in which it left.
type Launches { speeds: Map<(Int, Int), Int> }

fn Launches.new(show: Show, plan: Plan) -> Launches {
  Launches {
    speeds: Map.of(droplets_of(show, plan), d => ((Int(d.jet), Int(d.launched)), Int(d.upward))),
  }
}

fn Launches.peak(self, jet: Int, launched: Int) -> Peak {
  speed = F64(@speeds.get((jet, launched)) else 0) / 1e4
  Peak { meters: speed * speed / 19.62, tick: launched + (speed / 0.0981).round().to_int_clamped() }
}

// Returns a hold's peaks from its first launch to its end, or until the valve may have to leave for
// a cue whose water is still to come.
fn Launches.hold(self, number: Int, jet: Jet, cue: Cue, first: Int) -> List<Peak> {
  waiting = jet.cues.filter(other => other.at > cue.at or first < other.at < cue.at)
  next_launch = waiting.map(other => other.at - (2 * Int(other.height) / 981).isqrt() - 1).min()
  last = (next_launch else 1_000_000) - (10_000).ceil_div(jet.valve_step()) - 1
  var held: List<Peak> = [@peak(number, first)]
  while held[held.size - 1].tick < cue.until and first + held.size <= last {
    held.push(@peak(number, first + held.size))
  }

  held
}

// Returns the words of each of the report's misses, by its cue's line.
fn rows_of(show: Show) -> Map<Text, List<Text>> {
  rows = samples.miss_rows(show).map(row => row.words().map(word => copy word))
  Map.of(rows, words => (copy words[1], copy words))
}

// `row` has the words beat, line, jet, asked, m, got, m, and then the reason.
fn expect_told(cue: Cue, held: [Peak], row: [Text]?, extremes: [Peak]) {
  asked = F64(cue.height) / 1e6
  allowed = max(asked * 0.02, 0.05) + 2e-6
  words = row else {
    expect held[0].tick - cue.at is 0..=3
    expect held.all(peak => (peak.meters - asked).abs() <= allowed)
    return
  }

  got = words[5].to_float() else panic("the cue was played")
  if words.has("early") {
    expect held.all(peak => (peak.meters - asked).abs() <= allowed)
  }

  if not words.has("hold") {
    expect (held[0].meters - got).abs() < 0.00501
    expect words.has("late") == (held[0].tick > cue.at + 3)
    return
  }

  // The row has water that was really thrown, and the worst of the hold.
  when = words[words.size - 2]
  expect extremes.any(
    peak => (peak.meters - got).abs() < 0.00501 and units.hundredths(peak.tick) == when
  )
  expect held.all(peak => if got < asked {
    peak.meters > got - 0.00501
  } else {
    peak.meters < got + 0.00501
  })
}

test "water keeps its height through a hold, or the report gives the height that it got" (
  seed: u64,
) {
  set_time_limit(120s)
  show = samples.random_show(seed)
  plan = planner.plan(show)
  (launches, rows) = (Launches(show, plan), rows_of(show))
  var number = 0
  for p, pump in show.pumps {
    for j, jet in pump.jets {
      for c, cue in jet.cues {
        row = rows.get("{cue.line}")
        played = plan.pumps[p].outcomes[j][c] else {
          expect row is some(words) and words.has("busy")
          continue
        }

        extremes =
          [played.lowest, played.highest].map(throw => launches.peak(number, throw.launched))
        expect_told(cue, launches.hold(number, jet, cue, played.on_beat.launched), row, extremes)

        lost = cue.asked_end - launches.peak(number, played.last_launch).tick
        if row is none { expect lost <= 50 }
        if row is some(words) and words.has("early") {
          expect lost > 50 and words[words.size - 3] == units.hundredths(lost)
        }
      }

      number += 1
    }
  }
}

// Returns the greatest height in meters that any of a show's water reaches.
fn tallest(show: Show) -> F64 {
  fastest = droplets_of(show, planner.plan(show)).map(droplet => droplet.upward).max() else 0
  (F64(fastest) / 1e4).powi(2) / 19.62
}

test "a low arch doesn't begin with a tall spout" {
  show = samples.trio_with("""
    jet quick from=main x=0 nozzle=9 swivel=12000
    cue quick at=5 height=2 lean=60
    """)
  expect tallest(show) < 2.05
}

// If valve and swivel take equally long, the upward speed is x cos(x × lean) as x goes from 0 to 1.
// That only overshoots beyond 49°, and at 60° by 15% in height.
test "a lone cue throws nothing above its height, but for a little at the greatest leans" {
  lean = each(-60, -45, -20, 0, 35, 49, 60)
  show = samples.trio_with("""
    jet any from=main x=0 nozzle=9 travel={each(1, 10, 30, 150, 1000)}e-2 swivel={each(9, 90, 240, 900, 12000)}
    cue any at=5 hold=1 height=2 lean={lean}
    """)
  expect 1.99 < tallest(show) < if lean.abs() <= 49 { 2.01 } else { 2.3 }
}

type Modest = Int where 1 <= it <= 30

// Any three jets of up to 3 m fit this pump. An untrimmed valve would lose up to a quarter.
test "a held jet doesn't droop, whatever modest heights its neighbors pulse to" (
  decimeters: [Modest; 3],
  beats: [Modest; 2],
) {
  show = samples.trio_with("""
    cue left at=0 hold=4 height={decimeters[0]}e-1
    cue star at={beats[0]}e-1 hold=0.5 height={decimeters[1]}e-1
    cue right at={beats[1]}e-1 hold=0.5 height={decimeters[2]}e-1
    """)
  (plan, left) = (planner.plan(show), show.pumps[0].jets[1])
  played = plan.pumps[0].outcomes[1][0] else panic("it's the jet's only cue")
  held = Launches(show, plan).hold(1, left, left.cues[0], played.on_beat.launched)
  expect held.size >= 400
    and held.all(peak => (peak.meters - F64(decimeters[0]) / 10.0).abs() < 0.002)
}

test "the background never makes a featured jet visibly lower" (
  jets: [AnyJet; 5],
  first: AnyCue,
  more: AnyCues,
) {
  cues = [AnyCue { ..first, jet: 0 }] + more
  alone = planner.plan(show_of(jets, cues.filter(cue => cue.jet < 2))).pumps[0]
  show = show_of(jets, cues)
  together = planner.plan(show).pumps[0]
  for j in 0..2 {
    for c, cue in show.pumps[0].jets[j].cues {
      best = min(alone.outcomes[j][c]?.lowest.height else 0, cue.height)
      expect (together.outcomes[j][c]?.lowest.height else 0) >= best - max(cue.height / 50, 50_000)
    }
  }
}
