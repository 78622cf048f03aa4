import ./plain/warnings as plain
import ./report
import ./samples
import ./stage
import ./track { Playhead }
import ./valve_program { ValveProgram }

fn expect_plain_lines(show: Show, passage: Passage) {
  plan = planner.plan(show)
  file = samples.text_of(ValveProgram.cut(show, plan, passage), plan)
  expect report.stray_in_passage(show, of_show(show, plan, passage)).lines().map(line => copy line)
    == plain.passage_lines(show, samples.as_plain(show, plan), file, passage.to)
}

test "a passage has just the warnings that its file's water calls for" (
  seed: u64,
  from: u16,
  length: u8,
) {
  set_time_limit(120s)
  first = Int(from) % 500 - 150
  expect_plain_lines(samples.random_show(seed), Passage { from: first, to: first + length })
}

// Each valve obeys at a different time, and the wide jet takes most of the pressure.
const delays = """
  tempo 60
  basin 500
  pump main head=12 flow=12
  pump spare head=12 flow=12
  jet slow from=main x=0 nozzle=8 travel=2
  jet big from=main x=3 nozzle=40 travel=0.1 delay=1.5
  jet arch from=main x=6 nozzle=8 delay=3
  cue big at=2 hold=4 height=3
  cue slow at=2 hold=4 height=2
  cue arch at=2,5 hold=1 height=0.5 lean=-50 sweep=60
  """

test "a passage's warnings fit its water when valves have long delays, wherever it's cut" {
  set_time_limit(120s)
  from = 70 * each(-3..10)
  expect_plain_lines(samples.parse(delays), Passage { from, to: from + each(0, 110, 400) })
}

test "a passage has no warning if each cut is where the valves stay shut for the longest delay" (
  seed: u64,
  early: u16,
  late: u16,
) {
  set_time_limit(120s)
  show = samples.random_show(seed)
  plan = planner.plan(show)
  summary = stage.perform(show, plan)
  for p, pump in show.pumps {
    delay = pump.jets.map(jet => jet.valve_delay).max() else continue
    var cuts = List<Int>(), last_open = summary.start - 2
    var valves = Playhead(plan.pumps[p].valves, last_open)
    while valves.tick <= summary.end + delay {
      _ = valves.advance()
      if valves.positions().any(bank => bank.any(opening => opening > 0)) {
        last_open = valves.tick
      }

      if last_open < valves.tick - delay - 1 { cuts.push(valves.tick - delay) }
    }

    (one, other) = (cuts[early % cuts.size], cuts[late % cuts.size])
    passage = Passage { from: min(one, other), to: max(one, other) }
    expect of_pump(pump, plan.pumps[p], passage).all(faults => faults.is_empty())
  }
}
