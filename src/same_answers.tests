// The tuned code has to give exactly the answers of the plain versions in plain/.
import ./plain/planner as plain_planner
import ./plain/side_view as plain_side_view
import ./plain/valve_program as plain_valve_program
import ./planner
import ./ramp { Passage }
import ./samples { AnyCue, AnyCues, AnyJet }
import ./show { Show }
import ./side_view { View }
import ./stage { Stage }
import ./valve_program { ValveProgram }
import ./water

fn expect_same_plan(show: Show) {
  (plan, plain) = (planner.plan(show), plain_planner.plan(show))
  for p, pump in show.pumps { expect samples.by_jet(pump, plan.pumps[p]) == plain.pumps[p] }

  start = stage.perform(show, plan).start
  var plain_program = List<u8>()
  plain_valve_program.write(show, plain, start, bytes => plain_program.extend(bytes))
  expect samples.valve_program(show, plan, start) == plain_program.utf8_lossy()
}

const waltz: Str = embed "../shows/waltz.show"

test "the waltz is planned the plain way" {
  set_time_limit(120s)
  expect_same_plan(samples.parse(waltz))
}

test "five jets are planned the plain way" (jets: [AnyJet; 5], first: AnyCue, more: AnyCues) {
  expect_same_plan(samples.show_of(jets, [first] + more))
}

test "any layout is planned the plain way" (seed: u64) {
  set_time_limit(120s)
  expect_same_plan(samples.random_show(seed))
}

test "a featured valve that's behind is planned the plain way" {
  set_time_limit(120s)
  text = samples.hurried_show(u64(each(0..60)))
  expect_same_plan(samples.parse(text.replace("flow=20", "flow={each(5, 20)}")))
}

// The nozzle has to start turning, and the valve opening, long before each cue.
test "silences are planned the plain way" {
  expect_same_plan(samples.trio_with("""
    jet slow from=trunk x=5 nozzle=10 travel=4 swivel=10
    cue star,left,right at=1,20 hold=1 height=8
    cue slow at=0,30 hold=2 height=5 lean=-40 sweep=30
    cue left at=45 height=2
    """))
}

test "a passage is cut the plain way" (seed: u64, early: u16, late: u16) {
  set_time_limit(120s)
  show = samples.random_show(seed)
  plan = planner.plan(show)
  summary = stage.perform(show, plan)
  from = summary.start + early % (summary.end - summary.start + 1)
  to = from + late % (summary.end - from + 1)

  var plain = List<u8>()
  plain_plan = samples.as_plain(show, plan)
  plain_valve_program.write_passage(show, plain_plan, from, to, bytes => plain.extend(bytes))
  expect samples.text_of(ValveProgram.cut(show, plan, Passage { from, to }), plan)
    == plain.utf8_lossy()
}

test "frames are drawn the plain way" (seed: u64, from: u8, extra_width: u8) {
  set_time_limit(120s)
  show = samples.random_show(seed)
  plan = planner.plan(show)
  plain_plan = samples.as_plain(show, plan)
  width = 160 + 2 * Int(extra_width)
  plain = plain_side_view.View(show, plain_plan, width, width * 9 / 16)

  var stage = Stage(show, plan), expected = List<List<u8>>(), droplets = List<water.Droplet>()
  ticks = [0, 4, 40].map(later => from + later)
  while stage.tick <= ticks[2] {
    tick = stage.tick
    stage.step()
    stage.water.add_launched(tick, edit droplets)
    if ticks.has(tick) {
      expected.push(plain.draw(tick, stage.water.in_flight()).pixels)
    }
  }

  var frames = List<List<u8>>()
  View(show, plan, width, width * 9 / 16).draw(ticks, droplets, frame => frames.push(frame.pixels))
  expect frames == expected
}
