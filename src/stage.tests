import ./samples

const two_pumps = """
  pump second head=5 flow=3
  jet bud from=second x=4 nozzle=8
  cue star,left,right,bud at=0,2 hold=1 height=4 lean=-10 sweep=10
  """

test "the pipes stay exactly full, and in the end the rest is back in the basin" {
  show = samples.trio_with(two_pumps)
  plan = planner.plan(show)
  var stage = Stage(show, plan), least = show.basin

  // These are 6 m of 50 mm pipe and 3 m of 40 mm, to the nearest few microliters.
  full = copy stage.water.pipes
  expect full == [0, 11_780_970, 3_769_911, 0]
  while not stage.is_over() {
    stage.step()
    expect stage.water.pipes == full
    expect stage.water.basin + full.sum() + stage.water.in_flight().sum(d => d.amount) == show.basin
    least = min(least, stage.water.basin)
  }

  expect stage.water.basin == show.basin - full.sum()
  expect stage.water.basin - least > 5 * units.liter
}

test "on the beat, each jet has water that's standing still at its height" {
  show = samples.trio_with(two_pumps)
  plan = planner.plan(show)
  var stage = Stage(show, plan)
  expect stage.tick < -90
  while stage.tick <= 0 { stage.step() }
  for jet in 0..4 {
    expect stage.water.in_flight().any(droplet => {
      age = -Int(droplet.launched)
      droplet.jet == jet
        and droplet.sideways < 0
        and (droplet.upward - units.gravity * age).abs() <= units.gravity
        and (units.height_at(droplet.upward, age) - 4 * units.meter).abs() < 10_000
    })
  }
}

test "a basin that's too small stops the show" {
  roomy = samples.trio_with("cue star at=2 hold=5 height=4.905")
  plan = planner.plan(roomy)
  expect Stage(Show { ..roomy, basin: 15 * units.liter }, plan) fails RanDry { tick: 0 }

  // The pipes take 15.55 L, and the jet throws 1.97 L/s from tick 100, and a little before.
  show = Show { ..roomy, basin: 18 * units.liter }
  var stage = Stage(show, plan)
  play_to(edit stage, 205)
  expect play_to(edit stage, 225) fails RanDry { .. }
}

test "a basin runs dry just when it's smaller than the pipes and the most that's in the air" (
  seed: u64,
) {
  set_time_limit(120s)
  show = samples.random_show(seed)
  plan = planner.plan(show)
  summary = perform(show, plan)
  needed = summary.in_pipes + summary.most_in_air
  expect perform(Show { ..show, basin: needed }, plan) == summary
  expect perform(Show { ..show, basin: needed - 1 }, plan) fails RanDry { .. }
}

fn play_to(edit stage: Stage, tick: Int) {
  while stage.tick < tick { stage.step() }
}

fn outcome_of(show: Show, plan: Plan, part_ticks: Int) -> Text {
  "{perform(show, plan, part_ticks) catch dry { return "dry at {dry.tick}" }}"
}

test "a show comes to the same in parts as it does whole" (seed: u64, room: u8) {
  set_time_limit(120s)
  roomy = samples.random_show(seed)
  plan = planner.plan(roomy)
  whole = perform(roomy, plan, part_ticks: 1_000_000)
  expect perform(roomy, plan, part_ticks: 100) == whole

  small = Show { ..roomy, basin: whole.in_pipes + whole.most_in_air * room / 200 }
  expect outcome_of(small, plan, 100) == outcome_of(small, plan, 1_000_000)
}

test "a stage that begins partway has the same droplets once it's needed" (seed: u64, from: u8) {
  set_time_limit(120s)
  show = samples.random_show(seed)
  plan = planner.plan(show)
  tick = 200 + 2 * Int(from)
  var whole = Stage(show, plan), part = Stage(show, plan, needed_from: tick)
  play_to(edit whole, tick + 1)
  play_to(edit part, tick + 1)
  expect part.water.in_flight() == whole.water.in_flight() and part.water.basin == whole.water.basin
}
