import ./samples
import ./stage

const two_jets = """
  tempo 60
  basin 100
  pump p head=19.62 flow=10000
  jet a from=p x=0 nozzle=2 travel=0.04 delay=0.1 swivel=200
  jet b from=p x=1 nozzle=2 light=blue
  cue a at=0 height=4.905 light=red
  cue a at=3 height=4.905 lean=-3 light=gold
  """

test "commands are listed in the order that they're sent" {
  show = samples.parse(two_jets)
  program = samples.valve_program(show, planner.plan(show), -120)

  // Half open gives a quarter of the head, and that water rises for a second.
  expect program == """
    seconds,jet,control,value
    -1.20,a,light,red
    -1.20,b,light,blue
    -1.12,a,valve,25.00
    -1.11,a,valve,50.00
    -1.09,a,valve,25.00
    -1.08,a,valve,0.00
    1.87,a,valve,0.07
    1.88,a,valve,25.07
    1.89,a,valve,50.07
    1.91,a,valve,25.07
    1.92,a,valve,0.07
    1.93,a,valve,0.00
    1.97,a,swivel,-2.00
    1.98,a,swivel,-3.00
    3.00,a,light,gold

    """
}

test "a long name and the widest numbers fit their rows" {
  name = "a-jet-whose-name-is-longer-than-a-block"
  show = samples.parse("""
    tempo 60
    basin 100
    pump p head=1 flow=10000
    jet {name} from=p x=0 nozzle=2 travel=0.01 swivel=12000 light=violet
    cue {name} at=0 height=4 lean=-60
    """)
  program = samples.valve_program(show, planner.plan(show), -24)
  expect program.replace(name, "j") == """
    seconds,jet,control,value
    -0.24,j,light,violet
    -0.24,j,swivel,-60.00
    -0.24,j,valve,100.00
    -0.22,j,valve,0.00

    """
}

test "the way that the file is cut into pieces doesn't change it" (seed: u64, ticks: u8) {
  set_time_limit(120s)
  show = samples.random_show(seed)
  plan = planner.plan(show)
  whole = ValveProgram {
    ..ValveProgram(show, plan, stage.perform(show, plan).start),
    piece_ticks: 1_000_000,
  }

  chopped = ValveProgram { ..whole, piece_ticks: 20 + Int(ticks) }
  expect List.filled_by(chopped.piece_count(), i => chopped.piece(plan, i)).flatten()
    == whole.piece(plan, 0)
}

fn ValveProgram.text(self, plan: Plan) -> Text { samples.text_of(self, plan) }

test "a passage in the middle of a throw is led into and shut, at the motors' speeds" {
  show = samples.parse(two_jets.replace("lean=-3", "lean=-3 hold=2"))
  plan = planner.plan(show)
  expect ValveProgram.cut(show, plan, Passage { from: 300, to: 310 }).text(plan) == """
    seconds,jet,control,value
    2.95,a,swivel,-2.00
    2.96,a,swivel,-3.00
    2.97,a,valve,25.00
    2.98,a,valve,50.00
    2.99,a,valve,50.07
    3.00,a,light,gold
    3.00,b,light,blue
    3.11,a,valve,25.07
    3.12,a,valve,0.07
    3.13,a,valve,0.00

    """
}

test "a passage of one tick goes by when a valve's commands are sent, and not when it obeys" {
  show = samples.parse(two_jets)
  plan = planner.plan(show)
  expect ValveProgram.cut(show, plan, Passage { from: -111, to: -111 }).text(plan) == """
    seconds,jet,control,value
    -1.12,a,valve,25.00
    -1.11,a,light,red
    -1.11,a,valve,50.00
    -1.11,b,light,blue
    -1.10,a,valve,25.00
    -1.09,a,valve,0.00

    """
}

test "a passage from the show's start to its end is the whole program" (seed: u64) {
  set_time_limit(120s)
  show = samples.random_show(seed)
  plan = planner.plan(show)
  summary = stage.perform(show, plan)
  passage = Passage { from: summary.start, to: summary.end }
  expect ValveProgram.cut(show, plan, passage).text(plan)
    == samples.valve_program(show, plan, summary.start)
}

test "the way that a passage is cut into pieces doesn't change it" (
  seed: u64,
  from: u8,
  length: u8,
  ticks: u8,
) {
  set_time_limit(120s)
  show = samples.random_show(seed)
  plan = planner.plan(show)
  program = ValveProgram.cut(show, plan, Passage { from, to: Int(from) + length })
  expect ValveProgram { ..program, piece_ticks: 1 + Int(ticks) }.text(plan)
    == ValveProgram { ..program, piece_ticks: 1_000_000 }.text(plan)
}
