import ./samples
import ./stage

test "commands are listed in the order that they're sent" {
  show = samples.parse("""
    tempo 60
    basin 100
    pump p head=19.62 flow=10000
    jet a from=p x=0 nozzle=2 travel=0.04 delay=0.1 swivel=200
    jet b from=p x=1 nozzle=2 light=blue
    cue a at=0 height=4.905 light=red
    cue a at=3 height=4.905 lean=-3 light=gold
    """)
  program = samples.valve_program(show, planner.plan(show), -120)

  // Half open gives a quarter of the head, and that water rises for a second.
  expect program == """
    seconds,jet,control,value
    -1.20,a,light,red
    -1.20,b,light,blue
    -1.12,a,valve,25.00
    -1.11,a,valve,50.00
    -1.09,a,valve,25.00
    -1.08,a,valve,0.00
    1.87,a,valve,0.07
    1.88,a,valve,25.07
    1.89,a,valve,50.07
    1.91,a,valve,25.07
    1.92,a,valve,0.07
    1.93,a,valve,0.00
    1.97,a,swivel,-2.00
    1.98,a,swivel,-3.00
    3.00,a,light,gold

    """
}

test "a long name and the widest numbers fit their rows" {
  name = "a-jet-whose-name-is-longer-than-a-block"
  show = samples.parse("""
    tempo 60
    basin 100
    pump p head=1 flow=10000
    jet {name} from=p x=0 nozzle=2 travel=0.01 swivel=12000 light=violet
    cue {name} at=0 height=4 lean=-60
    """)
  program = samples.valve_program(show, planner.plan(show), -24)
  expect program.replace(name, "j") == """
    seconds,jet,control,value
    -0.24,j,light,violet
    -0.24,j,swivel,-60.00
    -0.24,j,valve,100.00
    -0.22,j,valve,0.00

    """
}

test "the way that the file is cut into pieces doesn't change it" (seed: u64, ticks: u8) {
  set_time_limit(120s)
  show = samples.random_show(seed)
  plan = planner.plan(show)
  whole = ValveProgram {
    ..ValveProgram(show, plan, stage.perform(show, plan).start),
    piece_ticks: 1_000_000,
  }

  chopped = ValveProgram { ..whole, piece_ticks: 20 + Int(ticks) }
  expect List.filled_by(chopped.piece_count(), i => chopped.piece(plan, i)).flatten()
    == whole.piece(plan, 0)
}
