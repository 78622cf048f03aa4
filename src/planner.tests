import ./plain/planner as plain { JetPlan }
import ./plain/track
import ./samples { by_jet, centimeters, jet_plans, played }
import ./units

fn trio_plan(cues: Str) -> List<JetPlan> { jet_plans(samples.trio_with(cues)) }

test "a valve is told early by the flight, the delay and its own travel" {
  star = trio_plan("cue star at=5 height=4.905")[0]
  expect played(star, 0).on_beat.peaks_at == 500
  expect centimeters(played(star, 0).on_beat.height) is 490 | 491

  // The water leaves at tick 400, the delay is 20 ticks, and the valve arrives a tick early.
  widest = star.valve.commands.max_by(command => command.value) else panic("it opens")
  expect widest.tick == 379
  expect star.valve.commands[0].tick == 380 - widest.value.ceil_div(333)
  expect star.valve.value() == 0
}

test "a held jet doesn't droop while its neighbors pulse" {
  left = trio_plan("cue left at=1 hold=8 height=3\ncue star,right at=3,5,7 height=4")[1]
  expect centimeters(played(left, 0).lowest.height) == 300
  expect centimeters(played(left, 0).highest.height) == 300
}

test "a lowered jet leaves later, so that it still peaks on the beat" {
  jets = trio_plan("cue star at=1 hold=8 height=10\ncue left at=5 height=8")

  // By hand, 10 m of head is left at 4.05 L/s. The star takes 2.82, and the rest lifts 1.93 m.
  throw = played(jets[1], 0).on_beat
  expect centimeters(throw.height) is 191..=195 and throw.peaks_at == 500
  expect throw.obstacle == :featured_jets

  // Nothing that it threw peaked higher, ahead of the beat.
  widest = jets[1].valve.commands.max_by(command => command.value) else panic("it opens")
  expect (widest.tick + 10 + units.ticks_to_peak(units.speed_to_reach(throw.height)) - 500).abs()
    <= 2
}

test "background valves begin to close before a featured jet needs the pressure" {
  jets = trio_plan("cue left,right at=1 hold=8 height=4\ncue star at=5 hold=1 height=9")
  expect centimeters(played(jets[0], 0).lowest.height) == 900
  expect centimeters(played(jets[1], 0).on_beat.height) == 400

  // By hand, 9 m of head is left at 4.97 L/s. The star takes 2.67, and half the rest lifts 1.66 m.
  expect centimeters(played(jets[1], 0).lowest.height) is 164..=168
}

test "a nozzle is turned by the time its water leaves, and sweeps through the hold" {
  star = trio_plan("cue star at=5 hold=2 height=4.905 lean=-18 sweep=20")[0]

  // It starts as the valve does, which is told 20 ticks early.
  expect star.swivel.commands[0].tick == 379 and star.valve.commands[0].tick == 359
  expect star.swivel.commands[19] == track.Command { tick: 398, value: -1800 }
  expect star.swivel.commands.last() == track.Command { tick: 600, value: 2000 }
  expect centimeters(played(star, 0).lowest.height) is 490 | 491
}

test "a cue with no hold is thrown at its lean, and not at its sweep" {
  quick = trio_plan("""
    jet quick from=main x=0 nozzle=9 swivel=12000
    cue quick at=5 height=3 lean=-30 sweep=30
    """)[3]
  expect quick.swivel.commands.map(command => command.value) == [-3000]
}

test "a pump with no cues stays shut" {
  show = samples.trio_with("cue star at=1 height=1\npump spare head=5 flow=1")
  pumps = samples.as_plain(show, plan(show)).pumps
  expect pumps[1].is_empty() and pumps[0][1].valve.commands.is_empty()
}

// These two once lowered each other a little more in every rehearsal, until left had nothing.
test "background jets that take turns keep the pressure that's left" {
  jets = trio_plan("""
    cue star at=0 hold=8 height=8
    cue left at=2 hold=0.5 height=7
    cue right at=2.6 height=8
    """)
  expect centimeters(played(jets[0], 0).lowest.height) >= 784
  expect centimeters(played(jets[1], 0).lowest.height) >= 686
  expect centimeters(played(jets[2], 0).on_beat.height) >= 500
}

// Returns each cue's lowest height, with the cues squeezed into a moment that begins at a tick.
fn lows_of_chord(pump: Pump, tick: i32) -> List<List<i32?>> {
  var chord = copy pump
  for edit jet in chord.jets {
    for edit cue in jet.cues {
      cue = Cue { ..cue, at: tick + cue.at / 25, until: tick + cue.until / 25 }
    }
  }

  plan_pump(chord).outcomes.map(outcomes => outcomes.map(kept => kept?.lowest.height))
}

test "a chord gets the same heights wherever it is in the music" {
  set_time_limit(120s)
  pump = samples.crowded_show(each(0..300)).pumps[0]
  expect lows_of_chord(pump, 0) == lows_of_chord(pump, 10_000)
}

test "as a last resort, every background cue gives way" {
  pump = samples.trio_with("cue star,left at=1 height=3").pumps[0]
  jets = by_jet(pump, without_background(pump))
  expect centimeters(played(jets[0], 0).on_beat.height) == 300
  expect jets[1].valve.commands.is_empty()
  expect outcome.miss_of(pump.jets[1].cues[0], jets[1].outcomes[0])
    is some(:on_beat(outcome.Throw { height: 0, obstacle: :featured_jets, .. }))
}

test "the last resort still changes the lights, even after the featured jets have finished" {
  show = samples.trio_with("cue star,left at=1 height=3\ncue left at=9 height=3 light=red")
  program = samples.valve_program(show, Plan { pumps: [without_background(show.pumps[0])] }, -100)
  expect program.ends_with("\n9.00,left,light,red\n")
}
