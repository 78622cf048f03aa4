import ./plain/planner as plain { JetPlan }
import ./plain/track
import ./samples { by_jet }

fn plan_by_jet(show: Show) -> List<List<JetPlan>> { samples.as_plain(show, plan(show)).pumps }

fn trio_plan(cues: Str) -> List<JetPlan> { plan_by_jet(samples.trio_with(cues))[0] }

fn played(jet: JetPlan, cue: Int) -> Outcome { jet.outcomes[cue] else panic("the cue is played") }

fn centimeters(height: Int) -> Int { (height + 5000) / 10_000 }

test "a valve is told early by the flight, the delay and its own travel" {
  star = trio_plan("cue star at=5 height=4.905")[0]
  expect played(star, 0).on_beat.peaks_at == 500
  expect centimeters(played(star, 0).on_beat.height) is 490 | 491

  // The water leaves at tick 400, the delay is 20 ticks, and the valve arrives a tick early.
  widest = star.valve.commands.max_by(command => command.value) else panic("it opens")
  expect widest.tick == 379
  expect star.valve.commands[0].tick == 380 - widest.value.ceil_div(333)
  expect star.valve.value() == 0
}

test "a held jet doesn't droop while its neighbors pulse" {
  left = trio_plan("cue left at=1 hold=8 height=3\ncue star,right at=3,5,7 height=4")[1]
  expect centimeters(played(left, 0).lowest.height) == 300
  expect centimeters(played(left, 0).highest.height) == 300
}

test "a lowered jet leaves later, so that it still peaks on the beat" {
  jets = trio_plan("cue star at=1 hold=8 height=10\ncue left at=5 height=8")

  // By hand, 10 m of head is left at 4.05 L/s. The star takes 2.82, and the rest lifts 1.93 m.
  throw = played(jets[1], 0).on_beat
  expect centimeters(throw.height) is 191..=195 and throw.peaks_at == 500
  expect throw.obstacle == :featured_jets

  // Nothing that it threw peaked higher, ahead of the beat.
  widest = jets[1].valve.commands.max_by(command => command.value) else panic("it opens")
  expect (widest.tick + 10 + units.ticks_to_peak(units.speed_to_reach(throw.height)) - 500).abs()
    <= 2
}

test "background valves begin to close before a featured jet needs the pressure" {
  jets = trio_plan("cue left,right at=1 hold=8 height=4\ncue star at=5 hold=1 height=9")
  expect centimeters(played(jets[0], 0).lowest.height) == 900
  expect centimeters(played(jets[1], 0).on_beat.height) == 400

  // By hand, 9 m of head is left at 4.97 L/s. The star takes 2.67, and half the rest lifts 1.66 m.
  expect centimeters(played(jets[1], 0).lowest.height) is 164..=168
}

test "a nozzle is turned by the time its water leaves, and sweeps through the hold" {
  star = trio_plan("cue star at=5 hold=2 height=4.905 lean=-18 sweep=20")[0]

  // It starts as the valve does, which is told 20 ticks early.
  expect star.swivel.commands[0].tick == 379 and star.valve.commands[0].tick == 359
  expect star.swivel.commands[19] == track.Command { tick: 398, value: -1800 }
  expect star.swivel.commands.last() == track.Command { tick: 600, value: 2000 }
  expect centimeters(played(star, 0).lowest.height) is 490 | 491
}

test "a cue with no hold is thrown at its lean, and not at its sweep" {
  quick = trio_plan("""
    jet quick from=main x=0 nozzle=9 swivel=12000
    cue quick at=5 height=3 lean=-30 sweep=30
    """)[3]
  expect quick.swivel.commands.map(command => command.value) == [-3000]
}

test "a pump with no cues stays shut" {
  show = samples.trio_with("cue star at=1 height=1\npump spare head=5 flow=1")
  expect plan_by_jet(show)[1].is_empty() and plan_by_jet(show)[0][1].valve.commands.is_empty()
}

// Sharing out each tick's pressure isn't enough here, and by itself leaves j0 at 8.18 m.
test "the background is shut where it would cost a featured jet indirectly" {
  jets = plan_by_jet(samples.parse("""
    tempo 240
    basin 1000
    pump p0 head=12 flow=14
    pipe p1 from=p0 length=6 bore=50
    pipe p2 from=p1 length=4 bore=32
    jet j0 from=p2 x=0 nozzle=9 travel=1.5 featured
    jet j1 from=p2 x=1 nozzle=17 travel=1.5 featured
    jet j2 from=p2 x=2 nozzle=11
    jet j3 from=p0 x=3 nozzle=17
    cue j0 at=1 hold=8 height=8.6 lean=-15
    cue j1 at=10 hold=1 height=6.7 lean=14
    cue j2 at=2 hold=11 height=3.3 lean=33
    cue j2 at=10 hold=12 height=5.5 lean=-25
    cue j3 at=12 hold=1 height=3.9 lean=-30
    cue j2,j3 at=40 height=3
    """))[0]
  expect centimeters(played(jets[0], 0).lowest.height) >= 843
  expect centimeters(played(jets[3], 1).on_beat.height) == 300
}

// With no background, b is still closing as a's water leaves, and that's just within a miss.
test "the background doesn't tip a featured cue that's a little low into a miss" {
  show = samples.parse("""
    tempo 60
    basin 1000
    pump p head=12 flow=14
    pipe q from=p length=6 bore=50
    jet a from=q x=0 nozzle=18 travel=1.5 featured
    jet b from=p x=1 nozzle=18 featured
    jet c from=p x=2 nozzle=20 travel=0.1
    cue a at=5 hold=2 height=10.7
    cue b at=3.5 hold=1 height=7.1
    {each("", "cue c at=2.75 hold=2.75 height=12.9")}
    """)
  expect outcome.miss_of(show.pumps[0].jets[0].cues[0], plan(show).pumps[0].outcomes[0][0]) is none
}

// These two once lowered each other a little more in every rehearsal, until left had nothing.
test "background jets that take turns keep the pressure that's left" {
  jets = trio_plan("""
    cue star at=0 hold=8 height=8
    cue left at=2 hold=0.5 height=7
    cue right at=2.6 height=8
    """)
  expect centimeters(played(jets[0], 0).lowest.height) >= 784
  expect centimeters(played(jets[1], 0).lowest.height) >= 686
  expect centimeters(played(jets[2], 0).on_beat.height) >= 500
}

test "a show that's over in a moment keeps the background that it has room for" {
  jets = plan_by_jet(samples.parse("""
    tempo 60
    basin 1000
    pump p head=12 flow=14
    jet a from=p x=0 nozzle=17 travel=0.01 featured
    jet b from=p x=1 nozzle=21 featured
    jet c from=p x=2 nozzle=16 travel=0.1
    cue a at=0.04 height=9.7
    cue b at=0.1 height=11.7 lean=7
    cue c at=0.07 height=12.6
    cue c at=0.14 height=2.4
    """))[0]
  expect centimeters(played(jets[2], 1).on_beat.height) == 240
}

// Returns each cue's lowest height, with the cues squeezed into a moment that begins at a tick.
fn lows_of_chord(pump: Pump, tick: i32) -> List<List<i32?>> {
  var chord = copy pump
  for edit jet in chord.jets {
    for edit cue in jet.cues {
      cue = Cue { ..cue, at: tick + cue.at / 25, until: tick + cue.until / 25 }
    }
  }

  plan_pump(chord).outcomes.map(outcomes => outcomes.map(kept => kept?.lowest.height))
}

test "a chord gets the same heights wherever it is in the music" {
  set_time_limit(120s)
  pump = samples.crowded_show(each(0..300)).pumps[0]
  expect lows_of_chord(pump, 0) == lows_of_chord(pump, 10_000)
}

test "as a last resort, every background cue gives way" {
  pump = samples.trio_with("cue star,left at=1 height=3").pumps[0]
  jets = by_jet(pump, without_background(pump))
  expect centimeters(played(jets[0], 0).on_beat.height) == 300
  expect jets[1].valve.commands.is_empty()
  expect outcome.miss_of(pump.jets[1].cues[0], jets[1].outcomes[0])
    is some(:on_beat(outcome.Throw { height: 0, obstacle: :featured_jets, .. }))
}

test "the last resort still changes the lights, even after the featured jets have finished" {
  show = samples.trio_with("cue star,left at=1 height=3\ncue left at=9 height=3 light=red")
  program = samples.valve_program(show, Plan { pumps: [without_background(show.pumps[0])] }, -100)
  expect program.ends_with("\n9.00,left,light,red\n")
}

// With legs of a few ticks, nearly every act's first guess is wrong, and changes cross many acts.
test "the way that a rehearsal is cut up doesn't change the plan" (seed: u64, ticks: u8) {
  set_time_limit(120s)
  pump = samples.random_show(seed).pumps[0]
  var usual = Draft(pump), chopped = Draft(pump)
  chopped.memory = Memory(chopped.score, sizes: (1 + ticks % 16, 1))
  usual.patient = asked_heights(pump).filter(goal => goal.cue % 2 == 0)
  chopped.patient = usual.patient
  usual.perfect(pump, shut: [100, 101])
  chopped.perfect(pump, shut: [])
  chopped.perfect(pump, shut: [100, 101])
  expect chopped.memory.lows() == usual.memory.lows()
  expect by_jet(pump, chopped.final_run(pump)) == by_jet(pump, usual.final_run(pump))
}

// Rose's valve is too slow to make up for lily's, which opens wider whenever fern is on.
const slow_rose = """
  tempo 60
  basin 1000
  pump main head=12 flow=14
  pipe trunk from=main length=6 bore=50
  pipe branch from=trunk length=4 bore=32
  jet rose from=branch x=0 nozzle=9 travel=3 featured
  jet lily from=branch x=1 nozzle=17 travel=2 featured
  jet fern from=main x=2 nozzle=24
  """

// Returns the beats of the cues that a jet misses, in thousandths.
fn missed_beats(jet: Jet, outcomes: [Outcome?]) -> List<Int> {
  var beats = List<Int>()
  for c, cue in jet.cues {
    if outcome.miss_of(cue, outcomes[c]) is not none { beats.push(cue.beat) }
  }

  beats
}

test "the background comes back after a long hold that it was shut for" {
  pump = samples.parse("""
    {slow_rose}
    cue rose at=0 hold=60 height=9
    cue lily at=4,7,10,13,16,19,22,25,28,31,34,37,40,43,46,49,52,55,58 hold=0.25 height=3.5
    cue fern at=3.5,6.5,9.5,12.5,15.5,18.5,21.5,24.5,27.5,30.5 height=8
    cue fern at=33.5,36.5,39.5,42.5,45.5,48.5,51.5,54.5,57.5 height=8
    cue fern at=65,70,75,80,90 height=2
    """).pumps[0]
  outcomes = plan_pump(pump).outcomes
  expect missed_beats(pump.jets[0], outcomes[0]) + missed_beats(pump.jets[1], outcomes[1]) == []
  expect missed_beats(pump.jets[2], outcomes[2]).filter(beat => beat > 60_000) == []
}

test "the background is reopened the plain way" {
  set_time_limit(120s)
  show = samples.parse("""
    {slow_rose}
    cue rose at=0 hold={each(14, 17)} height=9
    cue lily at=4,7,10,13 hold=0.25 height=3.5
    cue fern at=3.5,6.5,9.5,12.5 height=8
    cue fern at=14 hold=8 height=2
    """)
  expect plan_by_jet(show) == plain.plan(show).pumps
}

// The droops deepen through the hold, or else ease off, so that the worst comes first or last.
test "the background keeps every cue that's clear of the featured ones, however long they hold" {
  set_time_limit(120s)
  (hold, change) = (each(8, 20, 44, 110), each(-1, 0, 1))
  var text: Text = slow_rose
  for start in [30, 50 + hold] {
    text += "\ncue rose at={start} hold={hold} height=9"
    for beat in 4..hold by 3 {
      text += "\ncue lily at={start + beat} hold=0.25 height=3.5"
      text += "\ncue fern at={start + beat - 1}.5 height={800 + change * beat}e-2"
    }
  }

  clear = [0, 20, 26, 32 + hold, 36 + hold, 46 + hold, 52 + 2 * hold, 60 + 2 * hold, 60 + 3 * hold]
  for beat in clear { text += "\ncue fern at={beat} height=2" }
  pump = samples.parse(text).pumps[0]
  outcomes = plan_pump(pump).outcomes
  expect missed_beats(pump.jets[0], outcomes[0]) + missed_beats(pump.jets[1], outcomes[1]) == []
  expect missed_beats(pump.jets[2], outcomes[2]).filter(beat => clear.has(beat / 1000)) == []
}
