import ./outcome { Outcome }
import ./plain/planner as plain
import ./planner { plan }
import ./samples { centimeters, jet_plans, played }
import ./show { Jet }

// Sharing out each tick's pressure isn't enough here, and by itself leaves j0 at 8.18 m.
test "the background is shut where it would cost a featured jet indirectly" {
  jets = jet_plans(samples.parse("""
    tempo 240
    basin 1000
    pump p0 head=12 flow=14
    pipe p1 from=p0 length=6 bore=50
    pipe p2 from=p1 length=4 bore=32
    jet j0 from=p2 x=0 nozzle=9 travel=1.5 featured
    jet j1 from=p2 x=1 nozzle=17 travel=1.5 featured
    jet j2 from=p2 x=2 nozzle=11
    jet j3 from=p0 x=3 nozzle=17
    cue j0 at=1 hold=8 height=8.6 lean=-15
    cue j1 at=10 hold=1 height=6.7 lean=14
    cue j2 at=2 hold=11 height=3.3 lean=33
    cue j2 at=10 hold=12 height=5.5 lean=-25
    cue j3 at=12 hold=1 height=3.9 lean=-30
    cue j2,j3 at=40 height=3
    """))
  expect centimeters(played(jets[0], 0).lowest.height) >= 843
  expect centimeters(played(jets[3], 1).on_beat.height) == 300
}

// With no background, b is still closing as a's water leaves, and that's just within a miss.
test "the background doesn't tip a featured cue that's a little low into a miss" {
  show = samples.parse("""
    tempo 60
    basin 1000
    pump p head=12 flow=14
    pipe q from=p length=6 bore=50
    jet a from=q x=0 nozzle=18 travel=1.5 featured
    jet b from=p x=1 nozzle=18 featured
    jet c from=p x=2 nozzle=20 travel=0.1
    cue a at=5 hold=2 height=10.7
    cue b at=3.5 hold=1 height=7.1
    {each("", "cue c at=2.75 hold=2.75 height=12.9")}
    """)
  expect outcome.miss_of(show.pumps[0].jets[0].cues[0], plan(show).pumps[0].outcomes[0][0]) is none
}

test "a show that's over in a moment keeps the background that it has room for" {
  jets = jet_plans(samples.parse("""
    tempo 60
    basin 1000
    pump p head=12 flow=14
    jet a from=p x=0 nozzle=17 travel=0.01 featured
    jet b from=p x=1 nozzle=21 featured
    jet c from=p x=2 nozzle=16 travel=0.1
    cue a at=0.04 height=9.7
    cue b at=0.1 height=11.7 lean=7
    cue c at=0.07 height=12.6
    cue c at=0.14 height=2.4
    """))
  expect centimeters(played(jets[2], 1).on_beat.height) == 240
}

// Rose's valve is too slow to make up for lily's, which opens wider whenever fern is on.
const slow_rose = """
  tempo 60
  basin 1000
  pump main head=12 flow=14
  pipe trunk from=main length=6 bore=50
  pipe branch from=trunk length=4 bore=32
  jet rose from=branch x=0 nozzle=9 travel=3 featured
  jet lily from=branch x=1 nozzle=17 travel=2 featured
  jet fern from=main x=2 nozzle=24
  """

// Returns the beats of the cues that a jet misses, in thousandths.
fn missed_beats(jet: Jet, outcomes: [Outcome?]) -> List<Int> {
  var beats = List<Int>()
  for c, cue in jet.cues {
    if outcome.miss_of(cue, outcomes[c]) is not none { beats.push(cue.beat) }
  }

  beats
}

test "the background comes back after a long hold that it was shut for" {
  show = samples.parse("""
    {slow_rose}
    cue rose at=0 hold=60 height=9
    cue lily at=4,7,10,13,16,19,22,25,28,31,34,37,40,43,46,49,52,55,58 hold=0.25 height=3.5
    cue fern at=3.5,6.5,9.5,12.5,15.5,18.5,21.5,24.5,27.5,30.5 height=8
    cue fern at=33.5,36.5,39.5,42.5,45.5,48.5,51.5,54.5,57.5 height=8
    cue fern at=65,70,75,80,90 height=2
    """)
  (pump, outcomes) = (show.pumps[0], plan(show).pumps[0].outcomes)
  expect missed_beats(pump.jets[0], outcomes[0]) + missed_beats(pump.jets[1], outcomes[1]) == []
  expect missed_beats(pump.jets[2], outcomes[2]).filter(beat => beat > 60_000) == []
}

test "the background misses just the cues that fall in a featured hold that keeps drooping" {
  show = samples.parse("""
    {slow_rose}
    cue rose at=0 hold=20 height=9
    cue lily at=4,7,10,13,16,19 hold=0.25 height=3.5
    cue fern at=3.5,6.5,9.5,12.5,15.5,18.5 height=8
    cue fern at=22,24,26,30 height=2
    """)
  expect samples.report_of(show) == """
    3 jets, 17 cues, from -4.01 s to 30.65 s.
    Of 1000 L, the pipes hold 15 L and the air up to 5 L.
    6 heights are missed:
    beat  line  jet    asked     got  why
     3.5    11  fern  8.00 m  0.07 m  gave way to featured jets
     6.5    11  fern  8.00 m  0.00 m  gave way to featured jets
     9.5    11  fern  8.00 m  0.00 m  gave way to featured jets
    12.5    11  fern  8.00 m  0.00 m  gave way to featured jets
    15.5    11  fern  8.00 m  0.00 m  gave way to featured jets
    18.5    11  fern  8.00 m  0.00 m  gave way to featured jets

    """
}

test "the background is reopened the plain way" {
  set_time_limit(120s)
  show = samples.parse("""
    {slow_rose}
    cue rose at=0 hold={each(14, 17)} height=9
    cue lily at=4,7,10,13 hold=0.25 height=3.5
    cue fern at=3.5,6.5,9.5,12.5 height=8
    cue fern at=14 hold=8 height=2
    """)
  expect samples.as_plain(show, plan(show)) == plain.plan(show)
}

// The droops deepen through the hold, or else ease off, so that the worst comes first or last.
test "the background keeps every cue that's clear of the featured ones, however long they hold" {
  set_time_limit(120s)
  (hold, change) = (each(8, 20, 44, 110), each(-1, 0, 1))
  var text: Text = slow_rose
  for start in [30, 50 + hold] {
    text += "\ncue rose at={start} hold={hold} height=9"
    for beat in 4..hold by 3 {
      text += "\ncue lily at={start + beat} hold=0.25 height=3.5"
      text += "\ncue fern at={start + beat - 1}.5 height={800 + change * beat}e-2"
    }
  }

  clear = [0, 20, 26, 32 + hold, 36 + hold, 46 + hold, 52 + 2 * hold, 60 + 2 * hold, 60 + 3 * hold]
  for beat in clear { text += "\ncue fern at={beat} height=2" }
  show = samples.parse(text)
  (pump, outcomes) = (show.pumps[0], plan(show).pumps[0].outcomes)
  expect missed_beats(pump.jets[0], outcomes[0]) + missed_beats(pump.jets[1], outcomes[1]) == []
  expect missed_beats(pump.jets[2], outcomes[2]).filter(beat => clear.has(beat / 1000)) == []
}
