import ./plain/warnings as plain
import ./samples { at_tempo_60, report_of, warning_rows }

test "a nozzle that passes upright between two arches throws a spout" {
  show = at_tempo_60("""
    pump main head=14 flow=30
    jet arch from=main x=0 nozzle=12 travel=1.8 swivel=600
    cue arch at=2 height=2 lean=60
    cue arch at=2.5 height=2 lean=-60
    """)
  expect report_of(show) == """
    1 jet, 2 cues, from -0.02 s to 4.04 s.
    Of 500 L, the pipes hold 0 L and the air up to 2 L.
    No heights are missed.
    1 warning:
    beat  line  jet   what
     2.5     6  arch  spout of 6.49 m at 2.87 s

    """
}

test "a slow valve throws a spout as its neighbor shuts" {
  show = at_tempo_60("""
    pump main head=14 flow=8
    jet reed from=main x=0 nozzle=8 travel=3
    jet gush from=main x=3 nozzle=36 travel=0.05
    cue gush at=0 hold=4.2 height=2
    cue reed at=3 hold=1 height=2
    cue reed at=20 height=9
    """)
  expect report_of(show) == """
    2 jets, 3 cues, from -0.68 s to 21.37 s.
    Of 500 L, the pipes hold 0 L and the air up to 9 L.
    No heights are missed.
    1 warning:
    beat  line  jet   what
       3     7  reed  spout of 5.19 m at 4.63 s

    """
}

test "a spout has to be both 25% and 25 cm too high" {
  show = at_tempo_60("""
    pump main head=14 flow=30
    jet mild from=main x=-3 nozzle=8 travel=3 swivel=600
    jet wide from=main x=0 nozzle=8 travel=3 swivel=600
    jet tiny from=main x=3 nozzle=8 travel=5 swivel=600
    cue mild at=2 height=3 lean=26
    cue mild at=2.2 height=3 lean=-26
    cue wide at=8 height=3 lean=34
    cue wide at=8.2 height=3 lean=-34
    cue tiny at=14 height=0.4 lean=40
    cue tiny at=14.2 height=0.4 lean=-40
    """)
  expect report_of(show) == """
    3 jets, 6 cues, from -0.35 s to 15.03 s.
    Of 500 L, the pipes hold 0 L and the air up to 1 L.
    No heights are missed.
    1 warning:
    beat  line  jet   what
     8.2    10  wide  spout of 4.09 m at 8.27 s

    """
}

test "a nozzle that can't turn in time throws to the wrong side" {
  show = at_tempo_60("""
    pump main head=14 flow=30
    jet arch from=main x=0 nozzle=12 swivel=20
    cue arch at=2 height=3 lean=-30
    cue arch at=2.5 height=3 lean=30
    """)
  expect report_of(show) == """
    1 jet, 2 cues, from -0.28 s to 3.30 s.
    Of 500 L, the pipes hold 0 L and the air up to 1 L.
    No heights are missed.
    1 warning:
    beat  line  jet   what
     2.5     6  arch  leans 50 degrees off

    """
}

test "exactly 5 degrees off is fine" {
  show = at_tempo_60("""
    pump main head=14 flow=30
    jet near from=main x=-2 nozzle=12 swivel=20
    jet far from=main x=2 nozzle=12 swivel=20
    cue near at=2 height=3
    cue near at=3 height=3 lean=25
    cue far at=6 height=3
    cue far at=7 height=3 lean=26
    """)
  expect report_of(show) == """
    2 jets, 4 cues, from 0.00 s to 7.80 s.
    Of 500 L, the pipes hold 0 L and the air up to 1 L.
    No heights are missed.
    1 warning:
    beat  line  jet  what
       7     9  far  leans 6 degrees off

    """
}

test "a hold's lean counts, sweep included, but for its last half second" {
  show = at_tempo_60("""
    pump main head=14 flow=30
    jet slow from=main x=-4 nozzle=12 swivel=20
    jet quick from=main x=0 nozzle=12 swivel=150
    jet fan from=main x=4 nozzle=12 swivel=10
    cue slow,quick at=4 hold=4 height=3 lean=-30
    cue slow,quick at=8 hold=4 height=3 lean=30
    cue fan at=16 hold=3 height=3 lean=-30 sweep=30
    """)
  expect report_of(show) == """
    3 jets, 5 cues, from 0.00 s to 19.80 s.
    Of 500 L, the pipes hold 0 L and the air up to 4 L.
    No heights are missed.
    2 warnings:
    beat  line  jet   what
       4     7  slow  leans 50 degrees off
      16     9  fan   leans 25 degrees off

    """
}

test "a cue can have a miss, a wrong lean and a spout" {
  show = at_tempo_60("""
    pump main head=14 flow=8
    jet reed from=main x=0 nozzle=8 travel=3 swivel=10
    jet gush from=main x=3 nozzle=50 travel=0.05
    cue gush at=0 hold=5.2 height=2
    cue reed at=3 hold=2 height=2 lean=-20 sweep=20
    """)
  expect report_of(show) == """
    2 jets, 2 cues, from -0.45 s to 7.96 s.
    Of 500 L, the pipes hold 0 L and the air up to 7 L.
    2 heights are missed:
    beat  line  jet    asked     got  why
       0     6  gush  2.00 m  0.80 m  not enough pressure
       3     7  reed  2.00 m  0.67 m  not enough pressure
    2 warnings:
    beat  line  jet   what
       3     7  reed  leans 15 degrees off
       3     7  reed  spout of 11.68 m at 6.40 s

    """
}

const slow_and_big = """
  pump main head=12 flow=12
  jet slow from=main x=0 nozzle=8 travel=2
  jet big from=main x=3 nozzle=42 travel=0.1
  """

test "a hold that's too low also spouts as its neighbor shuts" {
  show = at_tempo_60("{slow_and_big}\ncue big at=2 hold=8 height=3\ncue slow at=5 hold=10 height=3")
  expect report_of(show) == """
    2 jets, 2 cues, from 0.00 s to 15.80 s.
    Of 500 L, the pipes hold 0 L and the air up to 17 L.
    2 heights are missed:
    beat  line  jet    asked     got  why
       2     6  big   3.00 m  2.90 m  not enough pressure
       5     7  slow  3.00 m  2.75 m  not enough pressure
    1 warning:
    beat  line  jet   what
       5     7  slow  spout of 10.79 m at 10.83 s

    """
}

test "a cue's own water is a spout by the height that it asks for, and not the one that it got" {
  show = at_tempo_60("""
    {slow_and_big}
    cue big at=2,22 hold=8 height=3
    cue slow at=5 hold=10 height=8.5
    cue slow at=25 hold=10 height=10
    """)
  expect report_of(show) == """
    2 jets, 4 cues, from 0.00 s to 36.44 s.
    Of 500 L, the pipes hold 0 L and the air up to 17 L.
    4 heights are missed:
    beat  line  jet     asked     got  why
       2     6  big    3.00 m  2.90 m  not enough pressure
       5     7  slow   8.50 m  2.75 m  not enough pressure
      22     6  big    3.00 m  2.90 m  not enough pressure
      25     8  slow  10.00 m  2.75 m  not enough pressure
    1 warning:
    beat  line  jet   what
       5     7  slow  spout of 11.48 m at 10.88 s

    """
}

fn expect_plain_warnings(show: Show) {
  rows = plain.rows(show, samples.as_plain(show, planner.plan(show)))
  expect warning_rows(show)
    == rows.map(row => "{row.cue.beat / 1000} {row.cue.line} {row.jet} {row.what}")
}

test "a show has just the warnings that its valve program's water calls for" (seed: u64) {
  set_time_limit(120s)
  expect_plain_warnings(samples.random_show(seed))
}

// Few seeds have these.
test "the warnings fit the water when valves open for cues that are dropped or out of order" {
  expect_plain_warnings(samples.random_show(each(505, 610, 766, 790, 1060, 1070, 1498)))
}

test "the warnings fit a slow valve's hold, whenever a wide neighbor opens and shuts" {
  expect_plain_warnings(at_tempo_60("""
    {slow_and_big}
    cue big at={each("2", "6", "2,8", "6,9")} hold={each("1", "2.9", "4")} height=3
    cue slow at=5 hold={each(0, 2, 6)} height={each(1, 3)}
    """))
}

test "a stretch that joins two cues goes by the taller, whichever comes first" {
  (first, second) = each((2, 6), (6, 2))
  expect warning_rows(at_tempo_60("""
    pump main head=14 flow=30
    jet step from=main x=0 nozzle=12 travel=3
    cue step at=2 height={first}
    cue step at=3.5 height={second}
    """))
    .is_empty()
}

test "a spout is warned of when it leads into the taller cue, or out of it" {
  (first, second) = each((2, 3), (3, 2))
  [row] = warning_rows(at_tempo_60("""
    pump main head=20 flow=30
    jet arch from=main x=0 nozzle=12 travel=3 swivel=600
    cue arch at=2 height={first} lean=60
    cue arch at=2.5 height={second} lean=-60
    """))
    else panic("there's one spout")
  expect row.starts_with("2.5 6 arch spout of ")
}

test "a lean is given to the nearest degree, with halves rounded up" {
  (lean, degrees) = each(("25.01", 5), ("-26.49", 6), ("26.5", 7), ("-26.5", 7))
  expect warning_rows(at_tempo_60("""
    pump main head=14 flow=30
    jet arch from=main x=0 nozzle=12 swivel=20
    cue arch at=2 height=3
    cue arch at=3 height=3 lean={lean}
    """))
    == ["3 6 arch leans {degrees} degrees off"]
}

// The sweep asks for a degree a tick, and the nozzle turns by a hundredth of that.
test "the last water that counts peaks half a second before the hold's end" {
  expect warning_rows(at_tempo_60("""
    pump main head=14 flow=30
    jet fan from=main x=0 nozzle=12 swivel=1
    cue fan at=2 hold=0.6 height=3 sweep=60
    """))
    == ["2 5 fan leans 10 degrees off"]
}

test "a cue that's dropped, or whose valve is shut, has no wrong lean" {
  expect warning_rows(at_tempo_60("""
    pump main head=14 flow=30
    jet star from=main x=0 nozzle=12 featured
    jet fan from=main x=0 nozzle=12 swivel=1
    cue fan at=5 hold=2 height=0.5 lean=-10 sweep=60
    {each("cue star at=1 hold=10 height=20", "cue fan at=5.2 hold=2 height=8")}
    """))
    .is_empty()
}
