import ./samples { at_tempo_60, report_of }

fn missed(cues: Str) -> List<Text> { samples.miss_rows(samples.trio_with(cues)) }

test "a show that the pump can manage misses nothing" {
  expect missed("cue star,left,right at=0,2,4 hold=1 height=5").is_empty()
}

test "a height beyond the pump is missed for lack of pressure" {
  expect missed("cue star at=1.5 height=20") == ["1.5 9 star 20.00 m 10.94 m not enough pressure"]
}

test "a background jet says that it gave way" {
  expect missed("cue star at=1 hold=8 height=10\ncue left at=5 height=8")
    == ["5 10 left 8.00 m 1.93 m gave way to featured jets"]
}

test "a jet that once gave way doesn't blame the featured jets a minute later" {
  expect missed(
    "cue star at=1 hold=8 height=10\ncue left at=5 height=8\ncue left at=60 height=20"
  )[1] == "60 11 left 20.00 m 10.46 m not enough pressure"
}

test "a quick valve isn't blamed when its jet has to wait for pressure" {
  expect missed("""
    pump p head=12 flow=14
    pipe q from=p length=6 bore=50
    jet a from=p x=0 nozzle=24 travel=0.01
    jet b from=q x=1 nozzle=24 travel=0.01
    cue a at=3.25 hold=2.75 height=6.1
    cue b at=6 hold=2 height=6.8
    """)
    == ["6 14 b 6.80 m 6.80 m not enough pressure, 0.07 s late"]
}

test "a slow valve can't drop from one height to another in time" {
  [row] = missed(
    "jet slow from=main x=0 nozzle=9 travel=8\ncue slow at=0 height=8\ncue slow at=1 height=1"
  ) else panic("only the second is missed")
  expect row.starts_with("1 11 slow 1.00 m 4.") and row.contains("valve too slow")
}

test "a short cue just ahead of a tall one is crowded out" {
  expect missed("cue star at=5 height=0.5\ncue star at=5.2 hold=2 height=8")
    == ["5 9 star 0.50 m - the jet is busy with another cue"]
}

test "a miss in a hold is given by the music's clock" {
  [row] =
    missed("cue left at=10 hold=8 height=8\ncue star at=15 height=10") else panic("one misses")
  expect row.starts_with("10 9 left 8.00 m 1.9") and row.contains("jets, in the hold at 14.")
}

test "a hold that loses seconds to the jet's next cue is reported" {
  expect missed("""
    jet slow from=main x=0 nozzle=9 travel=10
    cue slow at=0 hold=6 height=10
    cue slow at=8 height=0.5
    """)
    == ["0 10 slow 10.00 m 10.00 m the jet is busy with another cue, ends 4.02 s early"]

  // Tall water has to leave while the short water of the hold is still to be thrown.
  expect missed("cue star at=0 hold=1.5 height=0.3\ncue star at=1.6 height=10")
    == ["0 9 star 0.30 m 0.30 m the jet is busy with another cue, ends 1.33 s early"]
}

test "a hold that runs past the jet's next cue is a miss, and all of its lean counts" {
  show = at_tempo_60("""
    pump main head=12 flow=12
    jet arch from=main x=0 nozzle=12
    cue arch at=2 hold=10 height=2 lean=-20
    cue arch at=5 hold=1 height=2 lean=20
    """)
  expect report_of(show) == """
    1 jet, 2 cues, from 0.00 s to 6.65 s.
    Of 500 L, the pipes hold 0 L and the air up to 1 L.
    1 height is missed:
    beat  line  jet    asked     got  why
       2     5  arch  2.00 m  2.00 m  the jet is busy with another cue, ends 7.02 s early
    1 warning:
    beat  line  jet   what
       2     5  arch  leans 39 degrees off

    """
}

test "a hold may lose half a second to the next cue, by which a sweep finishes" {
  show = at_tempo_60("""
    pump main head=12 flow=12
    jet near from=main x=-3 nozzle=12
    jet far from=main x=0 nozzle=12
    jet fan from=main x=3 nozzle=12
    cue near at=2 hold=3.49 height=2
    cue far at=2 hold=3.5 height=2
    cue fan at=2 hold=20 height=2 lean=-40 sweep=40
    cue near,far,fan at=5 height=2 lean=0,0,40
    """)
  expect report_of(show) == """
    3 jets, 6 cues, from 0.00 s to 5.65 s.
    Of 500 L, the pipes hold 0 L and the air up to 3 L.
    2 heights are missed:
    beat  line  jet   asked     got  why
       2     8  far  2.00 m  2.00 m  the jet is busy with another cue, ends 0.51 s early
       2     9  fan  2.00 m  2.00 m  the jet is busy with another cue, ends 17.02 s early

    """
}

test "a staggered group's misses are listed by each jet's own beat" {
  show = at_tempo_60("""
    pump main head=12 flow=12
    pump side head=4 flow=12   # too weak for 5 m
    jet left from=main x=-3 nozzle=12
    jet right from=side x=3 nozzle=12
    jet rose from=main x=0 nozzle=16
    group wings jets=left,right
    group all jets=rose,wings
    cue all at=2,10 stagger=1.5 hold=1 height=6,3,5 lean=0,-10,0
    """)
  expect report_of(show) == """
    3 jets, 6 cues, from 0.00 s to 14.91 s.
    Of 500 L, the pipes hold 0 L and the air up to 3 L.
    2 heights are missed:
    beat  line  jet     asked     got  why
       5    10  right  5.00 m  3.97 m  not enough pressure
      13    10  right  5.00 m  3.97 m  not enough pressure

    """
}

test "a late cue's own spout and the one that leads into it each get a row" {
  show = at_tempo_60("""
    pump main head=12 flow=12
    jet rose from=main x=0 nozzle=16
    jet reed from=main x=3 nozzle=9 travel=8
    cue rose at=5 height=0.5
    cue rose at=5.2 hold=2 height=8
    cue reed at=20 height=8
    cue reed at=21 height=1
    """)
  expect report_of(show) == """
    2 jets, 4 cues, from 0.00 s to 25.55 s.
    Of 500 L, the pipes hold 0 L and the air up to 6 L.
    2 heights are missed:
    beat  line  jet    asked     got  why
       5     6  rose  0.50 m       -  the jet is busy with another cue
      21     9  reed  1.00 m  4.29 m  valve too slow, 0.49 s late
    2 warnings:
    beat  line  jet   what
      21     9  reed  spout of 4.29 m at 21.49 s
      21     9  reed  spout of 4.27 m at 21.49 s

    """
}

expect passage(Tally { rows: 1204, first: 600, last: 1038 })
  == "The passage has 1,204 commands, from 6.00 s to 10.38 s.\n"
