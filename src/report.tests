import ./samples

fn missed(cues: Str) -> List<Text> { samples.miss_rows(samples.trio_with(cues)) }

test "a show that the pump can manage misses nothing" {
  expect missed("cue star,left,right at=0,2,4 hold=1 height=5").is_empty()
}

test "a height beyond the pump is missed for lack of pressure" {
  expect missed("cue star at=1.5 height=20") == ["1.5 9 star 20.00 m 10.94 m not enough pressure"]
}

test "a background jet says that it gave way" {
  expect missed("cue star at=1 hold=8 height=10\ncue left at=5 height=8")
    == ["5 10 left 8.00 m 1.93 m gave way to featured jets"]
}

test "a jet that once gave way doesn't blame the featured jets a minute later" {
  expect missed(
    "cue star at=1 hold=8 height=10\ncue left at=5 height=8\ncue left at=60 height=20"
  )[1] == "60 11 left 20.00 m 10.46 m not enough pressure"
}

test "a quick valve isn't blamed when its jet has to wait for pressure" {
  expect missed("""
    pump p head=12 flow=14
    pipe q from=p length=6 bore=50
    jet a from=p x=0 nozzle=24 travel=0.01
    jet b from=q x=1 nozzle=24 travel=0.01
    cue a at=3.25 hold=2.75 height=6.1
    cue b at=6 hold=2 height=6.8
    """)
    == ["6 14 b 6.80 m 6.80 m not enough pressure, 0.07 s late"]
}

test "a wide background jet that drains a small pump doesn't make a featured jet late" {
  rows = missed("""
    pump small head=60 flow=1
    jet wide from=small x=0 nozzle=42 travel=0.01
    jet fine from=small x=1 nozzle=8 travel=0.01 featured
    cue wide at=0 hold=20 height=0.1
    cue fine at=5 hold=10 height=7.77
    """)
  expect rows.filter(row => row.contains("fine")) == []
}

test "a slow valve can't drop from one height to another in time" {
  [row] = missed(
    "jet slow from=main x=0 nozzle=9 travel=8\ncue slow at=0 height=8\ncue slow at=1 height=1"
  ) else panic("only the second is missed")
  expect row.starts_with("1 11 slow 1.00 m 4.") and row.contains("valve too slow")
}

test "a short cue just ahead of a tall one is crowded out" {
  expect missed("cue star at=5 height=0.5\ncue star at=5.2 hold=2 height=8")
    == ["5 9 star 0.50 m - the jet is busy with another cue"]
}

test "a miss in a hold is given by the music's clock" {
  [row] =
    missed("cue left at=10 hold=8 height=8\ncue star at=15 height=10") else panic("one misses")
  expect row.starts_with("10 9 left 8.00 m 1.9") and row.contains("jets, in the hold at 14.")
}

test "a hold that loses seconds to the jet's next cue is reported" {
  expect missed("""
    jet slow from=main x=0 nozzle=9 travel=10
    cue slow at=0 hold=6 height=10
    cue slow at=8 height=0.5
    """)
    == ["0 10 slow 10.00 m 10.00 m the jet is busy with another cue, ends 4.02 s early"]

  // Tall water has to leave while the short water of the hold is still to be thrown.
  expect missed("cue star at=0 hold=1.5 height=0.3\ncue star at=1.6 height=10")
    == ["0 9 star 0.30 m 0.30 m the jet is busy with another cue, ends 1.33 s early"]
}

test "two close cues on a featured jet don't shut the background, with pressure to spare" {
  show = samples.parse("""
    tempo 90
    basin 500
    pump main head=12 flow={each(100, 10_000)}
    jet rose from=main x=0 nozzle=12 featured
    jet fern from=main x=3 nozzle=8
    cue fern at=0 hold=20 height=2
    cue rose at=4 height=3
    cue rose at=5 hold=1 height=9
    """)
  expect samples.report_of(show) == """
    2 jets, 3 cues, from -0.77 s to 13.98 s.
    Of 500 L, the pipes hold 0 L and the air up to 2 L.
    No heights are missed.

    """
}

fn missed_beside_fern(cues: Str) -> List<Text> {
  missed("""
    pump huge head=12 flow=10000
    jet rose from=huge x=0 nozzle=12 featured
    jet fern from=huge x=3 nozzle=8
    cue fern at=0 hold=20 height=2
    {cues}
    """)
}

test "nor does a featured cue that's beyond the pump by less than a miss" {
  expect missed_beside_fern("cue rose at=5 hold=1 height={each("12", "12.2")}") == []
}

test "the background is still shut for a featured cue that falls short either way" {
  [fern, rose] = missed_beside_fern(
    each("cue rose at=5 height=12.3", "cue rose at=3.5 height=1.2\ncue rose at=4.26 height=7.5")
  ) else panic("each jet misses once")
  expect fern.starts_with("0 12 fern 2.00 m 0.00 m gave way") and rose.contains("rose")
}

expect passage(Tally { rows: 1204, first: "6.00", last: "10.38" })
  == "The passage has 1,204 commands, from 6.00 s to 10.38 s.\n"
