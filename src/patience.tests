import ./samples

test "two close cues on a featured jet don't shut the background, with pressure to spare" {
  show = samples.parse("""
    tempo 90
    basin 500
    pump main head=12 flow={each(100, 10_000)}
    jet rose from=main x=0 nozzle=12 featured
    jet fern from=main x=3 nozzle=8
    cue fern at=0 hold=20 height=2
    cue rose at=4 height=3
    cue rose at=5 hold=1 height=9
    """)
  expect samples.report_of(show) == """
    2 jets, 3 cues, from -0.77 s to 13.98 s.
    Of 500 L, the pipes hold 0 L and the air up to 2 L.
    No heights are missed.

    """
}

fn missed_beside_fern(cues: Str) -> List<Text> {
  samples.miss_rows(samples.trio_with("""
    pump huge head=12 flow=10000
    jet rose from=huge x=0 nozzle=12 featured
    jet fern from=huge x=3 nozzle=8
    cue fern at=0 hold=20 height=2
    {cues}
    """))
}

test "a featured cue that's beyond the pump by less than a miss doesn't shut the background" {
  expect missed_beside_fern("cue rose at=5 hold=1 height={each("12", "12.2")}") == []
}

test "the background is still shut for a featured cue that falls short either way" {
  [fern, rose] = missed_beside_fern(
    each("cue rose at=5 height=12.3", "cue rose at=3.5 height=1.2\ncue rose at=4.26 height=7.5")
  ) else panic("each jet misses once")
  expect fern.starts_with("0 12 fern 2.00 m 0.00 m gave way") and rose.contains("rose")
}

test "a featured cue that's beyond the pump by a miss shuts only its own pump's background" {
  show = samples.at_tempo_60("""
    pump main head=12 flow=10000
    pump side head=12 flow=12
    jet rose from=main x=0 nozzle=12 featured
    jet fern from=main x=3 nozzle=8
    jet moss from=side x=6 nozzle=8
    cue fern,moss at=2,22 hold=8 height=2
    cue rose at=5 hold=1 height=12.2
    cue rose at=25 hold=1 height=12.3
    """)
  expect samples.report_of(show) == """
    3 jets, 6 cues, from 0.00 s to 30.65 s.
    Of 500 L, the pipes hold 0 L and the air up to 4 L.
    2 heights are missed:
    beat  line  jet     asked      got  why
      22     8  fern   2.00 m   0.00 m  gave way to featured jets, in the hold at 23.44 s
      25    10  rose  12.30 m  12.00 m  not enough pressure

    """
}

fn miss_count(text: Str) -> Int { samples.miss_rows(samples.parse(text)).size }

test "with pressure to spare, a show that misses nothing still doesn't once a jet is featured" {
  set_time_limit(120s)
  text = samples.hurried_show(u64(each(0..400)))
  if miss_count(text.replace(" featured", "")) == 0 { expect miss_count(text) == 0 }
}

// Ten seconds on, the pump is far too weak for all three.
test "featuring a jet costs no cue that has pressure to spare, even if the pump is short later" {
  set_time_limit(120s)
  text = samples.hurried_show(u64(each(0..100))).replace("flow=10000", "flow=100")
  if miss_count(text.replace(" featured", "")) > 0 { return }
  show = samples.parse("""
    {text}
    jet gush from=main x=6 nozzle=150
    cue rose,gush at=15 hold=1 height=9
    """)
  var rows = samples.miss_rows(show).map(row => row.words().map(word => copy word))
  gush = rows.pop() else panic("gush is missed")
  expect gush[2] == "gush" and gush.has("gave")

  // The only other miss can be rose's cue on that line, which may go too high as gush shuts.
  for rose in rows {
    expect rose[1] == gush[1] and rose[5].to_float() is some(got) and got > 9.0
  }
}
