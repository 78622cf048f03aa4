const layout = """
  basin 500  # liters
  pump main head=12.5 flow=20

  tempo 120
  pipe trunk from=main length=8 bore=65
  pipe branch from=trunk length=2.5 bore=40
  jet rose from=branch x=-1.5 nozzle=12 travel=0.7 delay=0.125 swivel=45 light=pink featured
  jet fern from=main x=2 nozzle=8
  cue fern at=100 height=1
  """

// Returns the message for a line that's added below the layout.
fn complaint(line: Str) -> Text {
  _ = parse("{layout}\n{line}") catch mistake { return "{mistake.line}: {mistake.message}" }
  "none"
}

test "a layout is read into fixed-point units" {
  read = parse(layout)
  expect read.basin == 500_000_000
  [pump] = read.pumps else panic("there's one pump")
  expect pump.head == 12_500_000 and pump.free_flow == 200_000
  expect pump.pipes[0] == Pipe { from: 0, length: 8_000_000, bore: 65_000 }
  expect pump.pipes[1] == Pipe { from: 1, length: 2_500_000, bore: 40_000 }
  expect pump.jets[0] == Jet {
    name: "rose",
    from: 2,
    x: -1_500_000,
    nozzle: 12_000,
    is_featured: true,
    travel: 700,
    valve_delay: 13,
    swivel: 45_000,
    light: :pink,
  }

  expect (pump.jets[0].valve_step(), pump.jets[0].swivel_step()) == (142, 45)
  fern = pump.jets[1]
  expect (fern.valve_step(), fern.valve_delay, fern.swivel_step()) == (333, 0, 90)
  expect fern.light == :white and not fern.is_featured
}

test "a file from Windows reads the same" {
  expect parse("\u{feff}{layout.replace("\n", "\r\n")}") == parse(layout)
}

test "a cue gives each jet of a group its own values, one after the other" {
  read = parse("""
    {layout}
    group both jets=fern,rose
    cue both at=4,1 stagger=0.5 hold=1 height=2,3.5 lean=-10 sweep=5,12.5
    """)
  [rose, fern] = read.pumps[0].jets else panic("there are two jets")
  expect fern.cues.map(cue => (cue.at, cue.until)) == [(50, 100), (200, 250), (5000, 5000)]
  expect rose.cues[0] == Cue {
    line: 11,
    beat: 1500,
    at: 75,
    until: 125,
    asked_end: 125,
    height: 3_500_000,
    lean: -1000,
    last_lean: 1250,
    light: :pink,
  }
}

test "a hold is played until the jet's next cue begins, and keeps the end that was asked for" {
  read = parse("{layout}\ncue rose at=2 height=1 light=red\ncue rose at=0 hold=8 height=2 lean=3")
  cues = read.pumps[0].jets[0].cues
  expect cues.map(cue => (cue.until, cue.last_lean, cue.light))
    == [(100, 300, :pink), (100, 0, :red)]
  expect cues.map(cue => cue.asked_end) == [400, 100]
}

test "a show needs a basin, a tempo and a cue" {
  expect parse("") fails Mistake { line: 1, message: "the show has no basin" }
  expect parse("basin 5") fails Mistake { line: 1, message: "the show has no tempo" }
  expect parse("basin 5\ntempo 60") fails Mistake { line: 2, message: "the show has no cues" }
  expect parse("cue a at=1") fails Mistake {
    line: 1,
    message: "the tempo has to come before the first cue",
  }
}

test complaint {
  "tempo 90"                                 => "10: there's already a tempo"
  "group g jets=rose,rose"                   => "10: rose is listed twice"
  "cue trunk at=1 height=1"                  => "10: there's no jet or group named 'trunk' above this line"
  "cue rose at=1 height=1,2"                 => "10: height has 2 values for 1 jet"
  "cue rose at=-1 height=1"                  => "10: at has to be from 0 to 100000, and not -1"
  "cue rose at=100000 hold=1 height=1"       => "10: the cue goes on past beat 100000"
  "cue fern at=100.001 height=2"             => "10: fern already has a cue at that moment, on line 9"
  "basin 3"                                  => "10: there's already a basin"
  "pump"                                     => "10: expected something after 'pump'"
  "pump b head=3"                            => "10: flow= is missing"
  "pump b head=3 head=4"                     => "10: 'head' is given twice"
  "pump b head flow=1"                       => "10: 'head' needs a value, as in head=…"
  "pump b head=3 flow=1 tall"                => "10: 'tall' isn't a setting of a pump"
  "pump b head=101 flow=1"                   => "10: head has to be from 0.1 to 100, and not 101"
  "pump b head=3m flow=1"                    => "10: head has to be a number with at most 3 decimals, and not '3m'"
  "pump rose head=3 flow=1"                  => "10: the name 'rose' is already in use"
  "pipe p from=p length=1 bore=9"            => "10: there's no pump or pipe named 'p' above this line"
  "pipe p from=rose length=1 bore=9"         => "10: there's no pump or pipe named 'rose' above this line"
  "jet j from=main x=0 nozzle=9 featured=no" => "10: 'featured' doesn't take a value"
}

test "a name or a light that isn't one is refused" {
  expect complaint("pump a,b head=3 flow=1").starts_with("10: 'a,b' isn't a name")
  expect complaint("jet j from=main x=0 nozzle=9 light=tan").starts_with("10: 'tan' isn't a light")
  expect complaint("hose h").starts_with("10: 'hose' isn't ")
}
