const layout = """
  basin 500  # liters
  pump main head=12.5 flow=20

  pipe trunk from=main length=8 bore=65
  pipe branch from=trunk length=2.5 bore=40
  jet rose from=branch x=-1.5 nozzle=12 travel=0.7 delay=0.125 swivel=45 light=pink featured
  jet fern from=main x=2 nozzle=8
  """

// Returns the message for a line that's added below the layout.
fn complaint(line: Str) -> Text {
  _ = parse("{layout}\n{line}") catch mistake { return "{mistake.line}: {mistake.message}" }
  "none"
}

test "a layout is read into fixed-point units" {
  read = parse(layout)
  expect read.basin == 500_000_000
  [pump] = read.pumps else panic("there's one pump")
  expect pump.head == 12_500_000 and pump.free_flow == 200_000
  expect pump.pipes[0] == Pipe { from: 0, length: 8_000_000, bore: 65_000 }
  expect pump.pipes[1] == Pipe { from: 1, length: 2_500_000, bore: 40_000 }
  expect pump.jets[0] == Jet {
    name: "rose",
    from: 2,
    x: -1_500_000,
    nozzle: 12_000,
    is_featured: true,
    valve_step: 142,
    valve_delay: 13,
    swivel_step: 45,
    light: :pink,
  }

  fern = pump.jets[1]
  expect (fern.valve_step, fern.valve_delay, fern.swivel_step) == (333, 0, 90)
  expect fern.light == :white and not fern.is_featured
}

test "a file from Windows reads the same" {
  expect parse("\u{feff}{layout.replace("\n", "\r\n")}") == parse(layout)
}

test "a show needs a basin and a jet" {
  expect parse("") fails Mistake { line: 1, message: "the show has no basin" }
  expect parse("basin 5") fails Mistake { line: 1, message: "the show has no jets" }
}

test complaint {
  "basin 3"                                  => "8: there's already a basin"
  "pump"                                     => "8: expected something after 'pump'"
  "pump b head=3"                            => "8: flow= is missing"
  "pump b head=3 head=4"                     => "8: 'head' is given twice"
  "pump b head flow=1"                       => "8: 'head' needs a value, as in head=…"
  "pump b head=3 flow=1 tall"                => "8: 'tall' isn't a setting of a pump"
  "pump b head=101 flow=1"                   => "8: head has to be from 0.1 to 100, and not 101"
  "pump b head=3m flow=1"                    => "8: head has to be a number with at most 3 decimals, and not '3m'"
  "pump rose head=3 flow=1"                  => "8: the name 'rose' is already in use"
  "pipe p from=p length=1 bore=9"            => "8: there's no pump or pipe named 'p' above this line"
  "pipe p from=rose length=1 bore=9"         => "8: there's no pump or pipe named 'rose' above this line"
  "jet j from=main x=0 nozzle=9 featured=no" => "8: 'featured' doesn't take a value"
}

test "a name or a light that isn't one is refused" {
  expect complaint("pump a,b head=3 flow=1").starts_with("8: 'a,b' isn't a name")
  expect complaint("jet j from=main x=0 nozzle=9 light=tan").starts_with("8: 'tan' isn't a light")
  expect complaint("hose h").starts_with("8: 'hose' isn't ")
}
