import ./labels
import ./samples { report_of }
import ./show_file

const rose_layout = "basin 500\npump main head=12 flow=12\njet rose from=main x=0 nozzle=16"

// Expects the labels of a show with one cue to have these times.
fn expect_labels(lines: Str, cue: Str, times: Str) {
  var expected = ""
  for beat, time in times.words().list() { expected.add("{time}\t{time}\t{beat}\n") }
  expect labels.text(samples.parse("{lines}\n{rose_layout}\ncue rose {cue} height=3")) == expected
}

fn mistake_in(text: Str) -> Text {
  _ = show_file.parse(text) catch mistake { return "{mistake.line}: {mistake.message}" }
  "none"
}

// Returns the mistake in lines that follow an opening tempo of 120.
fn complaint(lines: Str) -> Text {
  mistake_in("tempo 120\n{lines}\n{rose_layout}\ncue rose at=0 height=3")
}

test "a tempo changes gradually or at once" {
  expect_labels(
    "tempo 120\ntempo 60 at=4 over=4\ntempo 70 at=8\ntempo 110 at=9.5",
    "at=10 hold=1.25",
    "0.00 0.50 1.00 1.50 2.00 2.56 3.25 4.06 5.00 5.86 6.56 7.10 7.65",
  )
}

test "a hold is in beats, so a faster tempo hurries its sweep" {
  show = samples.parse("""
    tempo 60
    tempo 240 at=4
    {rose_layout} swivel=20
    cue rose at=0,20 hold=4 height=3 lean=-30 sweep=30
    """)
  expect report_of(show) == """
    1 jet, 2 cues, from -2.28 s to 9.80 s.
    Of 500 L, the pipes hold 0 L and the air up to 3 L.
    No heights are missed.
    1 warning:
    beat  line  jet   what
      20     6  rose  leans 20 degrees off

    """
}

test "a pause moves the beats after its own, even in a gradual change" {
  expect_labels(
    "tempo 120\npause 0.015 at=0\npause 1.5 at=2\ntempo 60 at=1 over=4",
    "at=3",
    "0.00 0.52 1.08 3.27",
  )
}

test "a hold goes on through a pause, but not one on its last beat" {
  show = samples.parse(
    "tempo 120\npause 5 at=2\npause 30 at=4\n{rose_layout}\ncue rose at=0 hold=4 height=3"
  )
  expect report_of(show) == """
    1 jet, 1 cue, from -0.94 s to 7.80 s.
    Of 500 L, the pipes hold 0 L and the air up to 3 L.
    No heights are missed.

    """
}

test "a cue may end at 600,000 s, and no later, even if its hold would be cut short" {
  slow = "tempo 10\npause 6 at=0\n{rose_layout}\ncue rose at=1 height=3"
  expect mistake_in("{slow}\ncue rose at=0 hold=99999 height=3") == "none"
  expect mistake_in("{slow}\ncue rose at=0 hold=99999.001 height=3")
    == "7: the cue goes on past 600000 s"
}

test "marks stretch the beats after a lead-in, and leave the pauses as they are" {
  expect_labels(
    "tempo 120\nmark 2.5 at=0\npause 1.5 at=2\nmark 6.4 at=4\npause 1 at=4",
    "at=6",
    "2.50 3.10 3.70 5.80 6.40 7.90 8.40",
  )
}

test "a mark can be in a gradual change, and above its line" {
  expect_labels(
    "tempo 120\nmark 3.51 at=6\nmark 6.56 at=10\ntempo 60 at=4 over=4\npause 0.05 at=8.5",
    "at=11",
    "0.00 0.54 1.08 1.62 2.16 2.77 3.51 4.16 4.91 5.76 6.56 7.56",
  )
}

test "the report has the beats as written, and the times of the recording" {
  show = samples.parse("""
    tempo 90
    tempo 60 at=4 over=3
    pause 2 at=8
    mark 3 at=0
    mark 13.5 at=10
    basin 500
    pump main head=12 flow=12
    pipe trunk from=main length=6 bore=50
    pipe branch from=trunk length=3 bore=40
    jet rose from=trunk x=0 nozzle=16 delay=0.2 featured
    jet left from=branch x=-3 nozzle=16 delay=0.1
    jet right from=branch x=3 nozzle=16 delay=0.1
    cue left,right at=0 stagger=5 hold=5 height=4
    cue rose at=2,4 height=5
    cue rose at=7 hold=2 height=10
    """)
  expect report_of(show) == """
    3 jets, 5 cues, from 0.00 s to 14.42 s.
    Of 500 L, the pipes hold 16 L and the air up to 10 L.
    1 height is missed:
    beat  line  jet     asked     got  why
       5    13  right  4.00 m  1.93 m  gave way to featured jets, in the hold at 7.58 s

    """
}

test "a mark may halve or double the beats' time, and no more" {
  squeezed = "the beats before this mark would take less than half their written time"
  stretched = "the beats before this mark would take more than twice their written time"
  expect complaint("mark 4 at=4\nmark 8.01 at=8") == "3: {stretched}"
  expect complaint("mark 5 at=0\nmark 3 at=4") == "3: {squeezed}"
  expect complaint("mark 2 at=4\npause 2 at=3") == "2: {squeezed}"

  // Beat 22 is written at 14 s, though none of these paces is a whole number of units.
  rest = "tempo 70 at=1 over=14\ntempo 90 at=15\ntempo 180 at=20\npause 1 at=0\npause 9 at=22"
  expect complaint("mark 7.999 at=22\n{rest}") == "2: {squeezed}"
  expect complaint("mark 8 at=22\n{rest}") == "none"
  expect complaint("mark 29 at=22\n{rest}") == "none"
  expect complaint("mark 29.001 at=22\n{rest}") == "2: {stretched}"
}

test complaint {
  "tempo 60 over=4"                         => "2: at= is missing"
  "tempo 60 at=0"                           => "2: a tempo change has to be after beat 0"
  "tempo 9 at=1"                            => "2: tempo has to be from 10 to 600, and not 9"
  "tempo 60 at=100000.001"                  => "2: at has to be from 0 to 100000, and not 100000.001"
  "tempo 60 at=1 over=-1"                   => "2: over has to be from 0 to 100000, and not -1"
  "tempo 60 at=100000 over=100000"          => "none"
  "tempo 60 at=4\ntempo 90 at=4"            => "3: a tempo change has to be on a later beat than the one before it"
  "tempo 60 at=4 over=4\ntempo 90 at=7.999" => "3: the tempo change before this one hasn't ended yet"
  "pause 1"                                 => "2: at= is missing"
  "pause 0.009 at=1"                        => "2: pause has to be from 0.01 to 600, and not 0.009"
  "pause 1 at=1 over=1"                     => "2: 'over' isn't a setting of a pause"
  "pause 1 at=0\npause 1 at=0"              => "3: a pause has to be on a later beat than the one before it"
  "mark 1"                                  => "2: at= is missing"
  "mark 600000 at=0"                        => "none"
  "mark 600000.001 at=0"                    => "2: mark has to be from 0 to 600000, and not 600000.001"
  "mark 0 at=0\nmark 1 at=0"                => "3: a mark has to be on a later beat than the one before it"
  "mark 2 at=4\nmark 1 at=2"                => "3: a mark has to be on a later beat than the one before it"
}

test "the opening tempo comes first, and takes no settings" {
  expect mistake_in("pause 1 at=4\ntempo 120") == "1: the tempo has to come before a pause"
  expect mistake_in("mark 1 at=0\ntempo 120") == "1: the tempo has to come before a mark"
  expect mistake_in("tempo 120 at=4") == "1: 'at' isn't a setting of a tempo"
}

test "the timing is settled by the first cue" {
  kind = each("tempo", "pause", "mark")
  expect mistake_in("tempo 60\n{rose_layout}\n{kind} 20 at=20\ncue rose at=0 height=3") == "none"
  expect mistake_in("tempo 60\n{rose_layout}\ncue rose at=0 height=3\n{kind} 20 at=20")
    == "6: a {kind} has to come before the first cue"
}
