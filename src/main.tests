// These tests run the real main on a simulated machine.
import file_details
import server/scenarios {
  CommandResult, check_all_or_nothing, read_file, read_file_bytes, run_command, write_file,
}

const trio: Str = embed "../shows/trio.show"

fn with_tool(scene: fn()) {
  scenarios.run(main, autostart: false, files: [("trio.show", trio)], scene)
}

const trio_report = """
  3 jets, 5 cues, from -1.21 s to 7.59 s.
  Of 500 L, the pipes hold 16 L and the air up to 9 L.
  2 heights are missed:
  beat  line  jet     asked     got  why
     0    14  left   4.00 m  1.61 m  gave way to featured jets, in the hold at 5.22 s
     0    14  right  4.00 m  1.61 m  gave way to featured jets, in the hold at 5.22 s

  """

test "it prints the missed heights" with scenarios {
  with_tool(() => {
    expect run_command("trio.show") == CommandResult { stdout: trio_report }
  })
}

const readme: Str = embed "../README.md"

test "README.md has the first show and its report as they really are" {
  text = each(trio, trio_report[..])
  indented = text.lines().map(line => if line.is_empty() { "" } else { "    {line}" })
  expect readme.contains(indented.join("\n"))
}

test "a show that can't be read or performed is refused" with scenarios {
  with_tool(() => {
    write_file("typo.show", "tempo 90\nbasin much")
    expect run_command("typo.show") == CommandResult {
      exit_code: 1,
      stderr: "fountain: typo.show:2: basin has to be a number with at most 3 decimals, and not 'much'\n",
    }

    write_file("puddle.show", trio.replace("basin 500", "basin 10"))
    expect run_command("puddle.show") == CommandResult {
      exit_code: 1,
      stderr: "fountain: puddle.show: the basin runs dry at -1.21 s\n",
    }

    expect run_command("x")
      == CommandResult { exit_code: 2, stderr: "fountain: \"x\": no such file or folder\n" }
  })
}

const held_rose = """
  tempo 60
  basin 500
  pump main head=12 flow=12
  jet rose from=main x=0 nozzle=16
  cue rose at=2 hold=4 height=3
  """

test "nothing is written if the basin runs dry in the middle of the show" with scenarios {
  with_tool(() => {
    write_file("rose.show", held_rose.replace("basin 500", "basin 2"))
    expect run_command("rose.show --valves v.csv") == CommandResult {
      exit_code: 1,
      stderr: "fountain: rose.show: the basin runs dry at 2.48 s\n",
    }

    expect read_file("v.csv") is none
  })
}

test "two cues for a jet that round to the same tick are refused" with scenarios {
  with_tool(() => {
    write_file("rose.show", "{held_rose}\ncue rose at=2.004 height=1")
    expect run_command("rose.show") == CommandResult {
      exit_code: 1,
      stderr: "fountain: rose.show:6: rose already has a cue at that moment, on line 5\n",
    }
  })
}

test "there's no report if the valve program is refused or can't be saved" with scenarios {
  (file, exit_code, message) =
    each(("./rose.show", 2, "overwrite"), ("nowhere/v.csv", 3, "nowhere"))
  with_tool(() => {
    write_file("rose.show", held_rose)
    failed = run_command("rose.show --valves {file}")
    expect failed.exit_code == exit_code and failed.stdout == "" and failed.stderr.contains(message)
  })
}

test "a pump with more nozzles than its flows can count is refused" with scenarios {
  with_tool(() => {
    var text = "tempo 60\nbasin 1000000\npump p head=100 flow=10000\n"
    for j in 0..2700 {
      text += "jet j{j} from=p x=0 nozzle=200\ncue j{j} at=1 height=100 lean=60\n"
    }

    write_file("wide.show", text)
    expect run_command("wide.show") == CommandResult {
      exit_code: 1,
      stderr: "fountain: wide.show:3822: the nozzles on p come to more than 60 square meters\n",
    }
  })
}

test "the valve program is saved, but never over the show" with scenarios {
  with_tool(() => {
    expect run_command("trio.show --valves v.csv") == CommandResult { stdout: trio_report }
    expect (read_file("v.csv") else "").starts_with(
      "seconds,jet,control,value\n-1.21,rose,light,pink\n"
    )
    expect run_command("trio.show --valves ./trio.show")
      == CommandResult { exit_code: 2, stderr: "fountain: ./trio.show would overwrite trio.show\n" }
    expect read_file("trio.show") == trio
    expect run_command("trio.show --valves nowhere/v.csv").exit_code == 3
  })
}

test "the frames don't replace the valve program through a link to a new file" with scenarios {
  with_tool(() => {
    file_details.make_symlink("new", "latest")
    expect run_command("trio.show --valves latest --frames new --width 160 --to -1")
      == CommandResult { exit_code: 2, stderr: "fountain: new would overwrite latest\n" }
  })
}

const names_of_new: List<Text> = ["new", "./new", "here/new", "latest", "here/latest", "chain"]

test "no output replaces the other, by any two names for a file, old or new" with scenarios {
  (valves, frames) = (each(names_of_new), each(names_of_new))
  exists = each(false, true)
  with_tool(() => {
    file_details.make_symlink(".", "here")
    file_details.make_symlink("new", "latest")
    file_details.make_symlink("latest", "chain")
    if exists { write_file("new", "the old program") }
    expect run_command("trio.show --valves {valves} --frames {frames} --width 160 --to -1")
      == CommandResult { exit_code: 2, stderr: "fountain: {frames} would overwrite {valves}\n" }
    expect not (read_file_bytes("new") else []).starts_with("GIF")
    if exists { expect read_file("new") == "the old program" }
  })
}

test "whatever fails, there's never half a valve program" with scenarios {
  with_tool(() => {
    write_file("v.csv", "the old program")
    write_file(
      "short.show",
      "tempo 60\nbasin 9\npump p head=2 flow=1\njet j from=p x=0 nozzle=5\ncue j at=0 height=1",
    )
    check_all_or_nothing("short.show --valves v.csv")
  })
}

test "frames are cut from the show, at the width that's asked for" with scenarios {
  with_tool(() => {
    expect run_command("trio.show --frames f.gif --width 160 --from -0.5 --to 0")
      == CommandResult { stdout: trio_report }
    frames = read_file_bytes("f.gif") else panic("it's saved")
    expect frames.starts_with("GIF89a") and frames.le16(6) == 160 and frames.le16(8) == 90
    expect run_command("trio.show --frames g.gif --from 8") == CommandResult {
      exit_code: 2,
      stderr: "fountain: --from and --to leave nothing of the show, which is from -1.21 s to 7.59 s\n",
    }

    expect run_command("trio.show --frames g.gif --width 5").exit_code == 2
    expect run_command("trio.show --frames new --valves ./new")
      == CommandResult { exit_code: 2, stderr: "fountain: new would overwrite ./new\n" }
  })
}

test "--beats prints labels, and checks the show without playing it" with scenarios {
  with_tool(() => {
    write_file("puddle.show", trio.replace("basin 500", "basin 10"))
    listed = run_command("trio.show --beats")
    expect listed.stdout.starts_with("0.00\t0.00\t0\n0.67\t0.67\t1\n1.33\t1.33\t2\n")
    expect listed.stdout.ends_with("\n6.67\t6.67\t10\n")
    expect run_command("puddle.show --beats --from 9 --to 1 --width 160")
      == CommandResult { stdout: listed.stdout }

    write_file("twice.show", "{trio}cue rose at=2 height=1")
    expect run_command("twice.show --beats") == CommandResult {
      exit_code: 1,
      stderr: "fountain: twice.show:17: rose already has a cue at that moment, on line 15\n",
    }
  })
}

test "--beats with another output is refused, and nothing is written" with scenarios {
  option = each("--valves", "--frames")
  with_tool(() => {
    refused = run_command("trio.show --beats {option} new")
    expect refused.exit_code == 2 and refused.stdout == ""
    expect refused.stderr.contains("--beats can't go with --valves or --frames")
    expect read_file("new") is none
  })
}

test "a show with each kind of timing line is listed, or refused on its mark's line"
    with scenarios {
  with_tool(() => {
    lines = "tempo 120\ntempo 60 at=4 over=4\npause 1.5 at=8\nmark 2.5 at=0\nmark 17.13 at=16"
    timed = trio.replace("tempo 90", lines)
    write_file("timed.show", timed)
    expect run_command("timed.show --beats").stdout.ends_with("\n11.07\t11.07\t10\n")

    write_file("timed.show", timed.replace("17.13", "31"))
    expect run_command("timed.show --beats") == CommandResult {
      exit_code: 1,
      stderr: "fountain: timed.show:6: the beats before this mark would take more than twice their written time\n",
    }
  })
}

const rose_and_fern = """
  tempo 60
  basin 500
  pump main head=12 flow=12
  pipe trunk from=main length=6 bore=50
  jet rose from=trunk x=0 nozzle=16 delay=0.2 light=pink featured
  jet fern from=trunk x=3 nozzle=12 light=green
  cue rose at=0 hold=2 height=4
  cue fern at=1 height=2 light=aqua
  cue rose at=10 hold=1 height=5 light=gold
  cue fern at=11 height=3 light=aqua
  cue rose,fern at=20 hold=2 height=3 light=red
  """

const rose_and_fern_report = """
  2 jets, 6 cues, from -1.28 s to 22.80 s.
  Of 500 L, the pipes hold 12 L and the air up to 4 L.
  No heights are missed.

  """

test "--passage cuts the valve program, and the report's last line counts it" with scenarios {
  (options, count, span) = each(
    ("--from 6 --to 15", 75, "6.00 s to 10.38 s"),
    ("--to 6", 90, "-1.28 s to 1.08 s"),
    ("--from 15 --to 100", 68, "15.00 s to 21.38 s"),
  )
  with_tool(() => {
    write_file("a.show", rose_and_fern)
    expect run_command("a.show --valves v.csv --passage {options}") == CommandResult {
      stdout: "{rose_and_fern_report}The passage has {count} commands, from {span}.\n",
    }

    expect (read_file("v.csv") else "").lines().size == 1 + count
  })
}

test "without --passage, --from and --to leave the valve program whole" with scenarios {
  with_tool(() => {
    write_file("a.show", rose_and_fern)
    expect run_command("a.show --valves v.csv --from 6 --to 15")
      == CommandResult { stdout: rose_and_fern_report }
    expect run_command("a.show --valves whole.csv")
      == CommandResult { stdout: rose_and_fern_report }
    expect read_file("v.csv") == read_file("whole.csv")
  })
}

test "--passage leaves the frames alone" with scenarios {
  with_tool(() => {
    options = "trio.show --width 160 --from 1 --to 1.1"
    expect run_command("{options} --frames f.gif").exit_code == 0
    expect run_command("{options} --frames g.gif --valves v.csv --passage").exit_code == 0
    expect read_file_bytes("f.gif") == read_file_bytes("g.gif")
  })
}

const lone_rose = """
  tempo 60
  basin 500
  pump main head=12 flow=12
  jet rose from=main x=0 nozzle=16
  cue rose at=0,10 height=3
  """

test "a passage in a silence has only its light" with scenarios {
  with_tool(() => {
    write_file("rose.show", lone_rose)
    expect run_command("rose.show --valves v.csv --passage --from 4 --to 5").stdout == """
      1 jet, 2 cues, from -0.94 s to 10.80 s.
      Of 500 L, the pipes hold 0 L and the air up to 1 L.
      No heights are missed.
      The passage has 1 command, from 4.00 s to 4.00 s.

      """
    expect read_file("v.csv") == "seconds,jet,control,value\n4.00,rose,light,white\n"
  })
}

test "a passage of a recording keeps the whole show's misses" with scenarios {
  with_tool(() => {
    write_file(
      "marked.show",
      """
        tempo 120
        mark 3 at=0
        basin 500
        pump main head=12 flow=12
        jet rose from=main x=0 nozzle=16
        jet fern from=main x=3 nozzle=12
        cue rose at=0 height=11.9 light=pink
        cue fern at=4 height=3 light=green
        cue rose at=8 height=3 light=gold
        cue fern at=14 height=3 lean=10 light=blue
        cue rose at=30 height=3 light=red
        """,
    )
    expect run_command("marked.show --valves v.csv --passage --from 7 --to 10").stdout == """
      2 jets, 5 cues, from 0.00 s to 18.80 s.
      Of 500 L, the pipes hold 0 L and the air up to 1 L.
      1 height is missed:
      beat  line  jet     asked      got  why
         0     7  rose  11.90 m  11.26 m  not enough pressure
      The passage has 47 commands, from 7.00 s to 10.00 s.

      """
  })
}

test "a passage with no --valves, or outside the show, is refused" with scenarios {
  (options, message) = each(
    ("--passage --from 4 --to 5", "--passage needs --valves"),
    ("--passage --frames new", "--passage needs --valves"),
    ("--passage --beats", "--passage needs --valves"),
    ("--valves new --passage --from 50", "leave nothing of the show"),
    ("--valves new --passage --from 5 --to 4.99", "leave nothing of the show"),
  )
  with_tool(() => {
    write_file("rose.show", lone_rose)
    refused = run_command("rose.show {options}")
    expect refused.exit_code == 2 and refused.stdout == "" and refused.stderr.contains(message)
    expect read_file_bytes("new") is none
  })
}

// Returns the report's lines about a passage of a show that misses nothing.
fn passage_lines(show: Str, options: Str) -> List<Text> {
  write_file("a.show", "tempo 60\nbasin 500\npump main head=12 flow=12\n{show}")
  whole = run_command("a.show").stdout
  report = run_command("a.show --valves v.csv --passage {options}").stdout
  expect whole.ends_with("No heights are missed.\n") and report.starts_with(whole)
  report[whole.size..].lines().map(line => copy line)
}

test "a passage warns of a jet that spouts in the shutdown" with scenarios {
  show = """
    jet slow from=main x=0 nozzle=8 travel=2
    jet big from=main x=3 nozzle=40 travel=0.1
    cue big at=2 hold=20 height=3
    cue slow at=5 hold=10 height=3
    """
  with_tool(() => {
    expect passage_lines(show, "--from 8 --to 10") == [
      "The passage has 386 commands, from 6.18 s to 11.82 s.",
      "In the passage, slow spouts to 8.93 m at 11.44 s.",
    ]
  })
}

test "a passage that ends within a valve's delay warns of a nozzle that's never turned"
    with scenarios {
  show = """
    jet arch from=main x=0 nozzle=12 delay=1
    cue arch at=10 hold=2 height=2 lean=60
    """
  with_tool(() => {
    expect passage_lines(show, "--to 8.5") == [
      "The passage has 51 commands, from 0.00 s to 8.75 s.",
      "In the passage, arch leans 60 degrees off.",
      "In the passage, arch spouts to 8.00 m at 10.63 s.",
    ]
  })
}

test "a passage warns of a lean that's left behind and a spout in the lead-in, pump by pump"
    with scenarios {
  show = """
    pump side head=12 flow=12
    jet slow from=side x=-6 nozzle=8 travel=2
    jet big from=side x=-3 nozzle=40 travel=0.1
    jet arch from=main x=0 nozzle=12 delay=1
    cue big at=2 hold=3 height=3
    cue slow at=3 hold=1.5 height=2
    cue slow at=8 height=10
    cue arch at=2 height=1 lean=45
    cue arch at=14 hold=2 height=9
    """
  with_tool(() => {
    expect passage_lines(show, "--from 3 --to 12") == [
      "The passage has 761 commands, from 1.53 s to 12.27 s.",
      "In the passage, arch leans 45 degrees off.",
      "In the passage, slow spouts to 5.70 m at 3.98 s.",
    ]
  })
}
