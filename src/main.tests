// These tests run the real main on a simulated machine.
import file_details
import server/scenarios {
  CommandResult, check_all_or_nothing, read_file, read_file_bytes, run_command, write_file,
}

const trio: Str = embed "../shows/trio.show"

fn with_tool(scene: fn()) {
  scenarios.run(main, autostart: false, files: [("trio.show", trio)], scene)
}

const trio_report = """
  3 jets, 5 cues, from -1.21 s to 7.59 s.
  Of 500 L, the pipes hold 16 L and the air up to 9 L.
  2 heights are missed:
  beat  line  jet     asked     got  why
     0    14  left   4.00 m  1.61 m  gave way to featured jets, in the hold at 5.22 s
     0    14  right  4.00 m  1.61 m  gave way to featured jets, in the hold at 5.22 s

  """

test "it prints the missed heights" with scenarios {
  with_tool(() => {
    expect run_command("trio.show") == CommandResult { stdout: trio_report }
  })
}

test "a show that can't be read or performed is refused" with scenarios {
  with_tool(() => {
    write_file("typo.show", "tempo 90\nbasin much")
    expect run_command("typo.show") == CommandResult {
      exit_code: 1,
      stderr: "fountain: typo.show:2: basin has to be a number with at most 3 decimals, and not 'much'\n",
    }

    write_file("puddle.show", trio.replace("basin 500", "basin 10"))
    expect run_command("puddle.show") == CommandResult {
      exit_code: 1,
      stderr: "fountain: puddle.show: the basin runs dry at -1.21 s\n",
    }

    expect run_command("x")
      == CommandResult { exit_code: 2, stderr: "fountain: \"x\": no such file or folder\n" }
  })
}

test "a pump with more nozzles than its flows can count is refused" with scenarios {
  with_tool(() => {
    var text = "tempo 60\nbasin 1000000\npump p head=100 flow=10000\n"
    for j in 0..2700 {
      text += "jet j{j} from=p x=0 nozzle=200\ncue j{j} at=1 height=100 lean=60\n"
    }

    write_file("wide.show", text)
    expect run_command("wide.show") == CommandResult {
      exit_code: 1,
      stderr: "fountain: wide.show:3822: the nozzles on p come to more than 60 square meters\n",
    }
  })
}

test "the valve program is saved, but never over the show" with scenarios {
  with_tool(() => {
    expect run_command("trio.show --valves v.csv") == CommandResult { stdout: trio_report }
    expect (read_file("v.csv") else "").starts_with(
      "seconds,jet,control,value\n-1.21,rose,light,pink\n"
    )
    expect run_command("trio.show --valves ./trio.show")
      == CommandResult { exit_code: 2, stderr: "fountain: ./trio.show would overwrite trio.show\n" }
    expect read_file("trio.show") == trio
    expect run_command("trio.show --valves nowhere/v.csv").exit_code == 3
  })
}

test "the frames don't replace the valve program through a link to a new file" with scenarios {
  with_tool(() => {
    file_details.make_symlink("new", "latest")
    expect run_command("trio.show --valves latest --frames new --width 160 --to -1")
      == CommandResult { exit_code: 2, stderr: "fountain: new would overwrite latest\n" }
  })
}

const names_of_new: List<Text> = ["new", "./new", "here/new", "latest", "here/latest", "chain"]

test "no output replaces the other, by any two names for a file, old or new" with scenarios {
  (valves, frames) = (each(names_of_new), each(names_of_new))
  exists = each(false, true)
  with_tool(() => {
    file_details.make_symlink(".", "here")
    file_details.make_symlink("new", "latest")
    file_details.make_symlink("latest", "chain")
    if exists { write_file("new", "the old program") }
    expect run_command("trio.show --valves {valves} --frames {frames} --width 160 --to -1")
      == CommandResult { exit_code: 2, stderr: "fountain: {frames} would overwrite {valves}\n" }
    expect not (read_file_bytes("new") else []).starts_with("GIF")
    if exists { expect read_file("new") == "the old program" }
  })
}

test "whatever fails, there's never half a valve program" with scenarios {
  with_tool(() => {
    write_file("v.csv", "the old program")
    write_file(
      "short.show",
      "tempo 60\nbasin 9\npump p head=2 flow=1\njet j from=p x=0 nozzle=5\ncue j at=0 height=1",
    )
    check_all_or_nothing("short.show --valves v.csv")
  })
}

test "frames are cut from the show, at the width that's asked for" with scenarios {
  with_tool(() => {
    expect run_command("trio.show --frames f.gif --width 160 --from -0.5 --to 0")
      == CommandResult { stdout: trio_report }
    frames = read_file_bytes("f.gif") else panic("it's saved")
    expect frames.starts_with("GIF89a") and frames.le16(6) == 160 and frames.le16(8) == 90
    expect run_command("trio.show --frames g.gif --from 8") == CommandResult {
      exit_code: 2,
      stderr: "fountain: --from and --to leave nothing of the show, which is from -1.21 s to 7.59 s\n",
    }

    expect run_command("trio.show --frames g.gif --width 5").exit_code == 2
    expect run_command("trio.show --frames new --valves ./new")
      == CommandResult { exit_code: 2, stderr: "fountain: new would overwrite ./new\n" }
  })
}

test "--beats prints labels, and checks the show without playing it" with scenarios {
  with_tool(() => {
    write_file("puddle.show", trio.replace("basin 500", "basin 10"))
    listed = run_command("trio.show --beats")
    expect listed.stdout.starts_with("0.00\t0.00\t0\n0.67\t0.67\t1\n1.33\t1.33\t2\n")
    expect listed.stdout.ends_with("\n6.67\t6.67\t10\n")
    expect run_command("puddle.show --beats --from 9 --to 1 --width 160")
      == CommandResult { stdout: listed.stdout }

    write_file("twice.show", "{trio}cue rose at=2 height=1")
    expect run_command("twice.show --beats") == CommandResult {
      exit_code: 1,
      stderr: "fountain: twice.show:17: rose already has a cue at that moment, on line 15\n",
    }
  })
}

test "--beats with another output is refused, and nothing is written" with scenarios {
  option = each("--valves", "--frames")
  with_tool(() => {
    refused = run_command("trio.show --beats {option} new")
    expect refused.exit_code == 2 and refused.stdout == ""
    expect refused.stderr.contains("--beats can't go with --valves or --frames")
    expect read_file("new") is none
  })
}

test "a show with each kind of timing line is listed, or refused on its mark's line"
    with scenarios {
  with_tool(() => {
    lines = "tempo 120\ntempo 60 at=4 over=4\npause 1.5 at=8\nmark 2.5 at=0\nmark 17.13 at=16"
    timed = trio.replace("tempo 90", lines)
    write_file("timed.show", timed)
    expect run_command("timed.show --beats").stdout.ends_with("\n11.07\t11.07\t10\n")

    write_file("timed.show", timed.replace("17.13", "31"))
    expect run_command("timed.show --beats") == CommandResult {
      exit_code: 1,
      stderr: "fountain: timed.show:6: the beats before this mark would take more than twice their written time\n",
    }
  })
}
