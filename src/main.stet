// fountain SHOW
import cli
import io
import system
import ./planner
import ./report
import ./show_file
import ./stage
import ./units

// Plans a musical fountain's show, and prints the heights that it would miss.
data Options { show: cli.File }

Options is cli.Cli { show as "SHOW" }

// Why a run stopped.
data Failure { exit_code: u8, message: Text }

const bad_show: u8 = 1
const bad_input: u8 = 2
const lost_output: u8 = 3

fn run(options: Options) {
  text = io.read_text(options.show.path()) catch e {
    fail Failure { exit_code: bad_input, message: "{e}" }
  }

  name = options.show.text()
  show = show_file.parse(text) catch mistake {
    fail Failure { exit_code: bad_show, message: "{name}:{mistake.line}: {mistake.message}" }
  }

  plan = planner.plan(show)
  summary = stage.perform(show, plan) catch dry {
    message = "{name}: the basin runs dry at {units.hundredths(dry.tick)} s"
    fail Failure { exit_code: bad_show, message }
  }

  io.with_stdout(add => add(report.text(show, plan, summary))) catch e {
    fail Failure { exit_code: lost_output, message: "{e}" }
  }
}

fn main() -> u8 {
  options = cli.read<Options>("fountain") catch e { return cli.report(e) }
  run(options) catch failure {
    return io.report(failure.exit_code, "fountain: {system.unquoted_line(failure.message)}")
  }

  0
}
