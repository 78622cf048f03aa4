// fountain SHOW [--valves FILE] [--frames FILE [--width PIXELS] [--from SECONDS] [--to SECONDS]]
// fountain SHOW --valves FILE --passage [--from SECONDS] [--to SECONDS] [--frames FILE ...]
// fountain SHOW --beats
import cli
import io
import system
import ./film { Film }
import ./labels
import ./output
import ./preview { Preview }
import ./ramp { Passage }
import ./show { Show }
import ./show_file
import ./stage { Stage, Summary }
import ./units

// Plans a musical fountain's show, and prints the heights that it would miss.
data Options {
  show: cli.File,
  valves: cli.File?,        // write the valve program here, as CSV
  frames: cli.File?,        // write the side view here, as an animated GIF
  width: film.Width = 640,  // the frames' width in pixels
  from: Seconds?,           // begin the frames this many seconds into the recording
  to: Seconds?,             // end the frames this many seconds into the recording
  passage: Bool,            // cut the valve program to --from and --to as well
  beats: Bool,              // only print the beats' times, as labels for an audio editor
}
  where not beats or (valves is none and frames is none),
    "--beats can't go with --valves or --frames",
    not passage or valves is not none, "--passage needs --valves"

// Its units are ticks.
type Seconds = Decimal(2)

Options is cli.Cli { show as "SHOW" }

// Why a run stopped.
data Failure { exit_code: u8, message: Text }

const bad_show: u8 = 1
const bad_input: u8 = 2
const lost_output: u8 = 3

data Named { path: Path, name: Text }

// Refuses an output that would replace another of the run's files.
fn check_distinct(first: Named, second: Named) {
  is_same = (io.is_same_file(first.path, second.path)
      or io.is_within(first.path, second.path)) catch e {
    fail Failure { exit_code: bad_input, message: "{e}" }
  }

  if is_same {
    fail Failure { exit_code: bad_input, message: "{first.name} would overwrite {second.name}" }
  }
}

fn check_files(options: Options) {
  var files: List<Named> = [Named { path: options.show.path(), name: options.show.text() }]
  if options.valves is some(file) { files.push(Named { path: file.path(), name: file.text() }) }
  if options.frames is some(file) { files.push(Named { path: file.path(), name: file.text() }) }
  for i, later in files {
    for earlier in files[..i] { check_distinct(later, earlier) }
  }
}

fn run(options: Options) {
  check_files(options)
  show = read_show(options.show)
  if options.beats { return print(labels.text(show)) }

  preview = preview_of(show, options.show.text())
  span = fit_span(options, preview.summary)
  passage: Passage? = if options.passage { span } else { none }
  if options.valves is some(file) { save_valves(file.path(), preview, passage) }
  if options.frames is some(file) {
    // Two names for a new file can only be seen to be the same once it's there.
    check_files(options)
    cut = film.Cut { width: options.width, from: span.from, to: span.to }
    save_frames(file.path(), preview, cut)
  }

  print(preview.report(passage))
}

fn read_show(file: cli.File) -> Show {
  text = io.read_text(file.path()) catch e { fail Failure { exit_code: bad_input, message: "{e}" } }

  show_file.parse(text) catch mistake {
    message = "{file.text()}:{mistake.line}: {mistake.message}"
    fail Failure { exit_code: bad_show, message }
  }
}

fn preview_of(take show: Show, name: Str) -> Preview {
  Preview(show) catch dry {
    message = "{name}: the basin runs dry at {units.hundredths(dry.tick)} s"
    fail Failure { exit_code: bad_show, message }
  }
}

// Returns the part of the show that's between --from and --to.
fn fit_span(options: Options, summary: Summary) -> Passage {
  from = max(options.from?.units else summary.start, summary.start)
  to = min(options.to?.units else summary.end, summary.end)
  if from > to {
    span = "{units.hundredths(summary.start)} s to {units.hundredths(summary.end)} s"
    fail Failure {
      exit_code: bad_input,
      message: "--from and --to leave nothing of the show, which is from {span}",
    }
  }

  Passage { from, to }
}

fn save_valves(path: Path, preview: Preview, passage: Passage?) {
  (program, plan) = (preview.valve_program(passage), preview.plan)
  output.save(
    path,
    0,
    (edit count) => {
      count += 1
      if count <= program.piece_count() { count - 1 } else { none }
    },
    number => program.piece(plan, number),
  ) catch e {
    fail Failure { exit_code: lost_output, message: "{e}" }
  }
}

fn save_frames(path: Path, preview: Preview, cut: film.Cut) {
  frames = Film(preview.show, preview.plan, cut)
  start = Stage(preview.show, preview.plan, needed_from: cut.from) catch _ {
    panic("the basin has filled the pipes before")
  }

  output.save(
    path,
    start,
    (edit rest) => frames.next_clip(edit rest),
    clip => frames.develop(clip),
  ) catch e {
    fail Failure { exit_code: lost_output, message: "{e}" }
  }
}

fn print(text: Str) {
  io.with_stdout(add => add(text)) catch e {
    fail Failure { exit_code: lost_output, message: "{e}" }
  }
}

fn main() -> u8 {
  options = cli.read<Options>("fountain") catch e { return cli.report(e) }
  run(options) catch failure {
    return io.report(failure.exit_code, "fountain: {system.unquoted_line(failure.message)}")
  }

  0
}
