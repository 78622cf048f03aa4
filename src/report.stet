// Tells the designer which heights were missed, and why, and warns of water that went astray.
import unicode
import ./outcome { Miss, Obstacle, is_late, miss_of }
import ./planner { Plan }
import ./show { Cue, Show }
import ./stage { Summary }
import ./statement { Number }
import ./units { hundredths }
import ./valve_program { Tally }
import ./warnings { Fault, Warning }

table reason(obstacle: Obstacle) -> Str {
  :featured_jets => "gave way to featured jets"
  :low_pressure  => "not enough pressure"
  :slow_valve    => "valve too slow"
}

const busy = "the jet is busy with another cue"

// `found` has the warnings by pump, and then by jet.
pub fn text(show: Show, plan: Plan, summary: Summary, found: [List<List<Warning>>]) -> Text {
  totals = """
    {show.jet_count().with_noun("jet", "jets")}, {show.cue_count().with_noun("cue", "cues")}, from {hundredths(summary.start)} s to {hundredths(summary.end)} s.
    Of {liters(show.basin)}, the pipes hold {liters(summary.in_pipes)} and the air up to {liters(summary.most_in_air)}.

    """
  totals + missed_heights(show, plan) + stray_water(show, found)
}

pub fn passage(tally: Tally) -> Text {
  commands = tally.rows.with_noun("command", "commands")
  "The passage has {commands}, from {hundredths(tally.first)} s to {hundredths(tally.last)} s.\n"
}

pub fn stray_in_passage(show: Show, found: [List<List<Fault>>]) -> Text {
  var lines = ""
  for p, pump in show.pumps {
    for j, faults in found[p] {
      for fault in faults {
        what = match fault {
          :wrong_lean(_) => describe(fault)
          :spout(peak) => "spouts to {meters(peak.height)} at {hundredths(peak.at)} s"
        }

        lines.add("In the passage, {pump.jets[j].name} {what}.\n")
      }
    }
  }

  lines
}

fn missed_heights(show: Show, plan: Plan) -> Text {
  var misses = List<Row>()
  for p, pump in show.pumps {
    for j, jet in pump.jets {
      for c, cue in jet.cues {
        miss = miss_of(cue, plan.pumps[p].outcomes[j][c]) else continue
        misses.push(miss_row(jet.name, cue, miss))
      }
    }
  }

  if misses.is_empty() { return "No heights are missed.\n" }
  "{misses.size.with_noun("height is", "heights are")} missed:\n"
    + table_of(["asked", "got", "why"], [:right, :right], misses)
}

fn stray_water(show: Show, found: [List<List<Warning>>]) -> Text {
  var rows = List<Row>()
  for p, pump in show.pumps {
    for j, jet in pump.jets {
      for warning in found[p][j] {
        rows.push(Row(jet.name, jet.cues[warning.cue], [describe(warning.fault)]))
      }
    }
  }

  if rows.is_empty() { return "" }
  "{rows.size.with_noun("warning", "warnings")}:\n" + table_of(["what"], [], rows)
}

fn describe(fault: Fault) -> Text {
  match fault {
    :wrong_lean(degrees) => "leans {degrees} degrees off"
    :spout(peak) => "spout of {meters(peak.height)} at {hundredths(peak.at)} s"
  }
}

// A row of either table begins with its cue's beat, line and jet. `at` is that beat's tick.
data Row { at: Int, cells: List<Text> }

fn Row.new(jet: Str, cue: Cue, take rest: List<Text>) -> Row {
  beat = Number.units(cue.beat).text().without_trailing_zeros()
  Row { at: cue.at, cells: [beat, "{cue.line}", jet] + rest }
}

// The headings and alignments are those of the columns after the jet's.
fn table_of(headings: List<Text>, alignments: List<unicode.Align>, take rows: List<Row>) -> Text {
  rows.sort_by_int(row => row.at)
  var lines: List<List<Text>> = [["beat", "line", "jet"] + headings]
  for row in take rows { lines.push(take row.cells) }
  unicode.format_table(lines, [:right, :right, :left] + alignments)
}

fn miss_row(jet: Str, cue: Cue, miss: Miss) -> Row {
  (got, why): (Text, Text) = match miss {
    :crowded_out => ("-", busy)
    :cut_short(played) =>
      (meters(played.on_beat.height), "{busy}, ends {hundredths(played.lost_ticks(cue))} s early")
    :on_beat(throw) if is_late(cue, throw.peaks_at) => (
      meters(throw.height),
      "{reason(throw.obstacle)}, {hundredths(throw.peaks_at - cue.at)} s late",
    )
    :on_beat(throw) => (meters(throw.height), reason(throw.obstacle))
    :during_hold(throw) => (
      meters(throw.height),
      "{reason(throw.obstacle)}, in the hold at {hundredths(throw.peaks_at)} s",
    )
  }

  Row(jet, cue, [meters(cue.height), got, why])
}

fn meters(length: Int) -> Text {
  "{hundredths((length * 100 + units.meter / 2) / units.meter)} m"
}

// This rounds up, so that a basin that's sized by it is large enough.
fn liters(water: Int) -> Text { "{water.ceil_div(units.liter)} L" }
