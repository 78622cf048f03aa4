// Tells the designer which heights were missed, and why.
import unicode
import ./outcome { Miss, Obstacle, is_late, miss_of }
import ./planner { Plan }
import ./show { Cue, Show }
import ./stage { Summary }
import ./statement { Number }
import ./units { hundredths }

table reason(obstacle: Obstacle) -> Str {
  :featured_jets => "gave way to featured jets"
  :low_pressure  => "not enough pressure"
  :slow_valve    => "valve too slow"
}

const busy = "the jet is busy with another cue"

pub fn text(show: Show, plan: Plan, summary: Summary) -> Text {
  var misses = List<(Int, List<Text>)>()
  for p, pump in show.pumps {
    for j, jet in pump.jets {
      for c, cue in jet.cues {
        miss = miss_of(cue, plan.pumps[p].outcomes[j][c]) else continue
        misses.push((cue.at, row(jet.name, cue, miss)))
      }
    }
  }

  var out = """
    {show.jet_count().with_noun("jet", "jets")}, {show.cue_count().with_noun("cue", "cues")}, from {hundredths(summary.start)} s to {hundredths(summary.end)} s.
    Of {liters(show.basin)}, the pipes hold {liters(summary.in_pipes)} and the air up to {liters(summary.most_in_air)}.

    """
  if misses.is_empty() { return "{out}No heights are missed.\n" }

  out += "{misses.size.with_noun("height is", "heights are")} missed:\n"
  misses.sort_by_int(((at, _)) => at)
  var rows: List<List<Text>> = [["beat", "line", "jet", "asked", "got", "why"]]
  for (_, cells) in take misses { rows.push(cells) }
  out + unicode.format_table(rows, [:right, :right, :left, :right, :right])
}

fn row(jet: Str, cue: Cue, miss: Miss) -> List<Text> {
  (got, why): (Text, Text) = match miss {
    :crowded_out => ("-", busy)
    :cut_short(played) =>
      (meters(played.on_beat.height), "{busy}, ends {hundredths(played.lost_ticks)} s early")
    :on_beat(throw) if is_late(cue, throw) => (
      meters(throw.height),
      "{reason(throw.obstacle)}, {hundredths(throw.peaks_at - cue.at)} s late",
    )
    :on_beat(throw) => (meters(throw.height), reason(throw.obstacle))
    :during_hold(throw) => (
      meters(throw.height),
      "{reason(throw.obstacle)}, in the hold at {hundredths(throw.peaks_at)} s",
    )
  }

  beat = Number.units(cue.beat).text().without_trailing_zeros()
  [beat, "{cue.line}", jet, meters(cue.height), got, why]
}

fn meters(length: Int) -> Text {
  "{hundredths((length * 100 + units.meter / 2) / units.meter)} m"
}

// This rounds up, so that a basin that's sized by it is large enough.
fn liters(water: Int) -> Text { "{water.ceil_div(units.liter)} L" }
