// Finds water that a passage's file throws on an idle fountain, and that the whole show doesn't.
import ./final_run { PumpPlan }
import ./planner { Plan }
import ./playback { PassageFile }
import ./ramp { Passage }
import ./show { Pump, Show }
import ./units { ticks_per_second }
import ./warnings { Fault, Peak }

// The passage's water is compared with the show's from this many ticks before to as many after.
const nearby_ticks = ticks_per_second

// What leaves a jet in one tick of the whole show. A shut valve's peak has no height.
data Water { lean: Int, peak: Peak }

// Returns the faults by pump, and then by jet.
pub fn of_show(show: Show, plan: Plan, passage: Passage) -> List<List<List<Fault>>> {
  List.filled_by(show.pumps.size, p => of_pump(show.pumps[p], plan.pumps[p], passage))
}

// Returns each jet's wrong lean, and then its tallest spout.
fn of_pump(pump: Pump, plan: PumpPlan, passage: Passage) -> List<List<Fault>> {
  file = PassageFile(pump, plan, passage)
  var worst = List.filled(pump.jets.size, Worst {})
  for (from, to) in file.differing_spans() {
    shown = shown_water(pump, plan, from - nearby_ticks, to + nearby_ticks)
    playback.play(pump, plan, file, from, to, (j, jet) => {
      speed = jet.speed else return
      i = jet.tick - from
      nearby = shown[j][i..=i + 2 * nearby_ticks]
      worst[j].see_peak(Peak(jet.tick, speed, jet.lean), nearby)
      if jet.tick > passage.to { worst[j].see_lean(jet.lean, nearby[nearby_ticks].lean) }
    })
  }

  worst.map(jet => jet.faults())
}

// Returns each jet's water in the whole show, from one tick up to another.
fn shown_water(pump: Pump, plan: PumpPlan, from: Int, to: Int) -> List<List<Water>> {
  var shown = List.filled(pump.jets.size, List<Water>())
  playback.play(pump, plan, none, from, to, (j, jet) => {
    shown[j].push(Water { lean: jet.lean, peak: Peak(jet.tick, jet.speed else 0, jet.lean) })
  })

  shown
}

// The most that one jet has been off the show's lean, and its tallest spout.
type Worst { lean_error: Int = 0, spout: Peak? = none }

fn Worst.see_lean(edit self, thrown: Int, shown: Int) {
  @lean_error = max(@lean_error, (thrown - shown).abs())
}

fn Worst.see_peak(edit self, peak: Peak, nearby: [Water]) {
  // It's kept just when it's the tallest yet that's over 25% and 25 cm above all the water nearby.
  spec stands_out = every shown in nearby {
    100 * peak.height > 125 * shown.peak.height and peak.height > shown.peak.height + 250_000
  }

  claim @spout
    == if stands_out and peak.height > (old @spout?.height else 0) { peak } else { old @spout }

  is_tallest = peak.height > (@spout?.height else 0)
  if is_tallest and nearby.all(shown => warnings.is_spout(peak, shown.peak.height)) {
    @spout = peak
  }
}

fn Worst.faults(self) -> List<Fault> {
  var faults = List<Fault>()
  if warnings.wrong_lean(@lean_error) is some(fault) { faults.push(fault) }
  if @spout is some(peak) { faults.push(:spout(peak)) }
  faults
}
