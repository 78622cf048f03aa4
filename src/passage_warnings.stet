// Finds water that a passage's file throws on an idle fountain, and that the whole show doesn't.
import ./banks { LaneOpening, Openings, lanes }
import ./final_run { PumpPlan }
import ./network { Network }
import ./ramp { Passage }
import ./show { Pump }
import ./track { Playhead }
import ./units { ticks_per_second }
import ./warnings { Fault, Peak }

// The passage's water is compared with the show's from this many ticks before to as many after.
const nearby_ticks = ticks_per_second

// Where a jet's motors are in one tick.
data Pose { opening: Int, lean: Int }

data Water { pose: Pose, peak: Peak }

// Returns each jet's wrong lean, and then its tallest spout.
pub fn of_pump(pump: Pump, plan: PumpPlan, passage: Passage) -> List<List<Fault>> {
  ramps = ramp.ramps_of(pump, plan, passage)
  at_end = Playhead(plan.swivels, passage.to)
  last_leans = Network(pump).seats.map(seat => Int(at_end.positions()[seat.bank][seat.lane]))

  // Between these two spans, every motor is where the show has it, and so the water is the same.
  longest_delay = pump.jets.map(jet => jet.valve_delay).max() else return []
  first = ramps.map(jet => jet.open.start).min() else return []
  last = ramps.map(jet => jet.shut.end()).max() else return []
  spans = [
    (first, min(passage.from + longest_delay, passage.to + 1)),
    (passage.to + 1, last + longest_delay + 1),
  ]

  var worst = List.filled(pump.jets.size, Worst {})
  for (from, to) in spans {
    shown = play(pump, plan, from - nearby_ticks, to + nearby_ticks, (_, _, own) => own)
    thrown = play(pump, plan, from, to, (j, tick, own) => {
      sent = tick - pump.jets[j].valve_delay
      Pose {
        opening: passage.choose(sent, ramps[j].open.at(sent), own.opening, ramps[j].shut.at(sent)),
        lean: passage.choose(tick, ramps[j].turn.at(tick), own.lean, last_leans[j]),
      }
    })

    for j, edit jet in worst {
      for i, water in thrown[j] {
        if water.pose.opening == 0 { continue }
        nearby = shown[j][i..=i + 2 * nearby_ticks]
        jet.see_peak(water.peak, nearby)
        if from + i > passage.to { jet.see_lean(water.pose, nearby[nearby_ticks].pose) }
      }
    }
  }

  worst.map(jet => jet.faults())
}

// Returns each jet's water from one tick up to another. `pose_of` is given a jet, a tick and the
// pose that the show has for it then.
fn play(
  pump: Pump,
  plan: PumpPlan,
  from: Int,
  to: Int,
  pose_of: fn(Size, Int, Pose) -> Pose,
) -> List<List<Water>> {
  var pipes = Network(pump), openings = List<Openings>.filled(pipes.banks.size, [0; lanes])
  var valves = Playhead(plan.valves, from - 1), swivels = Playhead(plan.swivels, from - 1)
  var thrown = List.filled(pump.jets.size, List<Water>())
  for tick in from..to {
    _ = valves.advance()
    _ = swivels.advance()
    poses = List.filled_by(pump.jets.size, j => {
      seat = pipes.seats[j]
      opening = valves.positions()[seat.bank][seat.lane]
      pose_of(j, tick, Pose { opening, lean: swivels.positions()[seat.bank][seat.lane] })
    })

    for j, seat in pipes.seats {
      openings[seat.bank][seat.lane] = LaneOpening(i32(poses[j].opening))
    }

    pipes.solve(openings)
    for j, pose in poses {
      speed = pipes.speed_of(pipes.seats[j], pose.opening)
      thrown[j].push(Water { pose, peak: Peak(tick, speed, pose.lean) })
    }
  }

  thrown
}

// The most that one jet has been off the show's lean, and its tallest spout.
type Worst { lean_error: Int = 0, spout: Peak? = none }

fn Worst.see_lean(edit self, thrown: Pose, shown: Pose) {
  @lean_error = max(@lean_error, (thrown.lean - shown.lean).abs())
}

fn Worst.see_peak(edit self, peak: Peak, nearby: [Water]) {
  // It's kept just when it's the tallest yet that's over 25% and 25 cm above all the water nearby.
  spec stands_out = every shown in nearby {
    100 * peak.height > 125 * shown.peak.height and peak.height > shown.peak.height + 250_000
  }

  claim @spout
    == if stands_out and peak.height > (old @spout?.height else 0) { peak } else { old @spout }

  is_tallest = peak.height > (@spout?.height else 0)
  if is_tallest and nearby.all(shown => warnings.is_spout(peak, shown.peak.height)) {
    @spout = peak
  }
}

fn Worst.faults(self) -> List<Fault> {
  var faults = List<Fault>()
  if warnings.wrong_lean(@lean_error) is some(fault) { faults.push(fault) }
  if @spout is some(peak) { faults.push(:spout(peak)) }
  faults
}
