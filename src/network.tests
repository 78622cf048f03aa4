import math { pi }
import ./samples

// Takes an opening for each jet.
fn Network.open(edit self, openings: [Opening]) {
  @solve(@spread(openings.map(opening => banks.LaneOpening(i32(opening))), 0))
}

fn heights(pump: Pump, openings: [Opening]) -> List<Int> {
  var network = Network(pump)
  network.open(openings)
  List.filled_by(
    openings.size,
    jet => units.peak_height(network.speed_of(network.seats[jet], openings[jet])),
  )
}

test "opening one jet makes its neighbors droop, and most of all those on its own branch" {
  pump = samples.trio_with("cue star at=0 height=1").pumps[0]
  alone = heights(pump, [0, fully_open, 0])[1]
  with_cousin = heights(pump, [fully_open, fully_open, 0])[1]
  with_sibling = heights(pump, [0, fully_open, fully_open])[1]
  expect pump.head > alone and alone > with_cousin and with_cousin > with_sibling
}

type Choice = Int where 0 <= it < 8
data AnyPipe { from: Choice, meters: Int where 1 <= it <= 100, mm: Int where 20 <= it <= 300 }
data AnyJet { from: Choice, mm: Int where 4 <= it <= 60, opening: Opening }

// This checks the answer against the textbook's equations in floats and SI units, from the flows
// that came out. It shares nothing with the way that the solver combines areas.
test "the heads obey the pump's curve and the Darcy-Weisbach equation" (
  pipes: List<AnyPipe>,
  first_jet: AnyJet,
  more_jets: List<AnyJet>,
) {
  jets = [first_jet] + more_jets
  var text = "tempo 60\nbasin 9\npump p0 head=30 flow=50\n"
  for i, pipe in pipes {
    text += "pipe p{i + 1} from=p{pipe.from % (i + 1)} length={pipe.meters} bore={pipe.mm}\n"
  }

  for i, jet in jets {
    text += "jet j{i} from=p{jet.from % (pipes.size + 1)} x=0 nozzle={jet.mm}\n"
  }

  var network = Network(samples.parse("{text}cue j0 at=0 height=1").pumps[0])
  network.open(jets.map(jet => jet.opening))

  var flows = List.filled(pipes.size + 1, 0.0)
  for i, jet in jets {
    speed =
      F64(network.pressure(network.junction_of(network.seats[i]))) / 1e4 * F64(jet.opening) / 1e4
    flows[jet.from % (pipes.size + 1)] += speed * pi * (F64(jet.mm) / 2000.0).powi(2)
  }

  for i, pipe in reverse pipes { flows[pipe.from % (i + 1)] += flows[i + 1] }
  var heads: List<F64> = [30.0 * (1.0 - (flows[0] / 0.05).powi(2))]
  for i, pipe in pipes {
    bore = F64(pipe.mm) / 1000.0
    speed = flows[i + 1] / (pi * bore * bore / 4.0)
    loss = (0.5 + 0.02 * F64(pipe.meters) / bore) * speed * speed / 19.62
    heads.push(heads[pipe.from % (i + 1)] - loss)
  }

  // Pressures are whole numbers. Being one off changes a flow by 1 / pressure, and the head that's
  // lost by twice that, which only counts where the jets have all but drained a pipe.
  lowest =
    network.junctions.map(junction => junction.pressure).min() else panic("the pump is a junction")
  tolerance = 0.01 + 2.0 * 30.0 / F64(lowest)
  for junction, head in heads {
    expect (F64(units.peak_height(network.pressure(junction))) / 1e6 - head).abs() < tolerance
  }
}

test "the most lopsided layouts stay in range" {
  pump = samples.parse("""
    tempo 60
    basin 1
    pump p head={each("0.1", "100")} flow={each("0.1", "10000")}
    pipe q from=p length={each("0.1", "1000")} bore={each("5", "1000")}
    jet a from=q x=0 nozzle={each("2", "200")}
    jet b from=p x=0 nozzle=200
    cue a at=0 height=1
    """).pumps[0]
  expect heights(pump, [fully_open, fully_open]).all(height => 0 <= height <= pump.head)
}

test "a badly overloaded pump still gives its free flow" {
  var text = "tempo 60\nbasin 9\npump p head=30 flow=50\n"
  for i in 0..110 { text += "jet j{i} from=p x=0 nozzle=55\n" }
  var network = Network(samples.parse("{text}cue j0 at=0 height=1").pumps[0])
  network.open(List.filled(110, fully_open))

  // 50 L/s through 0.2613 m² is 0.19132 m/s, and the head of 2 mm takes 0.003% off that.
  expect network.pressure(0) == 1913
}

test "many valves that are barely open draw as much as one of the same area" {
  var text = "tempo 60\nbasin 9\npump p head=30 flow=50\npipe q from=p length=98 bore=20\n"
  for i in 0..40 { text += "jet j{i} from=q x=0 nozzle=26\n" }
  pump = samples.parse("{text}cue j0 at=0 height=1").pumps[0]
  var many = Network(pump), single = Network(pump)
  many.open(List.filled(40, 9))
  single.open(List.filled_by(40, jet => if jet == 0 { 360 } else { 0 }))
  expect many.pressure(1) == single.pressure(1)
}

test "a root is exact just under a square, where a float rounds up" (root: u32) {
  whole = Int(root / 4) + 1
  expect square_root(whole * whole) == whole and square_root(whole * whole - 1) == whole - 1
}
