// Adds up what the jets draw through each of a pump's segments, as area × speed.
part proofs/flows

import ./banks { Speeds, side_sum }
import ./network { Bank, Network, Segment }

// What's drawn at a junction by the jets of the first `count` banks.
spec fn drawn_at(all: [Bank], speeds: [Speeds], junction: Int, count: Int) -> Int {
  claim result >= 0

  if not 0 < count <= min(all.size, speeds.size) { return 0 }
  (bank, row) = (all[count - 1], speeds[count - 1])
  left = if bank.junctions[0] == junction { side_sum(bank.areas, row, 0) } else { 0 }
  right = if bank.junctions[1] == junction { side_sum(bank.areas, row, 1) } else { 0 }
  drawn_at(all, speeds, junction, count - 1) + left + right
}

// What's drawn at a junction, and through those of its branches that are numbered `branch` or more.
spec fn drawn_beyond(
  segments: [Segment],
  all: [Bank],
  speeds: [Speeds],
  junction: Int,
  branch: Int,
) -> Int {
  decreases max(segments.size - branch, 0)
  claim result >= 0

  if not 0 <= branch < segments.size { return drawn_at(all, speeds, junction, all.size) }
  later = drawn_beyond(segments, all, speeds, junction, branch + 1)
  if segments[branch].from != junction { return later }
  later + drawn_beyond(segments, all, speeds, branch, branch + 1)
}

// The flow into a junction is what's drawn there, and the flows into all the junctions that it
// feeds.
pub spec fn flow_into(network: Network, speeds: [Speeds], junction: Int) -> Int {
  claim result >= 0

  drawn_beyond(network.segments, network.banks, speeds, junction, junction + 1)
}

pub inline fn add_up(network: Network, speeds: [Speeds], edit flows: [Size]) {
  require speeds.size == network.banks.size, flows.size == network.segments.size
  claim every j in 0..flows.size { flows[j] == flow_into(network, speeds, j) }

  flows.fill(0)
  for b, bank in network.banks {
    invariant every j in 0..flows.size { flows[j] == drawn_at(network.banks, speeds, j, b) }

    [left, right] = banks.side_sums(bank.areas, speeds[b])
    flows[bank.junctions[0]] += left
    flows[bank.junctions[1]] += right
  }

  segments = network.segments
  for branch in reverse 1..flows.size {
    invariant every j in 0..flows.size {
      flows[j] == drawn_beyond(segments, network.banks, speeds, j, max(branch, j + 1))
    }

    flows[segments[branch].from] += flows[branch]
  }
}
