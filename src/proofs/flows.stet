// Faster jets draw more.
part of flows

import ../banks { lanes }

// Whether each jet's speed in `most` is at least the sum of its other two.
pub spec fn covers(most: [Speeds], first: [Speeds], second: [Speeds]) -> Bool {
  most.size == first.size and most.size == second.size and every b in 0..most.size {
    every k in 0..lanes { first[b][k] + second[b][k] <= most[b][k] }
  }
}

pub proof fn flow_is_covered(
  network: Network,
  most: [Speeds],
  first: [Speeds],
  second: [Speeds],
  j: Int,
) {
  require covers(most, first, second)
  claim flow_into(network, first, j) + flow_into(network, second, j) <= flow_into(network, most, j)

  branches_are_covered(network.segments, network.banks, most, first, second, j, j + 1)
}

proof fn branches_are_covered(
  segments: [Segment],
  all: [Bank],
  most: [Speeds],
  first: [Speeds],
  second: [Speeds],
  j: Int,
  branch: Int,
) {
  require covers(most, first, second)
  decreases max(segments.size - branch, 0)
  claim drawn_beyond(segments, all, first, j, branch)
      + drawn_beyond(segments, all, second, j, branch)
    <= drawn_beyond(segments, all, most, j, branch)

  if 0 <= branch < segments.size {
    branches_are_covered(segments, all, most, first, second, j, branch + 1)
    branches_are_covered(segments, all, most, first, second, branch, branch + 1)
  } else {
    jets_are_covered(all, most, first, second, j, all.size)
  }
}

proof fn jets_are_covered(
  all: [Bank],
  most: [Speeds],
  first: [Speeds],
  second: [Speeds],
  j: Int,
  count: Int,
) {
  require covers(most, first, second)
  decreases max(count, 0)
  claim drawn_at(all, first, j, count) + drawn_at(all, second, j, count)
    <= drawn_at(all, most, j, count)

  if 0 < count <= min(all.size, most.size) {
    b = count - 1
    jets_are_covered(all, most, first, second, j, b)
    side_is_covered(all[b].areas, most[b], first[b], second[b], 0)
    side_is_covered(all[b].areas, most[b], first[b], second[b], 1)
  }
}

proof fn side_is_covered(
  areas: banks.Areas,
  most: Speeds,
  first: Speeds,
  second: Speeds,
  side: Int,
) {
  require 0 <= side < 2, every k in 0..lanes { first[k] + second[k] <= most[k] }
  claim side_sum(areas, first, side) + side_sum(areas, second, side) <= side_sum(areas, most, side)
}
