// Why `has_plenty` only skips the search when that would give the background its whole share,
// and why any share at all means that every featured jet is fed.
part of demand

// Whether the first `count` banks' speeds are overestimates, even at the limit of each junction's
// pressure.
spec fn is_at_limits(
  network: Network,
  asks: [Asks],
  limits: [Speed],
  speeds: [Speeds],
  count: Int,
) -> Bool {
  limits.size == network.segments.size
    and speeds.size == network.banks.size
    and asks.size == speeds.size
    and every b in 0..min(count, speeds.size) {
      junctions = network.banks[b].junctions
      is_overestimate(speeds[b], asks[b], [limits[junctions[0]], limits[junctions[1]]])
    }
}

proof fn overestimate_is_safe(
  network: Network,
  featured: [Flags],
  asks: [Asks],
  limits: [Speed],
  speeds: [Speeds],
  heavy: [Load],
) {
  require fits(network, featured, asks), is_at_limits(network, asks, limits, speeds, speeds.size)
  require network.is_under(limits), heavy.size == network.segments.size
  require every j in 0..heavy.size {
    heavy[j].from == network.segments[j].from
      and heavy[j].featured_flow == flows.flow_into(network, speeds, j) / network.segments[j].area
      and heavy[j].need == need_at(network.banks, featured, asks, j, asks.size)
  }

  require priority.features_are_fed(network.source, heavy, whole)
  claim fair_share(network, featured, asks) == whole

  first = speeds_of(network, featured, asks, true)
  second = speeds_of(network, featured, asks, false)
  prove every b in 0..speeds.size {
    every k in 0..lanes { first[b][k] + second[b][k] <= speeds[b][k] }
  } by {
    junctions = network.banks[b].junctions
    draws_are_covered(
      asks[b],
      featured[b],
      network.behind(b),
      [limits[junctions[0]], limits[junctions[1]]],
      speeds[b],
    )
  }

  prove every j in 0..heavy.size {
    speed_in(network, first, j) + speed_in(network, second, j) <= heavy[j].featured_flow
  } by {
    flows.flow_is_covered(network, speeds, first, second, j)
  }

  priority.lighter_is_safer(network.source, loads_of(network, featured, asks), heavy)
}

proof fn draws_are_covered(
  asks: Asks,
  featured: Flags,
  pressures: Pressures,
  limits: Pressures,
  most: Speeds,
) {
  require pressures[0] <= limits[0], pressures[1] <= limits[1], is_overestimate(most, asks, limits)

  spec first = row_of_speeds(asks, featured, pressures, true)
  spec second = row_of_speeds(asks, featured, pressures, false)
  claim every k in 0..lanes { first[k] + second[k] <= most[k] }
}

pub proof fn any_share_feeds(network: Network, featured: [Flags], asks: [Asks], seat: Seat) {
  require fits(network, featured, asks), fair_share(network, featured, asks) != 0
  require seat.bank < asks.size and featured[seat.bank][seat.lane] == 1
  claim is_fed(network, featured, asks, seat)

  need_is_counted(network.banks, featured, asks, seat, asks.size)
}

proof fn need_is_counted(all: [Bank], featured: [Flags], asks: [Asks], seat: Seat, count: Int) {
  require seat.bank < count <= all.size, featured.size == all.size, asks.size == all.size
  decreases count
  claim needs_of(asks[seat.bank], featured[seat.bank])[seat.lane]
    <= need_at(all, featured, asks, all[seat.bank].junctions[seat.lane / side_lanes], count)

  if seat.bank < count - 1 { need_is_counted(all, featured, asks, seat, count - 1) }
}
