// What the chains of landings keep to, so that each droplet comes down in its own tick.
part of water

spec data Depth { count: Int }

// The depth of a slot that's put in front of `next`.
spec fn depth_above(depths: [Depth], next: Int) -> Depth {
  Depth {
    count: if next != end_of_chain and depths.get(next) is some(depth) {
      depth.count + 1
    } else {
      0
    },
  }
}

spec fn lands_at(ring: [Droplet], slot: Int, tick: Int) -> Bool {
  0 <= slot < ring.size and ring[slot].amount > 0 and ring[slot].landing() == tick
}

// Whether each droplet links to the one below it of those that land with it, and no two are level.
spec fn are_linked(ring: [Droplet], next: [u32], depths: [Depth]) -> Bool {
  next.size == ring.size and depths.size == ring.size and every slot in 0..ring.size {
    if ring[slot].amount > 0 {
      depths[slot].count >= 0
        and depths[slot] == depth_above(depths, next[slot])
        and (next[slot] == end_of_chain or lands_at(ring, next[slot], ring[slot].landing()))
        and every other in 0..ring.size {
          if other != slot and lands_at(ring, other, ring[slot].landing()) {
            depths[other] != depths[slot]
          }
        }
    }
  }
}

// Whether `first` is the top one of the droplets that land in a tick.
spec fn is_chain_for(ring: [Droplet], depths: [Depth], first: Int, tick: Int) -> Bool {
  depths.size == ring.size
    and (first == end_of_chain or lands_at(ring, first, tick))
    and every slot in 0..ring.size {
      if lands_at(ring, slot, tick) {
        first != end_of_chain and depths[slot].count <= depths[first].count
      }
    }
}

// Whether every droplet lands within one turn of `landings`, which has the chain for each tick.
spec fn are_due(ring: [Droplet], depths: [Depth], landings: [u32], now: Int, tick: Int) -> Bool {
  (every droplet in ring {
    droplet.amount == 0 or tick < droplet.landing() < tick + landings.size
  })
    and every i in 0..landings.size {
      is_chain_for(
        ring,
        depths,
        landings[i],
        tick + i - now + if i < now { landings.size } else { 0 },
      )
    }
}

spec fn has_only_lost(ring: [Droplet], before: [Droplet], tick: Int) -> Bool {
  ring.size == before.size and every slot in 0..ring.size {
    ring[slot] == before[slot] or (ring[slot].amount == 0 and before[slot].landing() == tick)
  }
}
