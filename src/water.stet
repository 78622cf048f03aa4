// Where all the water is: in the basin, in a pipe, or in the air as a droplet. Water can only be
// moved from one of those to another.
part proofs/water

import ./units { Speed }

// What one jet threw in one tick. Its path is fixed at launch, so it isn't touched until it lands.
pub data Droplet { amount: Size, launched: i32, jet: u32, upward: i32, sideways: i32 }

// The first tick at which a droplet is back in the basin.
pub spec fn Droplet.landing(self) -> Int { @launched + 2 * @upward / units.gravity + 1 }

pub data BasinIsDry {}

pub type Water {
  pub readonly total: Size,
  pub readonly basin: Size,
  pub readonly pipes: List<Size>,
  pub readonly air: Size = 0,
  pub readonly tick: Int,  // the latest in which droplets have landed

  // Droplets take the ring's slots in turn, and one that has landed has no water. Those numbered
  // from `oldest` up to `newest` may still be in the air.
  pub readonly ring: List<Droplet>,
  oldest: Size = 0,
  newest: Size = 0,

  // For each coming tick, a chain of the slots that land then. `landings` is also a ring, in which
  // the present tick is at `now`. A slot's depth is the number that come after it in its chain.
  landings: List<u32>,
  now: Size = 0,
  next_to_land: List<u32>,
  depths: ProofOnly<List<Depth>>,
}
  claim @basin + @pipes.sum() + @ring.sum(droplet => droplet.amount) == @total
  claim @air == @ring.sum(droplet => droplet.amount)
  // Every droplet that's in the air is yet to land, and is on the chain for its own tick.
  claim are_linked(@ring, @next_to_land, @depths)
  claim @now < @landings.size and are_due(@ring, @depths, @landings, @now, @tick)

// The water that's in the air, and will still be after a tick.
pub spec fn Water.aloft_after(self, tick: Int) -> Int { aloft_after(@ring, tick) }

spec fn aloft_after(ring: [Droplet], tick: Int) -> Int {
  ring.sum(droplet => if droplet.landing() > tick { droplet.amount } else { 0 })
}

const end_of_chain = u32.max_value()

// All the water starts in the basin. The ring has room for every jet to throw at `top_speed` in
// every tick, so it never fills.
pub fn Water.new(
  total: Size,
  pipe_count: Size,
  jet_count: Size,
  top_speed: Speed,
  first_tick: Int = 0,
) -> Water {
  claim result.total == total and result.basin == total
  claim result.tick == first_tick - 1 and every later: Int { result.aloft_after(later) == 0 }

  longest_flight = units.ticks_to_land(top_speed)
  slots = power_of_two_above(jet_count * longest_flight)
  empty = Droplet { amount: 0, launched: 0, jet: 0, upward: 0, sideways: 0 }
  Water {
    total,
    basin: total,
    pipes: List.filled(pipe_count, 0),
    tick: first_tick - 1,
    ring: List.filled(slots, empty),
    landings: List.filled(longest_flight + 1, end_of_chain),
    next_to_land: List.filled(slots, end_of_chain),
    depths: proof_only(range_list(0, slots).map(_ => Depth { count: 0 })),
  }
}

fn power_of_two_above(n: Size) -> Size { 1 << u64(n).bit_width() }

// Pumps water from the basin into a pipe.
pub fn Water.draw(edit self, pipe: Size, amount: Size) {
  claim @total == old @total
  claim fails == (amount > old @basin)
  claim never allocates

  if amount > @basin { fail BasinIsDry {} }
  @basin -= amount
  @pipes[pipe] += amount
}

pub fn Water.pass(edit self, from: Size, to: Size, amount: Size) {
  require amount <= @pipes[from]
  claim @total == old @total
  claim never allocates

  @pipes[from] -= amount
  @pipes[to] += amount
}

// Throws water from a pipe into the air.
pub fn Water.launch(edit self, pipe: Size, droplet: Droplet) {
  require 0 < droplet.amount <= @pipes[pipe], droplet.launched == @tick
  claim every later: Int {
    @aloft_after(later)
      == old @aloft_after(later) + if droplet.landing() > later { droplet.amount } else { 0 }
  }

  claim @total == old @total
  claim never allocates

  slot = @newest & (@ring.size - 1)
  flight = units.ticks_to_land(droplet.upward)
  if @ring[slot].amount != 0 or slot >= end_of_chain or flight >= @landings.size {
    panic("the rings have room for the longest flight")
  }

  @pipes[pipe] -= droplet.amount
  @air += droplet.amount
  @ring[slot] = droplet
  @newest += 1

  landing = if @now + flight < @landings.size {
    @now + flight
  } else {
    @now + flight - @landings.size
  }

  @depths = proof_only(@depths.with_item_at(slot, depth_above(@depths, @landings[landing])))
  @next_to_land[slot] = replace(edit @landings[landing], u32(slot))
}

// Returns the droplets that come down in this tick to the basin.
pub fn Water.land(edit self, tick: Int) {
  require tick == @tick + 1

  // All the water that's due comes down, and no other.
  claim @tick == tick and @air == old @aloft_after(tick)
  claim every later: Int {
    later < tick or @aloft_after(later) == old @aloft_after(later)
  }

  claim @total == old @total
  claim never allocates

  @tick = tick
  @now = if @now + 1 < @landings.size { @now + 1 } else { 0 }
  var slot = replace(edit @landings[@now], end_of_chain)
  while slot != end_of_chain {
    invariant @basin + @pipes.sum() + @air == @total
      and @air == @ring.sum(droplet => droplet.amount)
    invariant are_linked(@ring, @next_to_land, @depths) and is_chain_for(@ring, @depths, slot, tick)
    invariant has_only_lost(@ring, old @ring, tick)

    @air -= @ring[slot].amount
    @basin += @ring[slot].amount
    @ring[slot].amount = 0
    slot = @next_to_land[slot]
  }

  prove @air == aloft_after(@ring, tick)
  while @oldest < @newest and @ring[@oldest & (@ring.size - 1)].amount == 0 { @oldest += 1 }
}

pub fn Water.is_air_empty(self) -> Bool { @oldest == @newest }

// Returns the droplets that are in the air, oldest first.
pub fn Water.in_flight(self) -> List<Droplet> {
  var droplets = List<Droplet>()
  for number in @oldest..@newest {
    droplet = @ring[number & (@ring.size - 1)]
    if droplet.amount > 0 { droplets.push(droplet) }
  }

  droplets
}

// Adds the droplets that left in the latest tick.
pub fn Water.add_launched(self, tick: Int, edit droplets: List<Droplet>) {
  var first = @newest
  while first > @oldest and @ring[(first - 1) & (@ring.size - 1)].launched == tick { first -= 1 }
  for number in first..@newest { droplets.push(@ring[number & (@ring.size - 1)]) }
}
