// Where all the water is: in the basin, in a pipe, or in the air as a droplet. Water can only be
// moved from one of those to another.
import ./units { Speed }

// What one jet threw in one tick. Its path is fixed at launch, so it isn't touched until it lands.
pub data Droplet { amount: Size, launched: i32, jet: u32, upward: i32, sideways: i32 }

pub data BasinIsDry {}

pub type Water {
  pub readonly total: Size,
  pub readonly basin: Size,
  pub readonly pipes: List<Size>,

  // Droplets take the ring's slots in turn, and one that has landed has no water. Those numbered
  // from `oldest` up to `newest` may still be in the air.
  pub readonly ring: List<Droplet>,
  oldest: Size = 0,
  newest: Size = 0,

  // For each coming tick, a chain of the slots that land then. `landings` is also a ring.
  landings: List<u32>,
  next_to_land: List<u32>,
}
  claim @basin + @pipes.sum() + @ring.sum(droplet => droplet.amount) == @total

const end_of_chain = u32.max_value()

// All the water starts in the basin. The ring has room for every jet to throw at `top_speed` in
// every tick, so it never fills.
pub fn Water.new(total: Size, pipe_count: Size, jet_count: Size, top_speed: Speed) -> Water {
  claim result.total == total and result.basin == total

  longest_flight = units.ticks_to_land(top_speed)
  slots = power_of_two_above(jet_count * longest_flight)
  empty = Droplet { amount: 0, launched: 0, jet: 0, upward: 0, sideways: 0 }
  Water {
    total,
    basin: total,
    pipes: List.filled(pipe_count, 0),
    ring: List.filled(slots, empty),
    landings: List.filled(power_of_two_above(longest_flight), end_of_chain),
    next_to_land: List.filled(slots, end_of_chain),
  }
}

fn power_of_two_above(n: Size) -> Size { 1 << u64(n).bit_width() }

// Pumps water from the basin into a pipe.
pub fn Water.draw(edit self, pipe: Size, amount: Size) {
  claim @total == old @total
  claim fails == (amount > old @basin)
  claim never allocates

  if amount > @basin { fail BasinIsDry {} }
  @basin -= amount
  @pipes[pipe] += amount
}

pub fn Water.pass(edit self, from: Size, to: Size, amount: Size) {
  require amount <= @pipes[from]
  claim @total == old @total
  claim never allocates

  @pipes[from] -= amount
  @pipes[to] += amount
}

// Throws water from a pipe into the air.
pub fn Water.launch(edit self, pipe: Size, droplet: Droplet) {
  require droplet.amount <= @pipes[pipe]
  claim @total == old @total
  claim never allocates

  slot = @newest & (@ring.size - 1)
  if @ring[slot].amount != 0 { panic("the ring has room for the longest flight") }
  @pipes[pipe] -= droplet.amount
  @ring[slot] = droplet
  @newest += 1

  landing = (droplet.launched + units.ticks_to_land(droplet.upward)) & (@landings.size - 1)
  @next_to_land[slot] = replace(edit @landings[landing], u32(slot))
}

// Returns the droplets that come down in this tick to the basin. Call it for every tick, in order.
pub fn Water.land(edit self, tick: Int) {
  claim @total == old @total
  claim never allocates

  var slot = replace(edit @landings[tick & (@landings.size - 1)], end_of_chain)
  while slot != end_of_chain {
    @basin += @ring[slot].amount
    @ring[slot].amount = 0
    slot = @next_to_land[slot]
  }

  while @oldest < @newest and @ring[@oldest & (@ring.size - 1)].amount == 0 { @oldest += 1 }
}

pub fn Water.is_air_empty(self) -> Bool { @oldest == @newest }

// Returns the droplets that are in the air, oldest first.
pub fn Water.in_flight(self) -> List<Droplet> {
  var droplets = List<Droplet>()
  for number in @oldest..@newest {
    droplet = @ring[number & (@ring.size - 1)]
    if droplet.amount > 0 { droplets.push(droplet) }
  }

  droplets
}

// Adds the droplets that left in the latest tick.
pub fn Water.add_launched(self, tick: Int, edit droplets: List<Droplet>) {
  var first = @newest
  while first > @oldest and @ring[(first - 1) & (@ring.size - 1)].launched == tick { first -= 1 }
  for number in first..@newest { droplets.push(@ring[number & (@ring.size - 1)]) }
}
