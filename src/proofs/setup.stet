// Why a performance can begin partway, with nothing in the air.
part of setup

// All the water that was thrown before a tick is down within the longest flight.
pub proof fn earlier_water_is_down(setup: Setup, tick: Int, later: Int) {
  require later >= tick - 1 + units.ticks_to_land(setup.top_speed)
  decreases max(tick - setup.first_tick, 0)
  claim setup.thrown_before(tick, later) == 0

  if tick > setup.first_tick {
    earlier_water_is_down(setup, tick - 1, later)
    pumps_water_is_down(setup, setup.rigs.size, tick - 1, later)
  }
}

proof fn pumps_water_is_down(setup: Setup, count: Int, tick: Int, later: Int) {
  require later >= tick + units.ticks_to_land(setup.top_speed)
  decreases max(count, 0)
  claim thrown_by_pumps(setup.rigs, count, tick, later) == 0

  if setup.rigs.get(count - 1) is some(rig) {
    pumps_water_is_down(setup, count - 1, tick, later)
    if rig.network_at(tick) is some(network) {
      jets_water_is_down(
        network,
        rig.valves.at(tick),
        rig.swivels.at(tick),
        network.seats.size,
        later - tick,
      )
    }
  }
}

proof fn jets_water_is_down(
  network: Network,
  valves: [Positions],
  swivels: [Positions],
  count: Int,
  ticks: Int,
) {
  require ticks >= units.ticks_to_land(network.source)
  decreases max(count, 0)
  claim thrown_by_jets(network, valves, swivels, count, ticks) == 0

  if count > 0 {
    jets_water_is_down(network, valves, swivels, count - 1, ticks)
  }
}
