const top_speed = 7600  // This flies for 16 ticks, so the rings soon wrap.

type Throw = Int where 0 <= it <= top_speed

test "the air matches a plain list whose droplets are stepped until they're down" (
  throws: List<(Throw, Throw)>,
) {
  var water = Water(1_000_000, pipe_count: 2, jet_count: 2, top_speed: top_speed, first_tick: -7)
  var air = List<(Droplet, Int, Int)>()  // with twice its height, and its speed
  var rounds: List<(Throw, Throw)> = throws + throws + throws
  rounds.grow_by(20, (0, 0))
  for round, (first, second) in rounds {
    tick = round - 7
    for edit flying in air {
      flying.1 += 2 * flying.2 - units.gravity
      flying.2 -= units.gravity
    }

    air.retain(flying => flying.1 >= 0)
    water.land(tick)
    for jet, upward in [first, second] {
      if upward == 0 { continue }
      droplet = Droplet {
        amount: upward,
        launched: i32(tick),
        jet: u32(jet),
        upward: i32(upward),
        sideways: 0,
      }

      water.draw(0, upward)
      water.pass(0, 1, upward)
      water.launch(1, droplet)
      air.push((droplet, 0, upward))
    }

    expect water.in_flight() == air.map(flying => flying.0)
    expect water.basin == 1_000_000 - air.sum(flying => flying.0.amount)
  }

  expect water.is_air_empty() and water.basin == 1_000_000
}

test "the ring has room for every jet at full speed" {
  jet_count = each(1, 2, 3, 4)
  upward = each(top_speed - 490, top_speed)
  var water = Water(1000, pipe_count: 1, jet_count: jet_count, top_speed: upward)
  for tick in 0..100 {
    water.land(tick)
    water.draw(0, jet_count)
    for jet in 0..jet_count {
      water.launch(0, Droplet {
        amount: 1,
        launched: i32(tick),
        jet: u32(jet),
        upward: i32(upward),
        sideways: 0,
      })
    }
  }

  expect water.in_flight().size == jet_count * units.ticks_to_land(upward)
}

test "a pump can't draw more than the basin has" {
  var water = Water(10, pipe_count: 1, jet_count: 1, top_speed: top_speed)
  water.draw(0, 10)
  expect water.draw(0, 1) fails BasinIsDry {}
  expect water.basin == 0 and water.pipes == [10]
}
