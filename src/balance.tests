import ./plain/balance as plain { Ask }
import ./samples

// Lays out an Ask for each jet in banks.
fn Balance.asks(self, each_jet: [Ask]) -> List<Asks> {
  speeds = @network.spread(each_jet.map(ask => banks.LaneSpeed(i32(ask.speed))), 0)
  lows = @network.spread(each_jet.map(ask => banks.LaneOpening(i32(ask.low))), 0)
  highs = @network.spread(each_jet.map(ask => banks.LaneOpening(i32(ask.high))), 0)
  List.filled_by(speeds.size, b => Asks(speeds[b], lows[b], highs[b], [banks.max_speed; lanes]))
}

fn Balance.speed(self, jet: Size) -> Speed { @speed_of(@network.seats[jet]) }

fn Balance.pick(self, rows: [Openings], jet: Size) -> Int {
  rows[@network.seats[jet].bank][@network.seats[jet].lane]
}

// Returns the heights of the trio's star, left and right, with valves that can go anywhere.
fn settled(centimeters: [Int; 3]) -> List<Int> {
  var balance = Balance(samples.trio_with("cue star at=0 height=1").pumps[0])
  asks = centimeters.map(cm => Ask {
    speed: units.speed_to_reach(cm * 10_000),
    low: 0,
    high: fully_open,
  })

  balance.settle(balance.asks(asks))
  List.filled_by(3, jet => (units.peak_height(balance.speed(jet)) + 5000) / 10_000)
}

test "with pressure to spare, every jet gets its height whatever its neighbors do" {
  expect settled([400, 0, 0]) == [400, 0, 0]
  expect settled([400, 300, 200]) == [400, 300, 200]
}

test "background jets are lowered in proportion" {
  [star, left, right] = settled([800, 600, 300]) else panic("there are three jets")
  expect star == 800 and 0 < left < 600 and (left - 2 * right).abs() <= 2
}

test "the background is shut off before a featured jet is lowered at all" {
  [star, left, right] = settled([1100, 100, 100]) else panic("there are three jets")
  expect 800 < star < 1100 and left == 0 and right == 0
}

test "a background jet that asks for too much doesn't drag down a modest one" {
  [star, left, right] = settled([200, 10_000, 100]) else panic("there are three jets")
  expect star == 200 and left > 200 and right == 100
}

type Centimeters = Int where 0 <= it <= 1400

test "the background never costs the featured jet its height" (
  star: Centimeters,
  left: Centimeters,
  right: Centimeters,
) {
  expect (settled([star, left, right])[0] - settled([star, 0, 0])[0]).abs() <= 1
}

test "one settling gives a featured jet its speed, however far the background has drained the pump" {
  head = each(5, 30, 100)
  var balance = Balance(
    samples.parse("""
      tempo 60
      basin 1000
      pump p head={head} flow={each(1, 3, 10, 100)}
      jet star from=p x=0 nozzle={each(2, 5, 8)} featured
      jet wide from=p x=1 nozzle={each(10, 25, 50)}
      cue star at=0 height=1
      """).pumps[0]
  )
  shut = Ask { speed: 0, low: 0, high: fully_open }
  wide = Ask { ..shut, speed: units.speed_to_reach(head * units.meter) }
  star = Ask { ..shut, speed: wide.speed / 3 }
  balance.settle(balance.asks([shut, wide]))
  balance.settle(balance.asks([star, wide]))
  expect (balance.speed(0) - star.speed).abs() * 200 < star.speed
}

test "a valve that's on its way somewhere keeps its opening, and its neighbors make up for it" {
  var balance = Balance(samples.trio_with("cue star at=0 height=1").pumps[0])
  holding = Ask { speed: 60_000, low: 0, high: fully_open }
  balance.settle(balance.asks([holding, Ask { speed: 0, low: 7000, high: 9000 }, holding]))
  expect balance.pick(balance.openings, 1) == 7000
  expect (balance.speed(0) - 60_000).abs() < 20 and (balance.speed(2) - 60_000).abs() < 20
}

test "a featured valve makes up for a background one that can't close in time" {
  var balance = Balance(
    samples.parse("""
      {samples.trio}
      jet modest from=main x=1 nozzle=8 featured
      cue star at=0 height=1
      """).pumps[0]
  )
  stuck = Ask { speed: 0, low: 9000, high: 9000 }
  anywhere = Ask { speed: 0, low: 0, high: fully_open }
  asks = [Ask { ..anywhere, speed: 150_000 }, stuck, stuck, Ask { ..anywhere, speed: 60_000 }]
  balance.settle(balance.asks(asks))
  expect balance.pick(balance.openings, 1) == 0
  balance.keep_within_reach(balance.asks(asks))
  expect balance.pick(balance.openings, 1) == 9000 and balance.pick(balance.allowed, 1) == 0
  expect (balance.speed(3) - 60_000).abs() < 20
}
