// What a bank's jets would like from their valves in one tick.
import ./banks { Openings, Speeds, lanes, max_speed }

// The speeds that the jets should have, and the openings that their valves can choose from. A valve
// that's only on its way somewhere has no speed, and so takes the lowest. A featured jet needs
// the pressure that gives its speed through `high`, up to its `most_need`.
pub type Asks {
  pub readonly speed: Speeds,
  pub readonly low: Openings,
  pub readonly high: Openings,
  pub readonly most_need: Speeds,
}
  claim every k in 0..lanes { @low[k] <= @high[k] }

pub inline fn Asks.new(speed: Speeds, low: Openings, high: Openings, most_need: Speeds) -> Asks {
  proved require every k in 0..lanes { low[k] <= high[k] }

  Asks { speed, low, high, most_need }
}

pub spec fn Asks.need(self, k: banks.Lane) -> Int {
  min(banks.pressure_for(@speed[k], @high[k]), @most_need[k])
}

pub fn Asks.shut() -> Asks { Asks([0; lanes], [0; lanes], [0; lanes], [max_speed; lanes]) }
