// What a bank's jets would like from their valves in one tick.
import ./banks { Openings, Speeds, lanes }

// The speeds that the jets should have, and the openings that their valves can choose from. A valve
// that's only on its way somewhere has no speed, and so takes the lowest.
pub type Asks {
  pub readonly speed: Speeds,
  pub readonly low: Openings,
  pub readonly high: Openings,
}
  claim every k in 0..lanes { @low[k] <= @high[k] }

pub inline fn Asks.new(speed: Speeds, low: Openings, high: Openings) -> Asks {
  proved require every k in 0..lanes { low[k] <= high[k] }

  Asks { speed, low, high }
}

pub fn Asks.shut() -> Asks { Asks([0; lanes], [0; lanes], [0; lanes]) }
