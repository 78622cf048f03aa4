// The fixed-point units that the whole program counts in, and the flight of a droplet.
//
//   time      ticks of 10 ms, counted from the start of the recording
//   length    micrometers
//   speed     micrometers a tick
//   area      thousandths of a square millimeter
//   water     microliters
//   opening   hundredths of a percent of a valve's travel
//   lean      hundredths of a degree from upright, positive to the right
//
// A pressure is kept as the speed that it would give to a free jet, since flows are linear in that.

pub const ticks_per_second = 100
pub const ms_per_tick = 1000 / ticks_per_second
pub const meter = 1_000_000
pub const liter = 1_000_000
pub const degree = 100
pub const fully_open = 10_000

// In micrometers a tick, each tick.
pub const gravity = 981

// An area times a speed is this many times the water that passes in a tick.
pub const flow_scale = 1_000_000

// Fractions, such as sines, are counted in parts of this.
pub const one = 1 << 30

pub const max_height = 100 * meter
pub const max_lean = 60 * degree

pub type Height = Int where 0 <= it <= max_height
pub type Opening = Int where 0 <= it <= fully_open
pub type Lean = Int where -max_lean <= it <= max_lean

// The fastest is twice what reaches max_height, which is what the greatest lean would ask for.
pub type Speed = Int where 0 <= it < 1 << 20

// Returns the upward speed that carries water to a height.
pub fn speed_to_reach(height: Height) -> Speed {
  claim result * result <= 2 * gravity * height < (result + 1) * (result + 1)

  (2 * gravity * height).isqrt()
}

pub fn peak_height(upward: Speed) -> Int { upward * upward / (2 * gravity) }

// Returns how long water rises, to the nearest tick.
pub fn ticks_to_peak(upward: Speed) -> Size {
  // By then it's within half a tick of standing still.
  claim 2 * (upward - gravity * result).abs() <= gravity

  (upward + gravity / 2) / gravity
}

// Returns the height of water that was launched `age` ticks ago, which is negative once it's down.
pub fn height_at(upward: Speed, age: Int) -> Int { (2 * upward - gravity * age) * age / 2 }

// Returns the first age at which water is back in the basin.
pub fn ticks_to_land(upward: Speed) -> Size {
  claim result >= 1 and height_at(upward, result) <= 0
  claim height_at(upward, result - 1) >= 0

  2 * upward / gravity + 1
}

type Sine = i32 where 0 <= it <= one

// The sine of each lean from upright to a right angle. It's worked out when the program is built.
const sines: List<Sine> = List.filled_by(90 * degree + 1, lean => {
  sine = (F64(lean) / F64(degree)).to_radians().sin()
  i32((sine * F64(one)).round().to_int() else panic("a sine is at most 1"))
})

pub fn upward_part(speed: Speed, lean: Lean) -> Speed { speed * cosine(lean) / one }

pub fn sideways_part(speed: Speed, lean: Lean) -> Int {
  lean.sign() * (speed * Int(sines[lean.abs()]) / one)
}

// Returns the speed at which a leaning jet rises as high as an upright one at `upward`.
pub fn speed_along(upward: Speed, lean: Lean) -> Speed { (upward * one).ceil_div(cosine(lean)) }

pub fn cosine(lean: Lean) -> Int { sines[90 * degree - lean.abs()] }

// Formats a count of hundredths, such as ticks as seconds, or an opening as a percentage.
pub fn hundredths(count: Int) -> Text {
  sign = if count < 0 { "-" } else { "" }
  "{sign}{count.abs() / 100}.{(count.abs() % 100).zero_pad(2)}"
}
