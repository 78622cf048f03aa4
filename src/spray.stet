// Draws the droplets of a few frames. Each is drawn as several sparks, spread over the tick in
// which it left. The spray widens as it flies. That's only in the picture, and the water keeps to
// its own path.
//
// `exact_place` says which pixel a spark is in. A show has billions of them, so they're first
// placed sixteen at a time in F32s, whose error is bounded. Only a spark that comes out within that
// error of a pixel's edge, which is rare, is placed again exactly.
import ./camera { Camera, scale_bits }
import ./canvas { Canvas, Glow, glow_group }
import ./units
import ./water { Droplet }

const moments = 16
const row = 16
const group = glow_group
const most_sparks = 256

type SparkCount = Int where 1 <= it <= most_sparks

// An estimated place is in pixels, with this many bits after the point.
const fraction_bits = 18
const pixel = 1 << fraction_bits

type Pixels = Int where 0 <= it < 4096

// How one jet's water looks.
pub data Nozzle { x: Int, width: Int, sparks: SparkCount }

// Wider jets and larger frames get more sparks.
pub fn Nozzle.new(camera: Camera, x: Int, width: Int) -> Nozzle {
  Nozzle {
    x,
    width,
    sparks: (camera.width * camera.dot() * width / 1_000_000).clamp(3, most_sparks),
  }
}

// Returns bits that look random, but are the same in every frame.
pub inline fn noise(a: Int, b: Int) -> u64 {
  mixed = (u64.wrap(a) *% 0x9e37_79b9_7f4a_7c15 +% u64.wrap(b)) *% 0xbf58_476d_1ce4_e5b9
  (mixed ^ (mixed >> 31)) *% 0x94d0_49bb_1331_11eb
}

// Turns 16 bits into a number from -255 to 255 that's usually near 0.
inline fn bell(bits: u64) -> Int { Int(bits & 0xff) - Int((bits >> 8) & 0xff) }

// A spark is some moments ahead of its droplet, and some 256ths of the spread to its right and
// 128ths below it.
data Spark { ahead: Int, right: Int, below: Int }

inline fn spark_of(droplet: Droplet, number: Int) -> Spark {
  bits = noise(Int(droplet.jet) << 32 | number, droplet.launched)
  Spark { ahead: Int(bits >> 60), right: bell(bits >> 40), below: bell(bits >> 24).abs() }
}

// Returns the pixel that a spark is in, if it's in the frame and above the water.
fn exact_place(camera: Camera, nozzle: Nozzle, droplet: Droplet, spark: Spark, tick: Int) -> Size? {
  age = tick - droplet.launched
  spread = 3 * nozzle.width + Int(droplet.upward) * age / 45
  moment = age * moments + spark.ahead
  risen = (2 * moments * Int(droplet.upward) - units.gravity * moment) * moment
  y = risen / (2 * moments * moments) - spark.below * spread / 128
  x = nozzle.x + Int(droplet.sideways) * moment / moments + spark.right * spread / 256
  if y < 0 or age >= units.ticks_to_land(droplet.upward) { return none }
  (column, line) = (camera.column(x), camera.row(y))
  if 0 <= column < camera.width and line >= 0 { line * camera.width + column } else { none }
}

// Up to a row of one droplet's sparks. Its flight is in fractions of a pixel, with speeds for each
// unit of a word's moment. A 256th of its spread is `spread + widening × tick`, counting ticks from
// the Spray's origin.
data Flight {
  words: [i32; row],
  x: F32,
  sideways: F32,
  downward: F32,
  spread: F32,
  widening: F32,
  jet: u32,
  droplet: u32,
  lands: i16,
  first_spark: u8,
  groups: GroupCount,
}

type GroupCount = u8 where 1 <= it <= row / group

// From its high end, a spark's word has `right` in 9 bits, the moment at which it left in 15, and
// `below` in 8. A word that isn't a spark leaves at the last moment, and so is always under water.
const right_shift = 23
const moment_unit = 1 << 8
const last_moment = (1 << right_shift) - moment_unit

// A tick from the Spray's origin. No frame comes near the last moment.
type Departure = Int where 1 <= it < 2000

pub type Spray {
  droplets: [Droplet],
  nozzles: [Nozzle],
  camera: Camera,
  origin: Int,
  per_micron: F64,

  // An estimate is off by less than its error. That's added to it, so it's never too low.
  x_error: F64,
  y_error: F64,

  launched: Size = 0,          // how many of the droplets have left
  flights: List<Flight> = [],  // those that may not have landed
}

// The droplets are in the order that they left. They and the frames span fewer than 2,000 ticks.
pub fn Spray.new(camera: Camera, nozzles: [Nozzle], droplets: [Droplet]) -> Spray {
  origin = Int(droplets.first()?.launched else 0) - 1
  var fastest = 0, furthest = 0, last_tick = origin
  for droplet in droplets {
    ticks = units.ticks_to_land(droplet.upward)
    fastest = max(fastest, droplet.upward)
    furthest = max(furthest, Int(droplet.sideways.abs()) * ticks)
    last_tick = max(last_tick, droplet.launched + ticks)
  }

  // `exact_place` rounds by under 3 micrometers across, and 4 up. Each F32 that's stored or worked
  // out is off by at most 2^-24 of itself, and these sums have a bound for each one.
  per_micron = F64(camera.scale) * F64(pixel) / F64(1 << scale_bits)
  widest = nozzles.map(nozzle => nozzle.width).max() else 0
  spread = F64(3 * widest + fastest * (last_tick - origin) / 45) * per_micron
  travel = F64(furthest) * per_micron
  climb = F64((fastest + units.gravity) * units.ticks_to_land(fastest)) * per_micron
  (width, height) = (F64(camera.width * pixel), F64(camera.waterline * pixel))
  x_error = 3.0 * per_micron + (3.0 * width + 3.0 * travel + 5.0 * spread) / F64(1 << 24) + 2.0
  y_error = 4.0 * per_micron + (3.0 * height + 3.5 * climb + 8.0 * spread) / F64(1 << 24) + 2.0
  Spray { droplets, nozzles, camera, origin, per_micron, x_error, y_error }
}

// Adds the flights of the droplets that have left by a tick, and not landed.
simd fn Spray.launch(edit self, tick: Int) {
  per_moment = @per_micron / F64(moments * moment_unit)
  center = F64(@camera.width / 2 * pixel) + @x_error
  while @droplets.get(@launched) is some(droplet) and droplet.launched <= tick {
    @launched += 1
    lands = droplet.launched + units.ticks_to_land(droplet.upward)
    if lands <= tick { continue }
    nozzle = @nozzles[droplet.jet]
    left: Departure = droplet.launched - @origin
    widening = F64(droplet.upward) * @per_micron * (1.0 / (45.0 * 256.0))
    for first in 0..nozzle.sparks by row {
      count = min(nozzle.sparks - first, row)
      @flights.push(Flight {
        words: words_of(droplet, first, count, left),
        x: F32(center + F64(nozzle.x - @camera.middle) * @per_micron),
        sideways: F32(F64(droplet.sideways) * per_moment),
        downward: F32(F64(-droplet.upward) * per_moment),
        spread: F32(F64(3 * nozzle.width) * @per_micron / 256.0 - widening * F64(left)),
        widening: F32(widening),
        jet: droplet.jet,
        droplet: u32(@launched - 1),
        lands: i16(lands - @origin),
        first_spark: u8(first),
        groups: u8(count.ceil_div(group)),
      })
    }
  }
}

inline fn words_of(droplet: Droplet, first: Int, count: Int, left: Departure) -> [i32; row] {
  require 0 <= first < most_sparks

  var words = [i32(0); row]
  for k in 0..row {
    spark = spark_of(droplet, first + k)
    word = (spark.right << right_shift) + (left * moments - spark.ahead) * moment_unit + spark.below
    words[k] = if k < count { i32(word) } else { last_moment }
  }

  words
}

// Returns the bits of a fraction that are all 0 if the true place may be in the pixel before.
fn mask_for(error: F64) -> i32 {
  i32(pixel - (1 << min((2.0 * error).to_int_clamped(0, pixel).bit_width(), fraction_bits)))
}

// This many flights' sparks are placed, and then lit.
const batch = 64

// Lights the sparks of a frame, given the tick of the next one. `glows` has an item for each jet.
// The two rows from the waterline down are spoiled, since sparks that can't be seen go there.
pub simd fn Spray.draw(edit self, edit canvas: Canvas, glows: [Glow], tick: Int, next_tick: Int) {
  @launch(tick)
  (now, next) = (tick - @origin, next_tick - @origin)
  width: Pixels = @camera.width
  waterline: Pixels = @camera.waterline
  (right_edge, hidden) = (i32(width * pixel), i32(waterline * pixel + pixel / 2))
  (ticks, moment) = (F32(now), F32(now * moments * moment_unit))
  (x_mask, y_mask) = (mask_for(@x_error), mask_for(@y_error))
  y_origin = F32(F64(waterline * pixel) + @y_error)
  gravity = F32(F64(units.gravity) * @per_micron / F64(2 * (moments * moment_unit).pow(2)))

  var places = [u32(0); batch * row], group_glows = [u16(0); batch * row / group]
  var doubts = [Doubt { droplet: 0, first_spark: 0, at: 0, sparks: 0 }; batch]
  var kept: Size = 0
  for start in 0..@flights.size by batch {
    var count = 0, doubt_count = 0
    edit flights = @flights[..]
    for i in start..min(start + batch, flights.size) {
      // The batch's arrays have room, so their indexes needn't be tested.
      invariant 0 <= count <= (i - start) * (row / group) and 0 <= doubt_count <= i - start

      // A flight only ever moves toward the front.
      invariant kept <= i

      flight = copy flights[i]
      var block = [u32(0); row], unsure: u16 = 0
      for k in 0..row {
        word = flight.words[k]
        age = moment - F32(word & last_moment)
        right = F32(word >> right_shift)
        below = F32(word & (moment_unit - 1))
        spread = flight.widening.mul_add(ticks, flight.spread)
        across = right.mul_add(spread, flight.sideways.mul_add(age, flight.x))
        down = below.mul_add(
          spread + spread,
          gravity.mul_add(age, flight.downward).mul_add(age, y_origin),
        )
        x = min(i32(across.to_int_clamped(0, 1 << 30)), right_edge)
        y = min(i32(down.to_int_clamped(0, 1 << 30)), hidden)
        block[k] = u32((y >> fraction_bits) * i32(width) + (x >> fraction_bits))
        unsure |= if (word != last_moment) & ((x & x_mask == 0) | (y & y_mask == 0)) {
          u16(1) << k
        } else {
          0
        }
      }

      places[count * group..count * group + row].copy_from(block)
      group_glows[count..count + row / group].copy_from([glows[flight.jet]; row / group])
      if unsure != 0 {
        at = u16(count * group)
        doubts[doubt_count] = Doubt {
          droplet: flight.droplet,
          first_spark: flight.first_spark,
          at,
          sparks: unsure,
        }

        doubt_count += 1
      }

      count += flight.groups
      flights[kept] = flight
      kept += Int(flight.lands > next)
    }

    if doubt_count > 0 { @place_exactly(edit places, doubts[..doubt_count], tick) }
    canvas.glow_all(places[..count * group], group_glows[..count])
  }

  @flights.truncate(kept)
}

// A bit for each of a flight's sparks that may be in the wrong pixel. Its places begin at `at`.
data Doubt { droplet: u32, first_spark: u8, at: u16, sparks: u16 }

fn Spray.place_exactly(self, edit places: [u32], doubts: [Doubt], tick: Int) {
  for doubt in doubts {
    droplet = @droplets[doubt.droplet]
    var left = doubt.sparks
    while left != 0 {
      k = left.trailing_zeros()
      spark = spark_of(droplet, doubt.first_spark + k)
      place = exact_place(@camera, @nozzles[droplet.jet], droplet, spark, tick)
      places[doubt.at + k] = u32(place else @camera.waterline * @camera.width)
      left &= left - 1
    }
  }
}
