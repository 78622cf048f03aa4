// Draws the droplets of a few frames. Each is drawn as several sparks, spread over the tick in
// which it left. The spray widens as it flies. That's only in the picture, and the water keeps to
// its own path.
//
// `exact_place` says which pixel a spark is in. A show has billions of them, so they're first
// placed sixteen at a time in F32s, whose error is bounded. Only a spark that comes out within that
// error of a pixel's edge, about one in a thousand, is placed again exactly.
import hint
import ./camera { Camera, scale_bits }
import ./canvas { Canvas, Glow }
import ./units
import ./water { Droplet }

const moments = 16
const row = 16
const most_sparks = 256

type SparkCount = Int where 1 <= it <= most_sparks

// An estimated place is in pixels, with this many bits after the point.
const fraction_bits = 18
const pixel = 1 << fraction_bits

type Pixels = Int where 0 <= it < 4096

// How one jet's water looks.
pub data Nozzle { x: Int, width: Int, sparks: SparkCount }

// Wider jets and larger frames get more sparks.
pub fn Nozzle.new(camera: Camera, x: Int, width: Int) -> Nozzle {
  Nozzle {
    x,
    width,
    sparks: (camera.width * camera.dot() * width / 1_000_000).clamp(3, most_sparks),
  }
}

// Returns bits that look random, but are the same in every frame.
pub inline fn noise(a: Int, b: Int) -> u64 {
  mixed = (u64.wrap(a) *% 0x9e37_79b9_7f4a_7c15 +% u64.wrap(b)) *% 0xbf58_476d_1ce4_e5b9
  (mixed ^ (mixed >> 31)) *% 0x94d0_49bb_1331_11eb
}

// Turns 16 bits into a number from -255 to 255 that's usually near 0.
inline fn bell(bits: u64) -> Int { Int(bits & 0xff) - Int((bits >> 8) & 0xff) }

// A spark is some moments ahead of its droplet, and some 256ths of the spread to its right and
// 128ths below it.
data Spark { ahead: Int, right: Int, below: Int }

inline fn spark_of(droplet: Droplet, number: Int) -> Spark {
  bits = noise(Int(droplet.jet) << 32 | number, droplet.launched)
  Spark { ahead: Int(bits >> 60), right: bell(bits >> 40), below: bell(bits >> 24).abs() }
}

// Returns the pixel that a spark is in, if it's in the frame and above the water.
fn exact_place(camera: Camera, nozzle: Nozzle, droplet: Droplet, spark: Spark, tick: Int) -> Size? {
  age = tick - droplet.launched
  spread = 3 * nozzle.width + Int(droplet.upward) * age / 45
  moment = age * moments + spark.ahead
  risen = (2 * moments * Int(droplet.upward) - units.gravity * moment) * moment
  y = risen / (2 * moments * moments) - spark.below * spread / 128
  x = nozzle.x + Int(droplet.sideways) * moment / moments + spark.right * spread / 256
  if y < 0 { return none }
  (column, line) = (camera.column(x), camera.row(y))
  if 0 <= column < camera.width and line >= 0 { line * camera.width + column } else { none }
}

// A droplet's flight, in fractions of a pixel. Its speeds are for each moment, and a 256th of its
// spread is `spread + widening × tick`, counting ticks from the Spray's origin.
data Flight {
  x: F32,
  sideways: F32,
  upward: F32,
  spread: F32,
  widening: F32,
  lands: i32,
  jet: u32,
  first_spark: u32,
  sparks: u16,
}

// A spark's word has `right` + 256 in its low 9 bits, `below` in the next 8, and then the moment at
// which it left. That leaves room for 2,048 ticks, and no droplet flies for more than 904.
const below_shift = 9
const moment_shift = 17

type Departure = Int where 1 <= it < 2048

pub type Spray {
  droplets: [Droplet],
  nozzles: [Nozzle],
  camera: Camera,
  origin: Int,
  flights: List<Flight>,
  words: List<u32>,

  // An estimate is never too low, and never too high by as much as the lowest bit of its mask.
  x_mask: i32,
  y_mask: i32,
  y_origin: F32,
  gravity: F32,

  launched: Size = 0,      // how many of the droplets have left
  flying: List<u32> = [],  // those of them that hadn't landed by the last frame
}

// The droplets are in the order that they left, over fewer than 2,047 ticks.
pub simd fn Spray.new(camera: Camera, nozzles: [Nozzle], droplets: [Droplet]) -> Spray {
  origin = Int(droplets.first()?.launched else 0) - 1
  per_micron = F64(camera.scale) * F64(pixel) / F64(1 << scale_bits)
  var count = 0, fastest = 0, widest = 0, furthest = 0, last_tick = origin
  for droplet in droplets {
    nozzle = nozzles[droplet.jet]
    ticks = units.ticks_to_land(droplet.upward)
    count += nozzle.sparks
    fastest = max(fastest, droplet.upward)
    widest = max(widest, nozzle.width)
    furthest = max(furthest, Int(droplet.sideways.abs()) * ticks)
    last_tick = max(last_tick, droplet.launched + ticks)
  }

  // `exact_place` rounds by under 3 micrometers across, and 4 up. Each F32 that's stored or worked
  // out is off by at most 2^-24 of itself, and these sums have a bound for each one.
  spread = F64(3 * widest + fastest * (last_tick - origin) / 45) * per_micron
  travel = F64(furthest) * per_micron
  climb = F64((fastest + units.gravity) * units.ticks_to_land(fastest)) * per_micron
  (width, height) = (F64(camera.width * pixel), F64(camera.waterline * pixel))
  x_error = 3.0 * per_micron + (3.0 * width + 3.0 * travel + 5.0 * spread) / F64(1 << 24) + 2.0
  y_error = 4.0 * per_micron + (3.0 * height + 3.5 * climb + 8.0 * spread) / F64(1 << 24) + 2.0

  var flights = List<Flight>(), words = List.filled(count + row, u32(0)), at = 0
  flights.reserve(droplets.size)
  for droplet in droplets {
    nozzle = nozzles[droplet.jet]
    left = droplet.launched - origin
    widening = F64(droplet.upward) * (per_micron / (45.0 * 256.0))
    flights.push(Flight {
      x: F32(F64(camera.width / 2 * pixel) + F64(nozzle.x - camera.middle) * per_micron + x_error),
      sideways: F32(F64(droplet.sideways) * (per_micron / F64(moments))),
      upward: F32(F64(droplet.upward) * (per_micron / F64(moments))),
      spread: F32(F64(3 * nozzle.width) * (per_micron / 256.0) - widening * F64(left)),
      widening: F32(widening),
      lands: i32(left + units.ticks_to_land(droplet.upward)),
      jet: droplet.jet,
      first_spark: u32(at),
      sparks: u16(nozzle.sparks),
    })

    put_words(edit words[at..], droplet, nozzle.sparks, left)
    at += nozzle.sparks
  }

  Spray {
    droplets,
    nozzles,
    camera,
    origin,
    flights,
    words,
    x_mask: mask_above(2.0 * x_error),
    y_mask: mask_above(2.0 * y_error),
    y_origin: F32(height + y_error),
    gravity: F32(F64(units.gravity) * per_micron / F64(2 * moments * moments)),
  }
}

// It writes whole rows, and so a little too far.
inline fn put_words(edit words: [u32], droplet: Droplet, sparks: SparkCount, left: Departure) {
  for first in 0..sparks by row {
    var block = [u32(0); row]
    for k in 0..row {
      spark = spark_of(droplet, first + k)
      block[k] = u32(spark.right + 256)
        | (u32(spark.below) << below_shift)
        | (u32(left * moments - spark.ahead) << moment_shift)
    }

    words[first..first + row].copy_from(block)
  }
}

// Returns the bits of a fraction that are all 0 if it's less than the margin.
fn mask_above(margin: F64) -> i32 {
  i32(pixel - (1 << min(margin.to_int_clamped(0, pixel).bit_width(), fraction_bits)))
}

// This many droplets' sparks are placed, and then lit.
const batch = 32

// Lights the sparks of a frame, which is later than the last. `glows` has an item for each jet. The
// canvas's row at the waterline is spoiled, since that's where sparks go that can't be seen.
pub simd fn Spray.draw(edit self, edit canvas: Canvas, glows: [Glow], tick: Int) {
  now = tick - @origin
  while @droplets.get(@launched) is some(next) and next.launched <= tick {
    @flying.push(u32(@launched))
    @launched += 1
  }

  var kept = 0
  for i in 0..@flying.size {
    number = @flying[i]
    @flying[kept] = number
    kept += Int(@flights[number].lands > now)
  }

  @flying.truncate(kept)
  width: Pixels = @camera.width
  waterline: Pixels = @camera.waterline
  (ticks, moment) = (F32(now), F32(now * moments))
  (x_mask, y_mask, y_origin, gravity) = (@x_mask, @y_mask, @y_origin, @gravity)
  (right_edge, hidden) = (F32(width * pixel), F32(waterline * pixel + pixel / 2))
  var places = [u32(0); batch * most_sparks + row], lamps = [u16(0); batch * most_sparks + row]
  for numbers in @flying.chunks(batch) {
    var count = 0
    for number in numbers {
      flight = @flights[number]
      glow = u16(glows[flight.jet])
      spread = flight.widening.mul_add(ticks, flight.spread)
      for first in 0..Int(flight.sparks) by row {
        words = @words[flight.first_spark + first..][..row]
        var block = [u32(0); row], unsure: u32 = 0
        for k in 0..row {
          word = words[k]
          age = moment - F32(i32(word >> moment_shift))
          right = F32(i32(word & 511) - 256)
          below = F32(i32((word >> (below_shift - 1)) & 510))
          across = right.mul_add(spread, flight.sideways.mul_add(age, flight.x))
          down = below.mul_add(spread, gravity.mul_add(age, -flight.upward).mul_add(age, y_origin))
          x = i32(min(across, right_edge).to_int_clamped(0, 1 << 30))
          y = i32(min(down, hidden).to_int_clamped(0, 1 << 30))
          block[k] = u32((y >> fraction_bits) * i32(width) + (x >> fraction_bits))
          unsure |= if (x & x_mask == 0) | (y & y_mask == 0) { u32(1) << k } else { 0 }
        }

        places[count + first..][..row].copy_from(block)
        lamps[count + first..][..row].copy_from([glow; row])
        if unsure != 0 {
          @place_exactly(edit places[count..], number, first, unsure, tick)
        }
      }

      count += flight.sparks
    }

    canvas.glow_all(places[..count], lamps[..count])
  }
}

fn Spray.place_exactly(self, edit places: [u32], number: u32, first: Int, unsure: u32, tick: Int) {
  hint.no_inline()
  droplet = @droplets[number]
  nozzle = @nozzles[droplet.jet]
  var left = unsure
  while left != 0 {
    spark = first + left.trailing_zeros()
    place = exact_place(@camera, nozzle, droplet, spark_of(droplet, spark), tick)
    places[spark] = u32(place else @camera.waterline * @camera.width)
    left &= left - 1
  }
}
