// Draws the fountain from the side, at one tick.
import ./camera { Camera, reach }
import ./canvas { Canvas, glow_of }
import ./outcome
import ./planner { Plan }
import ./show { Cue, Light, Show }
import ./spray { Nozzle, Spray, noise }
import ./timing { Timing }
import ./units { meter }
import ./water { Droplet }

// The lights flare for this many ticks after a cue's beat.
const flare_ticks = 12

// A missed height is marked for its hold, and this many ticks more.
const marker_ticks = 30

// From tick `at`, a jet has this light.
data Beat { at: i32, light: Light }

// `x` is a column.
data Lamp { x: Int, first_light: Light, beats: List<Beat> }

// `x` is a place in the garden.
data Misses { x: Int, cues: List<Cue> }

// What's the same in every frame. The lists are in the order that droplets number the jets.
pub type View {
  camera: Camera,
  backdrop: Canvas,
  timing: Timing,
  nozzles: List<Nozzle>,
  lamps: List<Lamp>,
  misses: List<Misses>,
}

pub fn View.new(show: Show, plan: Plan, width: Size, height: Size) -> View {
  camera = Camera(show, width, height)
  var nozzles = List<Nozzle>(), lamps = List<Lamp>(), misses = List<Misses>()
  for p, pump in show.pumps {
    for j, jet in pump.jets {
      var cues = List<Cue>()
      for c, cue in jet.cues {
        if outcome.miss_of(cue, plan.pumps[p].outcomes[j][c]) is not none { cues.push(cue) }
      }

      beats = jet.cues.map(cue => Beat { at: cue.at, light: cue.light })
      nozzles.push(Nozzle(camera, jet.x, jet.nozzle))
      lamps.push(Lamp { x: camera.column(jet.x), first_light: jet.light_at(-1), beats })
      misses.push(Misses { x: jet.x, cues })
    }
  }

  View { camera, backdrop: backdrop(camera), timing: show.timing, nozzles, lamps, misses }
}

fn backdrop(camera: Camera) -> Canvas {
  Camera { width, height, waterline, .. } = camera
  dot = camera.dot()
  var canvas = Canvas(width, height)
  canvas.fill(0, waterline * 2 / 5, width, height, :sky)
  canvas.fill(0, waterline * 3 / 4, width, height, :horizon)

  // A line every so many meters, with room between them for the labels.
  spacing = [1, 2, 5, 10, 20, 50, 100, 200, 500].first_where(
    meters => camera.row(0) - camera.row(meters * meter) >= 16 * dot
  ) else 1000
  var meters = spacing
  while camera.row(meters * meter) > 10 * dot {
    row = camera.row(meters * meter)
    canvas.fill(0, row, width, 1, :grid)
    canvas.write(2 * dot, row - 6 * dot, dot, "{meters}")
    meters += spacing
  }

  // A hedge of round bushes, with flowers in it.
  bush = 11 * dot
  for x in 0..width {
    off_center = x % (2 * bush) - bush
    tall = 2 * dot
      + (bush * bush - off_center * off_center).isqrt() * (4 + scatter(x / (2 * bush), 0) / 64) / 8
    canvas.fill(x, waterline - tall, 1, tall, :hedge)
    canvas.fill(x, waterline - tall, 1, dot, :leaf)
    if x % (5 * dot) == 0 and tall > 4 * dot {
      light = [Light.pink, :gold, :violet, :red][scatter(x, 1) & 3]
      y = waterline - 2 * dot - (scatter(x, 2) + 128) * (tall - 4 * dot) / 256
      for i in 0..dot * dot { canvas.glow(x + i % dot, y + i / dot, light, 5) }
    }
  }

  canvas.fill(0, waterline, width, height, :pool)
  canvas.fill(0, waterline, width, 1, :rim)
  canvas
}

// Returns a number from -128 to 127.
fn scatter(a: Int, b: Int) -> Int { Int(noise(a, b) >> 56) - 128 }

// Draws a frame at each of some ticks, in order, and passes it to `see`. The droplets are those
// that are in the air at any of the ticks, in the order that they left.
pub inline fn View.draw(self, ticks: [Int], droplets: [Droplet], see: fn(Canvas)) {
  var painter = Painter {
    canvas: @backdrop,
    spray: Spray(@camera, @nozzles, droplets),
    beats_passed: @lamps.map(lamp => lamp.beats.partition_point(beat => beat.at <= ticks[0])),
    misses_passed: @misses.map(jet => jet.cues.partition_point(cue => cue.at <= ticks[0])),
    lights: List.filled(@lamps.size, (Light.white, 0)),
  }

  for i, tick in ticks {
    painter.draw(self, tick, ticks.get(i + 1) else tick)
    see(painter.canvas)
  }
}

// Its lists have an item for each jet. A light comes with its strength.
type Painter {
  canvas: Canvas,
  spray: Spray,
  beats_passed: List<Size>,
  misses_passed: List<Size>,
  lights: List<(Light, Int)>,
}

fn Painter.draw(edit self, view: View, tick: Int, next_tick: Int) {
  camera = view.camera
  for j, lamp in view.lamps {
    edit passed = @beats_passed[j]
    while lamp.beats.get(passed) is some(next) and next.at <= tick { passed += 1 }
    @lights[j] = match lamp.beats.get(passed - 1) {
      some(beat) => (beat.light, if tick - beat.at < flare_ticks { 4 } else { 2 })
      none => (lamp.first_light, 2)
    }
  }

  @canvas.restore(view.backdrop, 0, camera.waterline)
  @spray.draw(
    edit @canvas,
    @lights.map(((light, strength)) => glow_of(light, strength)),
    tick,
    next_tick,
  )
  @canvas.restore(view.backdrop, camera.waterline, camera.height)

  for j, (light, strength) in @lights {
    draw_lamp(edit @canvas, camera, view.lamps[j].x, light, 3 * strength)
  }

  draw_reflection(edit @canvas, camera, tick)
  for j, jet in view.misses {
    edit passed = @misses_passed[j]
    while jet.cues.get(passed) is some(next) and next.at <= tick { passed += 1 }
    if jet.cues.get(passed - 1) is some(cue) { draw_miss(edit @canvas, camera, jet.x, cue, tick) }
  }

  dot = camera.dot()
  beat = "{view.timing.whole_beat_at(tick)}"
  @canvas.write(camera.width - (8 * beat.size + 2) * dot, 4 * dot, 2 * dot, beat)
}

fn draw_lamp(edit canvas: Canvas, camera: Camera, column: Int, light: Light, amount: Int) {
  dot = camera.dot()
  left = column - 3 * dot / 2
  for y in camera.waterline - dot..camera.waterline {
    for x in left..left + 3 * dot { canvas.glow(x, y, light, amount) }
  }
}

// The pool mirrors every third row, with a ripple that drifts.
fn draw_reflection(edit canvas: Canvas, camera: Camera, tick: Int) {
  dot = camera.dot()
  for depth in 1..camera.height - camera.waterline {
    ripple = ((depth / dot + tick / 8).floor_mod(6) - 3).abs() - 1
    canvas.reflect(camera.waterline - 3 * depth, camera.waterline + depth, ripple * dot / 2)
  }
}

// Draws a dash where the water should be peaking.
fn draw_miss(edit canvas: Canvas, camera: Camera, jet_x: Int, cue: Cue, tick: Int) {
  if tick > cue.until + marker_ticks { return }
  dot = camera.dot()
  x = jet_x + reach(cue.height, cue.lean_after(tick - cue.at)) / 2
  canvas.fill(camera.column(x) - 3 * dot, camera.row(cue.height), 6 * dot, dot, :missed)
}
