// The plain version of ../side_view.stet and ../spray.stet, which the tests compare them with.
//
// Draws the fountain from the side, at one tick.
import ../camera { Camera, reach }
import ./canvas { Canvas }
import ../outcome
import ./planner { Plan }
import ../show { Cue, Jet, Light, Show }
import ../timing { Timing }
import ../units { meter }
import ../water { Droplet }

// A droplet is drawn as several sparks, spread over the tick in which it left.
const moments = 16

// The lights flare for this many ticks after a cue's beat.
const flare_ticks = 12

// A missed height is marked for its hold, and this many ticks more.
const marker_ticks = 30

// What's the same in every frame. `jets` is in the order that droplets number them.
pub type View {
  camera: Camera,
  backdrop: Canvas,
  timing: Timing,
  jets: List<Jet>,
  missed: List<Jet>,  // with only the cues that they miss
}

pub fn View.new(show: Show, plan: Plan, width: Size, height: Size) -> View {
  var jets = List<Jet>(), missed = List<Jet>()
  for p, pump in show.pumps {
    for j, jet in pump.jets {
      var cues = List<Cue>()
      for c, cue in jet.cues {
        if outcome.miss_of(cue, plan.pumps[p][j].outcomes[c]) is not none { cues.push(cue) }
      }

      jets.push(jet)
      missed.push(Jet { ..jet, cues })
    }
  }

  camera = Camera(show, width, height)
  View { camera, backdrop: backdrop(camera), timing: show.timing, jets, missed }
}

fn backdrop(camera: Camera) -> Canvas {
  Camera { width, height, waterline, .. } = camera
  dot = camera.dot()
  var canvas = Canvas(width, height)
  canvas.fill(0, waterline * 2 / 5, width, height, :sky)
  canvas.fill(0, waterline * 3 / 4, width, height, :horizon)

  // A line every so many meters, with room between them for the labels.
  spacing = [1, 2, 5, 10, 20, 50, 100, 200, 500].first_where(
    meters => camera.row(0) - camera.row(meters * meter) >= 16 * dot
  ) else 1000
  var meters = spacing
  while camera.row(meters * meter) > 10 * dot {
    row = camera.row(meters * meter)
    canvas.fill(0, row, width, 1, :grid)
    canvas.write(2 * dot, row - 6 * dot, dot, "{meters}")
    meters += spacing
  }

  // A hedge of round bushes, with flowers in it.
  bush = 11 * dot
  for x in 0..width {
    off_center = x % (2 * bush) - bush
    tall = 2 * dot
      + (bush * bush - off_center * off_center).isqrt() * (4 + scatter(x / (2 * bush), 0) / 64) / 8
    canvas.fill(x, waterline - tall, 1, tall, :hedge)
    canvas.fill(x, waterline - tall, 1, dot, :leaf)
    if x % (5 * dot) == 0 and tall > 4 * dot {
      light = [Light.pink, :gold, :violet, :red][scatter(x, 1) & 3]
      y = waterline - 2 * dot - (scatter(x, 2) + 128) * (tall - 4 * dot) / 256
      for i in 0..dot * dot { canvas.glow(x + i % dot, y + i / dot, light, 5) }
    }
  }

  canvas.fill(0, waterline, width, height, :pool)
  canvas.fill(0, waterline, width, 1, :rim)
  canvas
}

// Returns bits that look random, but are the same in every frame.
fn noise(a: Int, b: Int) -> u64 {
  mixed = (u64.wrap(a) *% 0x9e37_79b9_7f4a_7c15 +% u64.wrap(b)) *% 0xbf58_476d_1ce4_e5b9
  (mixed ^ (mixed >> 31)) *% 0x94d0_49bb_1331_11eb
}

// Returns a number from -128 to 127.
fn scatter(a: Int, b: Int) -> Int { Int(noise(a, b) >> 56) - 128 }

// Turns 16 bits into a number from -255 to 255 that's usually near 0.
fn bell(bits: u64) -> Int { Int(bits & 0xff) - Int((bits >> 8) & 0xff) }

pub fn View.draw(self, tick: Int, droplets: [Droplet]) -> Canvas {
  var canvas = copy @backdrop
  lamps = @jets.map(jet => lamp_of(jet, @camera, tick))
  for droplet in droplets {
    draw_droplet(edit canvas, @camera, lamps[droplet.jet], droplet, tick)
  }

  for lamp in lamps { draw_lamp(edit canvas, @camera, lamp) }
  draw_reflection(edit canvas, @camera, tick)
  for jet in @missed { draw_miss(edit canvas, @camera, jet, tick) }

  dot = @camera.dot()
  beat = "{count_beats(@timing, tick)}"
  canvas.write(@camera.width - (8 * beat.size + 2) * dot, 4 * dot, 2 * dot, beat)
  canvas
}

// Counts on to the last whole beat that has come, or back from beat 0 at the opening tempo.
fn count_beats(timing: Timing, tick: Int) -> Int {
  nanoseconds = i128(tick) * 10_000_000
  var beat = 0
  while timing.time_of((beat + 1) * 1000) <= nanoseconds { beat += 1 }
  since_start = nanoseconds - timing.time_of(0)
  while since_start * timing.tempos.opening < i128(beat) * 60_000_000_000_000 { beat -= 1 }
  beat
}

// How one jet's water looks in a frame.
data Lamp { x: Int, nozzle: Int, light: Light, strength: Int, sparks: Int }

// Wider jets and larger frames get more sparks.
fn lamp_of(jet: Jet, camera: Camera, tick: Int) -> Lamp {
  is_flaring = jet.cue_at(tick) is some(cue) and tick - cue.at < flare_ticks
  Lamp {
    x: jet.x,
    nozzle: jet.nozzle,
    light: jet.light_at(tick),
    strength: if is_flaring { 4 } else { 2 },
    sparks: (camera.width * camera.dot() * jet.nozzle / 1_000_000).clamp(3, 256),
  }
}

// The spray widens as it flies. That's only in the picture, and the water keeps to its own path.
fn draw_droplet(edit canvas: Canvas, camera: Camera, lamp: Lamp, droplet: Droplet, tick: Int) {
  age = tick - droplet.launched
  spread = 3 * lamp.nozzle + Int(droplet.upward) * age / 45
  for spark in 0..lamp.sparks {
    bits = noise(Int(droplet.jet) << 32 | spark, droplet.launched)
    moment = age * moments + Int(bits >> 60)
    risen = (2 * moments * Int(droplet.upward) - units.gravity * moment) * moment
    y = risen / (2 * moments * moments) - bell(bits >> 24).abs() * spread / 128
    x = lamp.x + Int(droplet.sideways) * moment / moments + bell(bits >> 40) * spread / 256
    if y >= 0 {
      canvas.glow(camera.column(x), camera.row(y), lamp.light, lamp.strength)
    }
  }
}

fn draw_lamp(edit canvas: Canvas, camera: Camera, lamp: Lamp) {
  dot = camera.dot()
  left = camera.column(lamp.x) - 3 * dot / 2
  for y in camera.waterline - dot..camera.waterline {
    for x in left..left + 3 * dot { canvas.glow(x, y, lamp.light, 3 * lamp.strength) }
  }
}

// The pool mirrors every third row, with a ripple that drifts.
fn draw_reflection(edit canvas: Canvas, camera: Camera, tick: Int) {
  dot = camera.dot()
  for depth in 1..camera.height - camera.waterline {
    ripple = ((depth / dot + tick / 8).floor_mod(6) - 3).abs() - 1
    canvas.reflect(camera.waterline - 3 * depth, camera.waterline + depth, ripple * dot / 2)
  }
}

// Draws a dash where the water should be peaking.
fn draw_miss(edit canvas: Canvas, camera: Camera, jet: Jet, tick: Int) {
  cue = jet.cue_at(tick) else return
  if tick > cue.until + marker_ticks { return }
  dot = camera.dot()
  x = jet.x + reach(cue.height, cue.lean_after(tick - cue.at)) / 2
  canvas.fill(camera.column(x) - 3 * dot, camera.row(cue.height), 6 * dot, dot, :missed)
}
