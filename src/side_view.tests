import ./canvas { Ink }
import ./samples
import ./stage { Stage }

fn frame_at(show: Show, tick: Int) -> (Camera, Canvas) {
  plan = planner.plan(show)
  var stage = Stage(show, plan)
  while stage.tick <= tick { stage.step() }
  view = View(show, plan, 320, 180)
  var frame = Canvas(0, 0)
  view.draw([tick], stage.water.in_flight(), canvas => { frame = canvas })
  (view.camera, frame)
}

// Returns the column and the row of the highest pixel that passes a test.
fn highest(canvas: Canvas, is_wanted: fn(u8) -> Bool) -> (Int, Int)? {
  at = try canvas.pixels.find_where(pixel => is_wanted(pixel))
  (at % canvas.width, at / canvas.width)
}

test "on the beat, the top of the water is drawn at the cue's height" {
  (camera, canvas) = frame_at(samples.trio_with("cue right at=1 height=4 lean=-20"), 100)
  (x, y) = highest(canvas, pixel => pixel >= Ink.all.size) else panic("there's water")

  // Water peaks 2 tan 20° of its height to the side.
  expect (x - camera.column(2 * meter - 2_912_000)).abs() <= 6
  expect (y - camera.row(4 * meter)).abs() <= 1
  expect highest(canvas, pixel => pixel == Int(Ink.missed)) is none
}

test "a missed height is marked while its cue lasts" {
  show = samples.trio_with("cue star at=1 hold=1 height=11.5")
  (camera, canvas) = frame_at(show, 150)
  expect highest(canvas, pixel => pixel == Int(Ink.missed))
    == (camera.column(0) - 3, camera.row(11_500_000))
  expect highest(frame_at(show, each(90, 240)).1, pixel => pixel == Int(Ink.missed)) is none
}

test "a height that's far beyond the pump is marked too" {
  (camera, canvas) = frame_at(samples.trio_with("cue star at=1 height=20"), 100)
  expect highest(canvas, pixel => pixel == Int(Ink.missed))
    == (camera.column(0) - 3, camera.row(20 * meter))
}

type Meters = Int where 1 <= it <= 100
type Degrees = Int where -60 <= it <= 60

// The pump's head is always a little short, at best.
test "any miss has a dash in the picture on its beat, where its water should peak" (
  head: Meters,
  height: Meters,
  lean: Degrees,
) {
  show = samples.parse("""
    tempo 60
    basin 1000
    pump p head={min(head, height) * 9}e-1 flow=10
    jet a from=p x=0 nozzle=8
    cue a at=0 height={height} lean={lean}
    """)
  (camera, canvas) = frame_at(show, 0)
  (x, y) = highest(canvas, pixel => pixel == Int(Ink.missed)) else panic("there's a dash")
  aside = 2.0 * F64(height * meter) * F64(lean).to_radians().tan()
  expect (x + 3 - camera.column(aside.to_int_clamped())).abs() <= 2
  expect y == camera.row(height * meter)
}

test "the widest and the smallest fountains can be drawn" {
  show = samples.parse("""
    tempo 60
    basin 1000000
    pump p head=100 flow=10000
    jet a from=p x={each("-500", "0")} nozzle={each("2", "200")}
    cue a at=0 height={each("0.1", "100")} lean={each("0", "60")}
    jet b from=p x=0 nozzle=2
    """)
  expect frame_at(show, 0).1.pixels.size == 320 * 180
}
