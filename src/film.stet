// Performs a show and writes its side view as an animated GIF.
import io
import parallel
import ./canvas
import ./gif
import ./planner { Plan }
import ./show { Show }
import ./side_view { View }
import ./stage { Stage }
import ./water { Droplet }

const ticks_per_frame = 4

// The performance has to be stepped in order, but this many frames are then drawn side by side.
const batch_size = 32

pub type Width = Int where 160 <= it <= 3840, "has to be from 160 to 3840"

// The frames are at tick `from`, and from there until tick `to`.
pub data Cut { width: Width, from: Int, to: Int } where from <= to

data Snapshot { tick: Int, droplets: List<Droplet> }

// The show has to be one that's been performed without running dry.
pub fn write(show: Show, plan: Plan, cut: Cut, add: fn([u8]) fails io.Error) {
  height = cut.width * 9 / 16
  format = gif.Format {
    width: u16(cut.width),
    height: u16(height),
    hundredths_per_frame: ticks_per_frame,
  }

  view = View(show, plan, cut.width, height)
  add(gif.header(format, canvas.palette))

  var stage = Stage(show, plan) catch _ { panic("the basin has filled the pipes before") }
  var batch = List<Snapshot>()
  for tick in cut.from..=cut.to by ticks_per_frame {
    while stage.tick <= tick {
      stage.step(plan) catch _ { panic("the basin has lasted through the show before") }
    }

    batch.push(Snapshot { tick, droplets: stage.water.in_flight() })
    if batch.size == batch_size or tick + ticks_per_frame > cut.to {
      frames =
        parallel.map(batch, shot => gif.frame(format, view.draw(shot.tick, shot.droplets).pixels))
      for frame in frames { add(frame) }
      batch.clear()
    }
  }

  add(gif.trailer)
}
