// Performs a show and films its side view as an animated GIF, a clip at a time.
import ./canvas
import ./gif
import ./lzw { Encoder }
import ./planner { Plan }
import ./show { Show }
import ./side_view { View }
import ./stage { Stage }
import ./water { Droplet }

const ticks_per_frame = 4

// The performance has to be stepped in order, but its clips are then drawn side by side. A clip has
// as many frames as have this many pixels, within limits.
const clip_pixels = 64 * 640 * 360
const least_clip_frames = 8
const most_clip_frames = 64

pub type Width = Int where 160 <= it <= 3840, "has to be from 160 to 3840"

// The frames are at tick `from`, and from there until tick `to`.
pub data Cut { width: Width, from: Int, to: Int } where from <= to

pub type Film { format: gif.Format, view: View, cut: Cut }

pub fn Film.new(show: Show, plan: Plan, cut: Cut) -> Film {
  height = cut.width * 9 / 16
  format = gif.Format {
    width: u16(cut.width),
    height: u16(height),
    hundredths_per_frame: ticks_per_frame,
  }

  Film { format, view: View(show, plan, cut.width, height), cut }
}

// The ticks of some frames, and all the droplets that are in them.
pub type Clip { ticks: List<Int>, droplets: List<Droplet> }

// Performs the show up to the end of the next clip, if there is one. The show has to be one that's
// been performed without running dry.
pub fn Film.next_clip(self, edit stage: Stage) -> Clip? {
  from = @cut.from + max(stage.tick - @cut.from, 0).round_up(ticks_per_frame)
  if from > @cut.to { return none }
  pixels = Int(@format.width) * @format.height
  frames = (clip_pixels / pixels).clamp(least_clip_frames, most_clip_frames)
  ticks = List.filled_by(
    min(frames, (@cut.to - from) / ticks_per_frame + 1),
    i => from + i * ticks_per_frame,
  )

  while stage.tick <= from { step(edit stage) }
  var droplets = stage.water.in_flight()
  while stage.tick <= ticks[ticks.size - 1] {
    step(edit stage)
    stage.water.add_launched(stage.tick - 1, edit droplets)
  }

  Clip { ticks, droplets }
}

fn step(edit stage: Stage) {
  stage.step() catch _ { panic("the basin has lasted through the show before") }
}

// Returns a clip's part of the file.
pub fn Film.develop(self, clip: Clip) -> List<u8> {
  var out = if clip.ticks[0] == @cut.from { gif.header(@format, canvas.palette) } else { [] }
  var encoder = Encoder()
  @view.draw(
    clip.ticks,
    clip.droplets,
    frame => gif.put_frame(edit out, edit encoder, @format, frame.pixels),
  )
  if clip.ticks[clip.ticks.size - 1] + ticks_per_frame > @cut.to { out.extend(gif.trailer) }
  out
}
