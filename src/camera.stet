// Maps the garden's lengths to a frame's pixels, at the same scale both ways.
import ./show { Show }
import ./units { meter }

pub const scale_bits = 32

// `waterline` is the pool's first row, and `middle` is the place that's in the center of the frame.
pub data Camera { width: Size, height: Size, waterline: Size, middle: Int, scale: Int }

// Returns how far from its nozzle water comes down.
pub fn reach(height: units.Height, lean: units.Lean) -> Int {
  upward = units.speed_to_reach(height)
  units.sideways_part(units.speed_along(upward, lean), lean) * units.ticks_to_land(upward)
}

// Takes in every jet, and all the water that the cues ask for, so that a miss can be marked.
pub fn Camera.new(show: Show, width: Size, height: Size) -> Camera {
  var left = Int.max_value(), right = Int.min_value(), top = meter
  for pump in show.pumps {
    for jet in pump.jets {
      (left, right) = (min(left, jet.x), max(right, jet.x))
      for cue in jet.cues {
        top = max(top, cue.height)
        for lean in [cue.lean, cue.last_lean] {
          landing = jet.x + reach(cue.height, lean)
          (left, right) = (min(left, landing), max(right, landing))
        }
      }
    }
  }

  waterline = height * 6 / 7
  across = (width << scale_bits) / ((right - left + meter) * 11 / 10)
  up = (waterline << scale_bits) / (top * 9 / 8)
  Camera { width, height, waterline, middle: (left + right) / 2, scale: min(across, up) }
}

pub fn Camera.column(self, x: Int) -> Int { @width / 2 + (((x - @middle) * @scale) >> scale_bits) }

pub fn Camera.row(self, y: Int) -> Int { @waterline - 1 - ((y * @scale) >> scale_bits) }

// The size of a dot in a label or a marker.
pub fn Camera.dot(self) -> Size { max(@width / 320, 1) }
