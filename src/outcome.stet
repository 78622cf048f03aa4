// How a cue turned out, and whether that counts as a miss.
import ./show { Cue }
import ./units

// Nobody in the audience would see less than this: 2% of a height or 5 cm, and 30 ms.
const height_parts = 50
const least_height_error = units.meter / 20
pub const late_ticks = 3

// A hold may end this much early, since a jet needs time to get from one cue to the next.
pub const early_ticks = 50

// What stood between a jet and its height, if it missed.
pub type Obstacle = featured_jets | low_pressure | slow_valve

// The water that left in one tick.
pub data Throw { launched: i32, height: i32, peaks_at: i32, obstacle: Obstacle }

// The lowest and the highest are from the beat to the end of the hold, whose last water leaves in
// tick `last_launch` and peaks in tick `last_peak`.
pub data Outcome { on_beat: Throw, lowest: Throw, highest: Throw, last_launch: i32, last_peak: i32 }

pub fn Outcome.new(on_beat: Throw) -> Outcome {
  Outcome {
    on_beat,
    lowest: on_beat,
    highest: on_beat,
    last_launch: on_beat.launched,
    last_peak: on_beat.peaks_at,
  }
}

pub fn Outcome.add(edit self, throw: Throw) {
  if throw.height < @lowest.height { @lowest = throw }
  if throw.height > @highest.height { @highest = throw }
}

// Returns how early a hold ends. It loses ticks if the jet leaves for another cue.
pub fn Outcome.lost_ticks(self, cue: Cue) -> Int { Int(cue.asked_end) - @last_peak }

pub type Miss = on_beat(Throw) | during_hold(Throw) | cut_short(Outcome) | crowded_out

// Whether a height is within 2% of a cue's, or 5 cm.
spec fn is_near(cue: Cue, throw: Throw) -> Bool {
  error = (Int(throw.height) - cue.height).abs()
  100 * error <= 2 * cue.height or error <= 50_000
}

// A cue has no outcome if another took the jet from it.
pub fn miss_of(cue: Cue, outcome: Outcome?) -> Miss? {
  // A cue goes unreported just when it's played, at most 30 ms late, and near its height until
  // at most half a second before the end that was asked for.
  claim (result is none)
    == (outcome is some(kept)
      and kept.on_beat.peaks_at <= cue.at + 3
      and is_near(cue, kept.on_beat)
      and is_near(cue, kept.lowest)
      and is_near(cue, kept.highest)
      and kept.last_peak >= cue.asked_end - 50)

  played = outcome else return :crowded_out
  if is_off(cue, played.on_beat) or is_late(cue, played.on_beat.peaks_at) {
    return :on_beat(played.on_beat)
  }

  if is_off(cue, played.lowest) { return :during_hold(played.lowest) }
  if is_off(cue, played.highest) { return :during_hold(played.highest) }
  if played.lost_ticks(cue) > early_ticks { :cut_short(played) } else { none }
}

pub fn tolerance(cue: Cue) -> Int { max(cue.height / height_parts, least_height_error) }

pub fn is_too_low(cue: Cue, height: Int) -> Bool { height < cue.height - tolerance(cue) }

pub fn is_too_high(cue: Cue, height: Int) -> Bool { height > cue.height + tolerance(cue) }

fn is_off(cue: Cue, throw: Throw) -> Bool {
  is_too_low(cue, throw.height) or is_too_high(cue, throw.height)
}

pub fn is_late(cue: Cue, peaks_at: Int) -> Bool { peaks_at > cue.at + late_ticks }
