// One pump's cues, numbered jet by jet, with just what a rehearsal needs of each. Legs go by
// these numbers, since one fits in a lane. What they find is passed on by CueId.
import ./banks { LaneSpeed }
import ./show { CueId, Pump }
import ./units { fully_open }

pub data Target { jet: u32, at: i32, hold: i32, upward: LaneSpeed, lean: i16, last_lean: i16 }

// How many ticks ahead a jet may have to start moving its valve, and either of its motors.
pub data Notice { valve: Size, either: Size }

pub type Score {
  pub readonly targets: List<Target>,
  pub readonly first_cues: List<Size>,  // the number of each jet's first cue
  pub readonly notices: List<Notice>,

  // Whatever the schedule, everything is still at the first tick, and again at the last.
  pub readonly first_tick: Int,
  pub readonly last_tick: Int,
}

pub fn Score.new(pump: Pump) -> Score {
  longest_rise = units.ticks_to_peak(units.speed_to_reach(pump.head))
  var targets = List<Target>(), first_cues = List<Size>(), notices = List<Notice>()
  targets.reserve(pump.jets.sum(jet => jet.cues.size))
  var first_tick = Int.max_value(), last_tick = Int.min_value()
  for j, jet in pump.jets {
    first_cues.push(targets.size)
    var leftmost = 0, rightmost = 0
    for cue in jet.cues {
      leftmost = min(leftmost, min(cue.lean, cue.last_lean))
      rightmost = max(rightmost, max(cue.lean, cue.last_lean))
      targets.push(Target {
        jet: u32(j),
        at: cue.at,
        hold: cue.until - cue.at,
        upward: i32(units.speed_to_reach(cue.height)),
        lean: cue.lean,
        last_lean: cue.last_lean,
      })
    }

    valve = fully_open.ceil_div(jet.valve_step())
    either = max(valve, (rightmost - leftmost).ceil_div(jet.swivel_step()))
    notices.push(Notice { valve, either })
    (some(first), some(last)) = (jet.cues.first(), jet.cues.last()) else continue
    first_tick = min(first_tick, first.at - longest_rise - either - 1)
    last_tick = max(last_tick, last.until + valve + 2)
  }

  if targets.is_empty() { (first_tick, last_tick) = (0, 0) }
  Score { targets, first_cues, notices, first_tick, last_tick }
}

pub inline fn Score.id_of(self, number: u32) -> CueId {
  jet = @targets[number].jet
  CueId { jet, cue: number - @first_cues[jet] }
}
