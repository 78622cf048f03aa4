// What the schedules have the jets do in one leg, which is a short stretch of ticks.
import ./schedule { Ceiling, Shot }
import ./score { Score }

pub data Leg { from: Int, to: Int }

// A shot or a ceiling, some ticks after the leg's start. Cues go by their numbers in the Score.
pub data Launch { cue: u32, after: u16, opening: u16, is_patient: Bool }
pub data Limit { jet: u32, after: u16, opening: u16 }

// The shots and ceilings that can affect a leg, jet by jet and then in order.
pub data Script { launches: List<Launch> = [], limits: List<Limit> = [] }

// Adds what a jet will do in a leg, and then the next thing if it may have to get ready for that.
// The lists begin with the first shot after the leg's start, and the first ceiling not before it.
pub fn Script.add(
  edit self,
  score: Score,
  leg: Leg,
  jet: Size,
  shots: [Shot],
  ceilings: [Ceiling],
) {
  notice = score.notices[jet]
  for shot in shots {
    if shot.start > leg.to + notice.either { break }
    opening = if shot.start > leg.to + notice.valve { 0 } else { shot.opening }
    cue = u32(score.first_cues[jet] + shot.cue)
    @launches.push(Launch {
      cue,
      after: u16(shot.start - leg.from),
      opening,
      is_patient: shot.is_patient,
    })

    if shot.start > leg.to { break }
  }

  for ceiling in ceilings {
    if ceiling.tick > leg.to + notice.valve { break }
    @limits.push(Limit {
      jet: u32(jet),
      after: u16(ceiling.tick - leg.from),
      opening: ceiling.opening,
    })

    if ceiling.tick >= leg.to { break }
  }
}
