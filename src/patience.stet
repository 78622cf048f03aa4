// Keeps the background from giving way when there's pressure to spare.
//
// A featured valve is behind if it has yet to open as far as its cue calls for, or never could. It
// then takes all the pressure that there is, though its cue may be made just as well without. A cue
// is hurried if the background gave way for no other reason. A patient cue waits for its valve.
import ./draft { Draft }
import ./outcome { is_late, is_too_high, is_too_low }
import ./show { Cue, CueId, Pump }
import ./takes { Extremes }

// Makes each hurried cue patient, for as long as that does it no harm. A cue is only taken up once
// and refused once, so the rounds come to an end.
pub fn try_on(edit draft: Draft, pump: Pump) {
  if draft.hurried.is_empty() { return }
  at_first = draft.extremes()
  var refused = Set<CueId>()
  loop {
    patient = draft.hurried.keys().filter(id => not refused.has(id))
    if patient == draft.patient { return }
    draft.patient = patient
    draft.perfect(pump, shut: [])
    latest = draft.extremes()
    for id in draft.patient {
      is_made =
        latest.get(id) is some(now) and is_unharmed(pump.cue(id), now, at_first.get(id) else now)
      if not is_made { refused.add(id) }
    }
  }
}

// Whether a cue is high enough, and is only late or too high if it was before.
fn is_unharmed(cue: Cue, now: Extremes, before: Extremes) -> Bool {
  not is_too_low(cue, now.lowest)
    and (not is_late(cue, now.first_peak) or is_late(cue, before.first_peak))
    and (not is_too_high(cue, now.highest) or is_too_high(cue, before.highest))
}
