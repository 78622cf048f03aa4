# Notes

## Open questions
- Does a featured cue "fall short" if it's low by less than a miss? Here it does when the pump itself
  is short, since rule 3 puts it first. It also does when the background would rise faster than its
  valve can follow. It doesn't when its valve is already behind and there's pressure to spare.

## Rules that must always hold
1. Water in the basin, the pipes and the air always adds up to the same whole number of units.
2. No valve or swivel ever moves faster than it's allowed to.
3. When pressure is short, background jets are lowered before the featured ones. They give way only
   for a featured cue that would otherwise fall short, and come back afterward.
4. Water peaks on the beat at the height that I asked for, or the report tells me that it doesn't.
5. Opening one jet doesn't make its neighbors droop, as long as the pump and the valves can keep up.
6. The valve program that I'm given is the one that was previewed.
7. Every spout, wrong lean and lost hold, by README.md's limits, is reported, and every report is
   true of the water that the valve program throws. That goes for a passage's file too.
8. A marked beat falls at its marked time, and a later beat never falls before an earlier one.
9. The valve program, misses and warnings are those of the same show written out in seconds.
10. A show with no tempo changes, pauses or marks has the beats that it had before there were any.
11. From `--from` to `--to`, a passage's valves and swivels get exactly the whole show's commands.
12. A passage never leaves a valve open.
13. `--passage` changes only the valve program, and the lines that it adds to the end of the report.

## Other rules
- Background jets on a pump are all slowed by the same fraction. If a featured jet can't make its
  height even alone, they're shut off for as long as it tries. Other pumps aren't affected.
- With pressure to spare, the background doesn't give way to a featured valve that's behind, or to a
  cue that's beyond the pump by less than a miss. It still does if that cue would then be missed for
  being low, or become late or too high.
- Among featured jets, or among background ones, the tallest droop first, with their valves wide open.
- The background rises no faster than the featured valves can make up for it.
- If a featured cue would still droop, the background is shut around that moment, and at worst for
  all of its hold. It may open a quarter of a second after the cue's last water leaves, or later only
  if the cue would droop again. The same goes for the time before its first water.
- A lowered jet leaves later, so that it still peaks on the beat. If the pressure comes back just
  then, it may peak late instead, which is reported.
- A hold ends at the jet's next cue, or sooner if the valve has to start moving for another cue, or
  that cue's water has to leave.
- A cue is dropped, and reported, if a later and taller one is using the jet when it should leave.
- Two cues for one jet in the same tick are a mistake.
- A nozzle turns to its next lean when its valve begins to open, or sooner if it needs to.
- A swivel that can't keep up lags behind, and the height is kept.
- A lean is compared with a sweep that begins at the throw for the beat, and lasts as the hold does,
  or until the jet's next cue.
- A missed hold's red dash ends at the jet's next cue, even if the hold was asked to go on.
- A stretch goes by the cues whose own water it touches. Only if there are none does it go by the
  cue that its valve was opening for as its tallest water left, even if that's then dropped.
- A light changes on its cue's beat, and has its first cue's color before that.
- The pipes are filled from the basin before the first command, and stay full.
- If the basin runs dry, nothing is written. An output never replaces the show or the other output.
- The valve program is saved before the frames, and is kept if they can't be.
- The frames take in every height that's asked for, even one that's far beyond the pump.
- Delays are rounded to the nearest tick, and motors' speeds are rounded down.
- A pause on a marked beat comes after the mark, so it's part of the time until the next mark.
- A cue goes on past 600,000 s if the rounded end of its hold does, as asked. A label may be later.
- Every mark is checked, even one that's after the last cue.
- `--beats` doesn't find a basin that runs dry, and still refuses an option's value that isn't valid.
- For the frames, a beat comes at its exact time, so the number can change a frame after its label.
- A passage's lead-in and shutdown move each motor at its full speed, with any shorter step last.
  Valves get their last lead-in command in the tick before `--from`, and their first to shut in the
  tick after `--to`. A nozzle has finished turning before its own valve is told to open.
- A passage's row count and times take in its lead-in and shutdown.
- For a passage, rules 3 to 6 are about the show that it's cut from.
- After `--to`, a lean is compared with where the whole show has the nozzle, even if the whole show's
  valve is shut then.
