# Notes

## Rules that must always hold
1. Water in the basin, the pipes and the air always adds up to the same whole number of units.
2. No valve or swivel ever moves faster than it's allowed to.
3. When pressure is short, background jets are lowered before the featured ones. They give way only
   for a featured cue that would otherwise fall short, and come back afterward.
4. Water peaks on the beat at the height that was asked for, or the report says that it doesn't.
   Every spout, wrong lean and lost hold, by README.md's limits, is reported too. Every report is
   true of the water that the valve program throws.
5. Opening one jet doesn't make its neighbors droop, as long as the pump and the valves can keep up.
6. The valve program that's saved is the one that was previewed.
7. A marked beat falls at its marked time, and a later beat never falls before an earlier one.
8. The valve program, misses and warnings are those of the same show written out in seconds.
9. From `--from` to `--to`, a passage's valves and swivels get exactly the whole show's commands.
   Rules 3 to 6 are about that whole show. The passage's own spouts and wrong leans are all reported
   as well, and its lines in the report are true of the water that its file throws.
10. A passage never leaves a valve open.

## Other rules

### The background giving way
- With pressure to spare, a featured cue doesn't fall short just because its valve is behind, or
  it's beyond the pump by less than a miss. It does if it would then be missed for being low, or
  become late or too high. When the pump itself is short, a cue falls short even if it's low by less
  than a miss. The background also rises no faster than the featured valves can make up for it.
- The background jets on a pump are all slowed by the same fraction, and other pumps aren't
  affected. Among featured jets, or among background ones, the tallest droop first, with their
  valves wide open.
- The background is shut for as long as a featured jet tries for a height that it can't make even
  alone. It's also shut around any moment at which a featured cue would still droop. It may then
  open a quarter of a second after the cue's last water leaves, or later only if the cue would droop
  again. The same goes for the time before its first water.
- A lowered jet leaves later, so that it still peaks on the beat.

### Cues
- A hold ends before the jet's next cue if the valve has to start moving for another cue, or that
  cue's water has to leave.
- A cue is dropped, and reported, if a later and taller one is using the jet when it should leave.
- Two cues for one jet in the same tick are a mistake.
- A light has its first cue's color before that cue's beat.

### Motors and warnings
- Delays are rounded to the nearest tick, and motors' speeds are rounded down.
- A nozzle turns to its next lean when its valve begins to open, or sooner if it needs to. If it
  can't keep up, it lags behind, and the height is kept.
- A lean is compared with a sweep that begins at the throw for the beat.
- A stretch of water goes by the cues whose own water it touches. Only if there are none does it go
  by the cue that its valve was opening for as its tallest water left, even if that's then dropped.

### Keeping time
- A pause on a marked beat comes after the mark, so it's part of the time until the next mark.
- A cue goes on past 600,000 s if the rounded end of its hold does, as asked. A label may be later.
- Every mark is checked, even one that's after the last cue.
- `--beats` doesn't find a basin that runs dry, and still refuses an option's value that isn't
  valid.

### Water and outputs
- The pipes are filled from the basin before the first command, and stay full.
- If the basin runs dry, nothing is written.
- An output never replaces the show or the other output.
- The valve program is saved before the frames, and is kept if they can't be.
- A missed hold's red dash ends at the jet's next cue, even if the hold was asked to go on.
- For the frames, a beat comes at its exact time, so the number can change a frame after its label.

### Passages
- The lead-in and the shutdown move each motor at its full speed, with any shorter step last. Valves
  get their last lead-in command in the tick before `--from`, and their first to shut in the tick
  after `--to`.
- A passage's row count and times take in its lead-in and shutdown.
- After `--to`, a lean is compared with where the whole show has the nozzle, even if the whole
  show's valve is shut then.
