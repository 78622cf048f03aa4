# Notes

## Open questions
- The spec doesn't say how exact the hydraulics have to be. Here the pipes are rigid and level, and
  pressure settles within a tick, so there's no water hammer, and no wind or drag. A real fountain
  would need its valve program trimmed on site.
- Should the background also give way to keep a featured jet from going too *high*? The spec only
  speaks of short pressure. Here, if background valves shut faster than a featured valve can follow,
  the featured jet overshoots for a moment, and is reported as "valve too slow".
- Should a hold that's cut short be reported? Here it isn't, though a slow valve that has to get
  ready for another cue can lose seconds of one.
- Can two pumps feed one pipe? Here they can't: each pump has its own tree, and they share the basin.
- Does the music change tempo? Here a show has one. At `tempo 60`, beats are seconds, which suits
  music in free time.

## Rules that must always hold
1. Water in the basin, the pipes and the air always adds up to the same whole number of units.
2. No valve or swivel ever moves faster than it's allowed to.
3. When pressure is short, background jets are lowered before the featured ones.
4. Water peaks on the beat at the height that I asked for, or the report tells me that it doesn't.
5. Opening one jet doesn't make its neighbors droop, as long as the pump and the valves can keep up.
6. The valve program that I'm given is the one that was previewed.

## Other rules
- Background jets on a pump are all slowed by the same fraction. If a featured jet can't make its
  height even alone, they're shut off for as long as it tries. Other pumps aren't affected.
- Among featured jets, or among background ones, the tallest droop first, with their valves wide open.
- The background rises no faster than the featured valves can make up for it.
- A lowered jet leaves later, so that it still peaks on the beat.
- A hold ends at the jet's next cue, or sooner if the valve has to start moving for another cue, or
  that cue's water has to leave. That isn't reported as a miss.
- A cue is dropped, and reported, if a later and taller one is using the jet when it should leave.
- Two cues for one jet in the same tick are a mistake.
- A swivel that can't keep up lags behind, and the height is kept. A wrong lean isn't reported.
- A light changes on its cue's beat, and has its first cue's color before that.
- The pipes are filled from the basin before the first command, and stay full.
- If the basin runs dry, nothing is written. An output never replaces the show or the other output.
- Beats and delays are rounded to the nearest tick, and motors' speeds are rounded down.
