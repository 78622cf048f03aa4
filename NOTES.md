# Notes

## Open questions
- The spec doesn't say how exact the hydraulics have to be. Here the pipes are rigid and level, and
  pressure settles within a tick, so there's no water hammer, and no wind or drag. A real fountain
  would need its valve program trimmed on site.
- Can two pumps feed one pipe? Here they can't: each pump has its own tree, and they share the basin.
- Does the music change tempo? Here a show has one. At `tempo 60`, beats are seconds, which suits
  music in free time.

## Rules that must always hold
1. Water in the basin, the pipes and the air always adds up to the same whole number of units.
2. No valve or swivel ever moves faster than it's allowed to.
3. When pressure is short, background jets are lowered before the featured ones.
4. Water peaks on the beat at the height that I asked for, or the report tells me that it doesn't.
5. Opening one jet doesn't make its neighbors droop, as long as the pump and the valves can keep up.
6. The valve program that I'm given is the one that was previewed.
