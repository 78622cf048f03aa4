# Dancing Garden Fountain
This command plans and previews a musical fountain's show. You describe the pumps, pipes and jets,
and say how high each jet should go on which beats. It launches the water early so that it peaks on
the beat, and trims each valve so that jets don't droop when their neighbors open.

You get a valve program to play on the fountain, an animation of the show from the side, and a
report of the heights that the fountain can't make and the water that goes astray.

## A first show
This is all of shows/trio.show. Each `cue` asks some jets for a height, in meters, on some beats.
The rose is *featured*, so it has first call on the pressure. The other jets are the *background*.

    # Three jets on one small pump. When the featured rose climbs, the ferns give way.
    tempo 90
    basin 500

    pump main head=12 flow=12
    pipe trunk from=main length=6 bore=50
    pipe branch from=trunk length=3 bore=40

    jet rose from=trunk x=0 nozzle=16 delay=0.2 light=pink featured
    jet left from=branch x=-3 nozzle=16 delay=0.1 light=green
    jet right from=branch x=3 nozzle=16 delay=0.1 light=green
    group ferns jets=left,right

    cue ferns at=0 hold=10 height=4 lean=-15,15 sweep=15,-15
    cue rose at=2,4 height=5
    cue rose at=7 hold=2 height=9 light=gold

Build the program with `stet build -o tmp/fountain`, and then run the show:

    $ tmp/fountain shows/trio.show --valves tmp/trio.csv --frames tmp/trio.gif
    3 jets, 5 cues, from -1.21 s to 7.59 s.
    Of 500 L, the pipes hold 16 L and the air up to 9 L.
    2 heights are missed:
    beat  line  jet     asked     got  why
       0    14  left   4.00 m  1.61 m  gave way to featured jets, in the hold at 5.22 s
       0    14  right  4.00 m  1.61 m  gave way to featured jets, in the hold at 5.22 s

The pump can't lift the rose to 9 m and keep the ferns at 4 m, so their cue on line 14 sinks to
1.61 m. Open tmp/trio.gif in a browser to watch that happen. The valve program is in tmp/trio.csv.
For a fuller example, try shows/waltz.show.

## Options
With no options, you get only the report.

| Option | |
|-|-|
| `--valves FILE` | The valve program, as CSV: `seconds,jet,control,value`. A control is `valve` (percent open), `swivel` (degrees) or `light`. A valve's commands are already early by its delay. |
| `--frames FILE` | An animated GIF, at 25 frames a second. It has heights in meters, the beat, and a red dash at each missed height. |
| `--width N` | The frames' width, from 160 to 3840 pixels. It's 640 by default. |
| `--from S`, `--to S` | Keep only the frames between these seconds. One that's missing, or beyond the show, means the show's start or end. |
| `--passage` | Cut the valve program to `--from` and `--to` as well. It needs `--valves`. |
| `--beats` | Print a label for each beat in place of the report, without playing the show. It can't go with `--valves` or `--frames`. |

It exits with 0 even with misses or warnings, 1 for a mistake in the show or a basin that runs dry,
2 for a wrong option or a file that can't be read, and 3 if an output can't be written.

## Show files
Each line has a word for its kind, then a number or a name, and then settings such as `height=4`. A
`#` begins a comment. Define a name before you use it. Numbers have up to three decimals, and the
show is played in *ticks* of 10 ms.

| Line | Setting | Meaning | Range | Default |
|-|-|-|-|-|
| `tempo N` | | beats a minute | 10 to 600 | |
| a later `tempo N` | `at` | the beat that it changes from | above 0, to 100,000 | |
| | `over` | beats that it takes to get there | 0 to 100,000 | 0 |
| `pause N` | | seconds that the music waits | 0.01 to 600 | |
| | `at` | the beat that it waits just after | 0 to 100,000 | |
| `mark N` | | seconds into the recording | 0 to 600,000 | |
| | `at` | the beat that's heard then | 0 to 100,000 | |
| `basin N` | | all the water, in liters | 1 to 100,000,000 | |
| `pump NAME` | `head` | meters that it lifts with no flow | 0.1 to 100 | |
| | `flow` | liters a second with nothing in the way | 0.1 to 10,000 | |
| `pipe NAME` | `from` | the pump or pipe that feeds it | | |
| | `length` | meters | 0.1 to 1000 | |
| | `bore` | millimeters | 5 to 1000 | |
| `jet NAME` | `from` | the pump or pipe that feeds it | | |
| | `x` | meters to the right | -500 to 500 | |
| | `nozzle` | millimeters across | 2 to 200 | |
| | `travel` | the least seconds from shut to fully open | 0.01 to 10 | 0.3 |
| | `delay` | seconds until the valve obeys a command | 0 to 10 | 0 |
| | `swivel` | the most degrees a second that it turns | 1 to 12,000 | 90 |
| | `light` | white, red, amber, gold, green, aqua, blue, violet or pink | | white |
| | `featured` | has first call on the pressure | | |
| `group NAME` | `jets` | jets or groups, with commas between | | |
| `cue JETS` | `at` | one or more beats to peak on. The music starts at beat 0 | 0 to 100,000 | |
| | `height` | meters | 0.1 to 100 | |
| | `hold` | beats to go on peaking for | | 0 |
| | `stagger` | beats from each jet to the next | | 0 |
| | `lean` | degrees to the right | -60 to 60 | 0 |
| | `sweep` | the lean at the end of the hold, if there is one | -60 to 60 | `lean` |
| | `light` | the color from this beat on | | the jet's |

A cue's `height`, `lean`, `sweep` and `light` take one value for all of its jets, or one for each.
Lists have commas between their items, as in `cue left,right at=0,4 height=6,3`. No cue can go on
past beat 100,000, or past 600,000 s. One pump's nozzles can come to 60 square meters, which is
1,909 of the widest.

The opening tempo takes no settings. Tempo changes, pauses and marks come after it, and before the
first cue. Each kind is in strictly rising order of `at`, but the kinds may be mixed, and may share
a beat.

## The report
The first two lines say when the show runs, and how much water it has out of the basin. All times
count from the start of the recording, so the first commands may come before 0.

### Misses
A cue is missed if any of these is true:
- Its water is over 2% or 5 cm off, whichever is more, on the beat or in its hold.
- It peaks over 30 ms late.
- Its last water peaks over half a second before the end that you asked for. A hold that runs past
  its jet's next cue is only played until that cue, and any sweep finishes there.
- It's dropped, because its jet is busy with another cue.

A missed cue gets one row, and a miss of height or lateness comes first. The reason is that it gave
way to featured jets, there wasn't enough pressure, its valve was too slow or its jet was busy.

### Warnings
If any water goes where you didn't send it, a second table follows the misses, in the same order:

    No heights are missed.
    1 warning:
    beat  line  jet   what
     2.5     6  arch  spout of 6.49 m at 2.87 s

A cue's own water runs from the throw for its beat to the end of its hold, as played.

**`leans 50 degrees off`** means that a cue's own water leaves over 5 degrees from the lean that it
asks for at that moment, sweep included. The row gives the most, to the nearest degree. The throw
for the beat always counts, but a hold's last half second, a dropped cue and a shut valve don't. Try
a faster `swivel`, a smaller turn or more time. If a sweep began while the jet was waiting for
pressure or for its valve, lower the cue or its neighbors, or shorten its `travel`.

**`spout of 6.49 m at 2.87 s`** means that water peaks both over 25% and over 25 cm above the height
that its cue asks for, whether or not the cue is missed. A cue's own water gets one row, and so does
each unbroken *stretch* of other water. The row gives the tallest water, or the first on a tie, and
when that peaks. A cue's spouts are in the order that they're thrown. A stretch goes by the cue that
its valve is opening for or shutting from. One that joins two cues goes by the taller, and is listed
under the one that it leads into.

If the nozzle passes upright between two arches, lean them less or leave time for the valve to shut.
If a neighbor shuts just then, or has yet to open, move either cue, or give the neighbor a longer
`travel`, a narrower nozzle or another pump. A shorter `travel` on the spouting jet helps too.

## Fitting a show to a recording
Cues stay in beats, and a few lines at the top say when the beats fall.

    tempo 120
    tempo 60 at=4 over=4
    pause 1.5 at=8
    mark 2.5 at=0
    mark 17.13 at=16

This score slows from 120 to 60 between beats 4 and 8, and then waits for a second and a half. The
marks say where two beats are heard. To place them, import what `--beats` prints as labels beside
the recording in an audio editor, and add a mark wherever the labels stray. There's one for each
whole beat, from 0 to the latest end of any hold as asked, rounded up. It has the time, the time
again and the beat, with tabs between.

- **A gradual change** takes the seconds per beat in a straight line, against beats. The next change
  may begin where it ends, but no sooner.
- **A pause** leaves its own beat's time alone, and moves all later ones. A hold that spans it goes
  on through it, and one that ends on its beat doesn't.
- **Marks** stretch or squeeze all the beats between two of them by one factor, and pauses keep
  their length. A factor below one half or above two is a mistake, on the later mark's line. Beat 0
  counts as marked at 0 s unless you mark it. After the last mark, beats are as written.

Each beat's time is rounded once, to the nearest tick with halves up. With these lines, a time
within a microsecond of a half may go either way. A sweep turns evenly in time. The frames show the
last whole beat that has come, and before beat 0 they count back at the opening tempo.

## Rehearsing a passage
To try one part of a show on the real fountain, add `--passage`. It doesn't change the frames. The
report is still the whole show's, and then has a line for the file, and the passage's own warnings:

    $ tmp/fountain shows/waltz.show --valves tmp/finale.csv --passage --from 44 --to 50
    ...
    The passage has 7,769 commands, from 43.58 s to 50.40 s.

The fountain has to be idle beforehand, with its valves shut and its nozzles upright. The file's
times aren't shifted, and it has three parts:

1. **A lead-in,** just before `--from`, puts each valve and swivel where the skipped rows left it.
   They move no faster than they're allowed to, so a slow swivel makes for a long lead-in. A nozzle
   turns before its valve opens.
2. **The passage** has the whole show's rows from `--from` to `--to`, both included. At `--from`,
   each jet has one light row, with the color that it has then.
3. **A shutdown,** just after `--to`, takes any valve that's still open to 0, as fast as it's
   allowed to go. Nozzles and lights stay as they are. Play the file to its last row.

Water that's thrown before the passage is missing on site, so begin a few seconds early, plus the
valves' longest `delay`.

The lead-in and the shutdown aren't in the frames, and aren't trimmed for pressure, so a jet can
spout. A valve that's been told to open by `--to` still obeys after its delay, though its nozzle no
longer turns. The report has up to two lines for each jet, in the valve program's order:

    In the passage, arch leans 60 degrees off.
    In the passage, arch spouts to 8.00 m at 10.63 s.

- The first is for water that leaves after `--to`, over 5 degrees from the whole show's lean in that
  tick. It gives the most, to the nearest degree.
- The second is for water that peaks both over 25% and over 25 cm above all that leaves that jet in
  the whole show, from a second before it leaves to a second after. It gives the tallest, or the
  first thrown on a tie, and when that peaks.

To be rid of them, put each cut where every valve is already shut, and stays shut for the valves'
longest `delay` afterward. It isn't enough that the frames have no water leaving at the cut.

## Limits
- The pipes are rigid and level, and pressure settles within a tick. There's no water hammer, wind
  or drag, so a real fountain would need its valve program trimmed on site.
- A pipe has one pump. Each pump has its own tree, and they share the basin.
- A hold's last half second may be lost to the jet's next cue, or lean any way, and the report says
  nothing. That's the last half second as you asked for it, even if the hold is cut short.
- A missed cue's row gives just one fault, which may not be its worst. A hold that's reported as a
  little low may also go too high, and that only gets a warning if it's a spout.
- Only a cue's own water is held to 2%. Water that left while the valve was opening may peak too
  high right on the beat, and that's only reported if it's a spout.
- A stretch of water doesn't join two cues if its valve is made to shut on the way to the second, or
  that cue is dropped.
- The background only gives way to keep a featured cue from being too low. If it makes one too high,
  late or cut short, that's just reported.
- The background may give way further than it has to. It's shut for a featured cue that falls short
  even alone, though that may not help. When a pump is really short, it may be shut for a moment
  while a featured valve catches up. If a featured hold droops again and again, it may be shut for
  all of that hold, and as a last resort for the whole show.
- A lowered jet may be late by any amount when the pressure comes back. That's reported as a miss.
- Rarely, a background cue is dropped as "busy with another cue" though its jet is idle and could
  have made it.
- The frames take in every height that's asked for, even one that's far beyond the pump, and crop
  any water that goes far above them all.
- A long show takes minutes if many jets are in a row along a pipe that's too thin for them.

## What's proved, and what's only tested
What's proved holds for every show, in any run that doesn't stop with an internal error. What's only
tested has been tried on many shows. Only the part on passages covers what a passage throws on site.

**Water.** It's proved that after every tick, the basin, the pipes and the air add up to the show's
`basin`, to the microliter, and that none is negative. Each droplet lands when it should. The most
water that's ever in the air is exact for the pressures that were worked out. All that holds however
long the show is, and wherever the frames begin. It's only tested that the pipes stay exactly full,
that there's room to keep every droplet, and that the times are right for the show's start, its end
and a basin running dry.

**Motors.** It's proved that a jet is read with the `travel` and `swivel` on its line, and that the
plan starts with valves shut and nozzles upright, and keeps to those speeds. The valve program and
the preview are proved to read exactly the planned positions. The plan is made in pieces, and every
run checks that they join up before it writes anything. It's only tested that reading the rest of
the show leaves a jet alone, and that the positions become the right rows, for the right jet and
early by its delay.

**Featured jets.** This much is proved, each time that the valves are set:
- The background is slowed just enough to leave every featured jet the pressure that it needs, or to
  nothing if that can't be done. A featured valve is never held back in that way. A background valve
  is only wider than that if it's already as narrow as it may be set in that tick.
- A featured jet needs the pressure for its height, with its valve as wide as it may be set in that
  tick. But a cue may be chosen to wait for its valve. It then still needs the pressure for its
  height with the valve wide open, up to 99.5% of the pump's head.

Those proofs use an estimate of the pressures. That a featured jet really gets its pressure is only
tested, as far as a 50 mm nozzle on a pump of 1 L/s. With nozzles that are far wider for their pump
it may not, and the report has what's missed.

Every run also checks that a featured cue that's high enough without the background is high enough
with it. One that's too low either way may lose no more than 2% or 5 cm to the background. It's
proved that every plan has passed that check, except the last resort of having no background at all.

It's only tested that the background gives way only when it must, and comes back afterward. So are
the choice of the cues that wait, how wide or narrow a valve may be set in a tick, the plan without
the background, when the last resort is taken, and that each jet is planned with its own pipe,
nozzle and `featured`.

**Misses.** Given the heights and times that were planned for a cue, it's proved to count as a miss
in just the cases under Misses. It's only tested that the water really has those heights, and that
the report prints them with the right reasons. It's also only tested that neighbors don't droop,
that a lone cue throws no spout, and that the pressures follow the model below.

**Warnings.** The limits for a spout and a wrong lean, and the rounding of a lean, are proved to be
those under Warnings. It's proved that all the water that's found counts toward a cue's own water or
a stretch. A cue's own water is warned of just when it's a spout, and a stretch is warned of at
least when it's a spout for even the jet's tallest cue. Finding the water is only tested. So are
whose it is, where a cue's own water or a stretch ends, which water counts for a lean, and the rows
and their order.

**Timing.** It's proved that every mark that's been read has its beat at its marked time, and that a
later beat never falls before an earlier one. A beat is rounded to the nearest tick, with halves up.
The pauses that are added up for a beat are just those on earlier beats, each in full. From beat 0
on, the number that's found for a frame is the last whole beat that has come. The times of unmarked
beats are only tested, even with a single tempo. So are which lines are mistakes, giving cues their
beats' times, counting back before beat 0, the labels, and that a show plays as it would if it were
written in seconds.

**Passages.** The moves that are worked out for a jet's lead-in and shutdown are proved to keep to
its motors' speeds. Before `--from`, they take it from shut and upright to where the show has sent
it, nozzle first. After `--to`, they take its valve from where it's been sent to 0. It's only tested
that all those moves get into the file, and so that it leaves no valve open. So are the lights, the
report's line for the file, and that the rows from `--from` to `--to` are the show's.

Given a passage's water and the show's water near it, the spout that's kept is proved to be the
tallest that's over the limits. Finding that water, how far off it leans, and the warnings' lines
are only tested.

**Arithmetic.** Speeds, openings, needed pressures, amounts of water and sweeps are divided in
floats, and that's proved to give the whole-number answers. The build tries the cosine of every
lean. It's also proved that performing a tick and settling its valves allocate no memory. The frames
and their spray, the rest of reading a show, and agreeing with the slow, plain version in src/plain/
are only tested.

## The model and its speed
Everything advances in ticks, in whole numbers. A pump's head falls with the square of its flow. A
pipe loses 0.5 + 0.02 × length / bore velocity heads. A valve that's half open gives half the speed
that the head behind it could. Droplets fly without drag, and land in the basin.

A 30-minute show with 96 jets and 100,000 cues (test/festival.py) takes 2 to 3 s and 70 MB on four
cores, or 8 to 15 s and 90 MB with both outputs.

For programmers, AGENTS.md is a guide to the code and the tests, and NOTES.md has the rules.
