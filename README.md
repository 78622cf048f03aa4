# Dancing Garden Fountain
Plans and previews a musical fountain's show. Give it pumps, a tree of pipes, and jet heights timed
to music. It launches water early so that it peaks on the beat, and trims each valve so that jets
don't droop when their neighbors open. You get side-view frames, a valve program, a list of the
heights that the fountain can't make, and warnings of water that goes astray.

    stet build -o tmp/fountain
    tmp/fountain shows/waltz.show --frames tmp/waltz.gif --valves tmp/waltz.csv

That show is a minute long, and takes about a tenth of a second. Open the GIF in a browser. With no options,
you get only the report:

    $ tmp/fountain shows/trio.show
    3 jets, 5 cues, from -1.21 s to 7.59 s.
    Of 500 L, the pipes hold 16 L and the air up to 9 L.
    2 heights are missed:
    beat  line  jet     asked     got  why
       0    14  left   4.00 m  1.61 m  gave way to featured jets, in the hold at 5.22 s
       0    14  right  4.00 m  1.61 m  gave way to featured jets, in the hold at 5.22 s

A miss is anything over 2% or 5 cm off, whichever is more, or over 30 ms late, or a hold whose last
water peaks over half a second before the end that you asked for. A hold that runs past its jet's next
cue is only played until that cue, and any sweep finishes there. A cue gets one row, and a miss of
height or lateness comes first. All times count from the start of the recording, so the first
commands may come before 0.

| Option | |
|-|-|
| `--valves FILE` | The valve program, as CSV: `seconds,jet,control,value`. A control is `valve` (percent open), `swivel` (degrees) or `light`. A valve's commands are already early by its delay. |
| `--frames FILE` | An animated GIF, at 25 frames a second. It has heights in meters, the beat, and a red dash at each missed height. |
| `--width N` | The frames' width, from 160 to 3840 pixels. It's 640 by default. |
| `--from S`, `--to S` | Keep only the frames between these seconds. One that's missing, or beyond the show, means the show's start or end. |
| `--passage` | Cut the valve program to `--from` and `--to` as well. It needs `--valves`. |
| `--beats` | Print a label for each beat in place of the report, without playing the show. It can't go with `--valves` or `--frames`. |

It exits with 0 even with misses or warnings, 1 for a mistake in the show or a basin that runs dry,
2 for a wrong option or a file that can't be read, and 3 if an output can't be written.

## Warnings
If any water goes where you didn't send it, a second table follows the misses, in the same order:

    No heights are missed.
    1 warning:
    beat  line  jet   what
     2.5     6  arch  spout of 6.49 m at 2.87 s

A cue's own water runs from the throw for its beat to the end of its hold, as played.

**`leans 50 degrees off`** is a cue whose own water leaves over 5 degrees from the lean that it asks
for at that moment, sweep included. The row gives the most that it's off, to the nearest degree. The
throw for the beat always counts, and so does the rest of the hold but for the last half second that
you asked for. A dropped cue or a shut valve throws nothing, and doesn't count. To be rid of it:
- Give the jet a faster `swivel`, or ask for a smaller turn.
- Leave more time between this cue and the one before or after it, or give a sweep a longer hold.
- If the swivel is fast enough, the sweep began while the jet was waiting for pressure or for its
  valve. Lower the cue or its neighbors, or give the jet a shorter `travel`.

**`spout of 6.49 m at 2.87 s`** is water that peaks both over 25% and over 25 cm above the height that
its cue asks for, whether or not the cue is missed. A cue's own water gets one row, and so does each
unbroken stretch of other water. The row gives the tallest water, or the first thrown on a tie, and
when that peaks. A cue's spouts are in the order that they're thrown.

A stretch goes by the cue that its valve is opening for or shutting from. One that joins two cues goes
by the taller, and is listed under the one that it leads into. To be rid of a spout:
- If the nozzle passes upright between two arches, lean them less, or leave time between them for the
  valve to shut.
- If a neighbor shuts just then, or has yet to open, move one of the two cues, or give the neighbor
  a longer `travel`, a narrower nozzle or another pump.
- Either way, a valve with a shorter `travel` on the spouting jet helps.

## Show files
    tempo 90
    basin 500
    pump main head=12 flow=12
    pipe trunk from=main length=6 bore=50
    jet rose from=trunk x=0 nozzle=16 delay=0.2 light=pink featured
    jet fern from=trunk x=3 nozzle=12   # not featured, so it's background
    group both jets=rose,fern
    cue both at=0,4 hold=2 height=6,3 lean=0,-15

Define a name before you use it. Numbers have up to three decimals. The opening tempo takes no
settings. Tempo changes, pauses and marks come after it, and before the first cue. Each kind is in
strictly rising order of `at`, but the kinds may be mixed, and may share a beat. No cue can go on
past beat 100,000, or past 600,000 s.
One pump's nozzles can come to 60 square meters, which is 1,909 of the widest.

| Line | Setting | Meaning | Range | Default |
|-|-|-|-|-|
| `tempo N` | | beats a minute | 10 to 600 | |
| a later `tempo N` | `at` | the beat that it changes from | above 0, to 100,000 | |
| | `over` | beats that it takes to get there | 0 to 100,000 | 0 |
| `pause N` | | seconds that the music waits | 0.01 to 600 | |
| | `at` | the beat that it waits just after | 0 to 100,000 | |
| `mark N` | | seconds into the recording | 0 to 600,000 | |
| | `at` | the beat that's heard then | 0 to 100,000 | |
| `basin N` | | all the water, in liters | 1 to 100,000,000 | |
| `pump NAME` | `head` | meters that it lifts with no flow | 0.1 to 100 | |
| | `flow` | liters a second with nothing in the way | 0.1 to 10,000 | |
| `pipe NAME` | `from` | the pump or pipe that feeds it | | |
| | `length` | meters | 0.1 to 1000 | |
| | `bore` | millimeters | 5 to 1000 | |
| `jet NAME` | `from` | the pump or pipe that feeds it | | |
| | `x` | meters to the right | -500 to 500 | |
| | `nozzle` | millimeters across | 2 to 200 | |
| | `travel` | the least seconds from shut to fully open | 0.01 to 10 | 0.3 |
| | `delay` | seconds until the valve obeys a command | 0 to 10 | 0 |
| | `swivel` | the most degrees a second that it turns | 1 to 12,000 | 90 |
| | `light` | white, red, amber, gold, green, aqua, blue, violet or pink | | white |
| | `featured` | has first call on the pressure | | |
| `group NAME` | `jets` | jets or groups, with commas between | | |
| `cue JETS` | `at` | one or more beats to peak on. The music starts at beat 0 | 0 to 100,000 | |
| | `height` | meters | 0.1 to 100 | |
| | `hold` | beats to go on peaking for | | 0 |
| | `stagger` | beats from each jet to the next | | 0 |
| | `lean` | degrees to the right | -60 to 60 | 0 |
| | `sweep` | the lean at the end of the hold, if there is one | -60 to 60 | `lean` |
| | `light` | the color from this beat on | | the jet's |

A cue's `height`, `lean`, `sweep` and `light` take one value for all of its jets, or one for each.

## Fitting a show to a recording
Cues stay in beats, and a few lines at the top say when the beats fall.

1. Write down what the score does. This one slows from 120 to 60 between beats 4 and 8, and then
   waits for a second and a half:

       tempo 120
       tempo 60 at=4 over=4
       pause 1.5 at=8

2. Run `tmp/fountain garden.show --beats > tmp/beats.txt`, and import that as labels beside the
   recording in an audio editor. There's one for each whole beat, from 0 to the latest end of any
   hold as asked, rounded up. A line has the time, the time again and the beat, with tabs between.
3. Mark where beat 0 is heard, if there's silence first, and then a beat near the end:

       mark 2.5 at=0
       mark 17.13 at=16

4. Load the labels again, and add a mark wherever they still stray. You can mark every beat.

If a recording of the waltz is just 1% slow, `mark 53.867 at=96` is all that it needs.

- **A gradual change** takes the seconds per beat in a straight line, against beats. In step 1, beats
  4, 5 and 8 fall at 2, 2.5625 and 5 s. The next change may begin where it ends, but no sooner.
- **A pause** leaves its own beat's time alone, and moves all later ones. A hold that spans it goes
  on through it, and one that ends on its beat doesn't.
- **Marks** stretch or squeeze all the beats between two of them by one factor, and pauses keep their
  length. A factor below one half or above two is a mistake, on the later mark's line. Beat 0 counts
  as marked at 0 s unless you mark it. After the last mark, beats are as written.

Each beat's time is rounded once, to the nearest tick with halves up. With these lines, a time within
a microsecond of a half may go either way. A sweep turns evenly in time. The frames show the last
whole beat that has come, and before beat 0 they count back at the opening tempo.

## Rehearsing a passage
To try one part of a show on the real fountain, add `--passage`. The report is still the whole
show's, and then has a line for the file, and the passage's own warnings:

    $ tmp/fountain shows/waltz.show --valves tmp/finale.csv --passage --from 44 --to 50
    ...
    The passage has 7,769 commands, from 43.58 s to 50.40 s.

The fountain has to be idle beforehand, with its valves shut and its nozzles upright. The file's
times aren't shifted, and it has three parts:

1. **A lead-in,** just before `--from`, puts each valve and swivel where the skipped rows left it.
   They move no faster than they're allowed to, so a slow swivel makes for a long lead-in. A nozzle
   turns before its valve opens.
2. **The passage** has the whole show's rows from `--from` to `--to`, both included. At `--from`,
   each jet has one light row, with the color that it has then.
3. **A shutdown,** just after `--to`, takes any valve that's still open to 0, as fast as it's allowed
   to go. Nozzles and lights stay as they are. Play the file to its last row.

Water that's thrown before the passage is missing on site, so it's best to begin a few seconds
early, and earlier still by the valves' longest `delay`.

The lead-in and the shutdown aren't in the frames, and aren't trimmed for pressure. So a jet can spout
while its neighbors have yet to open, or have already shut. A valve that's been told to open by
`--to` still obeys after its delay, though its nozzle no longer turns. The report compares what the
file throws with what the whole show does, and has up to two lines for each jet, in the valve
program's order:

    In the passage, arch leans 60 degrees off.
    In the passage, arch spouts to 8.00 m at 10.63 s.

- The first is for water that leaves after `--to`, over 5 degrees from the whole show's lean in that
  tick. It gives the most, to the nearest degree.
- The second is for water that peaks both over 25% and over 25 cm above all that leaves that jet in
  the whole show, from a second before it leaves to a second after. It gives the tallest, or the
  first thrown on a tie, and when that peaks.

To be rid of them, put each cut where every valve is already shut, and stays shut for the valves'
longest `delay` afterward. It isn't enough that the frames have no water leaving at the cut.

## The model
Everything advances in ticks of 10 ms, in whole numbers (src/units.stet). A pump's head falls with
the square of its flow. A pipe loses 0.5 + 0.02 × length / bore velocity heads. A valve that's half
open gives half the speed that the head behind it could. Droplets fly without drag, and land in the
basin.

src/planner.stet works backward from each beat, and rehearses the show until the launch times suit
the pressures. src/stage.stet then performs the commands, and src/film.stet draws that.
src/warnings.stet plays them too, and watches where each jet's water goes.

## Limits
- A hold may lose its last half second to the jet's next cue, and the report says nothing.
- The half second that doesn't count for a lean is the end of the hold as asked, even if the hold is
  cut short.
- A stretch of water doesn't join two cues if its valve is made to shut on the way to the second, or
  that cue is dropped.
- The background only gives way to keep a featured cue from being too low. If it makes one too high,
  late or cut short, that's just reported.
- The background is shut for a featured cue that falls short even alone, though that may not help.
  When a pump is really short, it may also be shut for a moment while a featured valve catches up.
  If a featured hold droops again and again, it may be shut for all of that hold.
- A hold's last half second may lean any way, with no warning.
- Only a cue's own water is held to 2%. Water that left while the valve was opening may peak too high
  right on the beat, and that's only reported if it's a spout.
- A lowered jet may be late by any amount when the pressure comes back. That's reported as a miss.
- Rarely, a background cue is dropped as "busy with another cue" though its jet is idle and could have
  made it.
- The frames take in the heights that are asked for, and crop any water that goes far above them.
- A long show takes minutes if many jets are in a row along a pipe that's too thin for them.
- The pipes are rigid and level, and pressure settles within a tick. There's no water hammer, wind
  or drag, so a real fountain would need its valve program trimmed on site.
- A pipe has one pump. Each pump has its own tree, and they share the basin.

## Speed
test/festival.py prints a 30-minute show with 96 jets and about 100,000 cues. On four cores:

| Run | Time | Memory |
|-|-|-|
| The report alone | 1.8 s | 71 MB |
| With `--valves` and `--frames` | 8 s | 90 MB |

With a mark on every beat, it takes about as long.

- Jets are worked on sixteen at a time, in vectors (src/banks.stet). That gains the most where a
  junction has several jets.
- A stretch of a rehearsal that hasn't changed is looked up and not played again
  (src/rehearsal.stet). Rehearsals, the performance and both outputs are cut up among the cores.
- Some quotients, and the places of the spray's sparks, are worked out in floats. Each is either
  exact or checked against a bound on its error, so every answer is that of the whole-number model.

src/plain/ has that model written plainly, a jet and a tick at a time. Only the tests use it.

## What's proved, and what's tested
These go by the rules in NOTES.md. A proof covers every run that doesn't panic. Only what's under
Passages is about what a passage throws on site. The rest is about the whole show.

**Water**
- Proved: after every tick, the basin, the pipes and the air add up to the show's `basin` in
  microliters, and none is negative. Each droplet lands in its own tick.
- Proved: the most water that's ever in the air is found exactly, given the pressures. A long show is
  performed in parts, and no tick or droplet is lost between them, or where the frames begin.
- Only tested: that the pipes stay exactly full, that droplets fit their ring, finding the show's
  first and last ticks, and the tick at which a small basin runs dry.

**Motors' speed**
- Proved: a jet is read with the `travel` and `swivel` on its line. A motor's *step*, the most that it
  may move in a tick, is the largest that keeps to those.
- Proved: the plan begins with valves shut and nozzles upright, and never moves a motor by more than
  its step. The valve program and the preview both read exactly the planned positions.
- Checked on every run: the plan is made in pieces, and each has to begin when and where the last one
  ended. If one didn't, the program would panic before it wrote anything.
- Only tested: that the rest of the reader leaves a jet alone, and turning the positions into the
  file's rows, each for the right jet and early by its delay.

**Priority**
- Proved, each time that the valves' openings are chosen: the background is limited to the largest
  share of its speed that leaves every featured jet the pressure that it needs, or to nothing if no
  share does. That limit never applies to a featured valve. A background valve is only over it when
  it's at the lowest opening that it may choose in that tick.
- That proof goes by an estimate of the pressures, which is refined in rounds. That a featured jet
  really gets its pressure is only tested, as far as a 50 mm nozzle on a pump of 1 L/s. With nozzles
  that are far wider for their pump it may not, and the report has what's missed.
- Proved: a featured jet needs the pressure that gives its speed through the widest opening in its
  reach, unless its cue is *patient*. Then it still needs what gives that speed wide open, short of
  the last 0.5% of the pump's head. A cue is patient if the background would give way only because
  the cue's valve is behind, and the cue is made anyway. Finding those is only tested.
- Checked on every run: a featured cue that's high enough without the background is high enough with
  it. One that's too low either way loses no more than 2% or 5 cm to the background. If the check
  fails, the background is shut for longer and longer around that moment, and as a last resort for
  the whole show. Then it's reopened outside the cues that drooped, as far as the check allows. It's
  proved that every plan but that last resort has passed the check. Being too high, late or cut
  short isn't checked.
- Only tested: that the background gives way only for a featured cue that would otherwise fall short,
  and comes back afterward. It may give way further than it has to, as Limits says.
- Only tested: the plan without the background that the check goes by, when the last resort is taken,
  which of the openings in its reach a valve may choose, and that each jet is planned with its own
  pipe, nozzle and `featured`.

**Heights**
- Proved: given the planner's heights and times for a cue, it's a miss just when it's over 2% and
  5 cm off, over 30 ms late, not played, or ends over half a second before the end that was asked for.
- Only tested: that the water has those heights, on the beat and through the hold, that the report
  prints them with the right reasons, that neighbors don't droop, that a lone cue throws no stray
  spout, and that pressures follow the model.
- A missed cue's row gives just one fault, which may not be its worst. A hold that's reported as a
  little low may also go too high, and that only gets a warning if it's a spout.

**Warnings**
- Proved: given a peak and a cue, the peak is too high just when it's over 25% and over 25 cm above
  the cue. Given the most that a cue is off, that's a wrong lean just when it's over 5 degrees, and
  it's rounded to the nearest.
- Proved: any water that's watched counts toward the height of a cue's own water, or else of its
  stretch. When a cue's own water ends, it gets a warning with that height just when it's too high
  for the cue. A stretch gets one if it's too high for even the jet's tallest cue.
- Only tested: the water that's watched, which ticks are a cue's own and which count for its lean,
  where a cue's own water or a stretch ends and which cue it goes by, and the rows and their order.

**Keeping time**
- Proved: every mark that's been read has its beat at its marked time, and a later beat never falls
  before an earlier one. A beat's tick is the nearest to its time, with halves up. From beat 0 on,
  the number that's found for a frame is the last whole beat that has come.
- Proved: in adding up the pauses before a beat, each one on an earlier beat counts in full, and no
  other counts.
- Only tested: the times of the beats that aren't marked, which lines are mistakes, giving cues their
  beats' ticks, counting back before beat 0, and the labels. So is that a show plays as it would in
  seconds, and that one with a single tempo has the times that it always had.

**Passages**
- Proved of the moves that are worked out for a jet's lead-in and shutdown: no motor goes faster than
  it's allowed to. Before `--from`, they take the jet from shut and upright to where the show's
  commands have sent it, nozzle first. After `--to`, they take its valve from where it's been sent
  to 0.
- Only tested: that all of every jet's moves get into the file, and so that the file leaves no valve
  open. So are the lights, the report's line for the file, and that the rows from `--from` to `--to`
  are the whole show's.
- Proved: given a peak of the passage's and the show's water nearby, it's kept as its jet's spout just
  when it's the tallest yet that's over 25% and over 25 cm above all of that water.
- Only tested: the water that the file throws, which of the show's is nearby, how far off it leans,
  and the warnings' lines.

**Arithmetic**
- Proved: the quotients in floats for speeds, openings, needed pressures, water and sweeps give the
  whole-number answers. The build tries the cosine's series on every lean.
- Proved: performing a tick, and settling its valves, allocate no memory.
- Only tested: the places of the spray's sparks, the frames, the rest of the show file's reader, and
  that plans, warnings, valve programs and frames are exactly those of src/plain/.

test/replay.py plays the valve programs of 168 shows on test/model.py, which shares nothing with the
program. It holds the motors' speeds, the lights, the liters, every cue and every row of the report
to that water. test/extremes.py checks that shows at the ends of the ranges don't panic.
test/recording.py holds the beats' times to test/music.py, which works them out in exact fractions.
test/passages.py holds the passages of 62 shows to their whole valve programs and the motors' speeds,
and their warnings to the water that they throw on test/model.py.
