# Reviews

## 2027-01-08, at 0ca3cbd
I found two bugs. In both, background jets are shut when pressure isn't short.

### What I tried
- 3,900 new shows, held to test/model.py by test/replay.py. Every report was true of the water.
- About 65,000 more, looking for panics, slow runs and cues that are missed for no reason. 3,900 of
  them were at the ends of the ranges. Nothing panicked or was slow.
- Passages of 1,500 shows, against their whole valve programs and the motors' speeds. All were right.
- A hold of 600,000 s (11 s to run), 100,000 each of marks, pauses and tempo changes, a chain of
  2,000 pipes, 500 pumps, and basins that are only just large enough or too small.
- A show cut off at every byte, CR LF, piped input, outputs as input, links to the show and between
  the outputs, a full disk, and four runs saving one file. Nothing was lost. A shell's `<(…)` or
  `>(…)` is refused with "access is denied", though /dev/stdin and /dev/stdout work.

### Bug 1: the background stays shut long after the featured jets have finished

    tempo 60
    basin 1000
    pump main head=12 flow=14
    pipe trunk from=main length=6 bore=50
    pipe branch from=trunk length=4 bore=32
    jet rose from=branch x=0 nozzle=9 travel=3 featured
    jet lily from=branch x=1 nozzle=17 travel=2 featured
    jet fern from=main x=2 nozzle=24
    cue rose at=0 hold=60 height=9
    cue lily at=4,7,10,13,16,19,22,25,28,31,34,37,40,43,46,49,52,55,58 hold=0.25 height=3.5
    cue fern at=3.5,6.5,9.5,12.5,15.5,18.5,21.5,24.5,27.5,30.5 height=8
    cue fern at=33.5,36.5,39.5,42.5,45.5,48.5,51.5,54.5,57.5 height=8
    cue fern at=65,70,75,80,90 height=2

**The right answer:** the last line's five cues all reach 2 m. The last featured valve shuts at
61.31 s, and then fern has the pump to itself. README.md says that the background only gives way to
keep a featured cue from being too low. With rose's hold written as `at=0,4,8,…,56 hold=4`, the
program makes all five, and still misses no featured cue.

**What it did:** the valve program has no command for fern's valve between 3.41 s and 89.23 s, and
the report blames jets that are shut:

      65    13  fern  2.00 m  0.00 m  gave way to featured jets
      70    13  fern  2.00 m  0.00 m  gave way to featured jets
      75    13  fern  2.00 m  0.00 m  gave way to featured jets
      80    13  fern  2.00 m  0.00 m  gave way to featured jets

It grows with the hold. With the same pattern kept up until beat 300, fern is still shut at beat 540,
four minutes later. It's rare, at 17 of 20,000 drawn shows of this shape, all with a slow valve on
rose.

### Bug 2: two close cues on a featured jet shut the background, however large the pump

    tempo 90
    basin 500
    pump main head=12 flow=100
    jet rose from=main x=0 nozzle=12 featured
    jet fern from=main x=3 nozzle=8
    cue fern at=0 hold=20 height=2
    cue rose at=4 height=3
    cue rose at=5 hold=1 height=9

**The right answer:** "No heights are missed." By rule 5, a neighbor doesn't droop while the pump and
the valves can keep up. They can: without the word `featured`, the program makes all three cues. The
jets draw under 2 L/s of the pump's 100. Rose also makes both its heights alone, so this isn't
NOTES.md's case of a featured jet that can't.

**What it did:** fern sinks to nothing and comes back, in the water that leaves from 1.86 s to
2.11 s. It's the same with `flow=10000`.

       0     6  fern  2.00 m  0.00 m  gave way to featured jets, in the hold at 1.98 s

### For the owner to decide
These keep to the rules as they're written, but could hurt on site. The heights are from playing the
valve program on test/model.py. Each show begins with these lines:

    tempo 60
    basin 500
    pump main head=12 flow=12

1. **Should the report tell of a spout in a hold that's also too low?** A cue gets one row, and its
   own water is never a spout. Here slow throws 10.79 m at 10.83 s. Its row says only that it got
   2.75 m for "not enough pressure", and there's no warning.

       jet slow from=main x=0 nozzle=8 travel=2
       jet big from=main x=3 nozzle=42 travel=0.1
       cue big at=2 hold=8 height=3
       cue slow at=5 hold=10 height=3

2. **Should a passage be warned of if it ends within a valve's delay?** With `--passage --to 8.5`,
   this 2 m arch goes 8.00 m straight up. Its valve has been told to open, but its nozzle is never
   turned. The valve doesn't open until 9.11 s, so by the frames this follows README.md's advice to
   "cut where the valves are shut". README.md only blames neighbors for a passage's spouts.

       jet arch from=main x=0 nozzle=12 delay=1
       cue arch at=10 hold=2 height=2 lean=60

3. **Should a lead-in and a shutdown be trimmed, or warned of?** This is NOTES.md's open question.
   With `--passage --from 8 --to 10`, slow throws 8.93 m as big shuts, with no warning. In README.md's
   own example from the waltz, rose reaches 12.14 m, where the whole show's tallest is 11 m.

       jet slow from=main x=0 nozzle=8 travel=2
       jet big from=main x=3 nozzle=40 travel=0.1
       cue big at=2 hold=20 height=3
       cue slow at=5 hold=10 height=3

4. **Should the background be shut for a featured jet that it can't help?** NOTES.md says so. Here a's
   own pipe holds it to 0.28 m, and b is shut for the whole hold, even with `flow=10000`.

       pipe w from=main length=100 bore=20
       jet a from=w x=0 nozzle=16 featured
       jet b from=main x=1 nozzle=4
       cue a,b at=0 hold=5 height=3

5. **Should a hold's last half second be free to lean any way?** README.md says so. Here the end of
   the first hold swings across to the other side, with no warning.

       jet a from=main x=0 nozzle=12 swivel=300
       cue a at=2 hold=3 height=2 lean=-40
       cue a at=5 hold=1 height=2 lean=40

I also tried README.md's gap for nozzles that are far too wide, with 200 mm on a pump of 0.5 L/s. A
featured neighbor was 10% too high, and the report said so.

## 2027-01-08, a second review, at 21ac272
I found three more bugs: a missing warning, a cue that's dropped for no reason, and a slow layout. The
code hasn't changed, so bugs 1 and 2 are still open. The numbers go on from the first review's.

### What I tried
- The frames of about 2,500 shows, half of them at the ends of the ranges, at widths from 160 to
  3840, through a strict GIF decoder of my own. Every cut had exactly the whole film's frames.
- The water's height and the red dashes in 600 shows' frames, against test/model.py. They agreed,
  but for one show whose water leaves the picture.
- 8,000 shows, each also moved in time, mirrored, reordered, played twice, and given delays, idle
  jets and far-off cues. The misses never changed. The warnings did for just two shows, each of which
  gained a spout in its second playing. A basin sized by the report never ran dry.
- About 6,000 shows with and without their background, tick by tick. It never kept a wide-open
  featured jet below a height that it held alone.
- 300,000 small shows, looking for cues that are dropped or late for no reason. None took the last
  resort of shutting the background for the whole show.
- The festival with weak pumps, slow valves, thin pipes, and its jets in a row along one pipe.
- Odd numbers, names, encodings and options, a FIFO as an output, and one core against four. A run
  that's killed while saving keeps the old file, and the next one clears away its hidden part-file.

### Bug 3: a hold that runs past the jet's next cue can lean the wrong way with no warning

    tempo 60
    basin 500
    pump main head=12 flow=12
    jet arch from=main x=0 nozzle=12
    cue arch at=2 hold=10 height=2 lean=-20
    cue arch at=5 hold=1 height=2 lean=20

**The right answer:** a warning that the first cue leans about 39 degrees off, by rule 7. README.md
says that the half second that doesn't count "is the end of the hold as asked, even if the hold is
cut short". This hold is asked to end at 12 s, which is also where `--beats` has "the latest end of
any hold as asked". So all of its water counts.

**What it did:** it says "No heights are missed.", with no warning. Played on test/model.py, the
hold's 2 m water swings from 20 degrees left to 19 right, as it peaks from 4.55 s to 4.99 s.

This is question 5's swing, but seven seconds before the end that was asked for. If the owner meant
"as asked" to stop at the jet's next cue, it's README.md that's wrong.

### Bug 4: a cue is dropped as "busy" while its jet and its pump are idle

    tempo 60
    basin 500
    pump main head=12 flow=6
    jet fern from=main x=0 nozzle=12
    jet rose from=main x=3 nozzle=30 featured
    cue fern at=10 height=4
    cue fern at=10.25 hold=1 height=2
    cue rose at=10.25 height=7

**The right answer:** fern's first cue reaches 4 m. Its water has to leave at 9.10 s, and no valve
opens until 9.18 s. NOTES.md drops a cue when "a later and taller one is using the jet", but the later
one is lower, and doesn't begin to open the valve until 9.45 s. With `height=3` for rose, the program
makes the 4 m, and the other two cues get just what they get here.

**What it did:** it throws nothing for that cue, and gives a reason that isn't true.

       10     6  fern  4.00 m       -  the jet is busy with another cue

It's rare: in 11 of the 300,000 shows, a cue that could be made in full was dropped like this.

### Bug 5: a long show takes minutes if its jets are in a row along a thin pipe
This is README.md's 30-minute festival, with each pump's 48 jets half a meter apart on one pipe:

    python3 test/festival.py | awk '/^jet/ { n = substr($2, 2); $3 = "from=c" n
      print "pipe c" n, "from=" (n % 48 ? "c" n - 1 : "t" n / 48), "length=0.5 bore=80" } 1'

**The right answer:** a report "in seconds", as SPEC.md says. A row of jets is an ordinary layout, and
a designer runs the program to learn that a pipe is too thin. On the same four cores, the festival
itself takes under 3 s, and under 20 s with any weak pump or thin pipes that I tried.

**What it did:** the report alone took 96 s, and 163 s with `bore=65`. With `bore=200`, which misses
fewer cues than the festival does, it took 14 s.

### For the owner to decide
As before, these keep to the written rules, and the heights are from test/model.py. Each show begins
with `tempo 60` and `basin 500`.

6. **Should the report tell of a hold that's ended by the jet's next cue?** NOTES.md ends it there,
   but README.md says only that a hold that ends over half a second early is a miss. Here 17 s of a
   20 s hold are lost, and its whole sweep is squeezed into the other 3 s. The report is clean, so a
   mistyped beat or jet would go unseen.

       pump main head=12 flow=12
       jet a from=main x=0 nozzle=12
       cue a at=2 hold=20 height=2 lean=-40 sweep=40
       cue a at=5 height=2 lean=40 light=red

7. **Should water that peaks on the beat be held to 2%, even if it isn't the cue's own?** Here arch
   peaks at 6.85 m at exactly 7.00 s, with water that left while its valve was opening. That's 14% too
   high, but short of a spout, so the report is clean.

       pump main head=20 flow=20
       pipe trunk from=main length=12 bore=32
       jet tall from=trunk x=0 nozzle=20 travel=0.1
       jet arch from=trunk x=1 nozzle=8
       cue tall at=7 height=6
       cue arch at=7 height=6 lean=-30

8. **Should the frames take in the water that's thrown, and not just what's asked for?** In question
   1's show, the picture ends at about 3.4 m. So neither the report nor the frames tell that the jet
   reaches 10.79 m.

9. **How late may a lowered jet be when the pressure comes back?** NOTES.md sets no limit. Here b is
   reported 0.45 s late, for "not enough pressure". But c has shut by 6.00 s, and b's valve isn't wide
   open until 6.20 s.

       pump main head=20 flow=6
       jet a from=main x=0 nozzle=20
       jet b from=main x=1 nozzle=16
       jet c from=main x=2 nozzle=20 travel=0.1
       cue a at=6 hold=2 height=1
       cue b at=7 hold=4 height=8 lean=-30
       cue c at=6 hold=1 height=8 lean=15
