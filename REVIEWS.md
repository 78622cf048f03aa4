# Reviews

## 2027-01-08, at 0ca3cbd
I found two bugs. In both, background jets are shut when pressure isn't short.

### What I tried
- 3,900 new shows, held to test/model.py by test/replay.py. Every report was true of the water.
- About 65,000 more, looking for panics, slow runs and cues that are missed for no reason. 3,900 of
  them were at the ends of the ranges. Nothing panicked or was slow.
- Passages of 1,500 shows, against their whole valve programs and the motors' speeds. All were right.
- A hold of 600,000 s (11 s to run), 100,000 each of marks, pauses and tempo changes, a chain of
  2,000 pipes, 500 pumps, and basins that are only just large enough or too small.
- A show cut off at every byte, CR LF, piped input, outputs as input, links to the show and between
  the outputs, a full disk, and four runs saving one file. Nothing was lost. A shell's `<(…)` or
  `>(…)` is refused with "access is denied", though /dev/stdin and /dev/stdout work.

### Bug 1: the background stays shut long after the featured jets have finished

    tempo 60
    basin 1000
    pump main head=12 flow=14
    pipe trunk from=main length=6 bore=50
    pipe branch from=trunk length=4 bore=32
    jet rose from=branch x=0 nozzle=9 travel=3 featured
    jet lily from=branch x=1 nozzle=17 travel=2 featured
    jet fern from=main x=2 nozzle=24
    cue rose at=0 hold=60 height=9
    cue lily at=4,7,10,13,16,19,22,25,28,31,34,37,40,43,46,49,52,55,58 hold=0.25 height=3.5
    cue fern at=3.5,6.5,9.5,12.5,15.5,18.5,21.5,24.5,27.5,30.5 height=8
    cue fern at=33.5,36.5,39.5,42.5,45.5,48.5,51.5,54.5,57.5 height=8
    cue fern at=65,70,75,80,90 height=2

**The right answer:** the last line's five cues all reach 2 m. The last featured valve shuts at
61.31 s, and then fern has the pump to itself. README.md says that the background only gives way to
keep a featured cue from being too low. With rose's hold written as `at=0,4,8,…,56 hold=4`, the
program makes all five, and still misses no featured cue.

**What it did:** the valve program has no command for fern's valve between 3.41 s and 89.23 s, and
the report blames jets that are shut:

      65    13  fern  2.00 m  0.00 m  gave way to featured jets
      70    13  fern  2.00 m  0.00 m  gave way to featured jets
      75    13  fern  2.00 m  0.00 m  gave way to featured jets
      80    13  fern  2.00 m  0.00 m  gave way to featured jets

It grows with the hold. With the same pattern kept up until beat 300, fern is still shut at beat 540,
four minutes later. It's rare, at 17 of 20,000 drawn shows of this shape, all with a slow valve on
rose.

### Bug 2: two close cues on a featured jet shut the background, however large the pump

    tempo 90
    basin 500
    pump main head=12 flow=100
    jet rose from=main x=0 nozzle=12 featured
    jet fern from=main x=3 nozzle=8
    cue fern at=0 hold=20 height=2
    cue rose at=4 height=3
    cue rose at=5 hold=1 height=9

**The right answer:** "No heights are missed." By rule 5, a neighbor doesn't droop while the pump and
the valves can keep up. They can: without the word `featured`, the program makes all three cues. The
jets draw under 2 L/s of the pump's 100. Rose also makes both its heights alone, so this isn't
NOTES.md's case of a featured jet that can't.

**What it did:** fern sinks to nothing and comes back, in the water that leaves from 1.86 s to
2.11 s. It's the same with `flow=10000`.

       0     6  fern  2.00 m  0.00 m  gave way to featured jets, in the hold at 1.98 s

### For the owner to decide
These keep to the rules as they're written, but could hurt on site. The heights are from playing the
valve program on test/model.py. Each show begins with these lines:

    tempo 60
    basin 500
    pump main head=12 flow=12

1. **Should the report tell of a spout in a hold that's also too low?** A cue gets one row, and its
   own water is never a spout. Here slow throws 10.79 m at 10.83 s. Its row says only that it got
   2.75 m for "not enough pressure", and there's no warning.

       jet slow from=main x=0 nozzle=8 travel=2
       jet big from=main x=3 nozzle=42 travel=0.1
       cue big at=2 hold=8 height=3
       cue slow at=5 hold=10 height=3

2. **Should a passage be warned of if it ends within a valve's delay?** With `--passage --to 8.5`,
   this 2 m arch goes 8.00 m straight up. Its valve has been told to open, but its nozzle is never
   turned. The valve doesn't open until 9.11 s, so by the frames this follows README.md's advice to
   "cut where the valves are shut". README.md only blames neighbors for a passage's spouts.

       jet arch from=main x=0 nozzle=12 delay=1
       cue arch at=10 hold=2 height=2 lean=60

3. **Should a lead-in and a shutdown be trimmed, or warned of?** This is NOTES.md's open question.
   With `--passage --from 8 --to 10`, slow throws 8.93 m as big shuts, with no warning. In README.md's
   own example from the waltz, rose reaches 12.14 m, where the whole show's tallest is 11 m.

       jet slow from=main x=0 nozzle=8 travel=2
       jet big from=main x=3 nozzle=40 travel=0.1
       cue big at=2 hold=20 height=3
       cue slow at=5 hold=10 height=3

4. **Should the background be shut for a featured jet that it can't help?** NOTES.md says so. Here a's
   own pipe holds it to 0.28 m, and b is shut for the whole hold, even with `flow=10000`.

       pipe w from=main length=100 bore=20
       jet a from=w x=0 nozzle=16 featured
       jet b from=main x=1 nozzle=4
       cue a,b at=0 hold=5 height=3

5. **Should a hold's last half second be free to lean any way?** README.md says so. Here the end of
   the first hold swings across to the other side, with no warning.

       jet a from=main x=0 nozzle=12 swivel=300
       cue a at=2 hold=3 height=2 lean=-40
       cue a at=5 hold=1 height=2 lean=40

I also tried README.md's gap for nozzles that are far too wide, with 200 mm on a pump of 0.5 L/s. A
featured neighbor was 10% too high, and the report said so.
