# A waltz for a flower show: 96 beats on 19 jets and two pumps.
tempo 108
basin 4000

# The rose, its four lilies and the arches share one pump.
pump heart head=16 flow=42
pipe trunk from=heart length=12 bore=90
pipe bed from=trunk length=3 bore=65
pipe west from=trunk length=8 bore=50
pipe east from=trunk length=8 bore=50

jet rose from=bed x=0 nozzle=24 travel=0.4 delay=0.15 light=pink featured
jet lily1 from=bed x=-2.4 nozzle=14 delay=0.1 light=gold featured
jet lily2 from=bed x=-1.2 nozzle=14 delay=0.1 light=gold featured
jet lily3 from=bed x=1.2 nozzle=14 delay=0.1 light=gold featured
jet lily4 from=bed x=2.4 nozzle=14 delay=0.1 light=gold featured
jet arch1 from=west x=-9 nozzle=14 delay=0.1 light=violet
jet arch2 from=west x=-6 nozzle=14 delay=0.1 light=violet
jet arch3 from=east x=6 nozzle=14 delay=0.1 light=violet
jet arch4 from=east x=9 nozzle=14 delay=0.1 light=violet

# A row of quick little jets has a pump of its own.
pump border head=8 flow=18
pipe row from=border length=6 bore=65
pipe row-west from=row length=10 bore=40
pipe row-east from=row length=10 bore=40

jet bud0 from=row-west x=-10 nozzle=10 travel=0.1 delay=0.05 light=aqua
jet bud1 from=row-west x=-8 nozzle=10 travel=0.1 delay=0.05 light=aqua
jet bud2 from=row-west x=-6.5 nozzle=10 travel=0.1 delay=0.05 light=aqua
jet bud3 from=row-west x=-5 nozzle=10 travel=0.1 delay=0.05 light=aqua
jet bud4 from=row-west x=-3.5 nozzle=10 travel=0.1 delay=0.05 light=aqua
jet bud5 from=row-east x=3.5 nozzle=10 travel=0.1 delay=0.05 light=aqua
jet bud6 from=row-east x=5 nozzle=10 travel=0.1 delay=0.05 light=aqua
jet bud7 from=row-east x=6.5 nozzle=10 travel=0.1 delay=0.05 light=aqua
jet bud8 from=row-east x=8 nozzle=10 travel=0.1 delay=0.05 light=aqua
jet bud9 from=row-east x=10 nozzle=10 travel=0.1 delay=0.05 light=aqua

group lilies jets=lily1,lily2,lily3,lily4
group arches jets=arch1,arch2,arch3,arch4
group west-buds jets=bud0,bud1,bud2,bud3,bud4
group east-buds jets=bud9,bud8,bud7,bud6,bud5
group buds jets=west-buds,bud5,bud6,bud7,bud8,bud9

# Oom-pah-pah: the rose has the downbeat, and the buds answer.
cue rose at=0,3,6,9 hold=0.5 height=5
cue west-buds at=1,4,7,10 hold=0.25 height=1.5
cue east-buds at=2,5,8,11 hold=0.25 height=1.5 light=green

# A ripple runs along the border while the lily opens and closes.
cue buds at=12,15,18,21 stagger=0.25 hold=0.5 height=3 light=red,amber,gold,green,aqua,aqua,blue,violet,pink,red
cue lilies at=12 hold=6 height=4,5.5,5.5,4 sweep=-22,-9,9,22
cue lilies at=18 hold=5 height=4,5.5,5.5,4 lean=-22,-9,9,22 sweep=12,5,-5,-12 light=amber

# The arches bow to the rose, and then the whole garden sways.
cue arches at=24 hold=11 height=5,3.5,3.5,5 lean=5,5,-5,-5 sweep=26,24,-24,-26
cue rose at=27,30,33 hold=1 height=8 light=red
cue buds at=24 hold=11 height=1 light=green
cue arches,lilies at=36,42 hold=3 height=4.5 lean=-12 sweep=12 light=blue
cue arches,lilies at=39,45 hold=3 height=4.5 lean=12 sweep=-12 light=aqua
cue rose at=36,42 hold=4 height=7 light=white

# Leapfrog, from the edges to the middle.
cue west-buds at=49,52,55,58 stagger=0.333 hold=0.4 height=2.5 lean=18 light=gold
cue east-buds at=49,52,55,58 stagger=0.333 hold=0.4 height=2.5 lean=-18 light=gold
cue rose at=51,54,57,60 hold=0.5 height=9

# The bloom climbs, a bar at a time.
cue lilies at=63 hold=3 height=2,3,3,2 lean=-14,-6,6,14 light=green
cue lilies at=66 hold=3 height=3.5,5,5,3.5 lean=-14,-6,6,14 light=gold
cue lilies at=69 hold=3 height=5,7,7,5 lean=-14,-6,6,14 light=amber
cue rose at=66 hold=3 height=6.5
cue rose at=69 hold=3 height=9
cue buds at=63,66,69 hold=2 height=1,1.5,2,2.5,3,3,2.5,2,1.5,1 light=blue

# The finale asks for more than the pump has, so the arches sink while the rose is at its tallest.
cue arches at=72 hold=21 height=6,5,5,6 lean=16,10,-10,-16 sweep=-4,-8,8,4
cue lilies at=72 hold=21 height=5.5,7.5,7.5,5.5 lean=-14,-6,6,14 sweep=-20,-8,8,20 light=gold
cue rose at=75,81 hold=3 height=10.5 light=red
cue rose at=87 hold=8 height=11
cue buds at=72,75,78,81,84,87,90 stagger=0.125 hold=1 height=3 light=white
