# Three jets on one small pump. When the featured rose climbs, the ferns give way.
tempo 90
basin 500

pump main head=12 flow=12
pipe trunk from=main length=6 bore=50
pipe branch from=trunk length=3 bore=40

jet rose from=trunk x=0 nozzle=16 delay=0.2 light=pink featured
jet left from=branch x=-3 nozzle=16 delay=0.1 light=green
jet right from=branch x=3 nozzle=16 delay=0.1 light=green
group ferns jets=left,right

cue ferns at=0 hold=10 height=4 lean=-15,15 sweep=15,-15
cue rose at=2,4 height=5
cue rose at=7 hold=2 height=9 light=gold
