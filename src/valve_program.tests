import ./samples

test "commands are listed in the order that they're sent" {
  show = samples.parse("""
    tempo 60
    basin 100
    pump p head=19.62 flow=10000
    jet a from=p x=0 nozzle=2 travel=0.04 delay=0.1 swivel=200
    jet b from=p x=1 nozzle=2 light=blue
    cue a at=0 height=4.905 light=red
    cue a at=3 height=4.905 lean=-3 light=gold
    """)
  var out = List<u8>()
  write(show, planner.plan(show), -120, bytes => out.extend(bytes))

  // Half open gives a quarter of the head, and that water rises for a second.
  expect out.utf8_lossy() == """
    seconds,jet,control,value
    -1.20,a,light,red
    -1.20,b,light,blue
    -1.12,a,valve,25.00
    -1.11,a,valve,50.00
    -1.09,a,valve,25.00
    -1.08,a,valve,0.00
    1.87,a,valve,0.07
    1.88,a,valve,25.07
    1.89,a,valve,50.07
    1.91,a,valve,25.07
    1.92,a,valve,0.07
    1.93,a,valve,0.00
    1.98,a,swivel,-1.00
    1.99,a,swivel,-3.00
    3.00,a,light,gold

    """
}
