#!/usr/bin/env python3
"""Checks that the built program writes exactly the bytes that it's known to.

The digests are of the report, the valve program and the frames. The built program is the only one
that uses several cores and vector instructions, so the tests in src/ can't check this.
"""
import hashlib
import os
from pathlib import Path

import program
from festival import festival

WALTZ = (program.SHOWS / "waltz.show").read_text()

# On this one's second pump, a featured jet droops until the background is shut around it.
LOW_HEAD = festival(5, 900, 200).replace("travel=0.25", "travel=0.4").replace("head=22", "head=16")

# Long silences, slow motors, and water that flies for nine seconds.
SPARSE = """
tempo 30
basin 100000
pump p head=100 flow=900
pipe q from=p length=30 bore=200
jet a from=q x=-400 nozzle=90 travel=10 delay=10 swivel=1 featured
jet b from=p x=300 nozzle=200 travel=0.01 swivel=12000 light=red
cue a at=0,400,2000 hold=90 height=80 lean=-60 sweep=60
cue b at=1,2,3,420,2001 hold=0.5 height=100 lean=20 sweep=-35
"""

CASES = [
    ("waltz", WALTZ, [], "723a340294932aa4"),
    ("widest", WALTZ, ["--width", "3840", "--from", "44", "--to", "46"], "9feeba6da9088b52"),
    ("narrowest", WALTZ, ["--width", "161"], "36a085142f366013"),
    ("low head", LOW_HEAD, ["--from", "375", "--to", "390"], "7da67a36fcb94b03"),
    ("sparse", SPARSE, ["--from", "-20", "--to", "30"], "65cec1ec8af7b58b"),
    ("festival", festival(), ["--from", "1730", "--to", "1760"], "b6f0dccb251a0f4b"),
]

differing = []
for name, show, options, expected in CASES:
    report = program.run(show, "--valves", "a.csv", "--frames", "a.gif", *options, text=False)
    digest = hashlib.sha256(report)
    for output in ["a.csv", "a.gif"]:
        digest.update(Path(output).read_bytes())
        os.remove(output)
    if digest.hexdigest()[:16] != expected:
        differing.append((name, digest.hexdigest()[:16]))

assert not differing, differing
