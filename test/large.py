#!/usr/bin/env python3
"""Runs a ten-minute show of 64 jets, whose pump is too weak for it, through every output."""
import os
import random
import time
from itertools import takewhile

import program

rng = random.Random(1)
lines = ["tempo 120", "basin 100000", "pump p head=20 flow=130", "pipe t from=p length=10 bore=300"]
lines += [f"pipe b{branch} from=t length=10 bore=65" for branch in range(8)]
for jet in range(64):
    role = "featured" if jet % 4 == 0 else ""
    lines.append(f"jet j{jet} from=b{jet // 8} x={jet / 2} nozzle=14 delay=0.1 {role}")
    for beat in range(jet % 3, 1200, 4):
        hold, height, lean = rng.randint(0, 2), rng.randint(1, 12), rng.randint(-20, 20)
        lines.append(f"cue j{jet} at={beat} hold={hold} height={height} lean={lean}")

start = time.monotonic()
report = program.run("\n".join(lines), "--valves", "v.csv", "--frames", "f.gif").splitlines()
print(f"it took {time.monotonic() - start:.1f} s")

assert report[0].startswith("64 jets, 19,200 cues"), report[0]
assert os.path.getsize("v.csv") > 1_000_000 and os.path.getsize("f.gif") > 1_000_000

# The featured jets fit this pump, so none may be low, and the background has to give way.
rows = [line.split() for line in takewhile(lambda line: "warning" not in line, report[4:])]
assert any("gave" in row for row in rows)
low = [row for row in rows if int(row[2][1:]) % 4 == 0 and float(row[5]) < float(row[3])]
assert not low, low[:3]
