#!/usr/bin/env python3
"""Runs shows whose numbers are anywhere in README.md's ranges, and often at their ends."""
import math
import random

import program

MOST_SQUARE_METERS = 60


def extreme_show(rng, jets, nozzle=None):
    """Returns a show for one pump, and the square meters of its nozzles."""

    def number(low, high):
        inside = low * (high / low) ** rng.random() if low > 0 else rng.uniform(low, high)
        return rng.choice([low, high, round(inside, 3), round(inside, 3)])

    tempo, junctions = number(10, 600), rng.randint(1, 6)
    lines = [f"tempo {tempo}", "basin 100000000"]
    lines.append(f"pump p0 head={number(0.1, 100)} flow={number(0.1, 10000)}")
    for i in range(1, junctions):
        size = f"length={number(0.1, 1000)} bore={number(5, 1000)}"
        lines.append(f"pipe p{i} from=p{rng.randrange(i)} {size}")

    nozzles = [nozzle or number(2, 200) for _ in range(jets)]
    for jet, millimeters in enumerate(nozzles):
        lines.append(
            f"jet j{jet} from=p{rng.randrange(junctions)} x={number(-500, 500)}"
            f" nozzle={millimeters} travel={number(0.01, 10)} delay={number(0, 10)}"
            f" swivel={number(1, 12000)} {rng.choice(['featured', '', ''])}"
        )
        if nozzle:
            # A crowd asks for the greatest speed, all at once.
            lines.append(f"cue j{jet} at=0 hold={tempo / 10:.3f} height=100 lean=60")
            continue
        seconds = 0
        for _ in range(rng.randint(1, 6)):
            lines.append(
                f"cue j{jet} at={seconds * tempo / 60:.3f} hold={number(0, 2)}"
                f" height={number(0.1, 100)} lean={number(-60, 60)} sweep={number(-60, 60)}"
            )
            seconds += number(0.02, 20)
    return "\n".join(lines), sum(math.pi * (millimeters / 2000) ** 2 for millimeters in nozzles)


def check(seed, jets, nozzle=None):
    rng = random.Random(seed)
    text, square_meters = extreme_show(rng, jets, nozzle)
    width = "160" if nozzle else rng.choice(["160", "333", "3840"])
    options = ["--valves", "/dev/null", "--frames", "a.gif", "--width", width]
    cut = ["--from", "0", "--to", "0.1"]
    run = program.attempt(text, *options, *cut)
    expected = 1 if square_meters > MOST_SQUARE_METERS else 0
    assert run.returncode == expected, f"seed {seed}, {jets} jets: {run.returncode} {run.stderr}"
    if seed % 4 == 2:
        program.run(text, "--valves", "/dev/null", "--passage", *cut)


for seed in range(100):
    check(seed, jets=1 + seed % 20)

# No more than 1,909 of the widest nozzles fit a pump.
for seed, (jets, nozzle) in enumerate([(9000, 200), (1910, 200), (1909, 200), (3000, 2)]):
    check(seed, jets, nozzle)
