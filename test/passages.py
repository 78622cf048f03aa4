#!/usr/bin/env python3
"""Holds the built program's passages to the whole valve program that it writes for the same show."""
import os
import random
import re
import subprocess
from collections import Counter, defaultdict, namedtuple
from pathlib import Path

import model
from festival import festival
from model import TICKS, nearest_tick
from random_show import random_show, recorded_show

Row = namedtuple("Row", "tick jet control value")

checked = Counter()


def run(*options):
    """Returns the report and the file's rows."""
    command = [os.environ["PROGRAM"], "a.show", "--valves", "a.csv", *options]
    report = subprocess.run(command, check=True, capture_output=True, text=True).stdout
    heading, *lines = Path("a.csv").read_text().splitlines()
    assert heading == "seconds,jet,control,value"
    cells = (line.split(",") for line in lines)
    return report, [Row(nearest_tick(float(seconds)), *rest) for seconds, *rest in cells]


def seconds(tick):
    return f"{tick / TICKS:.2f}"


def left_by(rows, tick):
    """The valves and swivels that the rows up to a tick leave away from 0."""
    moves = (row for row in rows if row.tick <= tick and row.control != "light")
    last = {(row.jet, row.control): float(row.value) for row in moves}
    return {motor: value for motor, value in last.items() if value}


def check_rows(jets, whole, rows, first, last):
    def is_kept(row):
        return first <= row.tick <= last and (row.tick, row.control) != (first, "light")

    lights = {row.jet: row.value for row in whole if row.control == "light" and row.tick <= first}
    expected = [Row(first, jet, "light", lights[jet]) for jet in jets]
    expected += filter(is_kept, whole)
    assert sorted(row for row in rows if first <= row.tick <= last) == sorted(expected)

    before = [row for row in rows if row.tick < first]
    after = [row for row in rows if row.tick > last]
    picked_up = left_by(whole, first - 1)
    assert left_by(rows, first - 1) == picked_up, "it doesn't pick up as the show would"
    assert {(row.jet, row.control) for row in before} == set(picked_up)
    still_open = {motor for motor in left_by(whole, last) if motor[1] == "valve"}
    assert {(row.jet, row.control) for row in after} == still_open
    assert all(control != "valve" for _, control in left_by(rows, rows[-1].tick)), "one is left open"
    checked.update(lead_in=bool(before), shutdown=bool(after), neither=not before + after)


def check_order(jets, rows):
    numbers = {jet: number for number, jet in enumerate(jets)}
    keys = [(row.tick, numbers[row.jet], row.control) for row in rows]
    assert all(a < b for a, b in zip(keys, keys[1:])), "the rows are out of order, or repeated"


def check_speeds(parts, rows):
    positions = defaultdict(float)
    for row in (row for row in rows if row.control != "light"):
        jet = parts[row.jet]
        speed = 100 / float(jet["travel"]) if row.control == "valve" else float(jet["swivel"])
        moved = abs(float(row.value) - positions[row.jet, row.control])
        assert 0 < moved <= speed / TICKS + 1e-9, f"it's too fast, or no move: {row}"
        positions[row.jet, row.control] = float(row.value)


def check(text, rng, count):
    Path("a.show").write_text(text)
    parts, _ = model.read_show(text)
    whole_report, whole = run()
    span = re.search(r"from (\S+) s to (\S+) s", whole_report).groups()
    start, end = (nearest_tick(float(time)) for time in span)
    jets = [row.jet for row in whole if (row.tick, row.control) == (start, "light")]
    light_ticks = [row.tick for row in whole if row.control == "light"]

    def any_tick():
        on_a_row = [rng.choice(whole).tick, rng.choice(light_ticks)]
        return rng.choice([*on_a_row, rng.randint(start, end), start + 1, end])

    assert run("--passage", "--from", "-99", "--to", "9999")[1] == whole
    for _ in range(count):
        first, last = sorted([any_tick(), any_tick()])
        report, rows = run("--passage", "--from", seconds(first), "--to", seconds(last))
        check_rows(jets, whole, rows, first, last)
        check_order(jets, rows)
        check_speeds(parts, rows)
        commands = f"{len(rows):,} command{'s' * (len(rows) > 1)}"
        times = f"from {seconds(rows[0].tick)} s to {seconds(rows[-1].tick)} s"
        assert report == f"{whole_report}The passage has {commands}, {times}.\n"


# This one's passages have many pieces.
check(festival(beats=48), random.Random(0), count=3)

# The slowest motors, whose lead-ins run over several pieces.
slowest = "tempo 60\nbasin 100000\npump p head=10 flow=1000\n" + "".join(
    f"jet j{jet} from=p x=0 nozzle=9 travel=10 delay={jet % 11} swivel=1\n"
    f"cue j{jet} at=1 hold=5 height=2.4 lean={60 - jet % 2 * 120}\n"
    for jet in range(24)
)
check(slowest, random.Random(0), count=3)

for seed in range(60):
    try:
        check((random_show if seed % 5 else recorded_show)(seed), random.Random(seed), count=5)
    except AssertionError as error:
        raise AssertionError(f"random show {seed}") from error

print(dict(checked))
assert len(+checked) == 3
