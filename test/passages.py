#!/usr/bin/env python3
"""Holds the built program's passages to the whole valve program that it writes for the same show.

It also plays both on model.py, and holds the passage's warnings to that water.
"""
import random
import re
from collections import Counter, defaultdict, namedtuple
from pathlib import Path

import model
import program
from checks import HALF_CENTIMETER, SAME_TICK, check_all_came_up, rounding
from festival import festival
from model import TICKS, nearest_tick
from random_show import random_show, recorded_show

Row = namedtuple("Row", "tick jet control value")

WARNING = re.compile(
    r"In the passage, (?P<jet>\S+) "
    r"(?:leans (?P<degrees>\d+) degrees off|spouts to (?P<height>\S+) m at (?P<when>\S+) s)\."
)

# Each of these has to come up in some passage.
KINDS = ["lead-in", "shutdown", "no lead-in or shutdown", "wrong lean", "early spout", "late spout"]

checked = Counter()


def run(text, *options):
    """Returns the report and the file's rows."""
    report = program.run(text, "--valves", "a.csv", *options)
    heading, *lines = Path("a.csv").read_text().splitlines()
    assert heading == "seconds,jet,control,value"
    cells = (line.split(",") for line in lines)
    return report, [Row(nearest_tick(float(seconds)), *rest) for seconds, *rest in cells]


def seconds(tick):
    return f"{tick / TICKS:.2f}"


def left_by(rows, tick):
    """The valves and swivels that the rows up to a tick leave away from 0."""
    moves = (row for row in rows if row.tick <= tick and row.control != "light")
    last = {(row.jet, row.control): float(row.value) for row in moves}
    return {motor: value for motor, value in last.items() if value}


def check_rows(jets, whole, rows, first, last):
    def is_kept(row):
        return first <= row.tick <= last and (row.tick, row.control) != (first, "light")

    lights = {row.jet: row.value for row in whole if row.control == "light" and row.tick <= first}
    expected = [Row(first, jet, "light", lights[jet]) for jet in jets]
    expected += filter(is_kept, whole)
    assert sorted(row for row in rows if first <= row.tick <= last) == sorted(expected)

    before = [row for row in rows if row.tick < first]
    after = [row for row in rows if row.tick > last]
    picked_up = left_by(whole, first - 1)
    assert left_by(rows, first - 1) == picked_up, "it doesn't pick up as the show would"
    assert {(row.jet, row.control) for row in before} == set(picked_up)
    still_open = {motor for motor in left_by(whole, last) if motor[1] == "valve"}
    assert {(row.jet, row.control) for row in after} == still_open
    assert all(control != "valve" for _, control in left_by(rows, rows[-1].tick)), "one is left open"
    checked["lead-in"] += bool(before)
    checked["shutdown"] += bool(after)
    checked["no lead-in or shutdown"] += not before + after


def check_order(jets, rows):
    numbers = {jet: number for number, jet in enumerate(jets)}
    keys = [(row.tick, numbers[row.jet], row.control) for row in rows]
    assert all(a < b for a, b in zip(keys, keys[1:])), "the rows are out of order, or repeated"


def check_speeds(parts, rows):
    positions = defaultdict(float)
    for row in (row for row in rows if row.control != "light"):
        jet = parts[row.jet]
        speed = 100 / float(jet["travel"]) if row.control == "valve" else float(jet["swivel"])
        moved = abs(float(row.value) - positions[row.jet, row.control])
        assert 0 < moved <= speed / TICKS + 1e-9, f"it's too fast, or no move: {row}"
        positions[row.jet, row.control] = float(row.value)


def play(parts):
    """Returns the last file's throws on an idle fountain, by jet and tick."""
    moves, _ = model.read_program(parts, "a.csv")
    throws = model.perform(parts, moves, range(min(moves, default=0), max(moves, default=0) + 1))
    return {jet: {throw.tick: throw for throw in each} for jet, each in throws.items()}


def check_lean(shown, wet, last, row):
    def shown_lean(tick):
        return shown[min(tick, next(reversed(shown)))].lean

    offs = [abs(throw.lean - shown_lean(throw.tick)) for throw in wet if throw.tick > last]
    hundredths = round(max(offs, default=0) * 100)
    expected = (hundredths + 50) // 100 if hundredths > 500 else None
    assert (row and int(row["degrees"])) == expected, f"it leans {hundredths / 100} degrees off"
    checked["wrong lean"] += bool(row)


def check_spout(shown, wet, last, row):
    """The row is of water that may be a spout, and no water that surely is one is taller."""

    def is_spout(throw, doubt):
        height = throw.height + doubt * 3 * rounding(throw.height)
        ticks = [throw.tick, *range(throw.tick - TICKS, throw.tick + TICKS + 1)]
        near = (shown[tick].height if tick in shown else 0 for tick in ticks)
        return all(height > other * 1.25 and height > other + 0.25 for other in near)

    height = float(row["height"]) if row else 0
    slack = HALF_CENTIMETER + rounding(height)
    hidden = [throw for throw in wet if throw.height > height + slack and is_spout(throw, -1)]
    assert not hidden, f"there's no warning of {hidden[0]}"
    if row:
        when = nearest_tick(float(row["when"]))
        then = [throw for throw in wet if abs(throw.peaks_at - when) <= SAME_TICK]
        found = [t for t in then if abs(t.height - height) <= slack and is_spout(t, 1)]
        assert found, f"there's no such spout: {row[0]}"
        checked["late spout" if found[0].tick > last else "early spout"] += 1


def check_warnings(jets, shown, thrown, last, lines):
    warnings = [WARNING.fullmatch(line) for line in lines]
    keys = [(jets.index(row["jet"]), bool(row["when"])) for row in warnings]
    assert all(a < b for a, b in zip(keys, keys[1:])), "the warnings are out of order, or repeated"
    rows = dict(zip(keys, warnings))
    for number, jet in enumerate(jets):
        wet = [throw for throw in thrown[jet].values() if throw.opening > 0]
        check_lean(shown[jet], wet, last, rows.get((number, False)))
        check_spout(shown[jet], wet, last, rows.get((number, True)))


def check(text, rng, count):
    parts, _ = model.read_show(text)
    whole_report, whole = run(text)
    shown = play(parts)
    span = re.search(r"from (\S+) s to (\S+) s", whole_report).groups()
    start, end = (nearest_tick(float(time)) for time in span)
    jets = [row.jet for row in whole if (row.tick, row.control) == (start, "light")]
    light_ticks = [row.tick for row in whole if row.control == "light"]

    def any_tick():
        on_a_row = [rng.choice(whole).tick, rng.choice(light_ticks)]
        return rng.choice([*on_a_row, rng.randint(start, end), start + 1, end])

    assert run(text, "--passage", "--from", "-99", "--to", "9999")[1] == whole
    for _ in range(count):
        first, last = sorted([any_tick(), any_tick()])
        report, rows = run(text, "--passage", "--from", seconds(first), "--to", seconds(last))
        check_rows(jets, whole, rows, first, last)
        check_order(jets, rows)
        check_speeds(parts, rows)
        commands = f"{len(rows):,} command{'s' * (len(rows) > 1)}"
        times = f"from {seconds(rows[0].tick)} s to {seconds(rows[-1].tick)} s"
        opening = f"{whole_report}The passage has {commands}, {times}.\n"
        assert report.startswith(opening)
        check_warnings(jets, shown, play(parts), last, report[len(opening) :].splitlines())


# This one's passages have many pieces.
check(festival(beats=48), random.Random(0), count=3)

# The slowest motors, whose lead-ins run over several pieces.
slowest = "tempo 60\nbasin 100000\npump p head=10 flow=1000\n" + "".join(
    f"jet j{jet} from=p x=0 nozzle=9 travel=10 delay={jet % 11} swivel=1\n"
    f"cue j{jet} at=1 hold=5 height=2.4 lean={60 - jet % 2 * 120}\n"
    for jet in range(24)
)
check(slowest, random.Random(0), count=3)

for seed in range(60):
    try:
        check((random_show if seed % 5 else recorded_show)(seed), random.Random(seed), count=5)
    except AssertionError as error:
        raise AssertionError(f"random show {seed}") from error

check_all_came_up(KINDS, checked)
