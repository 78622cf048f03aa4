#!/usr/bin/env python3
"""Plays the built program's valve programs on model.py, and holds its reports to that water.

    PROGRAM=tmp/fountain test/replay.py [FIRST_SEED LAST_SEED]
"""
import re
import sys
import tempfile
from collections import Counter, defaultdict, namedtuple
from itertools import accumulate, groupby, takewhile

import model
import program
from checks import HALF_CENTIMETER, SAME_TICK, check_all_came_up, rounding
from festival import festival
from model import G, TICKS, nearest_tick
from program import SHOWS
from random_show import random_show, recorded_show

# A peak may be this many ticks late.
LATE = 3

# A hold may end this many ticks early, for the jet's next cue.
EARLY = 50

# The program rounds a sweep to this.
HUNDREDTH_DEGREE = 0.01

ROW = re.compile(
    r" *(?P<beat>\S+) +\d+ +(?P<jet>\S+) +\S+ m +(?:-|(?P<got>\S+) m) +(?P<why>[a-z ]+)"
    r"(?:, (?P<late>\S+) s late|, in the hold at (?P<hold>\S+) s|, ends (?P<early>\S+) s early)?"
)
WARNING = re.compile(
    r" *(?P<beat>\S+) +\d+ +(?P<jet>\S+) +"
    r"(?:spout of (?P<height>\S+) m at (?P<when>\S+) s|leans (?P<degrees>\d+) degrees off)"
)

# `misses` has the report's rows by jet and beat, and `warnings` has a list for each.
Run = namedtuple("Run", "parts cues report misses warnings lights throws")

# Each of these kinds of row, and of cue without one, has to come up in some show.
KINDS = [
    "hit",
    "held for a second",
    "featured",
    "not enough pressure",
    "gave way to featured jets",
    "valve too slow",
    "the jet is busy with another cue",
    "late",
    "low in a hold",
    "too high in a hold",
    "cut short",
    "runs past a cue",
    "spout",
    "spout in a hold",
    "wrong lean",
]

checked = Counter()


def run(text):
    parts, cues = model.read_show(text)
    with tempfile.TemporaryDirectory() as folder:
        report = program.run(text, "--valves", f"{folder}/a.csv", folder=folder)
        moves, lights = model.read_program(parts, f"{folder}/a.csv")

    missed, *warned = re.split(r".* warnings?:\n.*\n", report)
    rows = [ROW.fullmatch(line) for line in missed.splitlines()[4:]]
    misses = {(row["jet"], float(row["beat"])): row for row in rows}
    warnings = defaultdict(list)
    for row in map(WARNING.fullmatch, "".join(warned).splitlines()):
        warnings[row["jet"], float(row["beat"])].append(row)
    ticks = [0, *moves, *(cue.until for each in cues.values() for cue in each)]
    throws = model.perform(parts, moves, range(min(ticks), max(ticks) + 1))
    return Run(parts, cues, report, misses, warnings, lights, throws)


def tolerance(cue):
    return max(cue.height * 0.02, 0.05)


def excess(cue, throw):
    """How far a throw is beyond the tolerance, in units of `rounding`. Over 1 is surely a miss."""
    return (abs(throw.height - cue.height) - tolerance(cue)) / rounding(throw.height)


def on_beat(played, cue):
    """The throws that peak on a cue's beat, or as late as the report says."""
    miss = played.misses.get((cue.jet, cue.beat))
    least, most = [nearest_tick(float(miss["late"]))] * 2 if miss and miss["late"] else [0, LATE]
    first, last = cue.at + least - SAME_TICK, cue.at + most + SAME_TICK
    return [throw for throw in played.throws[cue.jet] if first <= throw.peaks_at <= last]


def hold_from(played, cue, first):
    """The throws from `first` to the hold's end, or until the valve may leave for another cue."""
    launches = [
        other.at - (2 * other.height / G) ** 0.5 * TICKS
        for other in played.cues[cue.jet]
        if other.at > cue.at or (other.at > first.tick and other != cue)
    ]
    next_launch = min(launches, default=float("inf"))
    travel = float(played.parts[cue.jet]["travel"]) * TICKS
    throws = played.throws[cue.jet]
    held = [first]
    for throw in throws[first.tick - throws[0].tick + 1 :]:
        last = held[-1]

        # It may have to reach either end of its travel, with its speed rounded down, a tick early.
        notice = max(last.opening, 1 - last.opening) * travel * 1.02 + 2
        if last.peaks_at >= cue.until - SAME_TICK or throw.tick >= next_launch - notice:
            break
        held.append(throw)
    return held


def is_to_blame(played, miss, cue, throw):
    """Whether the valve and the water were doing what a row's reason says."""
    is_too_high = throw.height > cue.height and excess(cue, throw) > 1
    if miss["why"] == "not enough pressure":
        return (miss["late"] or throw.opening == 1) and not is_too_high
    if miss["why"] == "gave way to featured jets":
        return throw.opening < 1 and not is_too_high

    # A valve that's too slow is at its full speed, or has only just arrived.
    assert miss["why"] == "valve too slow"
    throws = played.throws[cue.jet]
    openings = [0, 0] + [earlier.opening for earlier in throws[: throw.tick - throws[0].tick + 1]]
    moved = max(abs(openings[-1] - openings[-2]), abs(openings[-2] - openings[-3]))
    step = 1 / (float(played.parts[cue.jet]["travel"]) * TICKS)
    return throw.opening < 1 and step < 1 and moved > step - 0.0001


def is_reported(played, miss, cue, throw):
    """Whether a row gives this throw's height and the reason for it, and it's a miss."""
    is_off = miss["late"] or excess(cue, throw) >= -1
    is_got = abs(throw.height - float(miss["got"])) <= HALF_CENTIMETER + rounding(throw.height)
    return is_off and is_got and is_to_blame(played, miss, cue, throw)


def ticks_lost(played, cue, first):
    """How long before the asked end the hold is over or leaves its height, whatever the reason."""
    kept = takewhile(lambda throw: excess(cue, throw) <= 1, uncut_hold(played, cue, first))
    return cue.asked_end - max(throw.peaks_at for throw in kept) - SAME_TICK


def fits_report(played, cue, miss, held):
    if not miss or miss["early"]:
        if any(excess(cue, throw) > 1 for throw in held):
            return False
        lost = ticks_lost(played, cue, held[0])
        return 0 < lost <= nearest_tick(float(miss["early"])) if miss else lost <= EARLY
    if not miss["hold"]:
        return is_reported(played, miss, cue, held[0])

    # The row has the lowest water of the hold, or the highest if none was too low.
    got, slack = float(miss["got"]), HALF_CENTIMETER + rounding(float(miss["got"]))
    low, high = (got, float("inf")) if got < cue.height else (cue.height - tolerance(cue), got)
    return excess(cue, held[0]) <= 1 and all(low - slack <= t.height <= high + slack for t in held)


def check_cue(played, cue):
    """Returns the holds that fit the report. One of them begins with the throw for the beat."""
    miss = played.misses.get((cue.jet, cue.beat))
    checked[miss["why"] if miss else "hit"] += 1
    if miss and not miss["got"]:
        # Another cue's water has to leave, or be held, while this one's would be rising.
        rise = (2 * cue.height / G) ** 0.5 * TICKS
        assert any(
            other.at - (2 * other.height / G) ** 0.5 * TICKS <= cue.at + 1
            and other.until >= cue.at - rise - 1
            for other in played.cues[cue.jet]
            if other != cue
        ), f"the jet isn't busy: {cue}"
        return []

    holds = (hold_from(played, cue, first) for first in on_beat(played, cue))
    holds = [held for held in holds if fits_report(played, cue, miss, held)]
    assert holds, f"the water doesn't do what the report says: {cue}, {miss and miss[0]}"
    checked["held for a second"] += not miss and len(holds[0]) > TICKS
    if not miss:
        return holds

    checked["late"] += bool(miss["late"])
    checked["cut short"] += bool(miss["early"])
    checked["runs past a cue"] += bool(miss["early"]) and cue.asked_end > cue.until
    if miss["why"] == "gave way to featured jets":
        assert "featured" not in played.parts[cue.jet], f"a featured jet gave way: {cue}"
    if miss["hold"]:
        checked["too high in a hold" if float(miss["got"]) > cue.height else "low in a hold"] += 1
        when = nearest_tick(float(miss["hold"]))
        assert any(
            abs(throw.peaks_at - when) <= SAME_TICK and is_reported(played, miss, cue, throw)
            for throw in played.throws[cue.jet]
        ), f"no water peaks then at that height: {miss[0]}"
    return holds


def uncut_hold(played, cue, first):
    """The throws from `first` to the hold's end, as though no other cue took the jet."""
    throws = played.throws[cue.jet]
    for throw in throws[first.tick - throws[0].tick :]:
        yield throw
        if throw.peaks_at >= cue.until - 1 + SAME_TICK:
            return


def spout_limit(cue):
    return max(cue.height * 1.25, cue.height + 0.25)


def check_spouts(played, jet, holds):
    """Each spout is water that's thrown, and none that's too high for its cues goes without one."""
    throws = played.throws[jet]
    spouts = [(cue, row) for cue in holds for row in played.warnings[jet, cue.beat] if row["when"]]
    for cue, row in spouts:
        checked["spout"] += 1
        height, when = float(row["height"]), nearest_tick(float(row["when"]))
        assert any(
            abs(throw.peaks_at - when) <= SAME_TICK
            and abs(throw.height - height) <= HALF_CENTIMETER + rounding(height)
            and throw.height > spout_limit(cue) - rounding(height)
            for throw in throws
        ), f"there's no such spout: {row[0]}"

    for cue, each in holds.items():
        peaks = [max(throw.height - rounding(throw.height) for throw in held) for held in each]
        tallest = min(peaks, default=0)
        checked["spout in a hold"] += tallest > spout_limit(cue)
        assert tallest <= spout_limit(cue) or any(
            float(row["height"]) + HALF_CENTIMETER >= tallest for own, row in spouts if own == cue
        ), f"{cue} throws {tallest:.2f} m, with no warning"

    # A tick with no owner is surely between cues.
    owners = defaultdict(set)
    for cue, each in holds.items():
        for throw in (throw for held in each for throw in uncut_hold(played, cue, held[0])):
            owners[throw.tick].add(cue)

    wet = {throw.tick for throw in throws if throw.opening > 0}
    for is_stray, stretch in groupby(throws, lambda t: t.tick in wet and not owners[t.tick]):
        if not is_stray:
            continue
        stretch = list(stretch)
        first, last = stretch[0].tick, stretch[-1].tick
        cues = owners[first - 1] | owners[last + 1]
        if not wet & {first - 1, last + 1}:
            # The valve was opening for the next cue to be played, or else for one that's dropped.
            cues |= next(owners[t.tick] for t in throws if t.tick > last and owners[t.tick])
            cues |= {cue for cue in holds if not holds[cue]}
        tallest = max(throw.height - rounding(throw.height) for throw in stretch)
        assert tallest <= max(map(spout_limit, cues)) or any(
            float(row["height"]) + HALF_CENTIMETER >= tallest for cue, row in spouts if cue in cues
        ), f"{jet} throws {tallest:.2f} m after tick {first}, with no warning"


def most_off(cue, held, last_peak):
    """The most degrees that a hold's first throw, or any that peaks by then, is off its lean."""
    most = 0
    for age, throw in enumerate(held):
        if throw.opening > 0 and (age == 0 or throw.peaks_at <= last_peak):
            swept = min(age / max(cue.until - cue.at, 1), 1)
            most = max(most, abs(throw.lean - cue.lean - (cue.sweep - cue.lean) * swept))
    return most


def check_lean(played, cue, holds):
    """A cue's row has the most that its water is off, and with no row that's 5 degrees at most."""
    degrees = [int(row["degrees"]) for row in played.warnings[cue.jet, cue.beat] if row["degrees"]]
    assert len(degrees) <= bool(holds), f"too many leans: {cue}"
    checked["wrong lean"] += len(degrees)
    low, high = (max(degrees[0] - 0.5, 5), degrees[0] + 0.5) if degrees else (0, 5)

    def fits(held):
        least = most_off(cue, held, cue.asked_end - EARLY)
        most = most_off(cue, uncut_hold(played, cue, held[0]), cue.asked_end - EARLY + SAME_TICK)
        return least <= high + HUNDREDTH_DEGREE and most >= low - HUNDREDTH_DEGREE

    assert not holds or any(map(fits, holds)), f"the lean isn't {low} to {high} degrees off: {cue}"


def check_priority(text, played):
    """A featured cue that's hit with no background isn't too low with it."""
    featured = [jet for jet in played.cues if "featured" in played.parts[jet]]
    statements = [line.split() for line in text.splitlines()]
    lines = [" ".join(words) for words in statements if words[0] != "cue" or words[1] in featured]
    cues = [cue for jet in featured for cue in played.cues[jet]]
    alone = run("\n".join(lines)) if cues else None
    for cue in cues:
        miss = alone.misses.get((cue.jet, cue.beat))
        if miss and not miss["early"]:
            continue
        checked["featured"] += 1
        holds = [hold_from(played, cue, first) for first in on_beat(played, cue)]
        kept = max((min(throw.height for throw in held) for held in holds), default=0)
        least = cue.height - tolerance(cue) - rounding(kept)
        assert kept >= least, f"the background lowers {cue} to {kept}"


def check_water(played):
    pipes = [part for part in played.parts.values() if part["kind"] == "pipe"]
    in_pipes = sum(model.area(pipe["bore"]) * float(pipe["length"]) * 1000 for pipe in pipes)
    changes = Counter()
    for throws in played.throws.values():
        for throw in throws:
            changes[throw.tick] += throw.liters
            changes[throw.tick + int(2 * (throw.peaks_at - throw.tick)) + 1] -= throw.liters
    in_air = max(accumulate(changes[tick] for tick in sorted(changes)))

    # The report rounds up to a liter.
    reported = re.search(r"pipes hold (\d+) L and the air up to (\d+) L", played.report).groups()
    for liters, exact in zip(reported, [in_pipes, in_air]):
        assert exact * 0.999 <= int(liters) < exact * 1.001 + 1, f"{liters} L isn't {exact}"


def check_lights(played):
    start = nearest_tick(float(re.search(r"from (\S+) s", played.report)[1]))
    for jet, cues in played.cues.items():
        first = (start, cues[0].light if cues else played.parts[jet]["light"])
        changes = [(b.at, b.light) for a, b in zip(cues, cues[1:]) if a.light != b.light]
        assert played.lights[jet] == [first, *changes], f"{jet} has the wrong lights"


def check(text):
    played = run(text)
    for jet, cues in played.cues.items():
        holds = {cue: check_cue(played, cue) for cue in cues}
        check_spouts(played, jet, holds)
        for cue in cues:
            check_lean(played, cue, holds[cue])
    check_water(played)
    check_lights(played)
    return played


if __name__ == "__main__":
    check((SHOWS / "trio.show").read_text())
    check((SHOWS / "waltz.show").read_text())

    # This one is long enough to be performed in parts, and its valve program has many pieces.
    check(festival(beats=168))

    first_seed, last_seed = map(int, sys.argv[1:] or [1, 150])
    for seed in range(first_seed, last_seed + 1):
        try:
            check_priority(random_show(seed), check(random_show(seed)))
            if seed % 10 == 0:
                check(recorded_show(seed))
        except AssertionError as error:
            sys.exit(f"random show {seed}: {error}")

    check_all_came_up(KINDS, checked)
