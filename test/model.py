"""A fountain that's modeled from README.md, in floats and SI units. It shares nothing with src/."""
import csv
import math
from collections import defaultdict, namedtuple

from music import Music

G = 9.81
TICKS = 100  # in a second

# `at`, `until` and `asked_end` are in ticks.
Cue = namedtuple("Cue", "jet beat at until asked_end height light lean sweep")

# The water that a jet throws in one tick. It peaks at a time that's in ticks, but isn't whole.
Throw = namedtuple("Throw", "tick opening peaks_at height liters lean")


def nearest_tick(seconds):
    return math.floor(seconds * TICKS + 0.5 + 1e-9)


def read_show(text):
    """Returns the pumps, pipes and jets by name, and each jet's cues in order."""
    parts, groups, cues, music = {}, {}, {}, Music(text)
    for line in text.splitlines():
        words = line.split("#")[0].split()
        if not words:
            continue
        kind, name = words[:2]
        settings = dict(word.partition("=")[::2] for word in words[2:])
        if kind in ("pump", "pipe"):
            parts[name] = {"kind": kind, **settings}
        elif kind == "jet":
            defaults = {"travel": 0.3, "delay": 0, "swivel": 90, "light": "white"}
            parts[name] = {"kind": kind, **defaults, **settings}
            groups[name], cues[name] = [name], []
        elif kind == "group":
            groups[name] = [jet for group in settings["jets"].split(",") for jet in groups[group]]
        elif kind == "cue":
            heights, hold = settings["height"].split(","), float(settings.get("hold", 0))
            for i, jet in enumerate(jet for group in name.split(",") for jet in groups[group]):
                lights = settings.get("light", parts[jet]["light"]).split(",")
                height, light = float(heights[i % len(heights)]), lights[i % len(lights)]
                leans = settings.get("lean", "0").split(",")
                sweeps = settings["sweep"].split(",") if "sweep" in settings else leans
                lean, sweep = float(leans[i % len(leans)]), float(sweeps[i % len(sweeps)])
                for start in settings["at"].split(","):
                    beat = round(float(start) + i * float(settings.get("stagger", 0)), 3)
                    at, until = music.tick(beat), music.tick(beat + hold)
                    cues[jet].append(Cue(jet, beat, at, until, until, height, light, lean, sweep))

    # A hold is only played until the jet's next cue.
    for each in cues.values():
        each.sort()
        each[:-1] = [a._replace(until=min(a.until, b.at)) for a, b in zip(each, each[1:])]
    return parts, cues


def area(millimeters):
    return math.pi * (float(millimeters) / 2000) ** 2


def resistance(part):
    """The head that a pump or a pipe loses, over the square of its flow."""
    if part["kind"] == "pump":
        return float(part["head"]) / (float(part["flow"]) / 1000) ** 2
    loss = 0.5 + 0.02 * float(part["length"]) / (float(part["bore"]) / 1000)
    return loss / (2 * G * area(part["bore"]) ** 2)


def jet_speeds(parts, openings):
    conductance = defaultdict(float)  # The flow beyond each junction is this times √head.
    for name, part in reversed(parts.items()):
        if part["kind"] == "jet":
            conductance[part["from"]] += area(part["nozzle"]) * openings[name] * math.sqrt(2 * G)
        elif part["kind"] == "pipe":
            beyond = conductance[name]
            conductance[part["from"]] += beyond / math.sqrt(1 + resistance(part) * beyond**2)

    heads, speeds = {}, {}
    for name, part in parts.items():
        before = float(part["head"]) if part["kind"] == "pump" else heads[part["from"]]
        if part["kind"] == "jet":
            speeds[name] = openings[name] * math.sqrt(2 * G * before)
        else:
            heads[name] = before / (1 + resistance(part) * conductance[name] ** 2)
    return speeds


def read_program(parts, path):
    """Returns the moves by the tick at which they're obeyed, and each jet's changes of light."""
    moves, lights = defaultdict(dict), defaultdict(list)
    with open(path) as file:
        rows = list(csv.DictReader(file))
    assert rows == sorted(rows, key=lambda row: float(row["seconds"])), "the rows are out of order"
    for row in rows:
        jet, control, tick = row["jet"], row["control"], nearest_tick(float(row["seconds"]))
        if control == "light":
            lights[jet].append((tick, row["value"]))
            continue
        if control == "valve":
            tick += nearest_tick(float(parts[jet]["delay"]))
        assert (jet, control) not in moves[tick], f"two at once: {row}"
        moves[tick][jet, control] = float(row["value"])
    return moves, lights


def perform(parts, moves, ticks):
    """Returns each jet's Throw in every tick. It refuses a move that's too fast for its motor."""
    jets = {name: part for name, part in parts.items() if part["kind"] == "jet"}
    motors, throws = defaultdict(float), defaultdict(list)
    for tick in ticks:
        for (jet, control), value in moves.get(tick, {}).items():
            travel, swivel = float(jets[jet]["travel"]), float(jets[jet]["swivel"])
            step = (100 / travel if control == "valve" else swivel) / TICKS
            moved = abs(value - motors[jet, control])
            assert moved <= step + 1e-9, f"{jet}'s {control} is too fast in tick {tick}"
            motors[jet, control] = value
        openings = {jet: motors[jet, "valve"] / 100 for jet in jets}
        assert all(0 <= opening <= 1 for opening in openings.values())
        for jet, speed in jet_speeds(parts, openings).items():
            lean = motors[jet, "swivel"]
            upward = speed * math.cos(math.radians(lean))
            liters = area(jets[jet]["nozzle"]) * speed * 1000 / TICKS
            peaks_at, height = tick + upward / G * TICKS, upward**2 / (2 * G)
            throws[jet].append(Throw(tick, openings[jet], peaks_at, height, liters, lean))

    assert not any(openings.values()), "a valve is left open"
    return throws
