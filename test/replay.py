#!/usr/bin/env python3
"""Replays the built program's valve program on a model that's written from README.md, in floats.

It checks that no motor is too fast, and that each cue is either reported or peaks on its beat.
"""
import csv
import math
import os
import subprocess
from collections import defaultdict
from pathlib import Path

G = 9.81
SHOWS = Path(__file__).resolve().parent.parent / "shows"


def read_show(path):
    parts, groups, cues = {}, {}, []
    for line in path.read_text().splitlines():
        words = line.split("#")[0].split()
        if not words:
            continue
        kind, name = words[:2]
        settings = dict(word.partition("=")[::2] for word in words[2:])
        if kind == "tempo":
            beat_seconds = 60 / float(name)
        elif kind in ("pump", "pipe", "jet"):
            parts[name] = {"kind": kind, **settings}
            groups[name] = [name]
        elif kind == "group":
            groups[name] = [jet for group in settings["jets"].split(",") for jet in groups[group]]
        elif kind == "cue":
            heights = settings["height"].split(",")
            for i, jet in enumerate(jet for group in name.split(",") for jet in groups[group]):
                for at in settings["at"].split(","):
                    beat = round(float(at) + i * float(settings.get("stagger", 0)), 3)
                    cues.append((jet, beat, beat * beat_seconds, float(heights[i % len(heights)])))
    return parts, cues


def area(millimeters):
    return math.pi * (float(millimeters) / 2000) ** 2


def resistance(part):
    """The head that a pump or a pipe loses, over the square of its flow."""
    if part["kind"] == "pump":
        return float(part["head"]) / (float(part["flow"]) / 1000) ** 2
    loss = 0.5 + 0.02 * float(part["length"]) / (float(part["bore"]) / 1000)
    return loss / (2 * G * area(part["bore"]) ** 2)


def jet_speeds(parts, openings):
    conductance = defaultdict(float)  # The flow beyond each junction is this times √head.
    for name, part in reversed(parts.items()):
        if part["kind"] == "jet":
            conductance[part["from"]] += area(part["nozzle"]) * openings[name] * math.sqrt(2 * G)
        elif part["kind"] == "pipe":
            beyond = conductance[name]
            conductance[part["from"]] += beyond / math.sqrt(1 + resistance(part) * beyond**2)

    heads, speeds = {}, {}
    for name, part in parts.items():
        before = float(part["head"]) if part["kind"] == "pump" else heads[part["from"]]
        if part["kind"] == "jet":
            speeds[name] = openings[name] * math.sqrt(2 * G * before)
        else:
            heads[name] = before / (1 + resistance(part) * conductance[name] ** 2)
    return speeds


def check(path):
    parts, cues = read_show(path)
    command = [os.environ["PROGRAM"], path, "--valves", "valves.csv"]
    report = subprocess.run(command, check=True, capture_output=True, text=True).stdout
    rows = [line.split() for line in report.splitlines()[4:] if "in the hold" not in line]
    reported = {(row[2], float(row[0])) for row in rows}

    moves = defaultdict(dict)
    with open("valves.csv") as file:
        for row in csv.DictReader(file):
            if row["control"] == "light":
                continue
            delay = float(parts[row["jet"]].get("delay", 0)) if row["control"] == "valve" else 0
            tick = round((float(row["seconds"]) + delay) * 100)
            assert (row["jet"], row["control"]) not in moves[tick], f"two at once: {row}"
            moves[tick][row["jet"], row["control"]] = float(row["value"])

    motors, peaks = defaultdict(float), defaultdict(list)
    for tick in range(min(moves), max(moves) + 1):
        for (jet, control), value in moves[tick].items():
            travel, swivel = float(parts[jet].get("travel", 0.3)), float(parts[jet].get("swivel", 90))
            per_second = 100 / travel if control == "valve" else swivel
            assert abs(value - motors[jet, control]) <= per_second / 100 + 1e-9, (jet, control, tick)
            motors[jet, control] = value
        openings = {jet: motors[jet, "valve"] / 100 for jet in parts}
        assert all(0 <= opening <= 1 for opening in openings.values())
        for jet, speed in jet_speeds(parts, openings).items():
            upward = speed * math.cos(math.radians(motors[jet, "swivel"]))
            peaks[jet].append((tick / 100 + upward / G, upward**2 / (2 * G)))

    assert not any(openings.values()), "a valve is left open"
    for jet, beat, seconds, asked in cues:
        is_hit = any(
            abs(when - seconds) <= 0.04 and abs(height - asked) <= max(asked * 0.02, 0.05)
            for when, height in peaks[jet]
        )
        assert is_hit != ((jet, beat) in reported), f"{path.name}: {jet} at beat {beat}"


check(SHOWS / "trio.show")
check(SHOWS / "waltz.show")
