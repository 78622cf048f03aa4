#!/usr/bin/env python3
"""Holds shows with tempo changes, pauses and marks to music.py, and to themselves in seconds."""
import random
import re
import time
from collections import Counter
from pathlib import Path

import program
from festival import festival
from music import KINDS, Music, random_timing
from random_show import recorded_show

ROSE_LAYOUT = "basin 500\npump main head=12 flow=12\njet rose from=main x=0 nozzle=16\n"


def check_labels(seed, beats):
    """Returns the exit code. The factors at the limits are mistakes or not as the marks round."""
    rng = random.Random(seed)
    opening = f"tempo {rng.choice([70, 120, 133.333, 600])}"
    lines = random_timing(rng, opening, beats, factors=(0.5, 0.7, 1, 1.01, 1.6, 2))
    music = Music(lines)
    text = f"{lines}{ROSE_LAYOUT}cue rose at={beats} height=3"
    listed = program.attempt(text, "--beats")

    too_late = [line for at, line in music.mark_lines.items() if music.marks[at] > 600_000]
    past_the_end = music.tick(beats) > 60_000_000 and len(text.splitlines())
    if mistake := min(too_late, default=None) or music.misfit_line() or past_the_end:
        assert listed.returncode == 1 and f"a.show:{mistake}:" in listed.stderr, text
    else:
        labels = listed.stdout.splitlines()
        assert listed.returncode == 0 and len(labels) == beats + 1, text
        for beat in rng.sample(range(beats + 1), 31):
            seconds = f"{music.tick(beat) / 100:.2f}"
            assert labels[beat] == f"{seconds}\t{seconds}\t{beat}", f"{labels[beat]} in\n{text}"
    return listed.returncode


def in_seconds(text):
    """Writes a show out at a tempo of 60, on the same lines. Each cue has to have one beat."""
    music = Music(text)

    def rewrite(cue):
        at, until = music.tick(float(cue[1])), music.tick(float(cue[1]) + float(cue[2]))
        return f"at={at / 100} hold={(until - at) / 100}"

    rest = re.sub(rf"(?m)^({'|'.join(KINDS)}) .*", "", text)
    return "tempo 60" + re.sub(r"at=(\S+) hold=(\S+)", rewrite, rest)


def played(text, skipped_columns=1):
    """Returns the valve program, and the report without the first columns of its tables."""
    lines = program.run(text, "--valves", "a.csv").splitlines()
    rows = [line.split()[skipped_columns:] if "  " in line else line for line in lines]
    return Path("a.csv").read_bytes(), rows


exit_codes = Counter(check_labels(seed, 30 if seed % 10 else 100_000) for seed in range(400))
assert min(exit_codes[0], exit_codes[1]) > 100, exit_codes

for show in map(recorded_show, range(100)):
    assert played(show) == played(in_seconds(show)), show

# Marks that are where the beats would fall anyway change only the cues' line numbers.
marks = "".join(f"mark {beat / 2} at={beat}\n" for beat in range(3601))
outputs = []
for show in [festival(), festival().replace("\n", "\n" + marks, 1)]:
    start = time.monotonic()
    outputs.append(played(show, skipped_columns=2))
    print(f"with {show.count('mark')} marks, the festival took {time.monotonic() - start:.1f} s")
assert outputs[0] == outputs[1]

# No error adds up over 100,000 changes and pauses. From beat 1 on, each beat takes 0.61 s.
lines = "".join(
    f"tempo {70 if beat % 2 else 175} at={beat} over=1\npause 0.01 at={beat}\n"
    for beat in range(1, 100_001)
)
show = f"tempo 175\nmark 0.605 at=1\n{lines}{ROSE_LAYOUT}cue rose at=100000 height=3"
times = program.run(show, "--beats").split()[::3]
assert times == [f"{beat * 0.61:.2f}" for beat in range(100_001)]
