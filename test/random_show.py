"""Prints a short show with any tree of pipes, whose pumps are often too weak for it.

    python3 test/random_show.py SEED > tmp/random.show
"""
import random
import sys

from music import random_timing


def random_show(seed):
    rng = random.Random(seed)
    tempo = rng.choice([60, 97.5, 140, 240])
    lines = [f"tempo {tempo}", "basin 1000000"]
    pumps = rng.choice([1, 1, 2])
    junctions = pumps + rng.randrange(5)
    head = rng.choice([3, 12, 12, 25, 100])
    for i in range(pumps):
        lines.append(f"pump p{i} head={head} flow={rng.choice([8, 20, 60, 400])}")
    for i in range(pumps, junctions):
        length, bore = rng.randint(1, 20), rng.randint(30, 150)
        lines.append(f"pipe p{i} from=p{rng.randrange(i)} length={length} bore={bore}")

    for jet in range(rng.choice([1, 3, 5, 9, 20])):
        lines.append(
            f"jet j{jet} from=p{rng.randrange(junctions)} x={jet} nozzle={rng.randint(4, 24)}"
            f" travel={rng.choice([0.01, 0.07, 0.3, 0.333, 1.5])}"
            f" delay={rng.choice([0, 0.054, 0.125, 0.9])} swivel={rng.choice([7.5, 90, 900])}"
            f" {'featured' if rng.random() < 0.3 else ''}"
        )
        seconds = -0.05
        for _ in range(max(rng.randrange(6), jet == 0)):
            seconds += 0.05 + rng.random() * rng.choice([0.5, 4, 8])
            height = max(head * rng.random() * rng.choice([0.4, 1]), 0.1)
            lines.append(
                f"cue j{jet} at={seconds * tempo / 60:.3f} hold={rng.choice([0, 0.5, 2, 6])}"
                f" height={height:.2f} lean={rng.choice([0, rng.randint(-60, 60)])}"
                f" sweep={rng.randint(-20, 20)} light={rng.choice(['red', 'gold', 'blue'])}"
            )
    return "\n".join(lines) + "\n"


def recorded_show(seed):
    """One of those shows, with tempo changes, pauses and marks."""
    opening, rest = random_show(seed).split("\n", 1)
    return random_timing(random.Random(seed), opening, beats=20) + rest


if __name__ == "__main__":
    print(random_show(int(sys.argv[1])), end="")
