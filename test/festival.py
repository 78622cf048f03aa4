"""Prints a festival's show: 30 minutes, 96 jets on two pumps, and about 100,000 cues.

    python3 test/festival.py [SEED] > tmp/festival.show
"""
import random
import sys

LIGHTS = "white red amber gold green aqua blue violet pink".split()


def layout(flow):
    lines = ["tempo 120", "basin 200000"]
    for pump in range(2):
        lines.append(f"pump p{pump} head=22 flow={flow}")
        lines.append(f"pipe t{pump} from=p{pump} length=15 bore=200")
        for branch in range(pump * 6, pump * 6 + 6):
            lines.append(f"pipe b{branch} from=t{pump} length={8 + branch % 6 * 2} bore=80")
            jets = range(branch * 8, branch * 8 + 8)
            for jet in jets:
                role = "nozzle=18 travel=0.25 featured" if jet % 6 == 3 else f"nozzle={12 + jet % 3}"
                lines.append(
                    f"jet j{jet} from=b{branch} x={(jet - 47.5) / 2} delay={0.05 * (1 + jet % 3):.2f}"
                    f" light={LIGHTS[branch % 9]} {role}"
                )
            lines.append(f"group g{branch} jets={','.join(f'j{jet}' for jet in jets)}")
    return lines


def figure(rng, group, beat, is_loud):
    """Eight beats for one branch: pulses, a staggered ripple or a swept hold."""
    low, high = (6, 13) if is_loud else (1, 7)
    heights = ",".join(f"{rng.uniform(low, high):.1f}" for _ in range(rng.choice([1, 8])))
    cue = f"cue g{group} height={heights} light={rng.choice(LIGHTS)}"
    kind = rng.random()
    if kind < 0.38:
        return f"{cue} at={beat},{beat + 2},{beat + 4},{beat + 6} hold={rng.choice([0, 0.25, 0.5])}"
    if kind < 0.7:
        return f"{cue} at={beat},{beat + 4} stagger=0.25 hold=0.5 lean={rng.randint(-10, 10)}"
    return f"{cue} at={beat} hold=6 lean={rng.randint(-20, 20)} sweep={rng.randint(-20, 20)}"


def festival(seed=1, beats=3600, flow=126):
    rng = random.Random(seed)
    lines = layout(flow)
    for beat in range(0, beats, 8):
        is_loud = beat // 32 % 5 == 4
        lines += [figure(rng, group, beat, is_loud) for group in range(12) if rng.random() < 0.95]
    return "\n".join(lines) + "\n"


if __name__ == "__main__":
    print(festival(*map(int, sys.argv[1:])), end="")
