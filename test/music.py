"""When the beats fall, modeled from the words in README.md, in exact fractions of a second."""
import math
from fractions import Fraction

KINDS = ("tempo", "pause", "mark")


class Music:
    def __init__(self, text):
        self.tempos, self.pauses, self.marks, self.mark_lines = [], {}, {0: 0}, {}
        for number, line in enumerate(text.splitlines(), 1):
            words = line.split("#")[0].split()
            if not words or words[0] not in KINDS:
                continue
            settings = dict(word.split("=") for word in words[2:])
            value, at = Fraction(words[1]), Fraction(settings.get("at", 0))
            if words[0] == "tempo":
                self.tempos.append((at, Fraction(settings.get("over", 0)), 60 / value))
            elif words[0] == "pause":
                self.pauses[at] = value
            else:
                self.marks[at], self.mark_lines[at] = value, number

    def seconds_per_beat(self, beat):
        for at, over, goal in self.tempos:
            if beat >= at + over:
                seconds = goal
            elif beat > at:
                seconds += (goal - seconds) * (beat - at) / over
        return seconds

    def written(self, first, last):
        """Between its corners, the seconds per beat are a straight line, whose mean is halfway."""
        corners = {beat for at, over, _ in self.tempos for beat in (at, at + over)}
        cuts = [first, *sorted(beat for beat in corners if first < beat < last), last]
        return sum((b - a) * self.seconds_per_beat(Fraction(a + b, 2)) for a, b in zip(cuts, cuts[1:]))

    def paused(self, first, last):
        return sum(seconds for at, seconds in self.pauses.items() if first <= at < last)

    def factor(self, first, last):
        heard = self.marks[last] - self.marks[first] - self.paused(first, last)
        return heard / self.written(first, last)

    def misfit_line(self):
        """The line of the first mark whose factor is a mistake, if there is one."""
        beats = sorted(self.marks)
        misfits = [b for a, b in zip(beats, beats[1:]) if not 0.5 <= self.factor(a, b) <= 2]
        return self.mark_lines[misfits[0]] if misfits else None

    def seconds(self, beat):
        first = max(at for at in self.marks if at <= beat)
        later = [at for at in self.marks if at > beat]
        factor = self.factor(first, min(later)) if later else 1
        return self.marks[first] + factor * self.written(first, beat) + self.paused(first, beat)

    def tick(self, beat):
        return math.floor(self.seconds(Fraction(f"{beat:.3f}")) * 100 + Fraction(1, 2))


def random_timing(rng, opening, beats, factors=(0.6, 0.99, 1, 1.3, 1.9)):
    """Returns an opening tempo's line, and then a mix of the others, on beats that often coincide."""
    places = [0, 1, 1.001, *(round(rng.uniform(0, beats), rng.choice([0, 3])) for _ in range(8))]
    places = sorted(set(places))
    tempos, pauses, marks = [], [], []
    for at, following in zip(places, [*places[1:], min(2 * beats, places[-1] + 100_000)]):
        if at > 0 and rng.random() < 0.4:
            tempo = rng.choice([10, 70, 90, 120, 600, round(rng.uniform(40, 240), 3)])
            over = rng.choice([0, 1, rng.random()]) * (following - at)
            tempos.append(f"tempo {tempo} at={at} over={over:.3f}")
        if rng.random() < 0.3:
            pauses.append(f"pause {rng.choice([0.01, 0.015, 1.5, 4.321])} at={at}")

    music, last, seconds = Music("\n".join([opening, *tempos, *pauses])), 0, 0
    for at in (Fraction(str(place)) for place in places if rng.random() < 0.4):
        written = music.written(last, at)
        if at == 0 or written > 0.02:
            heard = written * Fraction(rng.choice(factors)) + music.paused(last, at)
            seconds = round(seconds + heard, 3) if at else Fraction(rng.randrange(5000), 1000)
            marks.append(f"mark {float(seconds)} at={float(at)}")
            last = at

    turns = [kind for kind in (tempos, pauses, marks) for _ in kind]
    rng.shuffle(turns)
    return "\n".join([opening, *(kind.pop(0) for kind in turns)]) + "\n"
