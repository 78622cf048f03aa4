"""What replay.py and passages.py share in holding a report to the water of model.py."""

# The program rounds a peak to a tick, and the model doesn't.
SAME_TICK = 0.55

# The report rounds a height to the centimeter.
HALF_CENTIMETER = 0.005


def rounding(height):
    """How far the program's whole numbers may put a height from the model's."""
    return 0.0001 + height * 0.0002


def check_all_came_up(kinds, counts):
    """Each of these kinds of case has been counted, and no other has."""
    print(dict(counts))
    missing = [kind for kind in kinds if not counts[kind]]
    assert not missing, f"these never came up: {missing}"
    unlisted = [kind for kind in counts if kind not in kinds]
    assert not unlisted, f"these aren't among the kinds: {unlisted}"
