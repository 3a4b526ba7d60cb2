#!/usr/bin/env python3
"""Records what the built page sends to the loudspeakers, and measures the samples."""
import itertools, math
from harness.pieces import EMBER, FULL_RING, HUES, TIDE, busiest
from harness.recorder import HEAD_START, LOOKAHEAD, record
from harness.samples import DUSK, RATE, is_in_tune, level, peak
from harness.watcher import watch

# Each instrument's partials, as multiples of the written note.
PARTIALS = {
    "music_box": [2, 4], "bell": [1, 2, 3], "harp": [0.5, 1, 1.5, 2], "flute": [1, 2, 3],
    "marimba": [0.5, 2], "bass": [0.25, 0.5, 0.75, 1],
}


def check_pass(home, other, slot, pitch, speed):
    """Plays a single note that's inside a backward stretch, which sounds three times."""
    days_per_second, haste = 12 * speed, 8 if speed >= 8 else 1
    ears = record([home, other], {slot: pitch}, 240 / days_per_second, f'await play("{speed}×")')
    crossings = watch(home, other, slot, 240)
    assert [is_forward for _, is_forward in crossings] == [True, False, True]
    starts = [HEAD_START + day / days_per_second + LOOKAHEAD for day, _ in crossings]
    for ear in ears:
        assert peak(ear) > 0.05, "the page is silent, or nearly"
        first = next(i for i, sample in enumerate(ear) if abs(sample) > 1e-4) / RATE
        assert abs(first - starts[0]) < 0.001, f"the sound began at {first} s, not {starts[0]}"
        assert is_in_tune(ear, DUSK[pitch], first), f"the note isn't {DUSK[pitch]} Hz"
        for start, (_, is_forward) in zip(starts, crossings):
            attack = peak(ear, start, start + 0.025 / haste)
            body = peak(ear, start + 0.14 / haste, start + 0.19 / haste)
            assert body > 2 * peak(ear, start - 0.04, start - 0.001), f"no note at {start:.2f} s"
            if is_forward:
                assert attack > 0.9 * body, f"the forward note at {start:.2f} s isn't struck"
            else:
                assert attack < 0.4 * body, f"the backward note at {start:.2f} s doesn't swell"

        # A brief note is over in under half a second, and leaves only the room's echo.
        tail = peak(ear, first + 0.4, first + 0.45) / peak(ear, first, first + 0.05)
        assert tail > 0.01 and (tail < 0.4) == (haste > 1), f"{tail:.0%} of the note is left"


def check_passes():
    check_pass(TIDE, EMBER, slot=30, pitch=3, speed=2)
    check_pass(EMBER, TIDE, slot=89, pitch=6, speed=8)


def check_repeat():
    """A note just short of To rings on through the repeat, as if the music had gone straight on."""
    planets = [TIDE, EMBER]
    day = watch(*planets, 30, 60)[0][0]
    passage = (math.ceil(day) - 48, math.ceil(day))
    once, _ = record(planets, {30: 3}, 6.5, 'await play("2×")', (passage[0], passage[1] + 24))
    ear, _ = record(planets, {30: 3}, 6.5, 'await play("2×")', passage)
    start = HEAD_START + (day - passage[0]) / 24 + LOOKAHEAD
    assert peak(ear, 2.1, 2.2) > 0.05
    parted = next(i for i, (a, b) in enumerate(zip(ear, once)) if abs(a - b) > 1e-3) / RATE
    assert abs(parted - start - 2) < 0.001, f"the second round's note came at {parted} s"


def check_seats():
    """A note that's chosen by hand sounds from home's seat, until the echo blurs it."""
    balance = {}
    for hue, other in zip(HUES, HUES[1:] + HUES):
        planets = [{**TIDE, "hue": hue}, {**EMBER, "hue": other}]
        left, right = record(planets, {}, 0.1, 'await choose("harp")')
        assert min(peak(left), peak(right)) > 0.01, f"{hue} can't be heard"
        balance[hue] = peak(right, 0, 0.012) / peak(left, 0, 0.012)
    seats = [balance[hue] for hue in ["rose", "amber", "ember", "moss", "tide", "iris"]]
    assert all(1.1 * a < b for a, b in itertools.pairwise(seats)), f"the seats are wrong: {balance}"


def check_instruments():
    """Choosing an instrument plays a D5 on it."""
    steps = "".join(f'await choose("{name}"); skip(3);' for name in PARTIALS)
    ear, _ = record([TIDE, EMBER], {}, 3 * len(PARTIALS), steps)
    for i, (name, partials) in enumerate(PARTIALS.items()):
        levels = {ratio: level(ear, DUSK[5] * ratio, 3 * i, 3 * i + 0.1)
                  for ratio in [0.25, 0.5, 0.75, 1, 1.5, 2, 3, 4]}
        heard = [ratio for ratio, loudness in levels.items() if loudness > 0.002]
        assert heard == partials, f"the {name} has the partials {heard}"


def check_mute():
    planets = [TIDE, {**EMBER, "is_muted": True}]
    for ear in record(planets, FULL_RING, 1, 'await play("32×")'):
        assert peak(ear) == 0, "home or a muted planet can be heard"


def check_crowded_sky():
    for speed in ["2×", "32×"]:
        for ear in record(busiest(0), FULL_RING, 2, f'await play("{speed}")'):
            assert 0.3 < peak(ear) < 1, f"the busiest sky peaks at {peak(ear):.2f} at {speed}"


if __name__ == "__main__":
    check_passes()
    check_repeat()
    check_seats()
    check_instruments()
    check_mute()
    check_crowded_sky()
