#!/usr/bin/env python3
"""Measures what the built page plays after the browser has held its sound."""
from harness.pieces import EMBER, TIDE
from harness.recorder import record
from harness.samples import DUSK, level, peak


def check_held_sound():
    """A note that's chosen during a phone call is dropped, and the next one wakes the sound."""
    ear, _ = record([TIDE, EMBER], {}, 4, """
        await choose("marimba"); skip(3);
        hold(); await choose("bass");
        release(); await choose("flute")""")
    assert level(ear, DUSK[5] / 4, 3, 3.1) < 0.002 < level(ear, DUSK[5], 3, 3.1)


def check_first_touch():
    """The sound is held until the first finger lifts. Its stroke mustn't then come all at once."""
    ear, _ = record([TIDE, EMBER], {}, 1, """
        hold(); await choose("bass"); await choose("marimba");
        release(); await choose("flute")""")
    assert level(ear, DUSK[5] / 4, 0, 0.1) < 0.002 < level(ear, DUSK[5], 0, 0.1), "notes piled up"


def check_any_hold():
    """Whenever the sound is held and however it comes back, many notes are no louder than one."""
    for start, before in [(0, ""), (3, 'await choose("marimba"); skip(3);')]:
        for after in ['await play("1×")', 'await choose("flute")']:
            def loudest(names):
                held = "".join(f'await choose("{name}");' for name in names)
                steps = f"{before} hold(); {held} release(); {after}"
                ear, _ = record([TIDE, EMBER], {}, start + 0.25, steps)
                return peak(ear, start)

            one, many = loudest(["bass"]), loudest(["bell", "bass"] * 5)
            assert abs(many - one) < 1e-4, f"held at {start} s, ten notes peak at {many}, not {one}"
            assert start > 0 or one > 0.01, "the page's very first note was lost"


if __name__ == "__main__":
    check_held_sound()
    check_first_touch()
    check_any_hold()
