#!/usr/bin/env python3
"""Plays behind another tab for minutes on end, with the timers as Chromium really slows them.

It takes seven minutes, so the gate doesn't run it. Run it as

    stet build && slow/long_rests.py
"""
import concurrent.futures, pathlib, sys

sys.path.insert(0, str(pathlib.Path(__file__).parent.parent / "test"))
from harness.hidden_tab import play_behind
from harness.pieces import FULL_RING, ONE_LOOP, SPEEDS, link_to
from harness.workloads import BUSY

# A speed, the second of the fifteenth note, and those of each later phrase.
CASES = [("1×", 15.1, [58.0, 116.9, 176.0, 235.1, 294.3]), ("½×", 30.1, [116.1, 233.8])]


def measure(case):
    """Prints a row, and says whether the music kept its time."""
    speed, fifteenth, phrases = case
    rate = SPEEDS[speed]
    run = play_behind(ONE_LOOP, speed, 300)
    starts = run["starts"]
    marks = [starts[14], *starts[15::5]] if len(starts) >= 15 else []
    is_steady = (len(starts) == 15 + 5 * len(phrases) and abs(run["day"] / rate - 300) < 1
                 and all(abs(a - b) < 0.3 for a, b in zip(marks, [fifteenth, *phrases])))
    print(f"{speed}: {len(starts)} notes, to day {run['day']}, with the fifteenth and the later "
          f"phrases at {[round(mark, 1) for mark in marks]}{'' if is_steady else '  FAILED'}")
    return is_steady


def measure_rest(speed):
    """The busiest piece is booked the least far ahead, and with its voices muted it's one rest."""
    run = play_behind(link_to([{**it, "is_muted": True} for it in BUSY], FULL_RING), speed, 100)
    seconds = run["day"] / SPEEDS[speed]
    is_steady = abs(seconds - 100) < 1 and run["peak"] == 0
    print(f"{speed}: a rest of 100 seconds moved the sky on by {seconds:.1f}, and peaked at "
          f"{run['peak']}{'' if is_steady else '  FAILED'}")
    return is_steady


if __name__ == "__main__":
    with concurrent.futures.ThreadPoolExecutor() as pool:
        results = [*pool.map(measure, CASES), *pool.map(measure_rest, SPEEDS)]
    sys.exit(not all(results))
