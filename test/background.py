#!/usr/bin/env python3
"""Plays the built page behind another tab, in real time, and checks that the music keeps its time.

Chromium slows a hidden, quiet tab's timers to one a minute, but only after a minute. Here they're
slowed at once, and slow/long_rests.py waits for the real thing.
"""
from harness.hidden_tab import play_behind
from harness.pieces import EMBER, ONE_LOOP, PHRASE, SPEEDS, TIDE, link_to
from harness.watcher import watch

SLOW_TIMERS = """
for (const name of ["setTimeout", "setInterval"]) {
  const set = window[name];
  window[name] = (act, ms, ...rest) => set(act, document.hidden ? 60_000 : ms, ...rest);
}
"""


def check_one_loop():
    run = play_behind(ONE_LOOP, "8×", 9, SLOW_TIMERS)
    assert len(run["starts"]) >= 20, f"it played {len(run['starts'])} notes, to day {run['day']}"


def check_every_speed():
    """Each note comes when the planets' positions say, in a passage that goes round many times."""
    once = sorted(day for slot in PHRASE for day, _ in watch(TIDE, EMBER, slot, 40))
    link = link_to([TIDE, EMBER], PHRASE, passage=(0, 40))
    for speed, rate in SPEEDS.items():
        run = play_behind(link, speed, 6, SLOW_TIMERS)
        due = [(day + 40 * count) / rate for count in range(1000) for day in once]

        # On a busy machine, the music may wait at its start while the first sound is made.
        delays = [start - second for start, second in zip(run["starts"], due) if start > 1.5]
        assert max(delays) - min(delays) < 0.005, f"at {speed}, the music waited"
        assert due[len(run["starts"])] + delays[0] > run["clock"] - 0.005, f"at {speed}, it stopped"


def check_endless_rest():
    """The sky keeps its time with nothing to play, and the page makes no sound to stay awake."""
    run = play_behind(link_to([TIDE, EMBER], {}), "1×", 6, SLOW_TIMERS)
    assert abs(run["day"] / 12 - run["clock"]) < 1, f"the sky only got to day {run['day']}"
    assert run["peak"] == 0, "the rest wasn't silent"


if __name__ == "__main__":
    check_one_loop()
    check_every_speed()
    check_endless_rest()
