#!/usr/bin/env python3
"""Plays the built page in real time, and measures whether the music ever waits.

It needs four idle cores, so the gate doesn't run it. Run it as

    stet build && slow/rhythm.py [WORD ...]

and it plays the rows that have all of those words.
"""
import pathlib, sys

sys.path.insert(0, str(pathlib.Path(__file__).parent.parent / "test"))
from harness.chromium import run_in_page
from harness.pieces import SPEEDS
from harness.spy import SPY
from harness.watcher import days_in_rounds
from harness.workloads import LINKS, choose, repeat

READY_MADE = ["Nocturne", "One loop", "Our own sky", "Clockwork", "Clockwork from Iris"]

PLAY = """
await press(`^${speed}`);
await sleep(500);
await press("^Play$");
await until(() => window.audio?.currentTime > 1.05);
const began = { wall: performance.now(), clock: audio.currentTime };
let frames = 0, longest = 0;
for (let last = began.wall; last < began.wall + 8000; frames++) {
  await new Promise(requestAnimationFrame);
  longest = Math.max(longest, performance.now() - last);
  last = performance.now();
}
const seconds = (performance.now() - began.wall) / 1000;
const piece = location.hash ? atob(location.hash.slice(1)) : localStorage.piece;
return {
  starts: starts(), longest, piece: JSON.parse(piece), from: began.clock, to: audio.currentTime,
  frames: frames / seconds, pace: (audio.currentTime - began.clock) / seconds,
};
"""


def measure(title, speed, slowdown, repeated=0):
    """Prints a row, and says whether the music kept its rhythm after its first second."""
    script = f'const speed = "{speed}"; {choose(title)} {repeat(repeated)} {PLAY}'
    run = run_in_page(SPY, script, LINKS.get(title, ""), slowdown)
    rate = SPEEDS[speed]
    starts = [start for start in run["starts"] if start <= run["to"]]
    days = days_in_rounds(run["piece"], rate * run["to"])
    delays = [start - day / rate for start, day in zip(starts, days) if start >= run["from"]]
    waited = max(delays) - min(delays)
    is_steady = len(starts) <= len(days) and waited < 0.005 and run["pace"] > 0.99
    covered = rate * run["pace"] * (1 - waited / (run["to"] - run["from"]))
    label = f"{title}, {repeated} days" if repeated else title
    print(f"{label:19} {speed:>3} slowed {slowdown}: {covered:5.1f} days a second, waited "
          f"{waited:.3f} s, {run['frames']:2.0f} frames a second, the longest "
          f"{run['longest']:4.0f} ms{'' if is_steady else '  FAILED'}", flush=True)
    return is_steady


if __name__ == "__main__":
    rows = [(title, speed, 1) for title in LINKS for speed in SPEEDS]
    rows += [(title, speed, 4) for title in READY_MADE for speed in SPEEDS]
    rows += [(title, speed, slowdown, days) for speed in ["2×", "8×", "32×"] for days in [10, 110]
             for title, slowdown in [("Busiest", 1), ("Crowded", 1), ("Clockwork", 4)]]
    rows += [("Glaring", speed, 1, 110) for speed in ["2×", "32×"]]
    sys.exit(not all([measure(*row) for row in rows if set(sys.argv[1:]) <= set(map(str, row))]))
