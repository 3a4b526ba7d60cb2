#!/usr/bin/env python3
"""Saves the longest passages from the built page, and measures how long each takes.

Some are saved while the music plays, which mustn't wait. It's run in the same way as rhythm.py.
"""
import array, pathlib, sys

sys.path.insert(0, str(pathlib.Path(__file__).parent.parent / "test"))
from harness.chromium import open_page
from harness.pieces import SPEEDS
from harness.samples import RATE
from harness.spy import SPY
from harness.watcher import days_in_rounds
from harness.workloads import LINKS, choose

SAVE = """
await setPassage(0, 3650);
await press(`^${speed}`);
if (isPlaying) { await press("^Play$"); await sleep(1500); }
const began = performance.now(), first = notes.length;
await save(`^Save ${format}`);
const seconds = (performance.now() - began) / 1000;
return { seconds, recorded, first, starts: starts(), piece: JSON.parse(localStorage.piece) };
"""


def measure(title, speed, format, state):
    is_playing = state == "playing"
    script = f"""const speed = "{speed}", format = "{format}", isPlaying = {int(is_playing)};
                 {choose(title)} {SAVE}"""
    with open_page(SPY, LINKS.get(title, ""), seconds=600) as page:
        run, data = page.run(script), page.download()
    days, rate = days_in_rounds(run["piece"], 3650), SPEEDS[speed]
    delays = [start - (days[i % len(days)] + 3650 * (i // len(days))) / rate
              for i, start in enumerate(run["starts"])][run["first"]:]
    waited = max(delays, default=0) - min(delays, default=0)
    is_right = waited < 0.005
    if format == "sound":
        samples = array.array("h", data[44:])
        is_right &= run["recorded"] == len(days) and max(max(samples), -min(samples)) < 32767
        is_right &= 0 < len(samples) / 2 / RATE - 3650 / rate <= 8
    print(f"{title:8} {speed:>3} {format:5} {state:7}: {len(days):5} notes and "
          f"{len(data) / 1e6:5.2f} MB in {run['seconds']:5.1f} s, and the music waited "
          f"{waited:.3f} s{'' if is_right else '  FAILED'}", flush=True)
    return is_right


if __name__ == "__main__":
    rows = [(title, speed, "sound", state) for title in ["Nocturne", "Lowest"]
            for state in ["paused", "playing"] for speed in ["½×", "1×", "2×", "32×"]]
    rows += [("Lowest", "½×", "MIDI", "paused"), ("Lowest", "32×", "MIDI", "playing")]
    rows += [("Glaring", "½×", "sound", "playing"), ("Glaring", "32×", "MIDI", "playing")]
    sys.exit(not all([measure(*row) for row in rows if set(sys.argv[1:]) <= set(row)]))
