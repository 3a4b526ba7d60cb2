#!/usr/bin/env python3
"""Changes the built page as it plays in real time, and measures how soon the old notes end.

It's run in the same way as rhythm.py.
"""
import pathlib, sys

sys.path.insert(0, str(pathlib.Path(__file__).parent.parent / "test"))
from harness.chromium import run_in_page
from harness.spy import SPY
from harness.workloads import LINKS, choose, repeat

CHANGE = """
const control = label =>
  document.querySelector(label == "Glare" ? "[role=switch]" : `[aria-label="${label}" i]`);
const playhead = () => document.querySelector(".ruler g").dataset.tick;
for (const label of ["^Planets", `^${speed}`, "^Play$"]) await press(label);
let late = 0, hasStrayed = false;
const edits = ["Listen from Amber", "Mute Moss", "Glare"].flatMap(label => [label, "Undo"]);
for (const label of [...edits, "Back to the start"]) {
  await sleep(1200);
  const booked = [...notes], clock = audio.currentTime;
  control(label).click();
  await null;
  const cut = playhead();
  await new Promise(requestAnimationFrame);
  hasStrayed ||= playhead() != cut;
  late = Math.max(late, booked.findLast(note => !note.wasStopped).start - clock);
}
return { late, hasStrayed, wasCutShort: notes.some(note => note.wasStopped) };
"""


def measure(title, speed, slowdown, repeated):
    script = f'const speed = "{speed}"; {choose(title)} {repeat(repeated)} {CHANGE}'
    run = run_in_page(SPY, script, LINKS.get(title, ""), slowdown)
    is_right = run["late"] <= 0.05 and not run["wasCutShort"] and not run["hasStrayed"]
    label = f"{title}, {repeated} days" if repeated else title
    print(f"{label:18} {speed:>3} slowed {slowdown}: the last old note began {run['late']:.3f} s "
          f"after a change{'' if is_right else f'  FAILED: {run}'}", flush=True)
    return is_right


if __name__ == "__main__":
    rows = [(title, speed, slowdown, days) for days in [0, 10] for speed in ["2×", "8×", "32×"]
            for title, slowdown in [("Busiest", 1), ("Clockwork", 1), ("Clockwork", 4)]]
    sys.exit(not all([measure(*row) for row in rows]))
