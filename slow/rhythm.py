#!/usr/bin/env python3
"""Plays the built page in real time, and measures whether the music ever waits.

It needs four idle cores, so the gate doesn't run it. Run it as

    stet build && SITE=site/tmp/site slow/rhythm.py [WORD ...]

and it plays the rows that have all of those words.
"""
import cmath, collections, math, pathlib, sys

sys.path.insert(0, str(pathlib.Path(__file__).parent.parent / "test"))
from chromium import run_in_page
from loudspeaker import HUES, link_to, planet

SPEEDS = {"½×": 6, "1×": 12, "2×": 24, "8×": 96, "32×": 384}
READY_MADE = ["Nocturne", "One loop", "Our own sky", "Clockwork", "Clockwork from Iris"]

# No piece has more notes in a day than the first. In the second, reversals come most often.
BUSY = [planet(hue, radius, 1) for hue, radius in zip(HUES, [30, 35, 41, 48, 56, 65])]
WIDE = [planet(hue, radius, 1) for hue, radius in zip(HUES, [30, 300, 350, 410, 475, 550])]

# The lowest notes ring the longest. In Crowded, every planet crosses the few notes in ten days.
LOWEST, MIXED = {slot: 0 for slot in range(120)}, {slot: slot % 10 for slot in range(120)}
LINKS = {
    "Busiest": link_to(BUSY, MIXED),
    "Glaring": link_to(BUSY, MIXED, has_glare=True),
    "Lowest": link_to(BUSY, LOWEST),
    "Widest": link_to(WIDE, MIXED),
    "Crowded": link_to([planet("iris", 30, 181), *BUSY[1:]], {slot: 0 for slot in range(18)}),
}

SPY = """
window.starts = [];
const source = AudioBufferSourceNode.prototype, { start } = source;
source.start = function (when) {
  window.audio = this.context;
  starts.push(Math.max(when, audio.currentTime));
  start.call(this, when);
};
"""

PLAY = """
await press(`^${speed}`);
await sleep(500);
await press("^Play$");
await until(() => window.audio?.currentTime > 1.05);
const began = { wall: performance.now(), clock: audio.currentTime };
let frames = 0, longest = 0;
for (let last = began.wall; last < began.wall + 8000; frames++) {
  await new Promise(requestAnimationFrame);
  longest = Math.max(longest, performance.now() - last);
  last = performance.now();
}
const seconds = (performance.now() - began.wall) / 1000;
const piece = location.hash ? atob(location.hash.slice(1)) : localStorage.piece;
return {
  starts, longest, piece: JSON.parse(piece), from: began.clock, to: audio.currentTime,
  frames: frames / seconds, pace: (audio.currentTime - began.clock) / seconds,
};
"""


def days_of_notes(piece, days):
    """Watches the planets 40 times a day, and lists the days on which any sounds a note."""
    def place(body, day):
        distance = body["orbit"]["radius"] / 100
        turns = body["orbit"]["phase"] / 360e6 + day / (365.256 * distance ** 1.5)
        return cmath.rect(distance, math.tau * turns)

    def is_in_glare(body, day):
        sun, seen = -place(home, day), place(body, day) - place(home, day)
        return abs(cmath.phase(seen / sun)) < math.radians(15)

    # The glare spares a note that's crossed three times, so this watches beyond both ends.
    has_glare = piece.get("has_glare", False)
    margin = 400 * 40 if has_glare else 0
    planets = dict(piece["system"]["planets"])
    home = planets.pop(piece["system"]["home_hue"])
    found = []
    for other in planets.values():
        was, crossed = None, []
        for step in range(-margin, round(days * 40) + margin):
            slot = cmath.phase(place(other, step / 40) - place(home, step / 40)) / math.tau * 120
            if was is not None:
                slot = was + (slot - was + 60) % 120 - 60
                passed = math.floor(max(was, slot))
                if passed > min(was, slot) and piece["ring"]["pitches"][passed % 120] is not None:
                    crossed.append(((step - (slot - passed) / (slot - was)) / 40, passed))
            was = slot
        times = collections.Counter(mark for _, mark in crossed)
        found += [day for day, mark in crossed if 0 <= day <= days
                  and not (has_glare and times[mark] == 1 and is_in_glare(other, day))]
    return sorted(found)


def days_in_rounds(piece, days):
    """Lists the days of music on which a note sounds. Any passage has to be from day 0."""
    if "passage" not in piece:
        return days_of_notes(piece, days)
    length = piece["passage"]["to"]
    once = [day for day in days_of_notes(piece, length + 1) if day <= length]
    return [day + count * length for count in range(math.ceil(days / length)) for day in once]


def choose(title):
    """Returns a script that opens a ready-made piece. Going by another one gets it saved."""
    if title in LINKS:
        return ""
    labels = ["Pieces", "Empty sky", "Pieces", *title.split(" from ")]
    return "".join(f'await press("^{label}");' for label in labels)


def repeat(days):
    return f"await setPassage(0, {days});" if days else ""


def measure(title, speed, slowdown, repeated=0):
    """Prints a row, and says whether the music kept its rhythm after its first second."""
    script = f'const speed = "{speed}"; {choose(title)} {repeat(repeated)} {PLAY}'
    run = run_in_page(SPY, script, LINKS.get(title, ""), slowdown)
    rate = SPEEDS[speed]
    starts = [start for start in run["starts"] if start <= run["to"]]
    days = days_in_rounds(run["piece"], rate * run["to"])
    delays = [start - day / rate for start, day in zip(starts, days) if start >= run["from"]]
    waited = max(delays) - min(delays)
    is_steady = len(starts) <= len(days) and waited < 0.005 and run["pace"] > 0.99
    covered = rate * run["pace"] * (1 - waited / (run["to"] - run["from"]))
    label = f"{title}, {repeated} days" if repeated else title
    print(f"{label:19} {speed:>3} slowed {slowdown}: {covered:5.1f} days a second, waited "
          f"{waited:.3f} s, {run['frames']:2.0f} frames a second, the longest "
          f"{run['longest']:4.0f} ms{'' if is_steady else '  FAILED'}", flush=True)
    return is_steady


if __name__ == "__main__":
    rows = [(title, speed, 1) for title in LINKS for speed in SPEEDS]
    rows += [(title, speed, 4) for title in READY_MADE for speed in SPEEDS]
    rows += [(title, speed, slowdown, days) for speed in ["2×", "8×", "32×"] for days in [10, 110]
             for title, slowdown in [("Busiest", 1), ("Crowded", 1), ("Clockwork", 4)]]
    rows += [("Glaring", speed, 1, 110) for speed in ["2×", "32×"]]
    sys.exit(not all([measure(*row) for row in rows if set(sys.argv[1:]) <= set(map(str, row))]))
