#!/usr/bin/env python3
"""Records what the built page sends to the loudspeakers, and measures the samples.

The page is given an offline context, whose clock this script moves. Web Audio's real nodes make
the sound, but a busy machine can't change it. Nothing here looks at what the page asked for.
"""
import array, base64, cmath, itertools, json, math
from chromium import run_in_page

RATE = 32_000

# These are seconds. The music starts a moment after Play, and Web Audio's limiter delays it.
HEAD_START = 0.05
LOOKAHEAD = 0.006

# Like a browser's own, this context stands still until it's resumed.
RECORDER = """
let context, clock = 0, isRunning = false, isHeld = false, wasRead = false;
window.AudioContext = class extends OfflineAudioContext {
  constructor({ sampleRate }) { super(2, window.seconds * sampleRate, sampleRate); context = this; }
  get currentTime() { wasRead = true; return clock; }
  get state() { return isRunning ? "running" : "suspended"; }
  async resume() { isRunning = !isHeld; }
};
window.skip = seconds => { clock += seconds; };
window.hold = () => { isHeld = true; isRunning = false; };
window.release = () => { isHeld = false; };
window.listen = async end => {
  for (; isRunning && clock < end; clock = Math.min(clock + 0.125, end)) {
    wasRead = false;
    await until(() => wasRead);
  }
};
window.play = async (speed, midway) => {
  await press(`^${speed}`);
  await press("^Play$");
  await midway?.();
  await listen(seconds);
  await press("^Pause");
};
window.choose = async instrument => {
  await press("^Planets");
  await until(() => document.querySelector(".planets select"));
  const select = document.querySelector(".planets select");
  select.value = instrument;
  select.dispatchEvent(new Event("change", { bubbles: true }));
  await sleep(0);
};
window.render = async () => {
  const sound = await context.startRendering();
  const bytes = ear => new Uint8Array(sound.getChannelData(ear).buffer);
  const text = ear => Array.from(bytes(ear), byte => String.fromCharCode(byte)).join("");
  return { isRunning, rate: sound.sampleRate, ears: [btoa(text(0)), btoa(text(1))] };
};
"""

HUES = ["iris", "amber", "tide", "ember", "moss", "rose"]
FULL_RING = {slot: 3 for slot in range(120)}

# These are D4, F4, G4, A4 and C5, and then the octave above.
DUSK = [293.66, 349.23, 392.00, 440.00, 523.25, 587.33, 698.46, 783.99, 880.00, 1046.50]

# Each instrument's partials, as multiples of the written note.
PARTIALS = {
    "music_box": [2, 4], "bell": [1, 2, 3], "harp": [0.5, 1, 1.5, 2], "flute": [1, 2, 3],
    "marimba": [0.5, 2], "bass": [0.25, 0.5, 0.75, 1],
}


def planet(hue, radius, degrees, instrument="bell", is_muted=False):
    orbit = {"radius": radius, "phase": degrees * 1_000_000}
    return {"hue": hue, "name": hue, "orbit": orbit, "instrument": instrument, "is_muted": is_muted}


def link_to(planets, notes, passage=None, has_glare=False):
    """The first planet is home, and `notes` is by slot."""
    piece = {
        "system": {"planets": [[it["hue"], it] for it in planets], "home_hue": planets[0]["hue"]},
        "ring": {"pitches": [notes.get(slot) for slot in range(120)]},
        "scale": "dusk",
    }
    if passage:
        piece["passage"] = {"from": passage[0], "to": passage[1]}
    if has_glare:
        piece["has_glare"] = True
    return base64.urlsafe_b64encode(json.dumps(piece).encode()).decode().rstrip("=")


def record(planets, notes, seconds, steps, passage=None):
    """Returns the left and right samples."""
    link = link_to(planets, notes, passage)
    sound = run_in_page(RECORDER, f"window.seconds = {seconds}; {steps}; return render();", link)
    assert sound["isRunning"] and sound["rate"] == RATE, "the sound wasn't started"
    return [array.array("f", base64.b64decode(ear)) for ear in sound["ears"]]


def peak(samples, start=0, end=None):
    return max(map(abs, samples[round(start * RATE):end and round(end * RATE)]))


def level(samples, hertz, start, end):
    """Returns how loud one frequency is, from `start` to `end` seconds."""
    part = samples[round(start * RATE):round(end * RATE)]
    return 4 / len(part) * abs(sum(
        cmath.rect(sample * math.sin(math.pi * i / len(part)) ** 2, math.tau * hertz * i / RATE)
        for i, sample in enumerate(part)))


def is_in_tune(samples, hertz, start):
    """Says whether this is the loudest semitone within an octave."""
    def loudness(semitones):
        return level(samples, hertz * 2 ** (semitones / 12), start, start + 0.06)

    return max(range(-12, 13), key=loudness) == 0


def watch(home, other, slot, days):
    """Lists each day on which one planet passes a slot, and whether it's going forward then."""
    def place(body, day):
        distance = body["orbit"]["radius"] / 100
        turns = body["orbit"]["phase"] / 360e6 + day / (365.256 * distance ** 1.5)
        return cmath.rect(distance, math.tau * (turns - slot / 120))

    lines = [(day, place(other, day) - place(home, day))
             for day in (step / 200 for step in range(days * 200))]
    return [(day, now.imag > 0) for (_, was), (day, now) in itertools.pairwise(lines)
            if now.real > 0 and (was.imag > 0) != (now.imag > 0)]


def check_pass(home, other, slot, pitch, speed):
    """Plays a single note that's inside a backward stretch, which sounds three times."""
    days_per_second, haste = 12 * speed, 8 if speed >= 8 else 1
    ears = record([home, other], {slot: pitch}, 240 / days_per_second, f'await play("{speed}×")')
    crossings = watch(home, other, slot, 240)
    assert [is_forward for _, is_forward in crossings] == [True, False, True]
    starts = [HEAD_START + day / days_per_second + LOOKAHEAD for day, _ in crossings]
    for ear in ears:
        assert peak(ear) > 0.05, "the page is silent, or nearly"
        first = next(i for i, sample in enumerate(ear) if abs(sample) > 1e-4) / RATE
        assert abs(first - starts[0]) < 0.001, f"the sound began at {first} s, not {starts[0]}"
        assert is_in_tune(ear, DUSK[pitch], first), f"the note isn't {DUSK[pitch]} Hz"
        for start, (_, is_forward) in zip(starts, crossings):
            attack = peak(ear, start, start + 0.025 / haste)
            body = peak(ear, start + 0.14 / haste, start + 0.19 / haste)
            assert body > 2 * peak(ear, start - 0.04, start - 0.001), f"no note at {start:.2f} s"
            if is_forward:
                assert attack > 0.9 * body, f"the forward note at {start:.2f} s isn't struck"
            else:
                assert attack < 0.4 * body, f"the backward note at {start:.2f} s doesn't swell"

        # A brief note is over in under half a second, and leaves only the room's echo.
        tail = peak(ear, first + 0.4, first + 0.45) / peak(ear, first, first + 0.05)
        assert tail > 0.01 and (tail < 0.4) == (haste > 1), f"{tail:.0%} of the note is left"


def check_passes():
    tide, ember = planet("tide", 100, 0), planet("ember", 152, 42)
    check_pass(tide, ember, slot=30, pitch=3, speed=2)
    check_pass(ember, tide, slot=89, pitch=6, speed=8)


def check_repeat():
    """A note just short of To rings on through the repeat, as if the music had gone straight on."""
    planets = [planet("tide", 100, 0), planet("ember", 152, 42)]
    day = watch(*planets, 30, 60)[0][0]
    passage = (math.ceil(day) - 48, math.ceil(day))
    once, _ = record(planets, {30: 3}, 6.5, 'await play("2×")', (passage[0], passage[1] + 24))
    ear, _ = record(planets, {30: 3}, 6.5, 'await play("2×")', passage)
    start = HEAD_START + (day - passage[0]) / 24 + LOOKAHEAD
    assert peak(ear, 2.1, 2.2) > 0.05
    parted = next(i for i, (a, b) in enumerate(zip(ear, once)) if abs(a - b) > 1e-3) / RATE
    assert abs(parted - start - 2) < 0.001, f"the second round's note came at {parted} s"


def check_seats():
    """A note that's chosen by hand sounds from home's seat, until the echo blurs it."""
    balance = {}
    for hue, other in zip(HUES, HUES[1:] + HUES):
        planets = [planet(hue, 100, 0), planet(other, 152, 42)]
        left, right = record(planets, {}, 0.1, 'await choose("harp")')
        assert min(peak(left), peak(right)) > 0.01, f"{hue} can't be heard"
        balance[hue] = peak(right, 0, 0.012) / peak(left, 0, 0.012)
    seats = [balance[hue] for hue in ["rose", "amber", "ember", "moss", "tide", "iris"]]
    assert all(1.1 * a < b for a, b in itertools.pairwise(seats)), f"the seats are wrong: {balance}"


def check_instruments():
    """Choosing an instrument plays a D5 on it."""
    planets = [planet("tide", 100, 0), planet("ember", 152, 42)]
    steps = "".join(f'await choose("{name}"); skip(3);' for name in PARTIALS)
    ear, _ = record(planets, {}, 3 * len(PARTIALS), steps)
    for i, (name, partials) in enumerate(PARTIALS.items()):
        levels = {ratio: level(ear, DUSK[5] * ratio, 3 * i, 3 * i + 0.1)
                  for ratio in [0.25, 0.5, 0.75, 1, 1.5, 2, 3, 4]}
        heard = [ratio for ratio, loudness in levels.items() if loudness > 0.002]
        assert heard == partials, f"the {name} has the partials {heard}"


def check_mute():
    planets = [planet("tide", 100, 0), planet("ember", 152, 42, is_muted=True)]
    for ear in record(planets, FULL_RING, 1, 'await play("32×")'):
        assert peak(ear) == 0, "home or a muted planet can be heard"


def check_crowded_sky():
    planets = [planet(hue, radius, 0) for hue, radius in zip(HUES, [30, 35, 41, 48, 56, 65])]
    for speed in ["2×", "32×"]:
        for ear in record(planets, FULL_RING, 2, f'await play("{speed}")'):
            assert 0.3 < peak(ear) < 1, f"the busiest sky peaks at {peak(ear):.2f} at {speed}"


if __name__ == "__main__":
    check_passes()
    check_repeat()
    check_seats()
    check_instruments()
    check_mute()
    check_crowded_sky()
