#!/usr/bin/env python3
"""Plays the built page in Chromium, in real time, and checks when Web Audio starts its sounds.

The page tests can't, since their time is simulated and Web Audio's isn't.
"""
from harness.chromium import run_in_page
from harness.spy import SPY


def play_clockwork(steps):
    """Returns each voice's notes, in the order that they were asked for."""
    notes = run_in_page(SPY, f"""
        for (const label of ["^Pieces", "^Clockwork", "^32×", "^Play$"]) await press(label);
        {steps}
        return notes;""")
    voices = [[note for note in notes if note["voice"] == voice] for voice in range(5)]
    early = sum(b["start"] <= a["start"] for voice in voices for a, b in zip(voice, voice[1:]))
    assert all(voices) and early == 0, f"{early} of {len(notes)} notes started out of order"
    return [[note["pitch"] for note in voice] for voice in voices]


def check_order():
    # This is about twelve seconds of it. The long freezes outlast the notes that are booked.
    untouched = play_clockwork("await hear(4800);")
    disturbed = play_clockwork("""
        await hear(100); await press("^8×");
        await hear(30); await press("^32×");
        await hear(100); await press("^Pause"); await sleep(80); await press("^Play$");
        await hear(100); freeze(2100);
        await hear(100); window.afterStop = () => { afterStop = null; freeze(100); };
        await press("^Pause"); await press("^Play$");
        await hear(100); await audio.suspend(); await sleep(400); await audio.resume();
        window.beforeStart = () => { if (notes.length % 70 == 0) freeze(300); };
        await hear(300);
        window.beforeStart = () => { beforeStart = null; freeze(2100); };
        await hear(300);""")
    for whole, part in zip(untouched, disturbed):
        assert part == whole[:len(part)], "a press or a stall lost a note, or repeated one"


def check_rhythm():
    notes = run_in_page(
        SPY, 'await press("^32×"); await press("^Play$"); await hear(200); return notes;')
    voices = [[note for note in notes if note["voice"] == voice] for voice in range(4)]
    [ember] = [voice for voice in voices
               if [round(note["pitch"] * 587.33) for note in voice[:4]] == [440, 587, 698, 784]]
    for before, after, gap in zip(ember[5:], ember[6:], [29.6, 23.5, 23.2, 28.3]):
        extra = 1000 * (after["start"] - before["start"]) - gap
        # A busy machine can stall the page until its booked notes run out, and the music then waits.
        has_stalled = after["asked"] > before["start"] - 0.01
        assert abs(extra) <= 1 or has_stalled, f"a gap of {gap} ms was {extra:.1f} ms off"


if __name__ == "__main__":
    check_order()
    check_rhythm()
