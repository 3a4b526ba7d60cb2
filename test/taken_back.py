#!/usr/bin/env python3
"""Measures what the built page plays when it's changed with notes already booked."""
from harness.pieces import EMBER, FULL_RING, TIDE, planet
from harness.recorder import HEAD_START, record
from harness.samples import peak
from harness.watcher import watch

# Ember meets a note every 0.08 seconds or so at 8×. The other planet is muted throughout.
PLANETS = [TIDE, EMBER, planet("moss", 300, 0, is_muted=True)]
SLOTS = range(28, 33)
STARTS = [HEAD_START + watch(TIDE, EMBER, slot, 60)[0][0] / 96 for slot in SLOTS]


def play(slots, midway=""):
    steps = f"""
        const click = async label => {{
          document.querySelector(`[aria-label="${{label}}"]`).click();
          await sleep(0);
        }};
        await press("^Planets");
        await play("8×", async () => {{ {midway} }})"""
    return record(PLANETS, {slot: FULL_RING[slot] for slot in slots}, 0.75, steps)[0]


def are_alike(samples, others):
    return peak(samples) > 0.05 and max(abs(a - b) for a, b in zip(samples, others)) < 0.01


def check_mute():
    """The third note rings on, and the fourth is never heard."""
    moment = STARTS[2] + 0.005
    assert STARTS[3] > moment + 0.05
    muted = play(SLOTS, f'await listen({moment}); await click("Mute ember")')
    assert are_alike(muted, play(SLOTS[:3]))


def check_other_change():
    """The notes that a change leaves alone sound as if there had been none."""
    changed = play(SLOTS, f'await listen({STARTS[2]}); await click("Remove moss")')
    assert are_alike(changed, play(SLOTS))


def check_stall():
    """The third note begins while the page is stalled in taking notes back, and isn't cut off."""
    assert are_alike(play(SLOTS[:3]), play(SLOTS, f"""
        await listen({STARTS[2] - 0.04});
        const source = AudioBufferSourceNode.prototype, {{ stop }} = source;
        source.stop = function () {{ source.stop = stop; this.stop(); skip(0.05); }};
        await click("Mute ember")"""))


if __name__ == "__main__":
    check_mute()
    check_other_change()
    check_stall()
