#!/usr/bin/env python3
"""Plays the built page behind another tab, in real time, and checks that the music keeps its time.

Chromium slows a hidden, quiet tab's timers to one a minute, but only after a minute. Here they're
slowed at once, and slow/long_rests.py waits for the real thing.
"""
import time
from chromium import open_page
from loudspeaker import link_to, planet, watch
from web_audio import SPY

SLOW_TIMERS = """
for (const name of ["setTimeout", "setInterval"]) {
  const set = window[name];
  window[name] = (act, ms, ...rest) => set(act, document.hidden ? 60_000 : ms, ...rest);
}
"""

# This taps all that goes to the loudspeakers.
EAR = """
window.AudioContext = class extends AudioContext {
  constructor(options) {
    super(options);
    window.audio = this;
    window.ear = new AnalyserNode(this, { fftSize: 32768 });
  }
};
const connectNode = AudioNode.prototype.connect;
AudioNode.prototype.connect = function (to, ...rest) {
  if (to === audio.destination) connectNode.call(this, ear);
  return connectNode.call(this, to, ...rest);
};
window.lastSecondsPeak = () => {
  const samples = new Float32Array(ear.fftSize);
  ear.getFloatTimeDomainData(samples);
  return Math.max(...samples.map(Math.abs));
};
window.dayShown = () => +document.querySelector(".day").textContent.replace(/\\D/g, "");
"""

TIDE, EMBER = planet("tide", 100, 0), planet("ember", 152, 42)
PHRASE = {28: 0, 29: 1, 30: 2, 31: 3, 32: 5}
ONE_LOOP = link_to([TIDE, EMBER], PHRASE)
SPEEDS = {"½×": 6, "1×": 12, "2×": 24, "8×": 96, "32×": 384}


def play_behind(link, speed, seconds, setup=""):
    """Plays for a second in front, then behind another tab, and comes back after `seconds` in all.

    It returns the starts of the notes that have begun, the sound's clock, the day that's shown, and
    the peak of the last second.
    """
    with open_page(EAR + SPY + setup, link, seconds=seconds + 100) as page:
        page.run(f"""
            await press("^{speed}"); await press("^Play$");
            await until(() => window.audio?.currentTime > 0);""")
        began = time.monotonic() - page.run("return audio.currentTime;")
        time.sleep(1)
        page.call("Target.createTarget", url="about:blank")
        time.sleep(max(began + seconds - time.monotonic(), 1))
        assert page.run("return document.hidden;"), "the tab stayed in front"
        page.call("Page.bringToFront")
        return page.run("""
            await new Promise(requestAnimationFrame);
            const clock = audio.currentTime;
            const starts = notes.map(note => note.start).filter(start => start <= clock);
            return { starts, clock, day: dayShown(), peak: lastSecondsPeak() };""")


def check_one_loop():
    run = play_behind(ONE_LOOP, "8×", 9, SLOW_TIMERS)
    assert len(run["starts"]) >= 20, f"it played {len(run['starts'])} notes, to day {run['day']}"


def check_every_speed():
    """Each note comes when the planets' positions say, in a passage that goes round many times."""
    once = sorted(day for slot in PHRASE for day, _ in watch(TIDE, EMBER, slot, 40))
    link = link_to([TIDE, EMBER], PHRASE, passage=(0, 40))
    for speed, rate in SPEEDS.items():
        run = play_behind(link, speed, 6, SLOW_TIMERS)
        due = [(day + 40 * count) / rate for count in range(1000) for day in once]

        # On a busy machine, the music may wait at its start while the first sound is made.
        delays = [start - second for start, second in zip(run["starts"], due) if start > 1.5]
        assert max(delays) - min(delays) < 0.005, f"at {speed}, the music waited"
        assert due[len(run["starts"])] + delays[0] > run["clock"] - 0.005, f"at {speed}, it stopped"


def check_endless_rest():
    """The sky keeps its time with nothing to play, and the page makes no sound to stay awake."""
    run = play_behind(link_to([TIDE, EMBER], {}), "1×", 6, SLOW_TIMERS)
    assert abs(run["day"] / 12 - run["clock"]) < 1, f"the sky only got to day {run['day']}"
    assert run["peak"] == 0, "the rest wasn't silent"


if __name__ == "__main__":
    check_one_loop()
    check_every_speed()
    check_endless_rest()
