"""Plays the built page behind another tab, in real time."""
import time
from .chromium import open_page
from .spy import SPY

# This taps all that goes to the loudspeakers.
EAR = """
window.AudioContext = class extends AudioContext {
  constructor(options) {
    super(options);
    window.audio = this;
    window.ear = new AnalyserNode(this, { fftSize: 32768 });
  }
};
const connectNode = AudioNode.prototype.connect;
AudioNode.prototype.connect = function (to, ...rest) {
  if (to === audio.destination) connectNode.call(this, ear);
  return connectNode.call(this, to, ...rest);
};
window.lastSecondsPeak = () => {
  const samples = new Float32Array(ear.fftSize);
  ear.getFloatTimeDomainData(samples);
  return Math.max(...samples.map(Math.abs));
};
window.dayShown = () => +document.querySelector(".day").textContent.replace(/\\D/g, "");
"""


def play_behind(link, speed, seconds, setup=""):
    """Plays for a second in front, then behind another tab, and comes back after `seconds` in all.

    It returns the starts of the notes that have begun, the sound's clock, the day that's shown, and
    the peak of the last second.
    """
    with open_page(EAR + SPY + setup, link, seconds=seconds + 100) as page:
        page.run(f"""
            await press("^{speed}"); await press("^Play$");
            await until(() => window.audio?.currentTime > 0);""")
        began = time.monotonic() - page.run("return audio.currentTime;")
        time.sleep(1)
        page.call("Target.createTarget", url="about:blank")
        time.sleep(max(began + seconds - time.monotonic(), 1))
        assert page.run("return document.hidden;"), "the tab stayed in front"
        page.call("Page.bringToFront")
        return page.run("""
            await new Promise(requestAnimationFrame);
            const clock = audio.currentTime;
            const begun = starts().filter(start => start <= clock);
            return { starts: begun, clock, day: dayShown(), peak: lastSecondsPeak() };""")
