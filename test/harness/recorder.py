"""Records what the built page sends to the loudspeakers.

The page is given an offline context, whose clock the script moves. Web Audio's real nodes make the
sound, but a busy machine can't change it. Nothing here looks at what the page asked for.
"""
import array, base64
from .chromium import run_in_page
from .pieces import link_to
from .samples import RATE

# These are seconds. The music starts a moment after Play, and Web Audio's limiter delays it.
HEAD_START = 0.05
LOOKAHEAD = 0.006

# Like a browser's own, this context stands still until it's resumed.
RECORDER = """
let context, clock = 0, isRunning = false, isHeld = false, wasRead = false;
window.AudioContext = class extends OfflineAudioContext {
  constructor({ sampleRate }) { super(2, window.seconds * sampleRate, sampleRate); context = this; }
  get currentTime() { wasRead = true; return clock; }
  get state() { return isRunning ? "running" : "suspended"; }
  async resume() { isRunning = !isHeld; }
};
window.skip = seconds => { clock += seconds; };
window.hold = () => { isHeld = true; isRunning = false; };
window.release = () => { isHeld = false; };
window.listen = async end => {
  for (; isRunning && clock < end; clock = Math.min(clock + 0.125, end)) {
    wasRead = false;
    await until(() => wasRead);
  }
};
window.play = async (speed, midway) => {
  await press(`^${speed}`);
  await press("^Play$");
  await midway?.();
  await listen(seconds);
  await press("^Pause");
};
window.choose = async instrument => {
  await press("^Planets");
  await until(() => document.querySelector(".planets select"));
  const select = document.querySelector(".planets select");
  select.value = instrument;
  select.dispatchEvent(new Event("change", { bubbles: true }));
  await sleep(0);
};
window.render = async () => {
  const sound = await context.startRendering();
  const bytes = ear => new Uint8Array(sound.getChannelData(ear).buffer);
  const text = ear => Array.from(bytes(ear), byte => String.fromCharCode(byte)).join("");
  return { isRunning, rate: sound.sampleRate, ears: [btoa(text(0)), btoa(text(1))] };
};
"""


def record(planets, notes, seconds, steps, passage=None):
    """Returns the left and right samples."""
    link = link_to(planets, notes, passage)
    sound = run_in_page(RECORDER, f"window.seconds = {seconds}; {steps}; return render();", link)
    assert sound["isRunning"] and sound["rate"] == RATE, "the sound wasn't started"
    return [array.array("f", base64.b64decode(ear)) for ear in sound["ears"]]
