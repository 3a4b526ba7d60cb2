#!/usr/bin/env python3
"""Plays the built page in Chromium, in real time, and checks when Web Audio starts its sounds.

The page tests can't, since their time is simulated and Web Audio's isn't.
"""
import functools, http.server, json, os, shutil, subprocess, tempfile, threading

# This runs before the page does. A sound that's asked for too late starts at once.
SPY = """
window.notes = [];
const seats = [], source = AudioBufferSourceNode.prototype, { connect, start } = source;
source.connect = function (seat) {
  if (!seats.includes(seat)) seats.push(seat);
  this.voice = seats.indexOf(seat);
  return connect.call(this, seat);
};
source.start = function (when = 0) {
  window.beforeStart?.();
  window.audio = this.context;
  const asked = audio.currentTime, pitch = this.playbackRate.value;
  notes.push({ voice: this.voice, pitch, asked, start: Math.max(when, asked) });
  start.call(this, when);
};
window.sleep = ms => new Promise(wake => setTimeout(wake, ms));
window.until = async isDone => { while (!isDone()) await sleep(10); };
window.freeze = ms => { for (const end = performance.now() + ms; performance.now() < end; ); };
window.hear = more => { const all = notes.length + more; return until(() => notes.length >= all); };
window.press = async label => {
  const find = () => [...document.querySelectorAll("button, [role=menuitem]")]
    .find(control => control.textContent.trim().match(label));
  await until(find);
  find().click();
};
"""


class Site(http.server.SimpleHTTPRequestHandler):
    def log_message(self, *_):
        pass


def run_in_page(script):
    """Returns the script's result. Chromium takes commands on file 3, and answers on file 4."""
    with tempfile.TemporaryDirectory(ignore_cleanup_errors=True) as profile:
        site = functools.partial(Site, directory=os.environ["SITE"])
        server = http.server.ThreadingHTTPServer(("127.0.0.1", 0), site)
        threading.Thread(target=server.serve_forever, daemon=True).start()
        chromium = subprocess.Popen(
            ["sh", "-c", 'exec "$@" 3<&0 4>&1 >/dev/null 2>&1', "sh",
             os.environ.get("CHROME_PATH") or shutil.which("chromium"), "--headless",
             "--no-sandbox", "--disable-background-networking", "--remote-debugging-pipe",
             f"--user-data-dir={profile}"],
            stdin=subprocess.PIPE, stdout=subprocess.PIPE)
        deadline = threading.Timer(120, chromium.kill)
        deadline.start()
        session = {}

        def receive(is_wanted):
            while True:
                text = b"".join(iter(lambda: chromium.stdout.read(1) or b"\0", b"\0"))
                assert text, "Chromium stopped, or ran out of time"
                if is_wanted(message := json.loads(text)):
                    return message

        def call(method, **params):
            command = {"id": 1, "method": method, "params": params, **session}
            chromium.stdin.write(json.dumps(command).encode() + b"\0")
            chromium.stdin.flush()
            return receive(lambda message: "id" in message)["result"]

        try:
            tab = call("Target.createTarget", url="about:blank")
            session = call("Target.attachToTarget", flatten=True, **tab)
            call("Page.enable")
            call("Page.addScriptToEvaluateOnNewDocument", source=SPY)
            call("Page.navigate", url=f"http://127.0.0.1:{server.server_port}/")
            receive(lambda message: message.get("method") == "Page.loadEventFired")
            reply = call("Runtime.evaluate", expression=f"(async () => {{ {script} }})()",
                         awaitPromise=True, returnByValue=True, userGesture=True)
            assert "exceptionDetails" not in reply, reply
            return reply["result"]["value"]
        finally:
            deadline.cancel()
            chromium.terminate()
            chromium.wait()
            server.shutdown()


def play_clockwork(steps):
    """Returns each voice's notes, in the order that they were asked for."""
    notes = run_in_page(f"""
        for (const label of ["^Pieces", "^Clockwork", "^32×", "^Play$"]) await press(label);
        {steps}
        return notes;""")
    voices = [[note for note in notes if note["voice"] == voice] for voice in range(5)]
    early = sum(b["start"] <= a["start"] for voice in voices for a, b in zip(voice, voice[1:]))
    assert all(voices) and early == 0, f"{early} of {len(notes)} notes started out of order"
    return [[note["pitch"] for note in voice] for voice in voices]


def check_order():
    # This is about eight seconds of it.
    untouched = play_clockwork("await hear(2900);")
    disturbed = play_clockwork("""
        await hear(100); await press("^8×");
        await hear(30); await press("^32×");
        await hear(100); await press("^Pause"); await sleep(80); await press("^Play$");
        await hear(100); freeze(400);
        await hear(100); await audio.suspend(); await sleep(400); await audio.resume();
        window.beforeStart = () => { if (notes.length % 70 == 0) freeze(300); };
        await hear(300);""")
    for whole, part in zip(untouched, disturbed):
        assert part == whole[:len(part)], "a press or a stall lost a note, or repeated one"


def check_rhythm():
    notes = run_in_page('await press("^32×"); await press("^Play$"); await hear(200); return notes;')
    voices = [[note for note in notes if note["voice"] == voice] for voice in range(4)]
    [ember] = [voice for voice in voices
               if [round(note["pitch"] * 587.33) for note in voice[:4]] == [440, 587, 698, 784]]
    for before, after, gap in zip(ember[5:], ember[6:], [29.6, 23.5, 23.2, 28.3]):
        extra = 1000 * (after["start"] - before["start"]) - gap
        # A busy machine can stall the page until its booked notes run out, and the music then waits.
        has_stalled = after["asked"] > before["start"] - 0.01
        assert abs(extra) <= 1 or has_stalled, f"a gap of {gap} ms was {extra:.1f} ms off"


if __name__ == "__main__":
    check_order()
    check_rhythm()
