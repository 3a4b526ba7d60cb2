"""Opens the built page in Chromium. That's the one in SITE, or else the last that was built."""
import contextlib, functools, http.server, json, os, pathlib, shutil, subprocess, tempfile
import threading, time, types

BUILT = pathlib.Path(__file__).parents[2] / "site/tmp/site"

HELPERS = """
window.sleep = ms => new Promise(wake => setTimeout(wake, ms));
window.until = async isDone => { while (!isDone()) await sleep(10); };
window.press = async label => {
  const find = () => [...document.querySelectorAll("button, [role=menuitem]")]
    .find(control => control.textContent.trim().match(label));
  await until(find);
  find().click();
};
window.setPassage = async (...days) => {
  await press("^Passage");
  await until(() => document.querySelector("form input"));
  for (const [i, field] of document.querySelectorAll("form input").entries()) {
    field.value = days[i];
    field.dispatchEvent(new Event("input", { bubbles: true }));
  }
  await press("^Set$");
};
window.isSaving = () => document.querySelector(".saving progress") != null;
window.save = async label => {
  await press("^Passage");
  await press(label);
  await until(isSaving);
  await until(() => !isSaving());
};
window.toast = () => document.querySelector(".toasts")?.textContent ?? "";
"""


class Site(http.server.SimpleHTTPRequestHandler):
    def log_message(self, *_):
        pass


def read_download(folder):
    """Waits for a file, which has to be the only one, and returns its bytes."""
    for _ in range(600):
        names = [file.name for file in folder.iterdir()]
        if names and all(name.endswith((".wav", ".mid")) for name in names):
            [name] = names
            return (folder / name).read_bytes()
        time.sleep(0.1)
    raise AssertionError(f"only {names} were downloaded")


@contextlib.contextmanager


def open_page(setup="", link="", slowdown=1, seconds=120, flags=()):
    """Runs `setup` before the page loads, and gives the page once it has.

    Its `run` returns a script's result, its `call` sends a DevTools command, and its `download`
    returns the file that was saved.
    """
    built = pathlib.Path(os.environ.get("SITE", BUILT))
    assert (built / "index.html").exists(), "there's no built page, so run `stet build` first"
    with tempfile.TemporaryDirectory(ignore_cleanup_errors=True) as profile:
        site = functools.partial(Site, directory=built)
        server = http.server.ThreadingHTTPServer(("127.0.0.1", 0), site)
        threading.Thread(target=server.serve_forever, daemon=True).start()
        # Chromium takes commands on file 3, and answers on file 4.
        chromium = subprocess.Popen(
            ["sh", "-c", 'exec "$@" 3<&0 4>&1 >/dev/null 2>&1', "sh",
             os.environ.get("CHROME_PATH") or shutil.which("chromium"), "--headless",
             "--no-sandbox", "--disable-background-networking", "--remote-debugging-pipe",
             "--window-size=1440,1000", f"--user-data-dir={profile}", *flags],
            stdin=subprocess.PIPE, stdout=subprocess.PIPE)
        deadline = threading.Timer(seconds, chromium.kill)
        deadline.start()
        session = {}

        def receive(is_wanted):
            while True:
                text = b"".join(iter(lambda: chromium.stdout.read(1) or b"\0", b"\0"))
                assert text, "Chromium stopped, or ran out of time"
                if is_wanted(message := json.loads(text)):
                    return message

        def call(method, **params):
            command = {"id": 1, "method": method, "params": params, **session}
            chromium.stdin.write(json.dumps(command).encode() + b"\0")
            chromium.stdin.flush()
            return receive(lambda message: "id" in message)["result"]

        def run(script):
            reply = call("Runtime.evaluate", expression=f"(async () => {{ {script} }})()",
                         awaitPromise=True, returnByValue=True, userGesture=True)
            assert "exceptionDetails" not in reply, reply
            return reply["result"].get("value")

        try:
            folder = pathlib.Path(profile, "downloads")
            folder.mkdir()
            call("Browser.setDownloadBehavior", behavior="allow", downloadPath=str(folder))
            tab = call("Target.createTarget", url="about:blank")
            session = call("Target.attachToTarget", flatten=True, **tab)
            call("Page.enable")
            call("Emulation.setCPUThrottlingRate", rate=slowdown)
            call("Page.addScriptToEvaluateOnNewDocument", source=HELPERS + setup)
            call("Page.navigate", url=f"http://127.0.0.1:{server.server_port}/#{link}")
            receive(lambda message: message.get("method") == "Page.loadEventFired")
            yield types.SimpleNamespace(run=run, call=call, download=lambda: read_download(folder))
        finally:
            deadline.cancel()
            chromium.terminate()
            chromium.wait()
            server.shutdown()


def run_in_page(setup, script, link="", slowdown=1):
    """Runs `setup` before the page loads, and then `script`, whose result it returns."""
    with open_page(setup, link, slowdown) as page:
        return page.run(script)
