"""Opens the built page in Chromium, for the scripts beside this file."""
import functools, http.server, json, os, shutil, subprocess, tempfile, threading

HELPERS = """
window.sleep = ms => new Promise(wake => setTimeout(wake, ms));
window.until = async isDone => { while (!isDone()) await sleep(10); };
window.press = async label => {
  const find = () => [...document.querySelectorAll("button, [role=menuitem]")]
    .find(control => control.textContent.trim().match(label));
  await until(find);
  find().click();
};
"""


class Site(http.server.SimpleHTTPRequestHandler):
    def log_message(self, *_):
        pass


def run_in_page(setup, script, link="", slowdown=1):
    """Runs `setup` before the page loads, and then `script`, whose result it returns."""
    with tempfile.TemporaryDirectory(ignore_cleanup_errors=True) as profile:
        site = functools.partial(Site, directory=os.environ["SITE"])
        server = http.server.ThreadingHTTPServer(("127.0.0.1", 0), site)
        threading.Thread(target=server.serve_forever, daemon=True).start()
        # Chromium takes commands on file 3, and answers on file 4.
        chromium = subprocess.Popen(
            ["sh", "-c", 'exec "$@" 3<&0 4>&1 >/dev/null 2>&1', "sh",
             os.environ.get("CHROME_PATH") or shutil.which("chromium"), "--headless",
             "--no-sandbox", "--disable-background-networking", "--remote-debugging-pipe",
             "--window-size=1440,1000", f"--user-data-dir={profile}"],
            stdin=subprocess.PIPE, stdout=subprocess.PIPE)
        deadline = threading.Timer(120, chromium.kill)
        deadline.start()
        session = {}

        def receive(is_wanted):
            while True:
                text = b"".join(iter(lambda: chromium.stdout.read(1) or b"\0", b"\0"))
                assert text, "Chromium stopped, or ran out of time"
                if is_wanted(message := json.loads(text)):
                    return message

        def call(method, **params):
            command = {"id": 1, "method": method, "params": params, **session}
            chromium.stdin.write(json.dumps(command).encode() + b"\0")
            chromium.stdin.flush()
            return receive(lambda message: "id" in message)["result"]

        try:
            tab = call("Target.createTarget", url="about:blank")
            session = call("Target.attachToTarget", flatten=True, **tab)
            call("Page.enable")
            call("Emulation.setCPUThrottlingRate", rate=slowdown)
            call("Page.addScriptToEvaluateOnNewDocument", source=HELPERS + setup)
            call("Page.navigate", url=f"http://127.0.0.1:{server.server_port}/#{link}")
            receive(lambda message: message.get("method") == "Page.loadEventFired")
            reply = call("Runtime.evaluate", expression=f"(async () => {{ {script} }})()",
                         awaitPromise=True, returnByValue=True, userGesture=True)
            assert "exceptionDetails" not in reply, reply
            return reply["result"]["value"]
        finally:
            deadline.cancel()
            chromium.terminate()
            chromium.wait()
            server.shutdown()
