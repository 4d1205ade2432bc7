"""Drives Chromium, and runs checks in it. Nothing here knows about the orchard."""
import functools
import http.server
import json
import os
import shutil
import signal
import subprocess
import sys
import tempfile
import threading
import time

CHROMIUM = os.environ.get("CHROME_PATH") or shutil.which("chromium")

# Chromium has no sandbox for root.
SANDBOX_FLAGS = ["--no-sandbox"] if os.geteuid() == 0 else []


class Browser:
    """Chromium with the page open, driven over its debugging pipe. It's killed on the way out."""

    def __init__(self, profile, url):
        # Chromium takes commands on descriptor 3, and answers on 4.
        self.process = subprocess.Popen(
            ["sh", "-c", 'exec "$@" 3<&0 4>&1 >/dev/null 2>&1', "sh", CHROMIUM, "--headless",
             "--disable-background-networking", "--remote-debugging-pipe",
             f"--user-data-dir={profile}", *SANDBOX_FLAGS],
            stdin=subprocess.PIPE, stdout=subprocess.PIPE, start_new_session=True)
        self.url = url
        self.tab = {}

    def __enter__(self):
        self.open_tab()
        return self

    def __exit__(self, *_):
        os.killpg(self.process.pid, signal.SIGKILL)
        self.process.wait()

    def open_tab(self):
        """Later calls go to the new tab, until `self.tab` is set to another."""
        self.tab = {}
        target = self.call("Target.createTarget", url=self.url)
        self.tab = self.call("Target.attachToTarget", flatten=True, **target)
        self.wait_for("location.href", self.url)

    def call(self, method, **params):
        command = {"id": 1, "method": method, "params": params, **self.tab}
        self.process.stdin.write(json.dumps(command).encode() + b"\0")
        self.process.stdin.flush()
        while True:
            reply = b""
            while not reply.endswith(b"\0"):
                reply += self.process.stdout.read(1) or sys.exit("Chromium has gone.")
            message = json.loads(reply[:-1])
            if "id" in message:
                return message.get("result", {})

    def run(self, script):
        return self.call("Runtime.evaluate", expression=script).get("result", {}).get("value")

    def wait_for(self, script, wanted):
        deadline = time.monotonic() + 20
        while (found := self.run(script)) != wanted:
            if time.monotonic() > deadline:
                sys.exit(f"Wanted {wanted!r} from {script}, but found {found!r}.")
            time.sleep(0.1)

    def wait_for_text(self, text):
        self.wait_for(f"document.body?.innerText.includes({json.dumps(text)})", True)

    def click(self, label):
        """Clicks the one control that has this label."""
        controls = ("[...document.querySelectorAll('button, label, [role=menuitem]')]"
                    f".filter(it => (it.ariaLabel ?? it.textContent) == {json.dumps(label)})")
        self.wait_for(f"{controls}.length", 1)
        self.run(f"{controls}[0].click()")

    def press(self, key, code):
        self.call("Input.dispatchKeyEvent", type="keyDown", key=key, code=code)

    def fill(self, selector, value):
        field = f"document.querySelector({json.dumps(selector)})"
        self.wait_for(f"!!{field}", True)
        self.run(f"{field}.value = {json.dumps(value)}; "
                 f"{field}.dispatchEvent(new Event('input', {{ bubbles: true }}))")

    def reload(self):
        self.run("window.isOldPage = true")
        self.call("Page.reload")
        self.wait_for("!window.isOldPage", True)

    def run_before_each_load(self, script):
        self.call("Page.enable")
        self.call("Page.addScriptToEvaluateOnNewDocument", source=script)

    def set_date(self, date):
        """Moves this tab's clock to noon on that date, now and at each load. It then runs on."""
        script = (f"{{ const shift = Date.parse('{date}T12:00') - new Date().getTime(); "
                  "Date.now = () => new Date().getTime() + shift }")
        self.run(script)
        self.run_before_each_load(script)

    def resize(self, width, height):
        self.call("Emulation.setDeviceMetricsOverride", width=width, height=height,
                  deviceScaleFactor=1, mobile=False)

    def reduce_motion(self):
        self.call("Emulation.setEmulatedMedia",
                  features=[{"name": "prefers-reduced-motion", "value": "reduce"}])


def serve_site():
    handler = functools.partial(http.server.SimpleHTTPRequestHandler, directory=os.environ["SITE"])
    server = http.server.ThreadingHTTPServer(("127.0.0.1", 0), handler)
    threading.Thread(target=server.serve_forever, daemon=True).start()
    return f"http://127.0.0.1:{server.server_port}/"


def run_checks(checks):
    """Calls each check with an empty profile folder and the built site's address."""
    if not CHROMIUM:
        with open(os.environ["SKIP_FILE"], "w") as skip:
            skip.write("There's no Chromium.")
        return

    url = serve_site()
    for check in checks:
        print(check.__name__, flush=True)
        with tempfile.TemporaryDirectory(ignore_cleanup_errors=True) as profile:
            check(profile, url)
