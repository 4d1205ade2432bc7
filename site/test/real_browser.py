#!/usr/bin/env python3
"""What a page test can't do to its browser: kill it, freeze a tab, restart its graphics, make its
date jump, store half an emoji, and read the words on its canvas."""
import contextlib
import functools
import http.server
import itertools
import json
import os
import pathlib
import shutil
import signal
import subprocess
import sys
import tempfile
import threading
import time

CHROMIUM = os.environ.get("CHROME_PATH") or shutil.which("chromium")
PICTURE = "document.querySelector('#orchard')?.ariaLabel"
SAVE = "localStorage[Object.keys(localStorage).find(key => key.endsWith('/orchard'))]"

# Monday, March 1, 2027, as a save counts days.
MARCH_1 = 20878

# Chromium has no sandbox for root.
SANDBOX_FLAGS = ["--no-sandbox"] if os.geteuid() == 0 else []

# Chromium holds its local storage back from the disk for at least five seconds.
SECONDS_BEFORE_THE_KILL = 3


class Browser:
    """Chromium with the page open, driven over its debugging pipe. It's killed on the way out."""

    def __init__(self, profile, url):
        # Chromium takes commands on descriptor 3, and answers on 4.
        self.process = subprocess.Popen(
            ["sh", "-c", 'exec "$@" 3<&0 4>&1 >/dev/null 2>&1', "sh", CHROMIUM, "--headless",
             "--disable-background-networking", "--remote-debugging-pipe",
             f"--user-data-dir={profile}", *SANDBOX_FLAGS],
            stdin=subprocess.PIPE, stdout=subprocess.PIPE, start_new_session=True)
        self.url = url
        self.tab = {}

    def __enter__(self):
        self.open_tab()
        return self

    def __exit__(self, *_):
        os.killpg(self.process.pid, signal.SIGKILL)
        self.process.wait()

    def open_tab(self):
        """Later calls go to the new tab, until `self.tab` is set to another."""
        self.tab = {}
        target = self.call("Target.createTarget", url=self.url)
        self.tab = self.call("Target.attachToTarget", flatten=True, **target)

    def call(self, method, **params):
        command = {"id": 1, "method": method, "params": params, **self.tab}
        self.process.stdin.write(json.dumps(command).encode() + b"\0")
        self.process.stdin.flush()
        while True:
            reply = b""
            while not reply.endswith(b"\0"):
                reply += self.process.stdout.read(1) or sys.exit("Chromium has gone.")
            message = json.loads(reply[:-1])
            if "id" in message:
                return message.get("result", {})

    def run(self, script):
        return self.call("Runtime.evaluate", expression=script).get("result", {}).get("value")

    def wait_for(self, script, wanted):
        deadline = time.monotonic() + 20
        while (found := self.run(script)) != wanted:
            if time.monotonic() > deadline:
                sys.exit(f"Wanted {wanted!r}, but found {found!r}.")
            time.sleep(0.1)

    def click(self, selector):
        self.wait_for(f"!!document.querySelector('{selector}')", True)
        self.run(f"document.querySelector('{selector}').click()")


def serve_site():
    handler = functools.partial(http.server.SimpleHTTPRequestHandler, directory=os.environ["SITE"])
    server = http.server.ThreadingHTTPServer(("127.0.0.1", 0), handler)
    threading.Thread(target=server.serve_forever, daemon=True).start()
    return f"http://127.0.0.1:{server.server_port}/"


def plant_and_check(browser):
    browser.wait_for(f"!!{PICTURE}", True)
    browser.click(".masthead .primary")
    browser.wait_for("document.activeElement.matches('form input')", True)
    browser.call("Input.insertText", text="Run")
    browser.click("form .primary")
    browser.click('[aria-label="Run, today"]')
    browser.wait_for(PICTURE, "The orchard. Run has 1 blossom.")


def a_check_mark_outlasts_a_kill(profile, url):
    with Browser(profile, url) as browser:
        plant_and_check(browser)
        time.sleep(SECONDS_BEFORE_THE_KILL)

    with Browser(profile, url) as browser:
        browser.wait_for(PICTURE, "The orchard. Run has 1 blossom.")


def today_is_the_new_day_just_after_waking(profile, url):
    sleep_two_days = "{ const now = Date.now; Date.now = () => now() + 48 * 3600 * 1000 }"
    with Browser(profile, url) as browser:
        plant_and_check(browser)
        browser.run(sleep_two_days)
        browser.click('[aria-label="Run, today"]')
        browser.wait_for(PICTURE, "The orchard. Run has 2 blossoms.")
        browser.run(sleep_two_days)
        browser.call("Input.dispatchKeyEvent", type="keyDown", key="1", code="Digit1")
        browser.wait_for(PICTURE, "The orchard. Run has 3 blossoms.")


def saving_goes_on_after_a_save_that_was_cut_inside_an_emoji(profile, url):
    with Browser(profile, url) as browser:
        plant_and_check(browser)
        browser.run(SAVE + r""" = '{"habits":[{"name":"\ud83c'""")
        browser.call("Page.reload")
        browser.wait_for("""document.body?.innerText.includes("couldn't be read")""", True)
        plant_and_check(browser)
        browser.wait_for(f"JSON.parse({SAVE}).habits[0].checks.length", 1)


def open_on_march_18(browser, habits):
    """Reloads the tab on Thursday, March 18, 2027, with these habits saved."""
    browser.run(f"{SAVE} = JSON.stringify({json.dumps({'habits': habits})})")
    browser.call("Page.enable")
    browser.call("Page.addScriptToEvaluateOnNewDocument", source=(
        "{ const now = Date.now, start = now(); "
        "Date.now = () => Date.parse('2027-03-18T12:00') + now() - start }"))
    browser.run("window.isOldPage = true")
    browser.call("Page.reload")
    browser.wait_for(f"!window.isOldPage && !!{PICTURE}", True)


def habit(id, name, **more):
    return {"id": id, "name": name, "variety": "blush", "planted": MARCH_1, "first_goal": 3, **more}


def enter_date(browser, date):
    browser.wait_for("document.activeElement.type", "date")
    browser.run(f"document.activeElement.value = '{date}'; "
                "document.activeElement.dispatchEvent(new Event('input', { bubbles: true }))")


def a_frozen_tab_ends_only_the_rest_that_it_asked_about(profile, url):
    habits = [habit(1, "Run", resting_from=MARCH_1 + 16), habit(2, "Stretch")]
    pause = "document.querySelector('#card-1 .endless-rest span')?.innerText"
    with Browser(profile, url) as browser:
        plant_and_check(browser)
        open_on_march_18(browser, habits)
        first = browser.tab
        browser.open_tab()
        browser.wait_for(f"!!{PICTURE}", True)
        open_on_march_18(browser, habits)
        second = browser.tab

        @contextlib.contextmanager
        def while_the_form_sleeps():
            browser.tab = first
            browser.click('[aria-label="Back on… for Run"]')
            enter_date(browser, "2027-03-24")
            browser.call("Page.setWebLifecycleState", state="frozen")
            browser.tab = second
            browser.call("Page.bringToFront")
            yield
            saved = browser.run(SAVE)
            browser.tab = first
            browser.call("Page.setWebLifecycleState", state="active")
            browser.wait_for(SAVE, saved)
            browser.click("form .primary")

        with while_the_form_sleeps():
            browser.click('[aria-label="Resume Run"]')
            browser.click("#open-1")
            browser.wait_for("!!document.querySelector('#back')", True)
            browser.click(".bar > button")
            enter_date(browser, "2027-03-15")
            browser.click("form [type=checkbox]")
            browser.click("form .primary")
            browser.wait_for(pause, "Resting from Mar 15 until you resume")
            browser.click("#back")

        browser.wait_for("document.body.innerText.includes('so nothing was changed.')", True)
        browser.wait_for(pause, "Resting from Mar 15 until you resume")
        browser.click("form .ghost")
        with while_the_form_sleeps():
            browser.click('[aria-label="Stretch, today"]')

        browser.wait_for("document.body.innerText.includes('day back is Mar 24, 2027.')", True)
        browser.wait_for(PICTURE, "The orchard. Run has 0 blossoms. Stretch has 1 blossom.")


# A hash of the pixels of each canvas that's in the page.
PAINT = """[...document.querySelectorAll('canvas')].map(canvas => [...canvas.toDataURL()]
  .reduce((hash, letter) => hash * 31 + letter.charCodeAt() | 0, 0)).join()"""


def hold_still(browser):
    browser.call("Emulation.setEmulatedMedia",
                 features=[{"name": "prefers-reduced-motion", "value": "reduce"}])


def settled_paint(browser):
    browser.run("window.frames_left = 10; "
                "(function count() { if (--frames_left) requestAnimationFrame(count) })()")
    browser.wait_for("frames_left", 0)
    return browser.run(PAINT)


def restart_graphics(browser):
    browser.run("window.is_back = false; document.querySelector('#orchard')"
                ".addEventListener('contextrestored', () => is_back = true)")
    browser.call("Browser.crashGpuProcess")
    browser.wait_for("is_back", True)


def the_picture_comes_back_after_the_graphics_restart(profile, url):
    run = habit(1, "Run", checks=[MARCH_1, MARCH_1 + 1, MARCH_1 + 2])
    with Browser(profile, url) as browser:
        plant_and_check(browser)
        hold_still(browser)
        open_on_march_18(browser, [run, habit(2, "Stretch"), habit(3, "Read")])
        three_blossoms = settled_paint(browser)
        browser.click('[aria-label="Run, today"]')
        four_blossoms = settled_paint(browser)
        browser.click('[aria-label="Run, today"]')
        browser.wait_for(PAINT, three_blossoms)

        restart_graphics(browser)
        browser.wait_for(PAINT, three_blossoms)
        browser.click('[aria-label="Run, today"]')
        browser.wait_for(PAINT, four_blossoms)

        browser.call("Input.dispatchKeyEvent", type="keyDown", key="s", code="KeyS")
        browser.wait_for("document.querySelector('.piles')?.innerText.match(/\\d/g).join('')",
                         "1111000")
        piles = settled_paint(browser)
        restart_graphics(browser)
        browser.wait_for(PAINT, piles)


# Keeps every pen that the page takes, even for a canvas that it doesn't show. `wipe` does to one
# what a restart does to them all, in an order that the browser chooses.
WATCH_PENS = """{
  const canvas = HTMLCanvasElement.prototype, { getContext } = canvas
  canvas.getContext = function (...how) {
    const pen = getContext.apply(this, how)
    pens.add(pen)
    return pen
  }
  window.pens = new Set()
  window.wipe = pen => { pen.reset(); pen.canvas.dispatchEvent(new Event('contextrestored')) }
}"""


def saved_picture(browser, profile):
    folder = pathlib.Path(tempfile.mkdtemp(dir=profile))
    browser.call("Browser.setDownloadBehavior", behavior="allow", downloadPath=str(folder))
    browser.click('[aria-label="More"]')
    browser.click("[role=menuitem]")
    for _ in range(200):
        for picture in folder.glob("*.png"):
            return picture.read_bytes()
        time.sleep(0.1)
    sys.exit("No picture was saved.")


def whichever_canvas_is_wiped_all_is_painted_as_it_was(profile, url):
    go_back_40_days = ("{ const slider = document.querySelector('[type=range]'); slider.value = -40; "
                       "slider.dispatchEvent(new Event('input', { bubbles: true })) }")
    with Browser(profile, url) as browser:
        hold_still(browser)
        browser.call("Page.enable")
        browser.call("Page.addScriptToEvaluateOnNewDocument", source=WATCH_PENS)
        browser.call("Page.reload")
        browser.wait_for(f"!!window.pens && !!{PICTURE}", True)
        browser.click("#open-12")
        browser.click('[aria-label="Earlier month"]')
        browser.run(go_back_40_days)
        browser.wait_for("!!document.querySelector('.when')", True)

        # That's a close-up of the sample in the past, and then its piles.
        for _ in range(2):
            paint, picture = settled_paint(browser), saved_picture(browser, profile)
            for i in range(browser.run("pens.size")):
                browser.run(f"wipe([...pens][{i}])")
                browser.wait_for(PAINT, paint)

            # What was wiped out of sight shows only once the picture is painted again.
            browser.run("wipe(document.querySelector('#orchard').getContext('2d'))")
            browser.wait_for(PAINT, paint)
            restart_graphics(browser)
            browser.wait_for(PAINT, paint)
            if saved_picture(browser, profile) != picture:
                sys.exit("A picture that's saved after a restart isn't the same.")
            browser.click(".controls button:last-child")


# Keeps the last board that was painted for each text, as [left, top, width, height].
WATCH_SIGNS = """{
  const pen = CanvasRenderingContext2D.prototype, { roundRect, fillText } = pen
  let board
  pen.roundRect = function (...box) { board = box.slice(0, 4); roundRect.apply(this, box) }
  pen.fillText = function (text, ...at) { signs[text] = board; fillText.call(this, text, ...at) }
  window.signs = {}
}"""


def a_three_year_tree_has_a_tag_for_each_year(profile, url):
    march_1_2027, february_25_2024 = 1803902400000, 19778
    years = ["2024", "2025", "2026", "2027"]
    with Browser(profile, url) as browser:
        plant_and_check(browser)
        browser.run(f"{{ const orchard = JSON.parse({SAVE}); "
                    f"orchard.habits[0] = {{ ...orchard.habits[0], checks: [], id: 1, "
                    f"planted: {february_25_2024} }}; {SAVE} = JSON.stringify(orchard) }}")
        browser.call("Page.enable")
        browser.call("Page.addScriptToEvaluateOnNewDocument",
                     source=f"{WATCH_SIGNS}; Date.now = () => {march_1_2027}")
        hold_still(browser)
        for width in [1280, 390, 320]:
            browser.call("Emulation.setDeviceMetricsOverride", width=width, height=800,
                         deviceScaleFactor=1, mobile=False)
            browser.run("window.signs = null")
            browser.call("Page.reload")
            browser.wait_for("Object.keys(window.signs ?? {}).join()", "Run")
            browser.click("#open-1")
            browser.wait_for("Object.keys(signs).join()", ",".join(years + ["Run"]))
            boards = [json.loads(browser.run(f"JSON.stringify(signs[{year}])")) for year in years]
            for (x, y, w, h), (x2, y2, w2, h2) in itertools.combinations(boards, 2):
                if x < x2 + w2 and x2 < x + w and y < y2 + h2 and y2 < y + h:
                    sys.exit(f"At {width} pixels, a tag covers another: {boards}")


if not CHROMIUM:
    with open(os.environ["SKIP_FILE"], "w") as skip:
        skip.write("There's no Chromium.")
    sys.exit()

url = serve_site()
for check in [a_check_mark_outlasts_a_kill, today_is_the_new_day_just_after_waking,
              saving_goes_on_after_a_save_that_was_cut_inside_an_emoji,
              a_frozen_tab_ends_only_the_rest_that_it_asked_about,
              the_picture_comes_back_after_the_graphics_restart,
              whichever_canvas_is_wiped_all_is_painted_as_it_was,
              a_three_year_tree_has_a_tag_for_each_year]:
    print(check.__name__, flush=True)
    with tempfile.TemporaryDirectory(ignore_cleanup_errors=True) as profile:
        check(profile, url)
