"""Steps on the orchard's page, and scripts that read it."""
import datetime
import json
import pathlib
import sys
import tempfile
import time

PICTURE = "document.querySelector('#orchard')?.ariaLabel"
SAVE = "localStorage[Object.keys(localStorage).find(key => key.endsWith('/orchard'))]"

# A hash of the pixels of each canvas that's in the page.
PAINT = """[...document.querySelectorAll('canvas')].map(canvas => [...canvas.toDataURL()]
  .reduce((hash, letter) => hash * 31 + letter.charCodeAt() | 0, 0)).join()"""

# Keeps every pen that the page takes, even for a canvas that it doesn't show. `wipe` does to one
# what a restart does to them all, in an order that the browser chooses.
WATCH_PENS = """{
  const canvas = HTMLCanvasElement.prototype, { getContext } = canvas
  canvas.getContext = function (...how) {
    const pen = getContext.apply(this, how)
    pens.add(pen)
    return pen
  }
  window.pens = new Set()
  window.wipe = pen => { pen.reset(); pen.canvas.dispatchEvent(new Event('contextrestored')) }
}"""

# Keeps the last board that was painted for each text, as [left, top, width, height].
WATCH_SIGNS = """{
  const pen = CanvasRenderingContext2D.prototype, { roundRect, fillText } = pen
  let board
  pen.roundRect = function (...box) { board = box.slice(0, 4); roundRect.apply(this, box) }
  pen.fillText = function (text, ...at) { signs[text] = board; fillText.call(this, text, ...at) }
  window.signs = {}
}"""


def day(date):
    """The date as a save counts it."""
    return (datetime.date.fromisoformat(date) - datetime.date(1970, 1, 1)).days


def habit(id, name, **more):
    return {"id": id, "name": name, "variety": "blush", "planted": day("2027-03-01"),
            "first_goal": 3, **more}


def reload_page(browser):
    browser.reload()
    browser.wait_for(f"!!{PICTURE}", True)


def plant(browser, name):
    browser.wait_for(f"!!{PICTURE}", True)
    browser.click("Plant a habit")
    browser.wait_for("document.activeElement.matches('form input')", True)
    browser.call("Input.insertText", text=name)
    browser.click("Plant it")
    browser.wait_for(PICTURE, f"The orchard. {name} has 0 blossoms.")


def plant_and_check_run(browser):
    plant(browser, "Run")
    browser.click("Run, today")
    browser.wait_for(PICTURE, "The orchard. Run has 1 blossom.")


def reload_with_text(browser, text):
    # The page picks its save's full key, so something is planted only for SAVE to find that key.
    plant(browser, "Placeholder")
    browser.run(f"{SAVE} = {json.dumps(text)}")
    reload_page(browser)


def reload_with(browser, habits):
    reload_with_text(browser, json.dumps({"habits": habits}))


def enter_date(browser, date):
    """Fills in the open form's first date, once that has the focus."""
    browser.wait_for("document.activeElement.type", "date")
    browser.fill("form [type=date]", date)


def settled_paint(browser):
    browser.run("window.frames_left = 10; "
                "(function count() { if (--frames_left) requestAnimationFrame(count) })()")
    browser.wait_for("frames_left", 0)
    return browser.run(PAINT)


def restart_graphics(browser):
    browser.run("window.is_back = false; document.querySelector('#orchard')"
                ".addEventListener('contextrestored', () => is_back = true)")
    browser.call("Browser.crashGpuProcess")
    browser.wait_for("is_back", True)


def saved_picture(browser, profile):
    folder = pathlib.Path(tempfile.mkdtemp(dir=profile))
    browser.call("Browser.setDownloadBehavior", behavior="allow", downloadPath=str(folder))
    browser.click("More")
    browser.click("Save as a picture")
    for _ in range(200):
        for picture in folder.glob("*.png"):
            return picture.read_bytes()
        time.sleep(0.1)
    sys.exit("No picture was saved.")
