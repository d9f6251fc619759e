"""Serves the built site, and opens its sheet in Chromium."""
import base64
import functools
import http.server
import os
import pathlib
import tempfile
import threading

from .chromium import Chromium, find_chromium, wait_until

SCRUB = """value => {
  const slider = document.querySelector("[aria-label=Progress]");
  slider.value = value;
  slider.dispatchEvent(new Event("input", { bubbles: true }));
}"""

CLICK = """label => [...document.querySelectorAll("button")]
  .find(button => button.textContent == label).click()"""


class QuietHandler(http.server.SimpleHTTPRequestHandler):
    def log_message(self, *_):
        pass


@functools.cache
def serve(folder):
    handler = functools.partial(QuietHandler, directory=folder)
    server = http.server.ThreadingHTTPServer(("127.0.0.1", 0), handler)
    threading.Thread(target=server.serve_forever, daemon=True).start()
    return f"http://127.0.0.1:{server.server_port}/"


def open_link(browser, link, showing, pixels_to_a_unit=3, window=(1800, 1232)):
    """Opens a courtship afresh, and waits until the page has the text `showing`."""
    browser.send(
        "Emulation.setDeviceMetricsOverride",
        width=window[0], height=window[1], deviceScaleFactor=pixels_to_a_unit, mobile=False,
    )
    browser.send("Page.navigate", url="about:blank")

    # Chromium may never answer a navigation that's asked for before the last one is over.
    wait_until(lambda: browser.call("() => document.URL == 'about:blank' && document.readyState == 'complete'"))
    browser.send("Page.navigate", url=serve(os.environ["SITE"]) + "#" + link)
    wait_until(lambda: browser.call("text => document.body?.textContent.includes(text)", showing))


def middle_of(browser, selector):
    box = browser.call("it => document.querySelector(it).getBoundingClientRect().toJSON()", selector)
    return {"x": box["x"] + box["width"] / 2, "y": box["y"] + box["height"] / 2}


def click(browser, selector):
    point = middle_of(browser, selector)
    for kind in "mousePressed", "mouseReleased":
        browser.send("Input.dispatchMouseEvent", type=kind, button="left", clickCount=1, **point)


def press(browser, key):
    for kind in "keyDown", "keyUp":
        browser.send("Input.dispatchKeyEvent", type=kind, key=key)


def rhythms_on(browser):
    """The call and the answer, as the title block gives them."""
    return browser.call("() => [...document.querySelectorAll('.times')].map(it => it.textContent)")


def photograph_sheet(browser):
    box = browser.call("() => document.querySelector('#sheet').getBoundingClientRect().toJSON()")
    clip = {key: box[key] for key in ("x", "y", "width", "height")}
    shot = browser.send("Page.captureScreenshot", clip={**clip, "scale": 1})
    return "data:image/png;base64," + shot["data"]


def save(browser, button, file, media_type):
    """Presses a button that downloads `file`, and returns that as an address."""
    browser.call(CLICK, button)
    wait_until(file.exists)
    return f"data:{media_type};base64," + base64.b64encode(file.read_bytes()).decode()


def run_in_chromium(check):
    """Calls `check` with a browser and a scratch folder."""
    if not find_chromium():
        pathlib.Path(os.environ["SKIP_FILE"]).write_text("There's no Chromium here.")
        return
    with tempfile.TemporaryDirectory(ignore_cleanup_errors=True) as scratch:
        with Chromium(scratch) as chromium:
            check(chromium, pathlib.Path(scratch))
