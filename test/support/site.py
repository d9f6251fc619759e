"""Serves the built site, and opens its sheet in Chromium."""
import base64
import functools
import http.server
import os
import pathlib
import tempfile
import threading
import time

from .chromium import Chromium, find_chromium, wait_until

# This is the largest ornament that the page can draw: 64 lines in each of 72 petals.
LARGEST = "0.110.350.720.1230.1800.2510.3300_400.930.1540.2110.2870.3420.4090.4500_-138.-238.138.-238_18.4"

SCRUB = """value => {
  const slider = document.querySelector("[aria-label=Progress]");
  slider.value = value;
  slider.dispatchEvent(new Event("input", { bubbles: true }));
}"""

# A button's name is what a screen reader would call it.
FIND_BUTTON = """name => {
  const found = [...document.querySelectorAll("button")].filter(it => (it.ariaLabel ?? it.textContent) == name);
  if (found.length != 1) throw Error(`${found.length} buttons are named ${name}`);
  return found[0];
}"""

FIND_ELEMENT = "selector => document.querySelector(selector)"


class QuietHandler(http.server.SimpleHTTPRequestHandler):
    def log_message(self, *_):
        pass


@functools.cache
def serve(folder):
    handler = functools.partial(QuietHandler, directory=folder)
    server = http.server.ThreadingHTTPServer(("127.0.0.1", 0), handler)
    threading.Thread(target=server.serve_forever, daemon=True).start()
    return f"http://127.0.0.1:{server.server_port}/"


def open_link(browser, link, showing, pixels_to_a_unit=3, window=(1800, 1232)):
    """Opens a courtship afresh, and waits until the page has the text `showing`."""
    browser.send(
        "Emulation.setDeviceMetricsOverride",
        width=window[0], height=window[1], deviceScaleFactor=pixels_to_a_unit, mobile=False,
    )
    browser.send("Page.navigate", url="about:blank")

    # Chromium may never answer a navigation that's asked for before the last one is over.
    wait_until(lambda: browser.call("() => document.URL == 'about:blank' && document.readyState == 'complete'"))
    browser.send("Page.navigate", url=serve(os.environ["SITE"]) + "#" + link)
    wait_until(lambda: browser.call("text => document.body?.textContent.includes(text)", showing))


def open_blank_pond(browser):
    open_link(browser, "__-138.-238.138.-238_5.1", showing="of 5", pixels_to_a_unit=1)


def middle_of(browser, target, find=FIND_ELEMENT):
    box = browser.call(f"it => ({find})(it).getBoundingClientRect().toJSON()", target)
    return {"x": box["x"] + box["width"] / 2, "y": box["y"] + box["height"] / 2}


def stamp(at):
    """An event with a stamp was made at that time, whenever the page gets to it."""
    return {} if at is None else {"timestamp": at}


def sleep_until(at):
    time.sleep(max(0, at - time.time()))


def click(browser, target, at=None, find=FIND_ELEMENT):
    point = middle_of(browser, target, find)
    for kind in "mousePressed", "mouseReleased":
        browser.send("Input.dispatchMouseEvent", type=kind, button="left", clickCount=1, **point, **stamp(at))


def click_button(browser, name):
    click(browser, name, find=FIND_BUTTON)


def trigger_button(browser, name):
    """Works a button without the mouse, so it may be under a toast or off the screen."""
    browser.call(f"name => ({FIND_BUTTON})(name).click()", name)


def touch(browser, selector, at=None):
    for kind, points in ("touchStart", [middle_of(browser, selector)]), ("touchEnd", []):
        browser.send("Input.dispatchTouchEvent", type=kind, touchPoints=points, **stamp(at))


def press(browser, key, at=None, place="", is_held=False):
    """`key` is what the key types, or a name such as "Delete", and `place` is where it is, such as "KeyF"."""
    is_named = key.isascii() and len(key) > 1
    typed = "\r" if key == "Enter" else "" if is_named else key
    browser.send("Input.dispatchKeyEvent", type="keyDown", key=key, code=place, text=typed, **stamp(at))
    if not is_held:
        browser.send("Input.dispatchKeyEvent", type="keyUp", key=key, code=place, **stamp(at))


def rhythms_on(browser):
    """The call and the answer, as the title block gives them."""
    return browser.call("() => [...document.querySelectorAll('.times')].map(it => it.textContent)")


def photograph_sheet(browser):
    box = browser.call("() => document.querySelector('#sheet').getBoundingClientRect().toJSON()")
    clip = {key: box[key] for key in ("x", "y", "width", "height")}
    shot = browser.send("Page.captureScreenshot", clip={**clip, "scale": 1})
    return "data:image/png;base64," + shot["data"]


def save(browser, button, file, media_type):
    """Presses a button that downloads `file`, and returns that as an address."""
    trigger_button(browser, button)
    wait_until(file.exists)
    return f"data:{media_type};base64," + base64.b64encode(file.read_bytes()).decode()


def run_in_chromium(check):
    """Calls `check` with a browser and a scratch folder."""
    if not find_chromium():
        pathlib.Path(os.environ["SKIP_FILE"]).write_text("There's no Chromium here.")
        return
    with tempfile.TemporaryDirectory(ignore_cleanup_errors=True) as scratch:
        with Chromium(scratch) as chromium:
            check(chromium, pathlib.Path(scratch))
