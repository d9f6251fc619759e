"""Presses the lanes, and lets the browser decide what's a click or a double tap."""
import re
import time

from .chromium import wait_until
from .site import open_link, rhythms_on, trigger_button

# The phone is pressed with a finger, and the laptop with a mouse.
PHONE = (390, 844)
LAPTOP = (1440, 900)

CALL, ANSWER = 0, 1
PLACES = "_-138.-238.138.-238_5.1"

# How far down a lane the pins' heads are, and the tie under them.
ON_PINS = 15
ON_TIE = 35

FIND_LANES = """() => {
  document.querySelector(".lanes").scrollIntoView({ block: "center" });
  return [...document.querySelectorAll(".lane")].map(it => it.getBoundingClientRect().toJSON());
}"""


class Hand:
    """Stamps each press with its own clock, so a slow machine can't break up a double tap."""

    def __init__(self, browser, window, link):
        self.browser = browser
        self.has_mouse = window == LAPTOP
        browser.send("Emulation.setTouchEmulationEnabled", enabled=not self.has_mouse)
        browser.send("Emulation.setScrollbarsHidden", hidden=True)
        browser.send("Emulation.setEmulatedMedia", features=[{"name": "prefers-reduced-motion", "value": "reduce"}])
        open_link(browser, link, showing=" of ", pixels_to_a_unit=1, window=window)
        self.lanes = browser.call(FIND_LANES)
        self.ms_to_a_pixel = 5000 / self.lanes[0]["width"]
        self.opened = self.beats()
        self.clock = time.time()
        self.clicks = 0

    def press(self, voice, beat, down=ON_PINS, beside=0, slide=0, after=0.1):
        """Presses `beside` pixels to the right of a time, `after` so many seconds, and slides."""
        lane = self.lanes[voice]
        x, y = lane["x"] + beat / self.ms_to_a_pixel + beside, lane["y"] + down
        self.clock += after
        self.clicks += 1
        self.send("mousePressed", "touchStart", x, y)
        if slide:
            self.send("mouseMoved", "touchMove", x + slide, y)
        self.send("mouseReleased", "touchEnd", x + slide, y)

    def send(self, by_mouse, by_finger, x, y):
        self.clock += 0.01
        if self.has_mouse:
            self.browser.send(
                "Input.dispatchMouseEvent",
                type=by_mouse, x=x, y=y, button="left", clickCount=self.clicks, timestamp=self.clock,
            )
        else:
            points = [] if by_finger == "touchEnd" else [{"x": x, "y": y}]
            self.browser.send("Input.dispatchTouchEvent", type=by_finger, touchPoints=points, timestamp=self.clock)

    def beats(self):
        return [[round(float(time) * 1000) for time in re.findall(r"[\d.]+", it)] for it in rhythms_on(self.browser)]

    def start_over(self):
        """Undoes any change, and waits too long for the next press to double the last."""
        # For half a second of real time, Stet drops a tap on a control that has just replaced another.
        if sum(map(len, self.beats())) != sum(map(len, self.opened)):
            time.sleep(0.6)
        wait_until(lambda: self.beats() == self.opened or trigger_button(self.browser, "Undo"))
        self.clock += 1
        self.clicks = 0
