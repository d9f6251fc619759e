#!/usr/bin/env python3
"""Presses the lanes of the built site, and lets the browser decide what's a click or a double tap.

Page tests can't do this, since their fingers never make a double tap.
"""
import sys
import time

sys.dont_write_bytecode = True
from support.site import open_link, rhythms_on, run_in_chromium

PHONE = (390, 844)

# How far down a lane the pins' heads are, and the tie under them.
ON_PINS = 15
ON_TIE = 35

FIND_LANES = """() => {
  document.querySelector(".lanes").scrollIntoView({ block: "center" });
  return [...document.querySelectorAll(".lane")].map(it => it.getBoundingClientRect().toJSON());
}"""


class Hand:
    """Stamps each press with its own clock, so a slow machine can't break up a double tap."""

    def __init__(self, browser, window, link):
        self.browser = browser
        browser.send("Emulation.setTouchEmulationEnabled", enabled=True)
        browser.send("Emulation.setEmulatedMedia", features=[{"name": "prefers-reduced-motion", "value": "reduce"}])
        open_link(browser, link, showing=" of ", pixels_to_a_unit=1, window=window)
        self.lanes = dict(zip(("call", "answer"), browser.call(FIND_LANES)))
        self.clock = time.time()

    def press(self, voice, beat, down=ON_PINS, beside=0, slide=0, after=0.1):
        """Presses `beside` pixels to the right of a time, `after` so many seconds, and slides."""
        lane = self.lanes[voice]
        x, y = lane["x"] + lane["width"] * beat / 5000 + beside, lane["y"] + down
        self.clock += after
        self.send("touchStart", [{"x": x, "y": y}])
        if slide:
            self.send("touchMove", [{"x": x + slide, "y": y}])
        self.send("touchEnd", [])

    def send(self, kind, points):
        self.clock += 0.01
        self.browser.send("Input.dispatchTouchEvent", type=kind, touchPoints=points, timestamp=self.clock)

    def beats(self):
        return rhythms_on(self.browser)


def check_the_opening_study(browser):
    hand = Hand(browser, PHONE, "")
    hand.press("answer", 3000, slide=5)
    hand.press("answer", 3100, slide=5, after=0.3)
    assert hand.beats()[1] == "1.80, 2.10, 2.40, 2.70, 3.20 s", hand.beats()

    hand.press("answer", 3200, after=1)
    hand.press("answer", 3200)
    assert hand.beats()[1] == "1.80, 2.10, 2.40, 2.70 s", hand.beats()


def check(browser, _):
    check_the_opening_study(browser)


run_in_chromium(check)
