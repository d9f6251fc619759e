#!/usr/bin/env python3
"""Presses the lanes of the built site, and lets the browser decide what's a click or a double tap.

Page tests can't do this, since their fingers never make a double tap.
"""
import itertools
import re
import sys
import time

sys.dont_write_bytecode = True
from support.chromium import wait_until
from support.site import open_link, press, rhythms_on, run_in_chromium

# The phone is pressed with a finger, and the laptop with a mouse.
PHONE = (390, 844)
LAPTOP = (1440, 900)

CALL, ANSWER = 0, 1
PLACES = "_-138.-238.138.-238_5.1"

# How far down a lane the pins' heads are, and the tie under them.
ON_PINS = 15
ON_TIE = 35

FIND_LANES = """() => {
  document.querySelector(".lanes").scrollIntoView({ block: "center" });
  return [...document.querySelectorAll(".lane")].map(it => it.getBoundingClientRect().toJSON());
}"""

LIT_PINS = """() => [...document.querySelectorAll(".pin")]
  .filter(it => getComputedStyle(it).color == "rgb(255, 255, 255)").map(it => Number(it.ariaValueNow))"""

UNDO = """() => document.querySelector("[aria-label=Undo]").click()"""


class Hand:
    """Stamps each press with its own clock, so a slow machine can't break up a double tap."""

    def __init__(self, browser, window, link):
        self.browser = browser
        self.has_mouse = window == LAPTOP
        browser.send("Emulation.setTouchEmulationEnabled", enabled=not self.has_mouse)
        browser.send("Emulation.setScrollbarsHidden", hidden=True)
        browser.send("Emulation.setEmulatedMedia", features=[{"name": "prefers-reduced-motion", "value": "reduce"}])
        open_link(browser, link, showing=" of ", pixels_to_a_unit=1, window=window)
        self.lanes = browser.call(FIND_LANES)
        self.ms_to_a_pixel = 5000 / self.lanes[0]["width"]
        self.opened = self.beats()
        self.clock = time.time()
        self.clicks = 0

    def press(self, voice, beat, down=ON_PINS, beside=0, slide=0, after=0.1):
        """Presses `beside` pixels to the right of a time, `after` so many seconds, and slides."""
        lane = self.lanes[voice]
        x, y = lane["x"] + beat / self.ms_to_a_pixel + beside, lane["y"] + down
        self.clock += after
        self.clicks += 1
        self.send("mousePressed", "touchStart", x, y)
        if slide:
            self.send("mouseMoved", "touchMove", x + slide, y)
        self.send("mouseReleased", "touchEnd", x + slide, y)

    def send(self, by_mouse, by_finger, x, y):
        self.clock += 0.01
        if self.has_mouse:
            self.browser.send(
                "Input.dispatchMouseEvent",
                type=by_mouse, x=x, y=y, button="left", clickCount=self.clicks, timestamp=self.clock,
            )
        else:
            points = [] if by_finger == "touchEnd" else [{"x": x, "y": y}]
            self.browser.send("Input.dispatchTouchEvent", type=by_finger, touchPoints=points, timestamp=self.clock)

    def beats(self):
        return [[round(float(time) * 1000) for time in re.findall(r"[\d.]+", it)] for it in rhythms_on(self.browser)]

    def start_over(self):
        """Undoes any change, and waits too long for the next press to double the last."""
        wait_until(lambda: self.beats() == self.opened or self.browser.call(UNDO))
        self.clock += 1
        self.clicks = 0


def check_the_opening_study(browser):
    hand = Hand(browser, PHONE, "")
    hand.press(ANSWER, 3000, slide=5)
    hand.press(ANSWER, 3100, slide=5, after=0.3)
    assert hand.beats()[ANSWER] == [1800, 2100, 2400, 2700, 3200], hand.beats()

    hand.press(ANSWER, 3200, after=1)
    hand.press(ANSWER, 3200)
    assert hand.beats()[ANSWER] == [1800, 2100, 2400, 2700], hand.beats()


def check_two_close_calls(browser):
    hand = Hand(browser, LAPTOP, f"1000.1080_2000{PLACES}")
    for pressed, left in (1000, 1080), (1080, 1000):
        hand.start_over()
        hand.press(CALL, pressed)
        hand.press(CALL, pressed)
        assert hand.beats()[CALL] == [left], hand.beats()

    for slide, call in (-40, [490, 1080]), (40, [1000, 1080]):
        hand.start_over()
        hand.press(CALL, 1000, slide=slide)
        assert hand.beats()[CALL] == call, hand.beats()

    hand = Hand(browser, PHONE, f"1000.1160_2000{PLACES}")
    hand.press(CALL, 1000)
    hand.press(CALL, 1000)
    assert hand.beats()[CALL] == [1160], hand.beats()


def check_every_slide(browser, window):
    """A press moves just what it took, by as far as it slid. Only a tap on the bare ruler adds."""
    hand = Hand(browser, window, f"_1500.2500{PLACES}")
    for slide in -40, -12, -9, -5, -1, 0, 3, 7, 10, 14:
        shift = slide * hand.ms_to_a_pixel if abs(slide) >= 2 else 0
        for place, expected in [
            (dict(beat=2500, beside=-6), [1500, 2500 + shift]),
            (dict(beat=2500), [1500, 2500 + shift]),
            (dict(beat=1500, down=ON_TIE, beside=3), [1500 + shift, 2500 + shift]),
            (dict(beat=2500, down=ON_TIE, beside=-3), [1500 + shift, 2500 + shift]),
            (dict(beat=4000), [1500, 2500, 4000] if abs(slide) < 8 else [1500, 2500]),
        ]:
            hand.start_over()
            hand.press(ANSWER, slide=slide, **place)
            call, answer = hand.beats()
            assert call == [] and len(answer) == len(expected), (window, place, slide, answer)
            assert all(abs(got - due) <= 5 for got, due in zip(answer, expected[:2])), (window, place, slide, answer)


def check_every_two_presses(browser, window):
    """Of two quick presses close together, only two taps on one pin remove a beat."""
    hand = Hand(browser, window, f"0_0.2000{PLACES}")
    tap = dict(voice=ANSWER, beat=0, beside=3, down=4)
    presses = {
        "tap": tap,
        "nudge": {**tap, "slide": 3},
        "nudge with no room": {**tap, "slide": -3},
        "tap on the other strider's pin": {**tap, "voice": CALL, "down": 26},
        "nudge of the other strider's pin": {**tap, "voice": CALL, "down": 26, "slide": 3},
        "slide of the tie": {**tap, "down": ON_TIE, "slide": 3},
    }
    for first, second in itertools.product(presses, repeat=2):
        hand.start_over()
        hand.press(**presses[first])
        hand.press(**presses[second])
        expected = [1, 2]
        if first == second and first.startswith("tap"):
            expected[presses[first]["voice"]] -= 1
        assert [len(beats) for beats in hand.beats()] == expected, (window, first, second, hand.beats())


def check_every_spot_among_close_pins(browser, window):
    """Whatever is done with it, a press takes the nearest pin, and the earlier on a tie."""
    beats = [1000, 1100, 1200]
    hand = Hand(browser, window, f"_{'.'.join(map(str, beats))}{PLACES}")
    for spot in 920, 1000, 1040, 1050, 1060, 1100, 1150, 1160, 1280:
        nearest = min(beats, key=lambda beat: (abs(beat - spot), beat))
        others = [beat for beat in beats if beat != nearest]

        for slide in -20, 20:
            hand.start_over()
            hand.press(ANSWER, spot, slide=slide)
            assert [beat for beat in hand.beats()[ANSWER] if beat in beats] == others, (window, spot, slide)

        hand.start_over()
        hand.press(ANSWER, spot)
        hand.press(ANSWER, spot)
        assert hand.beats()[ANSWER] == others, (window, spot, "twice")

        hand.start_over()
        hand.press(ANSWER, spot)
        if hand.has_mouse:
            assert browser.call(LIT_PINS) == [nearest], (window, spot, "lit")
        press(browser, "Delete")
        assert hand.beats()[ANSWER] == others, (window, spot, "Delete")


def check(browser, _):
    for window in PHONE, LAPTOP:
        check_every_slide(browser, window)
        check_every_two_presses(browser, window)
        check_every_spot_among_close_pins(browser, window)
    check_the_opening_study(browser)
    check_two_close_calls(browser)


run_in_chromium(check)
