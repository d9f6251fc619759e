#!/usr/bin/env python3
"""Clicks and drags on the built site with the mouse's right button.

Page tests can't do this, since they drag with the left button alone.
"""
import sys

sys.dont_write_bytecode = True
from support.site import click_button, middle_of, open_link, rhythms_on, run_in_chromium

STARTS = "() => [...document.querySelectorAll('#start-call, #start-answer')].map(it => it.getAttribute('transform'))"

# Each has a target, and how many pixels it's dragged to the right. The lane's middle is bare ruler.
GESTURES = [(".pad-call", 0), ("#lane-call", 0), ("#pin-call-1", 40), (".start.voice-call", 40)]


def changes_sheet(browser, button, target, slide):
    open_link(browser, "0.300_1800_-138.-238.138.-238_12.3", showing="of 36", pixels_to_a_unit=1, window=(1440, 900))
    click_button(browser, "Finish")
    before = rhythms_on(browser), browser.call(STARTS)
    point = middle_of(browser, target)
    for kind, along in ("mousePressed", 0), ("mouseMoved", slide), ("mouseReleased", slide):
        browser.send(
            "Input.dispatchMouseEvent", type=kind, button=button, clickCount=1, x=point["x"] + along, y=point["y"],
        )
    return (rhythms_on(browser), browser.call(STARTS)) != before


def check(browser, _):
    for gesture in GESTURES:
        assert not changes_sheet(browser, "right", *gesture), gesture

        # The left button shows that the gesture was on its target.
        assert changes_sheet(browser, "left", *gesture), gesture


run_in_chromium(check)
