#!/usr/bin/env python3
"""Taps on a slowed browser, where a press reaches the page some time after it was made.

Page tests can't do this, since their clock stands still while the page works.
"""
import sys
import time

sys.dont_write_bytecode = True
from support.site import click, open_link, rhythms_on, run_in_chromium


def open_finished_rosette(browser):
    browser.send("Emulation.setCPUThrottlingRate", rate=1)
    open_link(browser, "", showing="of 36", pixels_to_a_unit=1)
    click(browser, ".transport .ghost")
    browser.call("() => document.activeElement.blur()")
    browser.send("Emulation.setCPUThrottlingRate", rate=4)


def strike(browser, key, at):
    for kind in "keyDown", "keyUp":
        browser.send("Input.dispatchKeyEvent", type=kind, key=key, timestamp=at)


def expect_rhythms(browser, taps, rhythms):
    """Each tap is stamped with its time, as a keyboard's is, whenever the page gets to it."""
    start = time.time()
    for key, seconds in taps:
        time.sleep(max(0, start + seconds - time.time()))
        strike(browser, key, start + seconds)
    assert rhythms_on(browser) == rhythms, (taps, rhythms_on(browser))


def expect_straight_line_midway(browser):
    click(browser, ".transport .ghost")

    # A petal's first axis runs between the striders, from the point midway.
    path = browser.call("() => document.querySelector('#sheet .petal-0 .lace').getAttribute('d')")
    points = [point.split() for point in path.removeprefix("M").split("L")]
    assert len(points) > 1 and all(float(along) == 0 for along, _ in points), path


def check(browser, _):
    for first, second in "fj", "jf":
        open_finished_rosette(browser)
        expect_rhythms(browser, [(first, 0), (second, 0)], ["0.00 s", "0.00 s"])
        expect_straight_line_midway(browser)

    open_finished_rosette(browser)
    even = [("f", 0), ("f", 0.3), ("f", 0.6), ("j", 0.9), ("j", 1.2)]
    expect_rhythms(browser, even, ["0.00, 0.30, 0.60 s", "0.90, 1.20 s"])


run_in_chromium(check)
