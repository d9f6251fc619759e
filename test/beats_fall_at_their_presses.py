#!/usr/bin/env python3
"""Taps on a slowed browser, where a press reaches the page some time after it was made.

Page tests can't do this, since their clock stands still while the page works.
"""
import sys
import time

sys.dont_write_bytecode = True
from support.site import (
    click, click_button, open_blank_pond, open_link, press, rhythms_on, run_in_chromium, sleep_until, touch,
)


def open_finished_rosette(browser):
    browser.send("Emulation.setCPUThrottlingRate", rate=1)
    open_link(browser, "", showing="of 36", pixels_to_a_unit=1)
    click_button(browser, "Finish")
    browser.call("() => document.activeElement.blur()")
    browser.send("Emulation.setCPUThrottlingRate", rate=4)


def strike(browser, way, at):
    """Presses a key, or else clicks or touches what a selector names."""
    match way.split(" on "):
        case ["mouse", selector]:
            click(browser, selector, at)
        case ["finger", selector]:
            touch(browser, selector, at)
        case [key]:
            press(browser, key, at)


def expect_rhythms(browser, taps, rhythms, delays=None):
    """Each tap is stamped with its time, as a keyboard's is, whenever the page gets to it."""
    start = time.time()
    for index, (way, seconds) in enumerate(taps):
        delay = delays[index] if delays else 0
        sleep_until(start + seconds + delay)
        strike(browser, way, start + seconds)
    assert rhythms_on(browser) == rhythms, (taps, delays, rhythms_on(browser))


def expect_straight_line_midway(browser):
    click_button(browser, "Finish")

    # A petal's first axis runs between the striders, from the point midway.
    path = browser.call("() => document.querySelector('#sheet .petal-0 .lace').getAttribute('d')")
    points = [point.split() for point in path.removeprefix("M").split("L")]
    assert len(points) > 1 and all(float(along) == 0 for along, _ in points), path


def check_the_opening_page(browser):
    for first, second in "fj", "jf":
        open_finished_rosette(browser)
        expect_rhythms(browser, [(first, 0), (second, 0)], ["0.00 s", "0.00 s"])
        expect_straight_line_midway(browser)

    open_finished_rosette(browser)
    even = [("f", 0), ("f", 0.3), ("f", 0.6), ("j", 0.9), ("j", 1.2)]
    expect_rhythms(browser, even, ["0.00, 0.30, 0.60 s", "0.90, 1.20 s"])


def open_with_focus(browser, focus):
    open_blank_pond(browser)
    if focus:
        browser.call("it => document.querySelector(it).focus()", focus)


def check_every_way_and_delay(browser):
    keys = [("f", focus) for focus in (None, ".lanes", "[aria-label=Petals]", ".start", ".pad-answer")]
    pad_keys = [("Enter", ".pad-call"), (" ", ".pad-call")]
    pointers = [
        (f"{pointer} on {target}", None)
        for pointer in ("mouse", "finger")
        for target in (".pad-call", ".body.voice-call", ".start.voice-call")
    ]
    for way, focus in keys + pad_keys + pointers:
        open_with_focus(browser, focus)
        taps = [(way, 0), ("j", 0.02), (way, 0.2), ("j", 0.3)]
        expect_rhythms(browser, taps, ["0.00, 0.20 s", "0.00, 0.30 s"], delays=[0.2, 0.5, 0.4, 0.3])

    # These were made inside the bar, and reach the page after it has stopped listening.
    open_with_focus(browser, ".pad-answer")
    taps = [("f", 0), ("j", 0.5), ("f", 1), ("j", 1.2)]
    expect_rhythms(browser, taps, ["0.00, 1.00 s", "0.50, 1.20 s"], delays=[0, 0, 7, 7])


def check_the_print(browser):
    """The first tap has the whole blueprint to draw, so the second has to wait."""
    for way in "f", "finger on .pad-call":
        open_finished_rosette(browser)
        click_button(browser, "Print")
        assert browser.call("() => document.querySelector('#sheet').classList.contains('print')")
        expect_rhythms(browser, [(way, 0), ("j", 0.1)], ["0.00 s", "0.10 s"])


def check(browser, _):
    check_every_way_and_delay(browser)
    check_the_opening_page(browser)
    check_the_print(browser)


run_in_chromium(check)
