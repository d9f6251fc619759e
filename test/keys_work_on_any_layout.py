#!/usr/bin/env python3
"""Presses keys as other keyboard layouts send them.

Page tests can't do this, since they can't say where on the keyboard a key is.
"""
import sys
import time

sys.dont_write_bytecode = True
from support.site import click, open_link, rhythms_on, run_in_chromium

PLACES = "KeyF", "KeyJ", "KeyB"


def open_blank_pond(browser):
    open_link(browser, "__-138.-238.138.-238_5.1", showing="of 5", pixels_to_a_unit=1)


def play(browser, presses):
    """Each press has what its key types, the key's place, and its time in seconds."""
    start = time.time()
    for typed, place, seconds in presses:
        time.sleep(max(0, start + seconds - time.time()))
        key = {"key": typed, "code": place, "timestamp": start + seconds}
        browser.send("Input.dispatchKeyEvent", type="keyDown", text=typed, **key)
        browser.send("Input.dispatchKeyEvent", type="keyUp", **key)


def expect_rhythms(browser, presses, rhythms):
    play(browser, presses)
    assert rhythms_on(browser) == rhythms, (presses, rhythms_on(browser))


def check_by_place(browser, letters):
    presses = list(zip(letters, PLACES, [0, 0.5, 1]))
    open_blank_pond(browser)
    expect_rhythms(browser, presses, ["0.00, 1.00 s", "0.50, 1.00 s"])

    click(browser, ".heading .ghost:not(.icon)")
    click(browser, "[aria-label=Title]")
    expect_rhythms(browser, presses, ["silent", "silent"])
    assert browser.call("() => document.activeElement.value") == "".join(letters)


def check(browser, _):
    for letters in "аои", "φξβ":
        check_by_place(browser, letters)

    open_blank_pond(browser)
    dvorak = [("f", "KeyY", 0), ("u", "KeyF", 0.3), ("j", "KeyC", 0.6)]
    expect_rhythms(browser, dvorak, ["0.00 s", "0.60 s"])


run_in_chromium(check)
