#!/usr/bin/env python3
"""Presses keys as other keyboard layouts send them.

Page tests can't do this, since they can't say where on the keyboard a key is.
"""
import sys
import time

sys.dont_write_bytecode = True
from support.site import click, click_button, open_blank_pond, press, rhythms_on, run_in_chromium, sleep_until

PLACES = "KeyF", "KeyJ", "KeyB"

# What the keys in those places type. Some scripts have a vowel sign or a tone mark there.
OTHER_SCRIPTS = {
    "Arabic": ["\u0628", "\u062a", "\u0644\u0627"],
    "Georgian": "ფჯბ",
    "Greek": "φξβ",
    "Hebrew": "\u05db\u05d7\u05e0",
    "Hindi": "\u093f\u0930\u0935",
    "Korean": "ㄹㅓㅠ",
    "Russian": "аои",
    "Russian, with Caps Lock": "АОИ",
    "Thai": "\u0e14\u0e48\u0e34",
}

# None of these is F, J or B, and none is a letter of another script.
NO_TAPS = {"Dvorak": "uhx", "Turkish F": "akç", "rarer Latin letters": "ßøỹ", "signs": ",7€"}


def play(browser, presses):
    """Each press has what its key types, the key's place, and its time in seconds."""
    start = time.time()
    for typed, place, seconds in presses:
        sleep_until(start + seconds)
        press(browser, typed, at=start + seconds, place=place)


def expect_rhythms(browser, presses, rhythms):
    play(browser, presses)
    assert rhythms_on(browser) == rhythms, (presses, rhythms_on(browser))


def check_by_place(browser, letters):
    presses = list(zip(letters, PLACES, [0, 0.5, 1]))
    open_blank_pond(browser)
    expect_rhythms(browser, presses, ["0.00, 1.00 s", "0.50, 1.00 s"])

    click_button(browser, "Clear")
    click(browser, "[aria-label=Title]")
    expect_rhythms(browser, presses, ["silent", "silent"])
    assert browser.call("() => document.activeElement.value") == "".join(letters)


def check(browser, _):
    for letters in OTHER_SCRIPTS.values():
        check_by_place(browser, letters)

    open_blank_pond(browser)
    for letters in NO_TAPS.values():
        expect_rhythms(browser, list(zip(letters, PLACES, [0, 0, 0])), ["silent", "silent"])

    # The keys that are beside F's place don't tap.
    expect_rhythms(browser, [("в", "KeyD", 0), ("п", "KeyG", 0)], ["silent", "silent"])

    dvorak = [("f", "KeyY", 0), ("u", "KeyF", 0.3), ("j", "KeyC", 0.6)]
    expect_rhythms(browser, dvorak, ["0.00 s", "0.60 s"])


run_in_chromium(check)
