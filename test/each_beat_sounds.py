#!/usr/bin/env python3
"""Taps on the built site, and counts the notes that the browser plays to their end.

A browser holds sound back until it has had a gesture, which page tests can't see.
"""
import sys
import time

sys.dont_write_bytecode = True
from support.chromium import wait_until
from support.site import click_button, open_blank_pond, open_link, press, run_in_chromium, touch

COUNT_NOTES = """() => {
  window.notes = { begun: 0, played: 0 };
  const start = OscillatorNode.prototype.start;
  OscillatorNode.prototype.start = function (time) {
    notes.begun += 1;
    this.addEventListener("ended", () => notes.played += 1);
    start.call(this, time);
  };
}"""


def expect_notes(browser, count):
    wait_until(lambda: browser.call("() => notes") == {"begun": count, "played": count}, seconds=20)


def check(browser, _):
    open_blank_pond(browser)
    browser.call(COUNT_NOTES)

    # The finger goes first, since it doesn't count as a gesture until it's lifted.
    touch(browser, ".pad-both")
    expect_notes(browser, 2)

    click_button(browser, "Finish")
    click_button(browser, "Replay")
    expect_notes(browser, 4)

    click_button(browser, "Mute")
    press(browser, "f")
    wait_until(lambda: browser.call("() => location.hash.startsWith('#0__')"))
    expect_notes(browser, 4)

    click_button(browser, "Unmute")
    press(browser, "j")
    expect_notes(browser, 5)

    # A pair sounds two notes, though its first tap was heard alone and then taken back.
    for link, keys in ("0.300_", "fj"), ("0_", "fj"), ("0_", "jf"), ("0_900", "fb"):
        open_link(browser, f"{link}_-138.-238.138.-238_5.1", showing="of 5", pixels_to_a_unit=1)
        browser.call(COUNT_NOTES)
        now = time.time()
        for key in keys:
            press(browser, key, at=now, is_held=True)
        expect_notes(browser, 2)


run_in_chromium(check)
