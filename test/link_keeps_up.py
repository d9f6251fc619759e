#!/usr/bin/env python3
"""Makes more changes than a browser lets an address follow, and then copies the link.

Page tests can't do this, since their address is never held back.
"""
import sys

sys.dont_write_bytecode = True
from support.chromium import wait_until
from support.site import click, click_button, open_link, press, run_in_chromium


def check(browser, _):
    open_link(browser, "0_900_-138.-238.138.-238_5.1", showing="of 5", pixels_to_a_unit=1)
    browser.call("() => { navigator.clipboard.writeText = async text => { window.copied = text } }")
    click(browser, "#lane-answer .pin")
    for _ in range(300):
        press(browser, "ArrowRight")

    click_button(browser, "Copy link")
    wait_until(lambda: browser.call("() => window.copied"))
    copied = browser.call("() => window.copied")
    assert copied.endswith("/#0_3900_-138.-238.138.-238_5.1"), copied
    wait_until(lambda: browser.call("() => location.href") == copied)


run_in_chromium(check)
