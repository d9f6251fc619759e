#!/usr/bin/env python3
"""Presses Copy link in a browser that won't let the page use the clipboard.

Page tests can't do this, since their clipboard always takes what it's given.
"""
import sys

sys.dont_write_bytecode = True
from support.chromium import wait_until
from support.site import click_button, open_link, run_in_chromium

LINK = "0.300_1800_-138.-238.138.-238_12.3"
EXPLANATION = "This browser wouldn't copy it. The link is in the address bar."

REFUSE = """() => {
  navigator.clipboard.writeText = async () => { throw new DOMException("Denied", "NotAllowedError") };
}"""


def check(browser, _):
    open_link(browser, LINK, showing="of 36", pixels_to_a_unit=1, window=(1440, 900))
    browser.call(REFUSE)
    click_button(browser, "Copy link")
    wait_until(lambda: EXPLANATION in browser.call("() => document.body.textContent"), seconds=20)
    assert "Copied a link" not in browser.call("() => document.body.textContent")
    assert browser.call("() => location.hash") == f"#{LINK}"


run_in_chromium(check)
