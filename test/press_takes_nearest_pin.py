#!/usr/bin/env python3
"""Presses pins that overlap on the built site, and sees which beat is moved or removed.

Page tests can't do this, since their fingers never make a double tap.
"""
import sys

sys.dont_write_bytecode = True
from support.hand import ANSWER, CALL, LAPTOP, PHONE, PLACES, Hand
from support.site import press, run_in_chromium

LIT_PINS = """() => [...document.querySelectorAll(".pin")]
  .filter(it => getComputedStyle(it).color == "rgb(255, 255, 255)").map(it => Number(it.ariaValueNow))"""


def check_two_close_calls(browser):
    hand = Hand(browser, LAPTOP, f"1000.1080_2000{PLACES}")
    for pressed, left in (1000, 1080), (1080, 1000):
        hand.start_over()
        hand.press(CALL, pressed)
        hand.press(CALL, pressed)
        assert hand.beats()[CALL] == [left], hand.beats()

    for slide, call in (-40, [490, 1080]), (40, [1000, 1080]):
        hand.start_over()
        hand.press(CALL, 1000, slide=slide)
        assert hand.beats()[CALL] == call, hand.beats()

    hand = Hand(browser, PHONE, f"1000.1160_2000{PLACES}")
    hand.press(CALL, 1000)
    hand.press(CALL, 1000)
    assert hand.beats()[CALL] == [1160], hand.beats()


def check_every_spot_among_close_pins(browser, window):
    """Whatever is done with it, a press takes the nearest pin, and the earlier on a tie."""
    beats = [1000, 1100, 1200]
    hand = Hand(browser, window, f"_{'.'.join(map(str, beats))}{PLACES}")
    for spot in 920, 1000, 1040, 1050, 1060, 1100, 1150, 1160, 1280:
        nearest = min(beats, key=lambda beat: (abs(beat - spot), beat))
        others = [beat for beat in beats if beat != nearest]

        for slide in -20, 20:
            hand.start_over()
            hand.press(ANSWER, spot, slide=slide)
            assert [beat for beat in hand.beats()[ANSWER] if beat in beats] == others, (window, spot, slide)

        hand.start_over()
        hand.press(ANSWER, spot)
        hand.press(ANSWER, spot)
        assert hand.beats()[ANSWER] == others, (window, spot, "twice")

        hand.start_over()
        hand.press(ANSWER, spot)
        if hand.has_mouse:
            assert browser.call(LIT_PINS) == [nearest], (window, spot, "lit")
        press(browser, "Delete")
        assert hand.beats()[ANSWER] == others, (window, spot, "Delete")


def check(browser, _):
    for window in PHONE, LAPTOP:
        check_every_spot_among_close_pins(browser, window)
    check_two_close_calls(browser)


run_in_chromium(check)
