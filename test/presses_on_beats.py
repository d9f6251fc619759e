#!/usr/bin/env python3
"""Taps and slides on the built site's lanes, singly and in twos. No drag may add or remove a beat.

Page tests can't do this, since their fingers never make a double tap.
"""
import itertools
import sys

sys.dont_write_bytecode = True
from support.hand import ANSWER, CALL, LAPTOP, ON_TIE, PHONE, PLACES, Hand
from support.site import run_in_chromium


def check_the_opening_study(browser):
    hand = Hand(browser, PHONE, "")
    hand.press(ANSWER, 3000, slide=5)
    hand.press(ANSWER, 3100, slide=5, after=0.3)
    assert hand.beats()[ANSWER] == [1800, 2100, 2400, 2700, 3200], hand.beats()

    hand.press(ANSWER, 3200, after=1)
    hand.press(ANSWER, 3200)
    assert hand.beats()[ANSWER] == [1800, 2100, 2400, 2700], hand.beats()


def check_every_slide(browser, window):
    """A press moves just what it took, by as far as it slid. Only a tap on the bare ruler adds."""
    hand = Hand(browser, window, f"_1500.2500{PLACES}")
    for slide in -40, -12, -9, -5, -1, 0, 3, 7, 10, 14:
        shift = slide * hand.ms_to_a_pixel if abs(slide) >= 2 else 0
        for place, expected in [
            (dict(beat=2500, beside=-6), [1500, 2500 + shift]),
            (dict(beat=2500), [1500, 2500 + shift]),
            (dict(beat=1500, down=ON_TIE, beside=3), [1500 + shift, 2500 + shift]),
            (dict(beat=2500, down=ON_TIE, beside=-3), [1500 + shift, 2500 + shift]),
            (dict(beat=4000), [1500, 2500, 4000] if abs(slide) < 8 else [1500, 2500]),
        ]:
            hand.start_over()
            hand.press(ANSWER, slide=slide, **place)
            call, answer = hand.beats()
            assert call == [] and len(answer) == len(expected), (window, place, slide, answer)
            assert all(abs(got - due) <= 5 for got, due in zip(answer, expected[:2])), (window, place, slide, answer)


def check_every_two_presses(browser, window):
    """Of two quick presses close together, only two taps on one pin remove a beat."""
    hand = Hand(browser, window, f"0_0.2000{PLACES}")
    tap = dict(voice=ANSWER, beat=0, beside=3, down=4)
    presses = {
        "tap": tap,
        "nudge": {**tap, "slide": 3},
        "nudge with no room": {**tap, "slide": -3},
        "tap on the other strider's pin": {**tap, "voice": CALL, "down": 26},
        "nudge of the other strider's pin": {**tap, "voice": CALL, "down": 26, "slide": 3},
        "slide of the tie": {**tap, "down": ON_TIE, "slide": 3},
    }
    for first, second in itertools.product(presses, repeat=2):
        hand.start_over()
        hand.press(**presses[first])
        hand.press(**presses[second])
        expected = [1, 2]
        if first == second and first.startswith("tap"):
            expected[presses[first]["voice"]] -= 1
        assert [len(beats) for beats in hand.beats()] == expected, (window, first, second, hand.beats())


def check(browser, _):
    for window in PHONE, LAPTOP:
        check_every_slide(browser, window)
        check_every_two_presses(browser, window)
    check_the_opening_study(browser)


run_in_chromium(check)
