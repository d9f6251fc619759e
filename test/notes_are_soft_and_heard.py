#!/usr/bin/env python3
"""Taps every beat of both rhythms, and measures the sound that would reach the speakers.

The page plays into a recording, in which each tap gets a slot of its own.
"""
import sys
import time

sys.dont_write_bytecode = True
from support.site import click_button, open_blank_pond, press, run_in_chromium, sleep_until

RATE = 16000
SLOT_SECONDS = 2
SLOTS = 18

RECORD = """(rate, seconds) => {
  window.tape = new OfflineAudioContext(1, rate * seconds, rate);
  Object.defineProperty(tape, "currentTime", { value: 0, writable: true });
  tape.resume = async () => {};
  window.AudioContext = function () { return tape };
}"""


def tap_into_slots(browser, keys, first_slot):
    start = time.time()
    for index, key in enumerate(keys):
        browser.call("seconds => { tape.currentTime = seconds }", (first_slot + index) * SLOT_SECONDS)
        at = start + index * 0.1
        sleep_until(at)
        press(browser, key, at)


def between(sound, start, end):
    return sound[round(start * RATE):round(end * RATE)]


def peak(sound):
    return max(map(abs, sound))


def pitch(note):
    """In hertz, once its opening slide is over."""
    steady = between(note, 0.1, 0.3)
    return sum(before < 0 <= after for before, after in zip(steady, steady[1:])) / 0.2


def expect_soft_note(name, note):
    loudness = peak(note)
    assert 0.03 <= loudness <= 0.25, f"{name} peaks at {loudness:.3f} of full volume"
    assert 200 <= pitch(note) <= 2000, f"{name} is at {pitch(note)} Hz"

    # It lasts long enough to be heard, fades without being cut off, and ends.
    fading = [peak(between(note, tenth / 10, tenth / 10 + 0.1)) for tenth in range(SLOT_SECONDS * 10)]
    assert fading[1] >= loudness / 10 and fading == sorted(fading, reverse=True), (name, fading)
    assert min(level for level in fading if level > 0) <= loudness / 20, (name, fading)
    assert fading[15] == 0, (name, fading)


def check(browser, _):
    open_blank_pond(browser)
    browser.call(RECORD, RATE, SLOTS * SLOT_SECONDS)
    tap_into_slots(browser, "j" * 8 + "b" + "f" * 8, first_slot=0)
    click_button(browser, "Clear")
    tap_into_slots(browser, "b", first_slot=17)

    tape = browser.call("async () => Array.from((await tape.startRendering()).getChannelData(0))")
    slots = [between(tape, slot * SLOT_SECONDS, (slot + 1) * SLOT_SECONDS) for slot in range(SLOTS)]
    answers, refused, calls, both = slots[:8], slots[8], slots[9:17], slots[17]
    for voice, notes in ("call", calls), ("answer", answers):
        for index, note in enumerate(notes):
            expect_soft_note(f"the {voice}'s note {index + 1}", note)

    assert max(map(pitch, calls)) < min(map(pitch, answers)), "an answer is no higher than a call"
    assert peak(refused) == 0, "a Both that was refused made a sound"

    rest = [sample - call - answer for sample, call, answer in zip(both, calls[0], answers[0])]
    assert peak(rest) < 0.005, "Both isn't just the first note of each strider"


run_in_chromium(check)
