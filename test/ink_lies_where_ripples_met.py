#!/usr/bin/env python3
"""Photographs the built site, and checks that there's ink just where the ripples put it.

Page tests read the drawing's numbers. They can't see a line that's clipped, covered or too faint.
A point here is a complex number, x + yj, in the sheet's units from the pond's center.
"""
import cmath
import math
import sys

sys.dont_write_bytecode = True
from support.site import SCRUB, open_link, photograph_sheet, run_in_chromium

# The striders start 420 apart, which a ripple crosses in seven seconds. They're so near the bank
# that both their lines and their rings run into it.
CALLS, ANSWERS = (0, 1000, 3000), (400, 2000)
CALLER, ANSWERER = 210 - 270j, -210 - 270j
PETALS, LAYERS = 9, 3
LINK = "0.1000.3000_400.2000_210.-270.-210.-270_9.3"
SILENT_LINK = "__210.-270.-210.-270_9.3"
LIFETIME = 7000
BANK = 460

# Each is the slider's value, the exchanges that are over, and the milliseconds into the next.
MOMENTS = [(12, 0, 4860), (163, 4, 6015), (1000, 27, None)]

PIXELS_TO_A_UNIT = 2
SIDE = 1040 * PIXELS_TO_A_UNIT

# Returns a digit for each pixel above the title block, which is 1 if it's lighter than when bare.
FIND_INK = """async (side, ...sources) => {
  const height = side * 1020 / 1040;
  const [bare, drawn] = await Promise.all(sources.map(async source => {
    const image = new Image();
    image.src = source;
    await image.decode();
    const pen = new OffscreenCanvas(side, height).getContext("2d");
    pen.drawImage(image, 0, 0);
    return pen.getImageData(0, 0, side, height).data;
  }));
  let ink = "";
  for (let red = 0; red < bare.length; red += 4) ink += drawn[red] - bare[red] > 24 ? "1" : "0";
  return ink;
}"""


def turn_after(done):
    return cmath.rect(1, (done + done // PETALS / 2) / PETALS * math.tau)


def feet_after(done):
    lap, step = divmod(done, PETALS)
    carry = turn_after(done) * (1 - lap / LAYERS) * (1 - step / 200)
    return CALLER * carry, ANSWERER * carry


def trails(done, now):
    """Each is the places that one crossing of two rings has passed through, in order."""
    caller, answerer = feet_after(done)
    for call in CALLS:
        for answer in ANSWERS:
            first, last = (call + answer + LIFETIME) / 2, min(now, min(call, answer) + LIFETIME)
            if last <= first:
                continue
            times = [first + (last - first) * (step / 1000) ** 2 for step in range(1001)]
            points = [crossing(time - call, time - answer) for time in times]
            yield [caller + (answerer - caller) * point for point in points]
            yield [caller + (answerer - caller) * point.conjugate() for point in points]


def crossing(call_age, answer_age):
    """Where two rings cross, if the caller is at 0 and the answerer at 1."""
    call_radius, answer_radius = call_age / LIFETIME, answer_age / LIFETIME
    along = (call_radius**2 - answer_radius**2 + 1) / 2
    return complex(along, math.sqrt(max(0, call_radius**2 - along**2)))


def ring_points(done, now):
    caller, answerer = feet_after(done)
    for feet, beats in (caller, CALLS), (answerer, ANSWERS):
        for beat in beats:
            if 0 <= now - beat < LIFETIME:
                radius = abs(answerer - caller) * (now - beat) / LIFETIME
                for step in range(3000):
                    yield feet + cmath.rect(radius, step / 3000 * math.tau)


def is_covered(point, done):
    """Whether a strider, a starting mark or the dimension lies here, in either photograph."""
    for exchange in 0, done:
        (caller, answerer), turn = feet_after(exchange), turn_after(exchange)
        for feet, forward in (caller, -turn), (answerer, turn):
            local = (point - feet) / forward
            if -120 < local.real < 15 and abs(local.imag) < 72:
                return True
    return abs(point.real) < CALLER.real and abs(point.imag - CALLER.imag) < 11


def pixels_round(points, reach):
    """The pixels within `reach` units of any of these points, across and down."""
    pixel = lambda length: math.floor((length + 520) * PIXELS_TO_A_UNIT)
    centers = {pixel(point.imag) * SIDE + pixel(point.real) for point in points}
    steps = range(-reach * PIXELS_TO_A_UNIT, reach * PIXELS_TO_A_UNIT + 1)
    rows = {center + step for center in centers for step in steps}
    return {middle + step * SIDE for middle in rows for step in steps}


def in_the_open(pixels, done):
    points = (complex(at % SIDE, at // SIDE) / PIXELS_TO_A_UNIT - (520 + 520j) for at in pixels)
    return [point for point in points if not is_covered(point, done)]


def check_moment(ink, done, now):
    wet = [] if now is None else list(trails(done, now))
    rings = [] if now is None else list(ring_points(done, now))
    dry = [trail for exchange in range(done) for trail in trails(exchange, math.inf)]
    points = rings + [point for trail in dry + wet for point in trail]
    assert any(abs(point) > BANK + 20 for point in points), "nothing reaches the bank"

    needed = pixels_round([point for point in points if abs(point) < BANK - 2], 0)
    allowed = pixels_round([point for point in points if abs(point) < BANK + 1], 3)
    allowed |= pixels_round([trail[-1] for trail in wet], 7)  # A growing line's ends glow.
    missing, stray = in_the_open(needed - ink, done), in_the_open(ink - allowed, done)
    print(f"After {done} exchanges, {len(needed & ink)} pixels have the ink that they should.")
    assert not missing, f"{len(missing)} pixels lack ink, such as {missing[:5]}"
    assert not stray, f"{len(stray)} pixels have stray ink, such as {stray[:5]}"


def check(browser, _):
    open_link(browser, SILENT_LINK, showing="of 27", pixels_to_a_unit=PIXELS_TO_A_UNIT)
    bare = photograph_sheet(browser)
    open_link(browser, LINK, showing="of 27", pixels_to_a_unit=PIXELS_TO_A_UNIT)
    photographs = []
    for progress, _, _ in MOMENTS:
        browser.call(SCRUB, progress)
        photographs.append(photograph_sheet(browser))

    browser.send("Page.navigate", url="about:blank")
    for photograph, (_, done, now) in zip(photographs, MOMENTS):
        found = browser.call(FIND_INK, SIDE, bare, photograph)
        check_moment({at for at, digit in enumerate(found) if digit == "1"}, done, now)


run_in_chromium(check)
