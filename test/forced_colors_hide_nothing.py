#!/usr/bin/env python3
"""Photographs the built site in the light and dark high-contrast themes.

Page tests can't do this. They can't force colors, or read the screen's pixels.
"""
import sys

sys.dont_write_bytecode = True
from support.chromium import wait_until
from support.site import click, open_link, run_in_chromium

BOXES = "it => [...document.querySelectorAll(it)].map(found => found.getBoundingClientRect().toJSON())"

# For each box, the contrast between its lightest pixel and its darkest, as WCAG reckons it.
CONTRASTS = """async (png, boxes) => {
  const image = await createImageBitmap(new Blob([Uint8Array.from(atob(png), it => it.charCodeAt(0))]));
  const pen = new OffscreenCanvas(image.width, image.height).getContext("2d", { willReadFrequently: true });
  pen.drawImage(image, 0, 0);
  const linear = level => level <= 10 ? level / 3295 : ((level / 255 + 0.055) / 1.055) ** 2.4;
  return boxes.map(box => {
    const { data } = pen.getImageData(...box.map(Math.round));
    const lights = [];
    for (let at = 0; at < data.length; at += 4) {
      lights.push(0.2126 * linear(data[at]) + 0.7152 * linear(data[at + 1]) + 0.0722 * linear(data[at + 2]));
    }
    return (Math.max(...lights) + 0.05) / (Math.min(...lights) + 0.05);
  });
}"""

# WCAG asks this much contrast of a graphic.
PLAIN = 3


def open_in(browser, theme):
    features = [{"name": "forced-colors", "value": "active"}, {"name": "prefers-color-scheme", "value": theme}]
    browser.send("Emulation.setEmulatedMedia", features=features if theme else [])
    open_link(browser, "", showing="of 36", pixels_to_a_unit=1, window=(1440, 900))
    click(browser, ".transport .ghost")


def contrasts(browser, boxes):
    return browser.call(CONTRASTS, browser.send("Page.captureScreenshot")["data"], boxes)


def expect_plain(browser, what, count, boxes):
    found = contrasts(browser, boxes)
    assert len(found) == count and min(found) >= PLAIN, (what, found)


def check_the_beats_and_studies(browser, theme):
    """Each box holds an edge of one thing, and nothing else that's drawn."""
    open_in(browser, theme)
    pins, ties, lanes, studies = (browser.call(BOXES, it) for it in (".pin", ".tie", ".lane", ".gallery svg"))
    expect_plain(browser, f"{theme} pins", 10, [[it["x"] + 10, it["y"] + 10, 6, 2] for it in pins])
    expect_plain(browser, f"{theme} ties", 2, [[it["x"] + 10, it["y"] + 4, 2, 6] for it in ties])
    expect_plain(browser, f"{theme} studies", 4, [[it["x"], it["y"], it["width"], it["height"]] for it in studies])
    marks = [[it["x"] + it["width"] * second / 5 - 2, it["bottom"] - 5, 5, 2] for it in lanes for second in range(6)]
    expect_plain(browser, f"{theme} marks", 12, marks)

    # With no more frames, the playhead stays where it is.
    click(browser, ".transport .play")
    wait_until(lambda: browser.call("""() => {
      const percent = parseFloat(document.querySelector(".playhead")?.style.left);
      return percent > 5 && percent % 20 > 4 && percent % 20 < 12 && !!(window.requestAnimationFrame = () => 0);
    }"""))
    browser.call("() => new Promise(done => setTimeout(done, 500))")
    playheads = browser.call(BOXES, ".playhead")
    expect_plain(browser, f"{theme} playhead", 1, [[it["x"] - 2, it["bottom"] - 5, 6, 2] for it in playheads])


def check(browser, _):
    for theme in "light", "dark":
        check_the_beats_and_studies(browser, theme)


run_in_chromium(check)
