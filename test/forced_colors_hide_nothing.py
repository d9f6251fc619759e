#!/usr/bin/env python3
"""Photographs the built site in the light and dark high-contrast themes.

Page tests can't do this. They can't force colors, or read the screen's pixels.
"""
import sys

sys.dont_write_bytecode = True
from support.site import FIND_BUTTON, click_button, open_link, run_in_chromium

BOXES = "it => [...document.querySelectorAll(it)].map(found => found.getBoundingClientRect().toJSON())"

# For each box, the contrast between its lightest pixel and its darkest, as WCAG reckons it.
CONTRASTS = """async (png, boxes) => {
  const image = await createImageBitmap(new Blob([Uint8Array.from(atob(png), it => it.charCodeAt(0))]));
  const pen = new OffscreenCanvas(image.width, image.height).getContext("2d", { willReadFrequently: true });
  pen.drawImage(image, 0, 0);
  const linear = level => level <= 10 ? level / 3295 : ((level / 255 + 0.055) / 1.055) ** 2.4;
  return boxes.map(box => {
    const { data } = pen.getImageData(...box.map(Math.round));
    const lights = [];
    for (let at = 0; at < data.length; at += 4) {
      lights.push(0.2126 * linear(data[at]) + 0.7152 * linear(data[at + 1]) + 0.0722 * linear(data[at + 2]));
    }
    return (Math.max(...lights) + 0.05) / (Math.min(...lights) + 0.05);
  });
}"""

# With no more frames, the playhead stays where it is, between the ruler's first two marks.
PLAY_A_LITTLE = """async () => {
  (%s)("Replay").click();
  while (!(parseFloat(document.querySelector(".playhead")?.style.left) > 3)) await new Promise(requestAnimationFrame);
  const last_frame = new Promise(requestAnimationFrame);
  window.requestAnimationFrame = () => 0;
  await last_frame;
}""" % FIND_BUTTON

# WCAG asks this much contrast of a graphic.
PLAIN = 3


def open_in(browser, theme):
    features = [{"name": "forced-colors", "value": "active"}, {"name": "prefers-color-scheme", "value": theme}]
    browser.send("Emulation.setEmulatedMedia", features=features if theme else [])
    open_link(browser, "", showing="of 36", pixels_to_a_unit=1, window=(1440, 900))
    click_button(browser, "Finish")


def contrasts(browser, boxes):
    return browser.call(CONTRASTS, browser.send("Page.captureScreenshot")["data"], boxes)


def expect_plain(browser, what, count, boxes):
    found = contrasts(browser, boxes)
    assert len(found) == count and min(found) >= PLAIN, (what, found)


def check_the_beats_and_studies(browser, theme):
    """Each box holds an edge of one thing, and nothing else that's drawn."""
    open_in(browser, theme)
    pins, ties, lanes, studies = (browser.call(BOXES, it) for it in (".pin", ".tie", ".lane", ".gallery svg"))
    expect_plain(browser, f"{theme} pins", 10, [[it["x"] + 10, it["y"] + 10, 6, 2] for it in pins])
    expect_plain(browser, f"{theme} ties", 2, [[it["x"] + 10, it["y"] + 4, 2, 6] for it in ties])
    expect_plain(browser, f"{theme} studies", 4, [[it["x"], it["y"], it["width"], it["height"]] for it in studies])
    marks = [[it["x"] + it["width"] * second / 5 - 2, it["bottom"] - 5, 5, 2] for it in lanes for second in range(6)]
    expect_plain(browser, f"{theme} marks", 12, marks)

    browser.call(PLAY_A_LITTLE)
    playheads = browser.call(BOXES, ".playhead")
    expect_plain(browser, f"{theme} playhead", 1, [[it["x"] - 2, it["bottom"] - 5, 6, 2] for it in playheads])


def check_all_the_controls(browser, view):
    """Wherever the ordinary look has something plain to see, both themes have something too."""
    def show(theme):
        open_in(browser, theme)
        click_button(browser, view)
        browser.call("() => Promise.allSettled(document.getAnimations().map(it => it.finished)).then(() => {})")

    def survey(margin):
        return contrasts(browser, [[x - margin, y - margin, 8 + 2 * margin, 8 + 2 * margin] for x, y in corners])

    # A theme dims a disabled button on purpose.
    show(None)
    [controls], dimmed = browser.call(BOXES, ".controls"), browser.call(BOXES, "button:disabled")
    corners = [
        (x, y)
        for x in range(round(controls["x"]), round(controls["right"]), 8)
        for y in range(round(controls["y"]), round(controls["bottom"]) - 8, 8)
        if not any(it["x"] - 8 < x < it["right"] and it["y"] - 8 < y < it["bottom"] for it in dimmed)
    ]
    ordinary = survey(margin=0)
    assert sum(it >= PLAIN for it in ordinary) > 1000

    # A theme gives some controls a border, which may move what's in them a little.
    for theme in "light", "dark":
        show(theme)
        lost = [corner for corner, was, now in zip(corners, ordinary, survey(margin=4)) if was >= PLAIN > now]
        assert not lost, (theme, view, len(lost), lost)


def check(browser, _):
    for view in "Blueprint", "Print":
        check_all_the_controls(browser, view)
    for theme in "light", "dark":
        check_the_beats_and_studies(browser, theme)


run_in_chromium(check)
