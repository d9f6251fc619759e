#!/usr/bin/env python3
"""Saves a sheet from the built site, and compares each file with the screen, pixel by pixel.

Page tests can't do this. They don't read the screen's pixels, or apply the site's content policy.
"""
import sys

sys.dont_write_bytecode = True
from support.site import LARGEST, SCRUB, open_link, photograph_sheet, run_in_chromium, save

# Counts the pixels where two pictures of the sheet plainly differ, at the PNG's size.
COUNT_DIFFERENCES = """async (...sources) => {
  const [a, b] = await Promise.all(sources.map(async source => {
    const image = new Image();
    image.src = source;
    await image.decode();
    const pen = new OffscreenCanvas(3120, 3600).getContext("2d");
    pen.drawImage(image, 0, 0, 3120, 3600);
    return pen.getImageData(0, 0, 3120, 3600).data;
  }));
  let count = 0;
  for (let red = 0; red < a.length; red += 4) count += Math.abs(a[red] - b[red]) > 64;
  return count;
}"""

# A few edges may be smoothed a little differently on the screen.
MOST_DIFFERENCES = 100


def compare(browser, folder):
    browser.send("Browser.setDownloadBehavior", behavior="allow", downloadPath=str(folder))
    open_link(browser, f"{LARGEST}_For%20Zo%C3%AB", showing="of 72")
    browser.call(SCRUB, 963)

    files = {
        "PNG": save(browser, "Save PNG", folder / "for-zoë.png", "image/png"),
        "SVG": save(browser, "Save SVG", folder / "for-zoë.svg", "image/svg+xml"),
    }
    screen = photograph_sheet(browser)
    browser.call(SCRUB, 964)
    moment_later = photograph_sheet(browser)

    browser.send("Page.navigate", url="about:blank")
    for name, picture in files.items():
        differences = browser.call(COUNT_DIFFERENCES, screen, picture)
        print(f"The {name} differs from the screen in {differences} of 11 million pixels.")
        assert differences <= MOST_DIFFERENCES

    # The comparison has to be sharp enough to see that the ripples have moved on.
    assert browser.call(COUNT_DIFFERENCES, screen, moment_later) > MOST_DIFFERENCES


run_in_chromium(compare)
