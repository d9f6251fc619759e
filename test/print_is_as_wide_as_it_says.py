#!/usr/bin/env python3
"""Saves prints from the built site, puts a ruler to their ink, and compares them with the screen.

Page tests read the drawing's numbers. They can't see what's clipped, or how far the ink spreads.
"""
import sys

sys.dont_write_bytecode = True
from support.site import LARGEST, open_link, photograph_sheet, run_in_chromium, save

PIXELS_TO_A_MILLIMETER = 300 / 25.4

# Each has a link, the width in it and in the title block, the paper's pixels, and how far the ink
# may get past the circle of the stated width.
PRINTS = {
    "largest": (f"{LARGEST}.print.letter", "195", "195 mm", (2550, 3300), 0.25),
    "banked": ("0_0_-200.-280.200.-280_5.1.print.a4", "184", "184 mm", (2480, 3508), 0.06),
    "speck": ("0_1666_-100.0.0.0_5.1.print.card", "107", "107 mm", (1500, 2100), 0.25),
    "inches": (f"{LARGEST}.print.card", "100.inches", "3.9 in", (1500, 2100), 0.25),
}

FIND_CENTER = """() => {
  const { e, f } = document.querySelector("#ornament").transform.baseVal[0].matrix;
  return [e, f, document.querySelector("#title-block").parentNode.transform.baseVal[0].matrix.f];
}"""

# For each file, it gives the farthest ink from the center above the title block, the pixels that
# are see-through, and those of its ink or the screen's that have none within two pixels in the other.
EXAMINE = """async ([width, height], [centerX, centerY, blockTop], ...sources) => {
  const [screen, ...files] = await Promise.all(sources.map(async source => {
    const image = new Image();
    image.src = source;
    await image.decode();
    const pen = new OffscreenCanvas(width, height).getContext("2d");
    pen.drawImage(image, 0, 0, width, height);
    return pen.getImageData(0, 0, width, height).data;
  }));
  const steps = [0, -1, 1, -2, 2];
  const around = steps.flatMap(down => steps.map(across => 4 * (down * width + across)));
  const lacks = (one, other, red) => one[red] < 128 && !around.some(step => other[red + step] < 200);
  return files.map(file => {
    let reach = 0, clear = 0, differences = 0;
    for (let red = 3; red < file.length; red += 4) clear += file[red] < 255;

    // A photograph's edge has some of the desk in it.
    for (let y = 10; y < height - 10; y++) for (let x = 10; x < width - 10; x++) {
      const red = 4 * (y * width + x);
      if (y < blockTop && file[red] < 128) reach = Math.max(reach, Math.hypot(x + 0.5 - centerX, y + 0.5 - centerY));
      differences += lacks(file, screen, red) || lacks(screen, file, red);
    }
    return { reach, clear, differences };
  });
}"""


def check_print(browser, folder, title, link, chosen, stated, pixels, overshoot):
    open_link(browser, f"{link}.{chosen}_{title}", f"{stated} across", pixels[1] / 1200)
    figure, units = stated.split()
    width = float(figure) * {"mm": 1, "in": 25.4}[units]
    center = [length * PIXELS_TO_A_MILLIMETER for length in browser.call(FIND_CENTER)]
    png = save(browser, "Save PNG", folder / f"{title}-print.png", "image/png")
    svg = save(browser, "Save SVG", folder / f"{title}-print.svg", "image/svg+xml")
    screen = photograph_sheet(browser)
    open_link(browser, f"{link}.{round(width) - 1}_{title}", "mm across", pixels[1] / 1200)
    narrower = photograph_sheet(browser)

    browser.send("Page.navigate", url="about:blank")
    *files, other = browser.call(EXAMINE, pixels, center, screen, png, svg, narrower)
    for kind, found in zip(("PNG", "SVG"), files):
        radius = found["reach"] / PIXELS_TO_A_MILLIMETER
        print(f"The {title} {kind} measures {2 * radius:.2f} mm for {stated}: {found}")
        assert -0.1 < radius - width / 2 < overshoot and found["differences"] == 0
    assert files[0]["clear"] == 0

    # The comparison has to be sharp enough to see one millimeter of width.
    assert other["differences"] > 20, other


def check(browser, folder):
    browser.send("Browser.setDownloadBehavior", behavior="allow", downloadPath=str(folder))
    for title, details in PRINTS.items():
        check_print(browser, folder, title, *details)


run_in_chromium(check)
