#!/usr/bin/env python3
"""Has the browser print each paper to a PDF, and measures what's on its page.

Page tests can't do this, since they never split a page into sheets of paper.
A point here is a complex number, x + yj, in millimeters from the page's bottom left corner.
"""
import base64
import re
import sys
import zlib

sys.dont_write_bytecode = True
from support.site import click_button, open_link, run_in_chromium

# Each has the end of a link, the paper's size, and the width in words and in millimeters.
PAPERS = [
    ("a4.160", 210, 297, "160 mm", 160),
    ("letter.195", 215.9, 279.4, "195 mm", 195),
    ("card.107", 127, 177.8, "107 mm", 107),
    ("card.94.inches", 127, 177.8, "3.7 in", 3.7 * 25.4),
    ("letter.100.inches", 215.9, 279.4, "3.9 in", 3.9 * 25.4),
]
POINT = 25.4 / 72

# The first of its five lines is upright, and as long as the width.
FIVE_LINES = "0_0_-100.0.100.0_5.1"


def marks_on(pdf):
    """Returns the points of each stroke, each filled shape's color and points, and the number of letters."""
    content = re.search(rb"/Contents (\d+) 0 R", pdf)[1]
    stream = re.search(rb"\n" + content + rb" 0 obj.*?stream\n(.*?)endstream", pdf, re.S)[1]
    strokes, fills, letters = [], [], 0
    saved, matrices, path, color = [], [], [], None

    def place(x, y):
        for a, b, c, d, e, f in reversed(matrices):
            x, y = a * x + c * y + e, b * x + d * y + f
        return complex(x, y) * POINT

    for line in zlib.decompress(stream).decode("latin-1").splitlines():
        match line.split():
            case ["q"]:
                saved.append(list(matrices))
            case ["Q"]:
                matrices = saved.pop()
            case [*numbers, "cm"]:
                matrices.append([float(number) for number in numbers])
            case [*_, x, y, "m" | "l" | "c"]:
                path.append(place(float(x), float(y)))
            case [x, y, width, height, "re"]:
                path += [place(float(x), float(y)), place(float(x) + float(width), float(y) + float(height))]
            case [*_, red, green, blue, "rg"]:
                color = [float(red), float(green), float(blue)]
            case [*_, "S" | "f" | "n" as paint]:
                if paint == "S":
                    strokes.append(path)
                elif paint == "f":
                    fills.append((color, path))
                path = []
            case [*_, "Tj"]:
                letters += len(re.search("<(.*)>", line)[1]) // 4
    return strokes, fills, letters


def check_paper(browser, paper, across, down, stated, width):
    open_link(browser, f"{FIVE_LINES}.print.{paper}", showing=f"{stated} across", pixels_to_a_unit=1)

    # This leaves a toast showing, which mustn't be printed.
    click_button(browser, "Copy link")
    reply = browser.send("Page.printToPDF", preferCSSPageSize=True, printBackground=True)
    pdf = base64.b64decode(reply["data"])
    [page] = re.findall(rb"/MediaBox \[0 0 (\S+) (\S+)\]", pdf)
    size = complex(*map(float, page)) * POINT
    strokes, fills, letters = marks_on(pdf)
    top, bottom = strokes[0][0], strokes[0][-1]
    print(f"The {paper} page is {size:.2f}, and its first line runs from {top:.2f} to {bottom:.2f}.")

    # Chromium rounds a page's size to its own pixels.
    assert abs(size.real - across) < 0.3 and abs(size.imag - down) < 0.3
    assert abs(top - bottom - width * 1j) < 0.1 and abs(top.real - across / 2) < 0.1

    # It has the print's own lettering and strokes, and no more.
    assert letters == browser.call("() => document.querySelector('#sheet').textContent.length"), letters
    assert len(strokes) == browser.call("() => document.querySelectorAll('#sheet path').length"), len(strokes)

    # Only the heads of two pins are filled with ink. A dark page behind the print would show at an edge.
    assert len([shape for color, shape in fills if color != [1, 1, 1]]) == 2, fills


def check_button(browser):
    browser.call("() => { window.print = () => { window.was_printed = true } }")
    click_button(browser, "Print on paper")
    assert browser.call("() => window.was_printed")


def check(browser, _):
    for paper in PAPERS:
        check_paper(browser, *paper)
    check_button(browser)


run_in_chromium(check)
