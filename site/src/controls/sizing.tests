import test_tabs { BrowserTab, css, open_blank_tab, open_tab, wait }
import ../helpers { framing_on, rhythms_on }

with test_tabs

const a4_print = "/#0_900_-138.-238.138.-238_5.1.print.a4.160"

test "Card lowers the width to 107, and Letter leaves it there but allows 40 to 195" {
  tab = open_tab(a4_print)
  tab.click("Card")
  expect framing_on(tab) == ["Card", "107 mm across"]
  expect tab.attribute(css("#sheet"), "viewBox") == "0 0 127 177.8"
  tab.click("Letter")
  expect framing_on(tab) == ["Letter", "107 mm across"] and tab.value("Width") == "107"
  expect tab.attribute(css("#sheet"), "viewBox") == "0 0 215.9 279.4"
  for (key, past, width, back, next) in [
    ("end", "Wider", 195, "Narrower", 194), ("home", "Narrower", 40, "Wider", 41),
  ] {
    tab.press_in("Width", key)
    tab.click(past)
    expect tab.texts(css("#width")) == ["{width} mm across"]
    tab.click(back)
    expect tab.texts(css("#width, .width span")) == ["{next} mm across", "{next} mm"]
  }
}

test "the slider follows a link to a wider paper" {
  tab = open_tab("/#0_0_-100.0.100.0_5.1.print.card.90")
  tab.visit("/#0_0_-100.0.100.0_5.1.print.letter.195")
  expect tab.value("Width") == "195"
}

test "choosing a view, a paper or a width isn't a step, and Undo and Redo leave them alone" {
  tab = open_tab("/")
  for control in ["Print", "Letter", "Narrower"] { tab.click(control) }
  expect tab.is_disabled("Undo")
  before = rhythms_on(tab)
  tab.press_in("Answer beat 1", "right")
  tab.click("Card")
  tab.click("Undo")
  expect rhythms_on(tab) == before and framing_on(tab) == ["Card", "107 mm across"]
  tab.type("Width", "60")
  tab.click("Redo")
  expect rhythms_on(tab) != before and framing_on(tab) == ["Card", "60 mm across"]
}

test "on any screen the controls fit, and a tap from among them moves no pad" {
  (width, height) = each((320, 740), (480, 800), (768, 1024), (800, 400), (1440, 900))
  tab = open_blank_tab()

  // A touch screen has larger buttons.
  if each(false, true) { tab.add_touch_screen() }
  tab.resize(width, height)
  tab.visit(a4_print)
  tab.focus("Width")
  (room, pads) = (tab.bounding_box(css(".sizing")), tab.bounding_box(css(".pads")))
  controls = tab.bounding_boxes(css(".sizing > *"))
  for box in controls {
    expect box.x + box.width <= room.x + room.width and box.y + box.height <= room.y + room.height
    expect controls.count(other => other.overlaps(box)) == 1
  }

  tab.press("f")
  tab.press("j")
  expect rhythms_on(tab) == ["0.00 s", "0.00 s"] and tab.bounding_box(css(".pads")) == pads
}

// The width as the title block gives it, as the slider's figure does, and as it's read aloud.
fn widths_on(tab: BrowserTab) -> List<Text> {
  tab.texts(css("#width, .width span")) + [tab.attribute("Width", "aria-valuetext") else "unsaid"]
}

fn tips_on(tab: BrowserTab) -> List<Text> {
  ["A4", "Letter", "Card"].filter_map(paper => tab.attribute(paper, "data-tip"))
}

test "the block, the slider and the papers' tips follow the units, which a paper leaves alone" {
  tab = open_tab("/")
  tab.click("Print")
  expect tab.attribute("Millimeters", "aria-pressed") == "true"
  tab.click("Inches")
  expect tab.texts(css("[aria-label=Units] [aria-pressed=true]")) == ["in"]
  expect widths_on(tab) == ["6.3 in across", "6.3 in", "6.3 inches"]
  expect tab.count(css("#sheet .lace")) == 36
  expect tips_on(tab) == ["8.3 × 11.7 in", "8.5 × 11.0 in", "5.0 × 7.0 in"]
  tab.click("Letter")
  expect framing_on(tab) == ["Letter", "6.3 in across"]
  tab.click("Millimeters")
  expect widths_on(tab) == ["160 mm across", "160 mm", "160 millimeters"]
  expect tips_on(tab) == ["210 × 297 mm", "215.9 × 279.4 mm", "127 × 177.8 mm"]
}

test "an older link opens in millimeters, and a look at its inches doesn't change them" {
  (paper, width, inches, tenths) = each(
    ("letter", 127, "5.0", "50"),
    ("letter", 193, "7.6", "76"),
    ("card", 61, "2.4", "24"),
    ("a4", 100, "3.9", "39"),
  )
  tab = open_tab("/#0_0_-100.0.100.0_5.1.print.{paper}.{width}")
  expect tab.texts(css("#width")) == ["{width} mm across"]
  drawn = tab.attribute(css("#sheet .petal-0 .lace"), "d")
  tab.press_in("Inches", "enter")
  expect widths_on(tab) == ["{inches} in across", "{inches} in", "{inches} inches"]
  expect tab.value("Width") == tenths
  tab.press_in("Millimeters", "space")
  expect tab.texts(css("#width")) == ["{width} mm across"] and tab.value("Width") == "{width}"
  expect drawn is not none and tab.attribute(css("#sheet .petal-0 .lace"), "d") == drawn
}

test "in inches the slider and its buttons go by tenths, as far as the paper allows" {
  (paper, most, next, widest) =
    each(("A4", "7.5", "7.4", 190), ("Letter", "7.7", "7.6", 195), ("Card", "4.2", "4.1", 107))
  tab = open_tab("{a4_print}.inches")
  tab.click(paper)
  tab.press_in("Width", "home")
  for (button, inches) in [("Narrower", "1.6"), ("Wider", "1.7"), ("Wider", "1.8")] {
    tab.click(button)
    expect tab.texts(css("#width")) == ["{inches} in across"]
  }

  tab.press_in("Width", "end")
  tab.click("Wider")
  expect tab.texts(css("#width")) == ["{most} in across"]
  tab.press_in("Width", "left")
  expect tab.texts(css("#width")) == ["{next} in across"]
  tab.click("Wider")
  tab.click("Millimeters")
  expect tab.texts(css("#width")) == ["{widest} mm across"]
}

test "choosing the units isn't a step, and nothing replays" {
  tab = open_tab("/")
  tab.click("Print")
  always(
    () => not tab.is_visible("Pause"),
    () => {
      tab.click("Inches")
      wait(3s)
    },
  )

  expect tab.is_disabled("Undo") and tab.is_visible("Replay")
}

test "a print with no lace has no width in inches either" {
  tab = open_tab("/#0_4000_-100.0.100.0_5.1.print.a4.160")
  tab.click("Inches")
  expect rhythms_on(tab) == ["0.00 s", "4.00 s"] and tab.count(css("#width")) == 0
}
