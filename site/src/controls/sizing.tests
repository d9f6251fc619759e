import test_tabs { css, open_tab }
import ../helpers { framing_on, rhythms_on }

with test_tabs

const small_print = "/#0_900_-138.-238.138.-238_5.1.print.a4.160"

test "Card lowers the width to 107, and Letter leaves it there but allows 40 to 195" {
  tab = open_tab(small_print)
  tab.click("Card")
  expect framing_on(tab) == ["Card", "107 mm across"]
  expect tab.attribute(css("#sheet"), "viewBox") == "0 0 127 177.8"
  tab.click("Letter")
  expect framing_on(tab) == ["Letter", "107 mm across"] and tab.value("Width") == "107"
  expect tab.attribute(css("#sheet"), "viewBox") == "0 0 215.9 279.4"
  for (key, past, width, back, next) in [
    ("end", "Wider", 195, "Narrower", 194), ("home", "Narrower", 40, "Wider", 41),
  ] {
    tab.press_in("Width", key)
    tab.click(past)
    expect tab.texts(css("#width")) == ["{width} mm across"]
    tab.click(back)
    expect tab.texts(css("#width, .width span")) == ["{next} mm across", "{next} mm"]
  }
}

test "the slider follows a link to a wider paper" {
  tab = open_tab("/#0_0_-100.0.100.0_5.1.print.card.90")
  tab.visit("/#0_0_-100.0.100.0_5.1.print.letter.195")
  expect tab.value("Width") == "195"
}

test "choosing a view, a paper or a width isn't a step, and Undo and Redo leave them alone" {
  tab = open_tab("/")
  for control in ["Print", "Letter", "Narrower"] { tab.click(control) }
  expect tab.is_disabled("Undo")
  before = rhythms_on(tab)
  tab.press_in("Answer beat 1", "right")
  tab.click("Card")
  tab.click("Undo")
  expect rhythms_on(tab) == before and framing_on(tab) == ["Card", "107 mm across"]
  tab.type("Width", "60")
  tab.click("Redo")
  expect rhythms_on(tab) != before and framing_on(tab) == ["Card", "60 mm across"]
}

test "on a phone the controls fit, and a tap from among them moves no pad" {
  tab = open_tab(small_print)
  tab.resize(320, 740)
  tab.focus("Width")
  (room, pads) = (tab.bounding_box(css(".sizing")), tab.bounding_box(css(".pads")))
  controls = tab.bounding_boxes(css(".sizing > *"))
  for box in controls {
    expect box.x + box.width <= room.x + room.width and box.y + box.height <= room.y + room.height
    expect controls.count(other => other.overlaps(box)) == 1
  }

  tab.press("f")
  tab.press("j")
  expect rhythms_on(tab) == ["0.00 s", "0.00 s"] and tab.bounding_box(css(".pads")) == pads
}
