import test_tabs { css, open_tab, role, wait }
import ./helpers { rhythms_on }

with test_tabs

test "a whole recording is undone and redone as one step" {
  tab = open_tab("/")
  before = rhythms_on(tab)
  tab.click("Call")
  wait(500ms)
  tab.click("Both")
  tab.press("ctrl+z")
  expect rhythms_on(tab) == before and tab.is_disabled("Undo")
  tab.click("Redo")
  expect rhythms_on(tab) == ["0.00, 0.50 s", "0.50 s"] and tab.is_disabled("Redo")
}

test "Clear leaves a still pond, and Undo brings the lace back" {
  tab = open_tab("/")
  tab.click("Clear")
  expect rhythms_on(tab) == ["silent", "silent"] and tab.count(css("#sheet .lace")) == 0
  expect tab.has_text(role(:status), "The pond is still.") and tab.is_disabled("Play")
  tab.click("Undo")
  expect tab.count(css("#sheet .lace")) == 36
}

test "a new dance is shown whole, and then unfolds from its start" {
  tab = open_tab("/")
  tab.type("Petals", "7")
  tab.type("Layers", "2")
  expect tab.is_visible("14 of 14") and tab.count(css("#sheet .lace")) == 14
  wait(2s)
  expect tab.is_visible("0 of 14")
  tab.click("Undo")
  expect tab.is_visible("21 of 21") and tab.value("Layers") == "3"
}
