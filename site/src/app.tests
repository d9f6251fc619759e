import test_tabs { css, open_tab }

with test_tabs

test "the title block carries both rhythms, and the sheet gives the starting distance" {
  tab = open_tab("/")
  tab.click("Finish")
  expect tab.texts(css("#staff-call .times")) == ["0.00, 0.30, 0.60, 0.90, 1.20 s"]
  expect tab.texts(css("#staff-answer .times")) == ["1.80, 2.10, 2.40, 2.70, 3.00 s"]
  expect tab.attribute(css("#staff-answer circle:last-of-type"), "cx") == "234"
  expect tab.texts(css(".figure")) == ["36 of 36", "900"]
  expect tab.texts(css("#dimension")) == ["55 mm"]
}
