import test_tabs { css, open_tab }

with test_tabs

test "the page opens on a rosette, with a petal for each exchange" {
  tab = open_tab("/")
  expect tab.count(css(".lace")) == 36
}
