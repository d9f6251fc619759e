import test_tabs { css, open_tab, wait }

with test_tabs

test "the page opens partway through a courtship, which plays until the feet touch" {
  tab = open_tab("/")
  tab.set_frame_rate(4)
  expect tab.count(css("#sheet .lace")) == 9
  wait(30s)
  expect tab.count(css("#sheet .lace")) == 36 and tab.is_visible("Replay")
  expect tab.attribute(css("#strider-call"), "transform") == "translate(0 0) rotate(1125)"
  expect tab.attribute(css("#strider-answer"), "transform") == "translate(0 0) rotate(1305)"
}

test "a replay starts from a blank pond, in real time, and can be paused and resumed" {
  tab = open_tab("/")
  tab.click("Finish")
  tab.click("Replay")
  wait(750ms)
  tab.click("Pause")
  wait(5s)
  expect tab.count(css(".ring")) == 3 and tab.count(css("#sheet .lace")) == 0
  tab.click("Play")
  wait(3s)
  expect tab.count(css(".ring")) == 10 and tab.count(css("#sheet .lace")) == 1
}

test "the slider goes to any part of a study, and stays there" {
  tab = open_tab("/")
  tab.click("In step")
  tab.type("Progress", "500")
  wait(2s)
  expect tab.texts(css(".figure")) == ["12 of 24", "588"] and tab.value("Progress") == "500"
  expect tab.texts(css("[aria-pressed=true]")) == ["In step"]
}

test "someone who prefers less motion gets a still sheet" {
  tab = open_tab("/")
  tab.set_reduced_motion(true)
  tab.reload()
  expect tab.is_visible("36 of 36")
  tab.click("In step")
  expect tab.is_visible("24 of 24")
}

test "with less motion, a change stays still, a recording ends finished, and Play still plays" {
  tab = open_tab("/")
  tab.set_reduced_motion(true)
  tab.set_frame_rate(4)
  tab.press_in("Call beat 2", "right")
  wait(2s)
  expect tab.is_visible("36 of 36")
  tab.click("Both")
  wait(1s)
  expect tab.count(css(".ring")) == 2
  wait(6s)
  expect tab.is_visible("36 of 36")
  tab.click("Replay")
  wait(1s)
  expect tab.is_visible("0 of 36") and tab.count(css(".ring")) == 2
}
