import test_tabs { css, open_tab }

with test_tabs

test "the title block carries both rhythms, and the sheet gives the starting distance" {
  tab = open_tab("/")
  tab.click("Finish")
  expect tab.texts(css("#staff-call .times")) == ["0.00, 0.30, 0.60, 0.90, 1.20 s"]
  expect tab.texts(css("#staff-answer .times")) == ["1.80, 2.10, 2.40, 2.70, 3.00 s"]
  expect tab.attribute(css("#staff-answer circle:last-of-type"), "cx") == "234"
  expect tab.texts(css(".figure")) == ["36 of 36", "900"]
  expect tab.texts(css("#dimension")) == ["55 mm"]
}

test "two full rhythms are written inside the sheet, clear of the other lettering" {
  beats = "0.700.1400.2100.2800.3500.4200.5000"
  tab = open_tab("/#{beats}_{beats}_-138.-238.138.-238_12.3_{"W".repeat(30)}")
  tab.click("Finish")
  paper = tab.bounding_box(css("#sheet"))
  lettering = tab.bounding_boxes(css("#title-block text"))
  for voice in ["call", "answer"] {
    times = tab.bounding_box(css("#staff-{voice} .times"))
    expect paper.x < times.x and times.x + times.width < paper.x + paper.width
    expect paper.y < times.y and times.y + times.height < paper.y + paper.height
    expect lettering.count(box => box.overlaps(times)) == 1
  }
}

test "the whole sheet and the pads are on the first screen, on a phone and on a laptop" {
  (width, height) = each((360, 740), (1024, 700), (1440, 900))
  tab = open_tab("/")
  tab.resize(width, height)
  expect not tab.overflows_horizontally(css("html"))
  for box in tab.bounding_boxes(css("#sheet, .pads")) { expect box.y + box.height <= F64(height) }
}

test "on a laptop, all of the print's controls are on the first screen" {
  tab = open_tab("/")
  tab.resize(1440, 900)
  tab.click("Print")
  controls = tab.bounding_box(css(".controls .sizing"))
  expect controls.y + controls.height <= 900.0
}

test "the page survives someone who presses things at random" {
  set_time_limit(120s)
  tab = open_tab("/")
  tab.set_frame_rate(4)
  tab.run_random_steps(60)
}
