import test_tabs { css, open_tab, wait }
import ./helpers { framing_on, rhythms_on, small_sheet, work_on }

with test_tabs

test "a friend who opens a copied link sees the same courtship from its start" {
  tab = open_tab("/")
  tab.click("Circling")
  tab.type("Title", "100% for Zoë_#1")
  tab.click("Copy link")
  (_, fragment) = (tab.copied() else "").cut('#')
  friend = open_tab("/#{fragment else ""}", browser: "friend")
  expect rhythms_on(friend) == rhythms_on(tab) and friend.is_visible("68 mm")
  expect friend.texts(css("#title")) == ["100% for Zoë_#1"] and friend.is_visible("0 of 24")
}

test "the opening study's link can be copied from a bare address" {
  tab = open_tab("/")
  tab.click("Copy link")
  (page, fragment) = (tab.copied() else "").cut('#')
  expect page.starts_with("http") and page.ends_with("/")
  expect fragment == "0.300.600.900.1200_1800.2100.2400.2700.3000_-138.-238.138.-238_12.3"
}

test "Copy link says what the link will do" {
  (view, purpose) = each(("Blueprint", "plays this courtship"), ("Print", "shows this print"))
  tab = open_tab(small_sheet)
  tab.click(view)
  tab.click("Copy link")
  expect tab.is_visible("Copied a link that {purpose}.")
}

test "a study has a link of its own" {
  tab = open_tab("/")
  tab.click("Cutting in")
  tab.click("Finish")
  wait(400ms)
  expect tab.address()
    == "/#0.200.400.600.3000.3200.3400.3600_1500.1700.1900.2100_-130.-230.130.-230_8.3"
  expect tab.texts(css(".figure")) == ["24 of 24", "768"]
}

test "a title outlasts a reload, whatever an address would make of its characters" {
  title = each("50%25 %", "a+b & c?d=/e", "_#_", " spaced  out ", "\"<`>\\", "🪷 水黽")
  tab = open_tab("/")
  tab.type("Title", title)
  wait(500ms)
  tab.reload()
  expect tab.value("Title") == title
}

test "a tapped courtship outlasts a reload" {
  tab = open_tab("/")
  wait(1s)
  expect tab.address() == "/"
  tab.click("Call")
  wait(700ms)
  tab.click("Answer")
  wait(500ms)
  tab.reload()
  expect rhythms_on(tab) == ["0.00 s", "0.70 s"]
}

test "a broken link says so, and opens on the usual study" {
  tab = open_tab("/#0.300_18")
  expect tab.is_visible("That link doesn't hold a whole courtship.")
  expect tab.is_visible("9 of 36")
}

test "Undo brings back the title that a friend's link replaced" {
  tab = open_tab("/")
  tab.type("Title", "Mine")
  tab.visit("/#0_0_-138.-238.138.-238_5.1_Theirs")
  expect tab.value("Title") == "Theirs"
  tab.click("Undo")
  expect tab.value("Title") == "Mine"
}

test "a courtship outlasts a broken link and a reload" {
  tab = open_tab("/#0_900_-138.-238.138.-238_5.1_Mine")
  tab.visit("/#0.300_18")
  wait(1s)
  tab.reload()
  expect rhythms_on(tab) == ["0.00 s", "0.90 s"] and tab.value("Title") == "Mine"
}

test "Back leaves a link for the opening study" {
  tab = open_tab("/")
  tab.visit("/#0_900_-138.-238.138.-238_5.1")
  tab.back()
  expect tab.texts(css("[aria-pressed=true]")) == ["Shy reply"]
}

test "a reload in a run of quick changes loses none of them" {
  tab = open_tab("/")
  for count in 1..=10 {
    tab.type("Title", "a".repeat(count))
    wait(200ms)
  }

  tab.reload()
  expect tab.value("Title") == "a".repeat(10)
}

test "a link carries a print, an older link doesn't, and Undo goes back to the print" {
  mine = open_tab("/")
  mine.click("Print")
  mine.click("Card")
  mine.type("Width", "90")
  mine.type("Title", "For Jo_2")
  mine.click("Copy link")
  (_, fragment) = (mine.copied() else "").cut('#')
  tab = open_tab("/#{fragment else ""}", browser: "friend")
  expect work_on(tab) == work_on(mine) and tab.count(css("#sheet .lace")) == 36
  expect framing_on(tab) == ["Card", "90 mm across"] and tab.is_visible("Replay")

  tab.visit("/#0.300_1800_-138.-238.138.-238_12.3_A4_100_print")
  expect tab.count(css(".print")) == 0 and tab.texts(css("#title")) == ["A4_100_print"]
  if each(true, false) {
    tab.click("Print")
    expect framing_on(tab) == ["A4", "160 mm across"]
  }

  tab.click("Undo")
  expect work_on(tab) == work_on(mine) and tab.texts(css("#title")) == ["For Jo_2"]
  expect framing_on(tab) == ["Card", "90 mm across"]
}

test "the paper and width outlast a reload on the blueprint" {
  tab = open_tab("/")
  for control in ["Print", "Letter", "Wider", "Blueprint"] { tab.click(control) }
  wait(500ms)
  tab.reload()
  expect tab.count(css(".print")) == 0
  tab.click("Print")
  expect framing_on(tab) == ["Letter", "161 mm across"]
}

test "a link with an unknown paper or units, or an impossible width, leaves the sheet as it was" {
  tab = open_tab("/#0_0_-100.0.100.0_5.1.print.card.90")
  tab.visit("/#0_900_-100.0.100.0_5.1.print.{each("a3.90", "card.108", "a4.39", "a4.90.feet")}")
  expect tab.is_visible("That link doesn't hold a whole courtship.")
  expect framing_on(tab) == ["Card", "90 mm across"] and rhythms_on(tab) == ["0.00 s", "0.00 s"]
}

type Step = retitle | move | undo | good_link | broken_link | bare_address | there_and_back
type Pause = Int where 0 <= it <= 500
type Steps = List<(Step, Pause)> where it.size <= 8

test "whatever was done, a reload shows the same sheet" (steps: Steps) {
  set_time_limit(120s)
  tab = open_tab("/")
  tab.set_frame_rate(4)
  for index, (step, pause) in steps {
    match step {
      :retitle => tab.type("Title", "{index}")
      :move => tab.press_in("Starting place of the call", "left")
      :undo => tab.press_in("Finish", "ctrl+z")
      :good_link | :there_and_back => tab.visit("/#0_900_-100.0.100.0_5.1_Link{index}")
      :broken_link => tab.visit("/#0.300_{index}")
      :bare_address => tab.visit("/#")
    }

    if step == :there_and_back { tab.back() }
    wait(Duration.from_ms(pause))
  }

  latest = work_on(tab)
  tab.reload()
  expect work_on(tab) == latest
}

test "Undo and Redo pass a link that changes only the paper and width" {
  (first, second) = ("/#0_0_-100.0.100.0_5.1.blueprint.card.90_Jo", "/#0_0_-100.0.100.0_5.1_Jo")
  tab = open_tab(first)
  tab.visit(second)
  for (button, address) in [("Undo", first), ("Redo", second)] {
    tab.click(button)
    wait(400ms)
    expect tab.address() == address
  }
}

test "a link carries inches from the blueprint" {
  mine = open_tab("/#0.300_1800_-138.-238.138.-238_12.3.print.card.94_For%20Jo")
  for control in ["Inches", "Blueprint", "Copy link"] { mine.click(control) }
  (_, fragment) = (mine.copied() else "").cut('#')
  tab = open_tab("/#{fragment else ""}", browser: "friend")
  expect tab.count(css(".print")) == 0 and tab.texts(css("#dimension")) == ["55 mm"]
  tab.click("Print")
  expect framing_on(tab) == ["Card", "3.7 in across"] and tab.texts(css("#title")) == ["For Jo"]
}

test "inches outlast a reload in both views, with the usual paper and width" {
  tab = open_tab("/")
  for control in ["Print", "Inches", each("Print", "Blueprint")] { tab.click(control) }
  wait(500ms)
  tab.reload()
  tab.click("Print")
  expect framing_on(tab) == ["A4", "6.3 in across"]
}

test "Undo leaves the units alone, unless it passes a link" {
  tab = open_tab("/")
  tab.click("Print")
  opening_work = work_on(tab)
  tab.press_in("Answer beat 1", "right")
  tab.click("Inches")
  expect work_on(tab) != opening_work
  tab.click("Undo")
  expect work_on(tab) == opening_work and framing_on(tab) == ["A4", "6.3 in across"]
  tab.visit("/#0_0_-100.0.100.0_5.1.print.a4.160_inches")
  expect tab.texts(css("#title, #width")) == ["inches", "160 mm across"]
  tab.click("Undo")
  expect work_on(tab) == opening_work and framing_on(tab) == ["A4", "6.3 in across"]
}
