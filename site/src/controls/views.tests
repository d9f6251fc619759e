// How the print gets on with the other controls.
import test_tabs { BrowserTab, css, open_tab, wait }
import ../helpers { rhythms_on, work_on }

with test_tabs

const card_print = "/#0_900_-138.-238.138.-238_5.1.print.card.90"

fn is_print(tab: BrowserTab) -> Bool {
  is_drawn = tab.count(css("#sheet.print")) == 1
  expect tab.texts(css("[aria-selected=true]")) == [if is_drawn { "Print" } else { "Blueprint" }]
  is_drawn
}

test "the arrow keys switch views, and the pads' keys work from the switch" {
  tab = open_tab("/")
  expect not is_print(tab)
  tab.press_in("Blueprint", "right")
  expect is_print(tab)
  tab.press("b")
  expect not is_print(tab) and rhythms_on(tab) == ["0.00 s", "0.00 s"]
}

test "Print ends a recording as Finish does" {
  tab = open_tab("/")
  tab.press("f")
  wait(500ms)
  tab.press("j")
  tab.click(each("Print", "Finish"))
  expect tab.count(css("#sheet .lace")) == 36 and tab.is_visible("Replay")
  wait(500ms)
  tab.press("f")
  expect rhythms_on(tab) == ["0.00 s", "silent"]
}

test "Print calls off the replay that follows a nudge" {
  tab = open_tab("/")
  tab.press_in("Call beat 2", "right")
  tab.click("Print")
  wait(3s)
  tab.click("Blueprint")
  expect tab.is_visible("36 of 36")
}

test "a change redraws the print at once, and nothing replays" {
  (control, input, petals) = each(
    ("Answer beat 1", "right", 5),
    ("Whole call", "right", 5),
    ("Add a beat to the call", "enter", 5),
    ("Petals", "7", 7),
    ("Layers", "2", 10),
    ("Title", "Jo", 5),
    ("Circling", "enter", 24),
    ("Clear", "enter", 0),
  )
  tab = open_tab("/#0.300_900_-138.-238.138.-238_5.1.print.card.90")
  drawn = (work_on(tab), tab.count(css("#sheet .lace")))
  always(
    () => not tab.is_visible("Pause"),
    () => {
      if control is "Petals" | "Layers" | "Title" {
        tab.type(control, input)
      } else {
        tab.press_in(control, input)
      }

      expect tab.count(css("#sheet .lace")) == petals and (work_on(tab), petals) != drawn
      wait(3s)
      if control != "Title" {
        tab.click("Undo")
        expect is_print(tab) and (work_on(tab), tab.count(css("#sheet .lace"))) == drawn
        tab.click("Redo")
      }
    },
  )

  expect is_print(tab) and tab.count(css("#sheet .lace")) == petals
}

test "a pad or its key brings back the blueprint, and that tap counts" {
  tab = open_tab(card_print)
  if each(true, false) { tab.press("f") } else { tab.click("Call") }
  expect not is_print(tab) and tab.is_visible("Pause")
  wait(500ms)
  tab.press("j")
  expect rhythms_on(tab) == ["0.00 s", "0.50 s"]
  tab.click("Undo")
  expect not is_print(tab) and rhythms_on(tab) == ["0.00 s", "0.90 s"]
}

test "Play and Progress bring back the blueprint, and Finish doesn't" {
  tab = open_tab(card_print)
  tab.click("Finish")
  expect is_print(tab)
  tab.click("Replay")
  wait(500ms)
  expect not is_print(tab) and tab.is_visible("0 of 5") and tab.count(css(".ring")) == 1
  tab.click("Print")
  tab.type("Progress", "500")
  expect not is_print(tab) and tab.is_visible("2 of 5")
}

test "touching the print taps and moves nothing, even with a finger that was on a strider" {
  tab = open_tab("/#__-138.-238.138.-238_5.1")
  tab.resize(1800, 1232)
  tab.finger_down("Starting place of the call", 19.0, 19.0)
  tab.press_in("Blueprint", "right")
  if each(true, false) { tab.finger_move(css(".board"), 600.0, 500.0) }
  tab.finger_up()

  // This is where the answerer starts.
  tab.finger_down(css(".board"), 658.0, 282.0)
  tab.finger_up()
  tab.finger_down(css(".board"), 658.0, 282.0)
  tab.finger_move(css(".board"), 600.0, 500.0)
  tab.finger_up()
  wait(500ms)
  expect tab.address() == "/#__-138.-238.138.-238_5.1.print.a4.160"

  // The press that was cut short isn't taken for a tap later, either.
  tab.press("j")
  expect rhythms_on(tab) == ["silent", "0.00 s"]
}

test "the hint under the beats says where the starting marks are" {
  ruler = "Click the ruler to add a beat, and double-click a beat to remove it."
  hints = [
    "Drag a beat, the bar that ties them, or a starting mark on the pond. {ruler}",
    "Drag a beat or the bar under it. The starting marks are on the blueprint. {ruler}",
  ]
  tab = open_tab("/")
  expect hints.map(hint => tab.is_visible(hint)) == [true, false]
  tab.click("Print")
  expect hints.map(hint => tab.is_visible(hint)) == [false, true]
}

// If the page grew shorter while it was scrolled to its end, the pads would slide down the screen.
test "switching views or units moves no pad, and leaves the page as long as it was" {
  set_time_limit(120s)
  tab = open_tab(card_print)
  for (width, height) in [
    (320, 740), (340, 740), (390, 800), (460, 800), (1024, 700), (1440, 900),
  ] {
    tab.resize(width, height)
    tab.focus("Inches")
    boxes = tab.bounding_boxes(css("main, .pads button, .hint"))
    tab.press("enter")
    expect tab.texts(css("#width")) == ["3.5 in across"]
    expect tab.bounding_boxes(css("main, .pads button, .hint")) == boxes
    tab.click("Millimeters")
    tab.focus("Print")
    printed = tab.bounding_boxes(css("main, .pads button, .hint"))
    tab.press("left")
    expect not is_print(tab) and tab.bounding_boxes(css("main, .pads button, .hint")) == printed
    tab.press("right")
  }
}
