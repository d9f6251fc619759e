// What a press on a lane means: which beat it takes, and whether it drags, adds or removes.
// A page test's fingers never make a double tap, so those are in the scripts under test/.
import test_tabs { BrowserTab, css }
import ../helpers { open_page, rhythms_on }

with test_tabs

const lane = css("#lane-answer")
const opening_answer = "1.80, 2.10, 2.40, 2.70, 3.00 s"

// How far down a lane the pins' heads are, and the tie under them.
const on_pins = 15.0
const on_tie = 35.0

fn answer_on(tab: BrowserTab) -> Text { rhythms_on(tab)[1] }

// How many pixels along a lane this time is.
fn along(tab: BrowserTab, time: Int) -> F64 { tab.bounding_box(lane).width * F64(time) / 5000.0 }

fn press_answer_lane(tab: BrowserTab, x: F64, y: F64, slide: F64 = 0.0) {
  tab.finger_down(lane, x, y)
  if slide != 0.0 { tab.finger_move(lane, x + slide, y) }
  tab.finger_up()
}

test "a finger's short nudge moves the beat and adds none, in either view" {
  set_time_limit(120s)
  tab = open_page("/", screen: :phone, is_still: true)
  tab.click(each("Blueprint", "Print"))
  for (slide, last) in [(10.0, "3.20"), (9.0, "3.18"), (12.0, "3.24"), (-10.0, "2.80")] {
    press_answer_lane(tab, along(tab, 3000), on_pins, slide: slide)
    expect answer_on(tab) == "1.80, 2.10, 2.40, 2.70, {last} s"
    tab.click("Undo")
    expect answer_on(tab) == opening_answer and tab.is_disabled("Undo")
  }

  press_answer_lane(tab, along(tab, 1800) + 3.0, on_tie, slide: 10.0)
  expect answer_on(tab) == "2.00, 2.30, 2.60, 2.90, 3.20 s"
}

test "a finger's tap on the bare ruler adds a beat" {
  tab = open_page("/", screen: :phone, is_still: true)
  press_answer_lane(tab, along(tab, 4000), on_pins)
  expect answer_on(tab) == "1.80, 2.10, 2.40, 2.70, 3.00, 4.00 s"
}

test "a held beat is let go when anything else changes its rhythm" {
  set_time_limit(120s)
  key = each("f", "b", "ctrl+z")
  calls = each("2500", "2500.3000.3500.4000.4500")
  tab = open_page("/#{calls}_0_-138.-238.138.-238_5.1", screen: :phone, is_still: true)
  (call, x) = (css("#lane-call"), along(tab, 2500))
  tab.finger_down(call, x, on_pins)
  tab.press(key)
  replaced = rhythms_on(tab)
  expect not replaced[0].contains("2.50")
  tab.finger_move(call, x + 10.0, on_pins)
  tab.finger_up()
  expect rhythms_on(tab) == replaced
}

test "a finger that rests on a beat doesn't move it, while another drags" {
  tab = open_page("/#1000_3000_-138.-238.138.-238_5.1", screen: :phone, is_still: true)
  (call, resting) = (css("#lane-call"), along(tab, 1000))
  tab.finger_down(call, resting, on_pins)
  tab.finger_down(lane, along(tab, 3000), on_pins, finger: 2)
  tab.finger_move(lane, along(tab, 4000), on_pins, finger: 2)
  tab.finger_move(call, resting + 1.0, on_pins)
  expect rhythms_on(tab) == ["1.00 s", "4.00 s"]
}
