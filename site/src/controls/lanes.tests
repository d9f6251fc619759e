// Dragging, adding and removing beats, by mouse, finger and key. A page test's fingers never make a
// double tap, so those are in the scripts under test/.
import test_tabs { BrowserTab, css, open_tab, wait }
import ../helpers { open_page, rhythms_on, small_sheet }
import ../pond { Voice }

with test_tabs

const call = "0.00, 0.30, 0.60, 0.90, 1.20 s"
const answer = "1.80, 2.10, 2.40, 2.70, 3.00 s"
const call_lane = css("#lane-call")
const answer_lane = css("#lane-answer")

fn point_at_answer(tab: BrowserTab, at_seconds: F64, y: F64 = 10.0) {
  tab.point_at(answer_lane, tab.bounding_box(answer_lane).width * at_seconds / 5.0, y)
}

test "a dragged beat stops at its neighbor, and the whole drag is one step" {
  tab = open_tab("/")
  point_at_answer(tab, 2.1)
  tab.pointer_down()
  point_at_answer(tab, 2.0)
  point_at_answer(tab, 4.0)
  tab.pointer_up()
  point_at_answer(tab, 1.0)
  expect rhythms_on(tab) == [call, "1.80, 2.32, 2.40, 2.70, 3.00 s"]
  tab.click("Undo")
  expect rhythms_on(tab) == [call, answer] and tab.is_disabled("Undo")
}

test "the tie slides a whole rhythm, which snaps to a beat of the other" {
  tab = open_tab("/")
  point_at_answer(tab, 2.25, y: 36.0)
  tab.pointer_down()
  point_at_answer(tab, 0.77, y: 36.0)
  tab.pointer_up()
  expect rhythms_on(tab) == [call, "0.30, 0.60, 0.90, 1.20, 1.50 s"]
}

test "keys nudge and remove a beat" {
  tab = open_tab("/")
  tab.press_in("Call beat 2", "right")
  tab.press_in("Call beat 4", "shift+left")
  tab.press_in("Answer beat 2", "delete")
  expect rhythms_on(tab) == ["0.00, 0.31, 0.60, 0.80, 1.20 s", "1.80, 2.40, 2.70, 3.00 s"]
  tab.click("Undo")
  tab.click("Undo")
  expect rhythms_on(tab) == ["0.00, 0.31, 0.60, 0.90, 1.20 s", answer]
}

test "Up, Down and Backspace work on a beat too, and the keys for Undo and Redo follow them" {
  tab = open_page(small_sheet, screen: :laptop, then_click: "Finish")
  tab.focus("Call beat 2")
  for (key, calls) in [
    ("up", "0.00, 0.31 s"),
    ("shift+down", "0.00, 0.21 s"),
    ("backspace", "0.00 s"),
    ("ctrl+z", "0.00, 0.21 s"),
    ("ctrl+shift+z", "0.00 s"),
  ] {
    tab.press(key)
    expect rhythms_on(tab) == [calls, "1.80 s"]
  }
}

test "a click on a full strider's ruler says why it adds nothing, and isn't a step" {
  tab = open_page(
    "/#0.300.600.900.1200.1500.1800.2100_900_-138.-238.138.-238_12.3",
    screen: :laptop,
  )
  tab.point_at(call_lane, along(tab, 4000), on_pins)
  tab.pointer_down()
  tab.pointer_up()
  expect tab.is_visible("A strider remembers only 8 beats.")
  expect rhythms_on(tab) == ["0.00, 0.30, 0.60, 0.90, 1.20, 1.50, 1.80, 2.10 s", "0.90 s"]
  expect tab.is_disabled("Add a beat to the call") and tab.is_enabled("Add a beat to the answer")
  tab.click("Undo")
  expect tab.texts(css("[aria-pressed=true]")) == ["Shy reply"]
}

test "a double click adds a beat to the bare ruler, and removes one that's there" {
  tab = open_tab("/")
  point_at_answer(tab, 0.61)
  tab.double_click(answer_lane)
  expect rhythms_on(tab) == [call, "0.60, {answer}"]
  wait(1s)
  tab.double_click("Answer beat 1")
  expect rhythms_on(tab) == [call, answer]
}

test "a tap in the middle of a drag takes the dragged beat away, and nothing breaks" {
  tab = open_tab("/")
  point_at_answer(tab, 3.0)
  tab.pointer_down()
  point_at_answer(tab, 3.5)
  tab.press("b")
  point_at_answer(tab, 4.0)
  point_at_answer(tab, 4.0, y: 300.0)
  tab.pointer_up()
  expect rhythms_on(tab) == ["0.00 s", "0.00 s"]
  tab.click("Shy reply")
  point_at_answer(tab, 4.5)
  expect rhythms_on(tab) == [call, answer]
}

test "a finger that rests on one beat doesn't hand it to the finger that drags another" {
  tab = open_tab("/#0_1000.4000_-138.-238.138.-238_5.1")
  second = tab.bounding_box(answer_lane).width / 5.0
  tab.finger_down(answer_lane, second, 10.0)
  tab.finger_down(answer_lane, 4.0 * second, 10.0, finger: 2)
  tab.finger_move(answer_lane, 2.0 * second, 10.0)
  expect rhythms_on(tab) == ["0.00 s", "2.00, 4.00 s"]
}

test "the keyboard can add a beat, and go straight on to nudge it" {
  tab = open_tab("/")
  expect tab.is_visible("Add a beat to the call")
  tab.press_in("Add a beat to the call", "enter")
  tab.press("right")
  expect rhythms_on(tab) == ["0.00, 0.30, 0.60, 0.90, 1.20, 1.51 s", answer]
}

// Times in tenths of a second, which is how far Shift and an arrow key move a beat.
type Tenth = Int where 0 <= it <= 50
type Tenths = List<Tenth> where it.size <= 8

fn in_order(tenths: Tenths) -> List<Int> {
  List
    .filled_by(51, tenth => tenth)
    .filter(tenth => tenths.any(it => it == tenth))
    .map(tenth => tenth * 100)
}

fn time_of(tab: BrowserTab, pin: Str) -> Int {
  tab.attribute(pin, "aria-valuenow")?.to_int() else panic("{pin} has no time")
}

test "keys alone turn any rhythm into any other" (voice: Voice, from: Tenths, to: Tenths) {
  set_time_limit(120s)
  (start, goal) = (in_order(from), in_order(to))
  beats = start.map(beat => "{beat}").join(".")
  tab = open_tab("/#{if voice == :call { "{beats}_" } else { "_{beats}" }}_-138.-238.138.-238_5.1")
  for _ in goal.size..start.size { tab.press_in("{voice.label} beat 1", "delete") }
  for _ in start.size..goal.size { tab.press_in("Add a beat to the {voice.name}", "enter") }
  expect tab.count(css(".pin")) == goal.size

  // A beat can't pass its neighbor, so the ones that move left go first, from the left.
  for index, beat in goal {
    pin = "{voice.label} beat {index + 1}"
    for _ in beat..time_of(tab, pin) by 100 { tab.press_in(pin, "shift+left") }
  }

  for index, beat in reverse goal {
    pin = "{voice.label} beat {index + 1}"
    for _ in time_of(tab, pin)..beat by 100 { tab.press_in(pin, "shift+right") }
    expect time_of(tab, pin) == beat
  }
}

// How far down a lane the pins' heads are, and the tie under them.
const on_pins = 15.0
const on_tie = 35.0

fn answer_on(tab: BrowserTab) -> Text { rhythms_on(tab)[1] }

// How many pixels along a lane this time is.
fn along(tab: BrowserTab, time: Int) -> F64 {
  tab.bounding_box(answer_lane).width * F64(time) / 5000.0
}

fn press_answer_lane(tab: BrowserTab, x: F64, y: F64, slide: F64 = 0.0) {
  tab.finger_down(answer_lane, x, y)
  if slide != 0.0 { tab.finger_move(answer_lane, x + slide, y) }
  tab.finger_up()
}

test "a finger's short nudge moves the beat and adds none, in either view" {
  set_time_limit(120s)
  tab = open_page("/", screen: :phone, is_still: true)
  tab.click(each("Blueprint", "Print"))
  for (slide, last) in [(10.0, "3.20"), (9.0, "3.18"), (12.0, "3.24"), (-10.0, "2.80")] {
    press_answer_lane(tab, along(tab, 3000), on_pins, slide: slide)
    expect answer_on(tab) == "1.80, 2.10, 2.40, 2.70, {last} s"
    tab.click("Undo")
    expect answer_on(tab) == answer and tab.is_disabled("Undo")
  }

  press_answer_lane(tab, along(tab, 1800) + 3.0, on_tie, slide: 10.0)
  expect answer_on(tab) == "2.00, 2.30, 2.60, 2.90, 3.20 s"
}

test "a finger's tap on the bare ruler adds a beat" {
  tab = open_page("/", screen: :phone, is_still: true)
  press_answer_lane(tab, along(tab, 4000), on_pins)
  expect answer_on(tab) == "1.80, 2.10, 2.40, 2.70, 3.00, 4.00 s"
}

test "a held beat is let go when anything else changes its rhythm" {
  set_time_limit(120s)
  key = each("f", "b", "ctrl+z")
  calls = each("2500", "2500.3000.3500.4000.4500")
  tab = open_page("/#{calls}_0_-138.-238.138.-238_5.1", screen: :phone, is_still: true)
  x = along(tab, 2500)
  tab.finger_down(call_lane, x, on_pins)
  tab.press(key)
  replaced = rhythms_on(tab)
  expect not replaced[0].contains("2.50")
  tab.finger_move(call_lane, x + 10.0, on_pins)
  tab.finger_up()
  expect rhythms_on(tab) == replaced
}

test "a finger that rests on a beat doesn't move it, while another drags" {
  tab = open_page("/#1000_3000_-138.-238.138.-238_5.1", screen: :phone, is_still: true)
  resting = along(tab, 1000)
  tab.finger_down(call_lane, resting, on_pins)
  tab.finger_down(answer_lane, along(tab, 3000), on_pins, finger: 2)
  tab.finger_move(answer_lane, along(tab, 4000), on_pins, finger: 2)
  tab.finger_move(call_lane, resting + 1.0, on_pins)
  expect rhythms_on(tab) == ["1.00 s", "4.00 s"]
}
