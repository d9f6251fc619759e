import test_tabs { BrowserTab, css, open_tab, wait }
import ../helpers { rhythms_on }
import ../pond { Voice }

with test_tabs

const call = "0.00, 0.30, 0.60, 0.90, 1.20 s"
const answer = "1.80, 2.10, 2.40, 2.70, 3.00 s"

fn point_at_answer(tab: BrowserTab, at_seconds: F64, y: F64 = 10.0) {
  lane = css("#lane-answer")
  tab.point_at(lane, tab.bounding_box(lane).width * at_seconds / 5.0, y)
}

test "a dragged beat stops at its neighbor, and the whole drag is one step" {
  tab = open_tab("/")
  point_at_answer(tab, 2.1)
  tab.pointer_down()
  point_at_answer(tab, 2.0)
  point_at_answer(tab, 4.0)
  tab.pointer_up()
  point_at_answer(tab, 1.0)
  expect rhythms_on(tab) == [call, "1.80, 2.32, 2.40, 2.70, 3.00 s"]
  tab.click("Undo")
  expect rhythms_on(tab) == [call, answer] and tab.is_disabled("Undo")
}

test "the tie slides a whole rhythm, which snaps to a beat of the other" {
  tab = open_tab("/")
  point_at_answer(tab, 2.25, y: 36.0)
  tab.pointer_down()
  point_at_answer(tab, 0.77, y: 36.0)
  tab.pointer_up()
  expect rhythms_on(tab) == [call, "0.30, 0.60, 0.90, 1.20, 1.50 s"]
}

test "keys nudge and remove a beat" {
  tab = open_tab("/")
  tab.press_in("Call beat 2", "right")
  tab.press_in("Call beat 4", "shift+left")
  tab.press_in("Answer beat 2", "delete")
  expect rhythms_on(tab) == ["0.00, 0.31, 0.60, 0.80, 1.20 s", "1.80, 2.40, 2.70, 3.00 s"]
  tab.click("Undo")
  tab.click("Undo")
  expect rhythms_on(tab) == ["0.00, 0.31, 0.60, 0.90, 1.20 s", answer]
}

test "a double click adds a beat to the bare ruler, and removes one that's there" {
  tab = open_tab("/")
  point_at_answer(tab, 0.61)
  tab.double_click(css("#lane-answer"))
  expect rhythms_on(tab) == [call, "0.60, {answer}"]
  wait(1s)
  tab.double_click("Answer beat 1")
  expect rhythms_on(tab) == [call, answer]
}

test "a tap in the middle of a drag takes the dragged beat away, and nothing breaks" {
  tab = open_tab("/")
  point_at_answer(tab, 3.0)
  tab.pointer_down()
  point_at_answer(tab, 3.5)
  tab.press("b")
  point_at_answer(tab, 4.0)
  point_at_answer(tab, 4.0, y: 300.0)
  tab.pointer_up()
  expect rhythms_on(tab) == ["0.00 s", "0.00 s"]
  tab.click("Shy reply")
  point_at_answer(tab, 4.5)
  expect rhythms_on(tab) == [call, answer]
}

test "a finger that rests on one beat doesn't hand it to the finger that drags another" {
  tab = open_tab("/#0_1000.4000_-138.-238.138.-238_5.1")
  lane = css("#lane-answer")
  second = tab.bounding_box(lane).width / 5.0
  tab.finger_down(lane, second, 10.0)
  tab.finger_down(lane, 4.0 * second, 10.0, finger: 2)
  tab.finger_move(lane, 2.0 * second, 10.0)
  expect rhythms_on(tab) == ["0.00 s", "2.00, 4.00 s"]
}

test "the keyboard can add a beat, and go straight on to nudge it" {
  tab = open_tab("/")
  expect tab.is_visible("Add a beat to the call")
  tab.press_in("Add a beat to the call", "enter")
  tab.press("right")
  expect rhythms_on(tab) == ["0.00, 0.30, 0.60, 0.90, 1.20, 1.51 s", answer]
}

// Times in tenths of a second, which is how far Shift and an arrow key move a beat.
type Tenth = Int where 0 <= it <= 50
type Tenths = List<Tenth> where it.size <= 8

fn in_order(tenths: Tenths) -> List<Int> {
  List
    .filled_by(51, tenth => tenth)
    .filter(tenth => tenths.any(it => it == tenth))
    .map(tenth => tenth * 100)
}

fn time_of(tab: BrowserTab, pin: Str) -> Int {
  tab.attribute(pin, "aria-valuenow")?.to_int() else panic("{pin} has no time")
}

test "keys alone turn any rhythm into any other" (voice: Voice, from: Tenths, to: Tenths) {
  set_time_limit(120s)
  (start, goal) = (in_order(from), in_order(to))
  beats = start.map(beat => "{beat}").join(".")
  tab = open_tab("/#{if voice == :call { "{beats}_" } else { "_{beats}" }}_-138.-238.138.-238_5.1")
  for _ in goal.size..start.size { tab.press_in("{voice.label} beat 1", "delete") }
  for _ in start.size..goal.size { tab.press_in("Add a beat to the {voice.name}", "enter") }
  expect tab.count(css(".pin")) == goal.size

  // A beat can't pass its neighbor, so the ones that move left go first, from the left.
  for index, beat in goal {
    pin = "{voice.label} beat {index + 1}"
    for _ in beat..time_of(tab, pin) by 100 { tab.press_in(pin, "shift+left") }
  }

  for index, beat in reverse goal {
    pin = "{voice.label} beat {index + 1}"
    for _ in time_of(tab, pin)..beat by 100 { tab.press_in(pin, "shift+right") }
    expect time_of(tab, pin) == beat
  }
}
