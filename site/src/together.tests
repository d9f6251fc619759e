// Two taps at one instant are both kept, or neither is.
import test_tabs { BrowserTab, css, open_tab, role, wait }
import ./helpers { open_page, rhythms_on }

with test_tabs

const one_beat_each = "/#0_900_-138.-200.138.-200_5.1"
const eight = "0.00, 0.30, 0.60, 0.90, 1.20, 1.50, 1.80, 2.10 s"

// Presses a key at 0, at 0.3 s and so on, and then waits until `until` after the first.
fn tap_evenly(tab: BrowserTab, key: Str, count: Int, until: Duration) {
  for beat in 0..count {
    if beat > 0 { wait(300ms) }
    tab.press(key)
  }

  wait(until - 300ms * (count - 1))
}

fn says_neither(tab: BrowserTab) -> Bool { tab.has_text(role(:status), "Neither tap was kept") }

test "Both is refused if one strider is full, and the recording goes on" {
  (full, other, label) = each(("f", "j", "Call"), ("j", "f", "Answer"))
  tab = open_page(one_beat_each, frame_rate: 4, then_click: "Clear")
  tap_evenly(tab, full, 8, 2500ms)
  tab.press("b")
  expect rhythms_on(tab) == if full == "f" { [eight, "silent"] } else { ["silent", eight] }
  expect tab.count(css("#sheet .lace")) == 0
  expect tab.texts(role(:status))
    == ["Neither tap was kept: {label} already has 8 beats. Still listening…"]
  wait(500ms)
  tab.press(other)
  expect rhythms_on(tab) == if full == "f" { [eight, "3.00 s"] } else { ["3.00 s", eight] }
  expect not says_neither(tab)
}

test "F and J together are refused in either order, and one Undo takes back the recording" {
  (first, second) = each(("j", "f"), ("f", "j"))
  tab = open_page(one_beat_each, frame_rate: 4, then_click: "Clear")
  tap_evenly(tab, "f", 8, 2500ms)
  tab.press(first)
  wait(20ms)
  tab.press(second)
  expect rhythms_on(tab) == [eight, "silent"] and says_neither(tab)
  tab.click("Undo")
  expect rhythms_on(tab) == ["silent", "silent"] and not says_neither(tab)
}

test "a tap that's 100 ms after a full strider's is kept" {
  tab = open_page(one_beat_each, frame_rate: 4, then_click: "Clear")
  tap_evenly(tab, "f", 8, 2500ms)
  tab.press("f")
  wait(100ms)
  tab.press("j")
  expect rhythms_on(tab) == [eight, "2.60 s"] and not says_neither(tab)
}

test "Both can be a strider's eighth beat" {
  tab = open_page(one_beat_each, frame_rate: 4, then_click: "Clear")
  tap_evenly(tab, "f", 7, 2100ms)
  tab.press("b")
  expect rhythms_on(tab) == [eight, "2.10 s"] and not says_neither(tab)
}

test "Both just after a call joins it, is refused, or is a beat of its own" {
  (lag, call, answer) = each(
    (20ms, "0.00, 1.00 s", "0.50, 1.00 s"),
    (60ms, "0.00, 1.00 s", "0.50 s"),
    (80ms, "0.00, 1.00, 1.08 s", "0.50, 1.08 s"),
  )
  tab = open_page(one_beat_each, frame_rate: 4, then_click: "Clear")
  for key in ["f", "j"] {
    tab.press(key)
    wait(500ms)
  }

  tab.press("f")
  wait(lag)
  tab.press("b")
  expect rhythms_on(tab) == [call, answer]
  expect tab.has_text(role(:status), "Neither tap was kept: Call needs 80 ms") == (lag == 60ms)
}

test "a late reply that's refused leaves no trace, and the page says so for five seconds" {
  keys = each("b", "jf")
  tab = open_tab("/#0.300.600.900.1200.1500.1800.2100__-138.-200.138.-200_5.1")
  tab.set_frame_rate(4)
  tab.press("j")
  tab.click("Undo")
  for key in keys.chars { tab.press("{key}") }
  expect rhythms_on(tab) == [eight, "silent"] and tab.is_enabled("Redo")
  wait(4900ms)
  expect tab.texts(role(:status))
    == ["Neither tap was kept: Call already has 8 beats. You can still tap Answer."]
  wait(200ms)
  expect tab.has_text(role(:status), "No reply, so the pond stays blank.")
  tab.press("j")
  expect rhythms_on(tab) == [eight, "2.90 s"]
}

test "a pair after the five seconds is refused, and the page says to wait" {
  tab = open_page(one_beat_each, frame_rate: 4, then_click: "Clear")
  tap_evenly(tab, "b", 1, 5600ms)
  tab.press("b")
  expect rhythms_on(tab) == ["0.00 s", "0.00 s"]
  expect tab.texts(role(:status))
    == ["Neither tap was kept: the five seconds were up. Wait a moment before you tap again."]
}

test "a pair on a full strider is taken back whole, though a finger stays down" {
  tab = open_page(one_beat_each, frame_rate: 4, then_click: "Clear")
  tap_evenly(tab, "f", 8, 2500ms)
  tab.press("j")
  wait(20ms)
  tab.finger_down("Starting place of the call", 19.0, 19.0)
  wait(5s)
  tab.finger_up()
  expect rhythms_on(tab) == [eight, "silent"] and says_neither(tab)
}

test "a pair that's kept ends the refusal, even if it leaves the same rhythms" {
  tab = open_page(one_beat_each, frame_rate: 4, then_click: "Clear")
  tap_evenly(tab, "b", 1, 5600ms)
  tab.press("b")
  wait(2s)
  expect says_neither(tab)
  tab.press("b")
  expect tab.texts(role(:status)) == ["Listening until the five seconds are up…"]
}

const three = "0.00, 0.30, 0.60 s"

test "a pair long after an unanswered rhythm is its reply, whichever tap comes first" {
  set_time_limit(120s)
  (waiting, lag, is_by_pad) = each(("f", 0ms, false), ("j", 20ms, false), ("f", 20ms, true))
  tab = open_page("/", frame_rate: 4)
  tap_evenly(tab, waiting, 3, 7600ms)
  for index, (key, pad) in each(
    [("f", "Call"), ("j", "Answer")],
    [("j", "Answer"), ("f", "Call")],
  ) {
    if index > 0 { wait(lag) }
    if is_by_pad { tab.click(pad) } else { tab.press(key) }
  }

  replied: List<Text> = ["0.00, 0.30, 0.60, 1.40 s", "1.40 s"]
  expect rhythms_on(tab) == if waiting == "f" { replied } else { replied.reversed() }
  tab.click("Undo")
  expect rhythms_on(tab) == if waiting == "f" { [three, "silent"] } else { ["silent", three] }
}

test "a pair long after eight calls is refused, though its call alone would have wiped them out" {
  tab = open_page("/", frame_rate: 4)
  opening = rhythms_on(tab)
  tap_evenly(tab, "f", 8, 9s)
  tab.press("f")
  wait(20ms)
  tab.press("j")
  expect rhythms_on(tab) == [eight, "silent"]
  expect tab.has_text(role(:status), "Neither tap was kept: Call already has 8 beats.")
  tab.click("Undo")
  expect rhythms_on(tab) == opening and tab.is_disabled("Undo")
}

test "a call and an answer 60 ms apart aren't a pair, and begin a new courtship" {
  tab = open_page("/", frame_rate: 4)
  tap_evenly(tab, "f", 3, 7600ms)
  tab.press("f")
  wait(60ms)
  tab.press("j")
  expect rhythms_on(tab) == ["0.00 s", "0.06 s"]
}

// The rhythms and the status, and then the rhythms at each stop of Redo and of Undo.
fn aftermath(link: Str, keys: Str) -> List<List<Text>> {
  tab = open_tab("/#{link}_-138.-200.138.-200_5.1")
  tab.set_frame_rate(4)
  tab.click("Clear")
  tab.click("Undo")
  for key in keys.chars { tab.press("{key}") }
  var seen: List<List<Text>> = [rhythms_on(tab), tab.texts(role(:status))]
  for button in ["Redo", "Undo"] {
    while tab.is_enabled(role(:button, button)) {
      tab.click(role(:button, button))
      seen.push([button] + rhythms_on(tab))
    }
  }

  tab.close()
  seen
}

test "F and J together leave the page, and all that Undo and Redo bring back, as Both does" {
  set_time_limit(120s)
  link = each("0_0", "0_900", "0_", "_0.300", "0.300.600.900.1200.1500.1800.2100_")
  by_both = aftermath(link, "b")
  expect aftermath(link, "fj") == by_both and aftermath(link, "jf") == by_both
}
