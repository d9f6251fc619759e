// Dragging and tapping a strider or its starting mark.
import test_tabs { BrowserTab, css, open_tab, wait }
import ../helpers {
  middle_of, open_page, put_finger, rhythms_on, short_dance, slide_and_lift, small_sheet, starts_on,
}

with test_tabs

test "dragging a starting mark redraws the lace, and the whole drag is one step" {
  tab = open_page("/", screen: :full_size, then_click: "Finish")
  lace = tab.attribute(css("#sheet .petal-0 .lace"), "d")
  tab.hover("Starting place of the call")
  tab.pointer_down()
  tab.point_at(css("#sheet"), 0.0, 100.0)
  tab.point_at(css("#sheet"), -102.0, 82.0)
  tab.pointer_up()
  tab.point_at(css("#sheet"), 300.0, 300.0)
  expect starts_on(tab)[0] == "translate(-102 82)" and tab.is_visible("80 mm")
  expect tab.attribute(css("#sheet .petal-0 .lace"), "d") != lace
  tab.click("Undo")
  expect tab.attribute(css("#sheet .petal-0 .lace"), "d") == lace and tab.is_disabled("Undo")
}

test "a finger's drag stops at the bank, and ends if it's interrupted" {
  tab = open_page("/", screen: :full_size, then_click: "Finish")
  tab.finger_down("Starting place of the answer", 19.2, 19.2)
  tab.finger_move(css("#sheet"), 500.0, 0.0)
  tab.cancel_touch()
  tab.point_at(css("#sheet"), 0.0, 300.0)
  expect starts_on(tab)[1] == "translate(349 0)"
  wait(2s)
  expect tab.is_visible("0 of 36")
}

test "the arrow keys move a starting place" {
  tab = open_tab("/")
  tab.press_in("Starting place of the answer", "down")
  tab.press_in("Starting place of the answer", "shift+left")
  expect starts_on(tab)[1] == "translate(113 -233)"
}

test "a strider can be tapped on a clear pond, but a click on one never wipes out lace" {
  tab = open_page("/", screen: :full_size, then_click: "Finish")
  tab.click(css(".body.voice-call"))
  expect tab.is_disabled("Undo")
  tab.click("Clear")
  tab.click(css(".body.voice-call"))
  wait(500ms)
  tab.click(css(".body.voice-answer"))
  expect rhythms_on(tab) == ["0.00 s", "0.50 s"]
}

test "two fingers on the two striders tap together" {
  tab = open_page("/", screen: :full_size, then_click: "Finish")
  tab.click("Clear")
  tab.finger_down(css(".body.voice-call"), 57.0, 57.0)
  tab.finger_down(css(".body.voice-answer"), 57.0, 57.0, finger: 2)
  tab.finger_up()
  tab.finger_up(finger: 2)
  expect rhythms_on(tab) == ["0.00 s", "0.00 s"]
}

test "a strider's beat falls when it's pressed, and not when it's let go" {
  tab = open_page("/", screen: :full_size, then_click: "Finish")
  tab.click("Clear")
  tab.hover(css(".body.voice-call"))
  tab.pointer_down()
  wait(300ms)
  tab.pointer_up()
  wait(200ms)
  tab.click(css(".body.voice-call"))
  expect rhythms_on(tab) == ["0.00, 0.50 s", "silent"]
}

test "on a phone, a finger that rolls four pixels still taps" {
  tab = open_tab("/#__-138.-238.138.-238_5.1")
  tab.resize(360, 740)
  tab.finger_down("Starting place of the call", 19.0, 19.0)
  tab.finger_move("Starting place of the call", 23.0, 19.0)
  tab.finger_up()
  expect rhythms_on(tab) == ["0.00 s", "silent"] and tab.is_visible("55 mm")
}

test "a click on a starting mark keeps two rhythms whose ripples don't meet yet" {
  tab = open_tab("/#0.100_4900.5000_-138.-238.138.-238_5.1")
  tab.click("Starting place of the call")
  expect rhythms_on(tab) == ["0.00, 0.10 s", "4.90, 5.00 s"]
}

// Drags from the middle of a handle, even if another lies over it.
fn drag_by(tab: BrowserTab, handle: Str, right: F64, down: F64) {
  (box, board) = (tab.bounding_box(css(handle)), tab.bounding_box(css(".board")))
  x = (box.x + box.width / 2.0 - board.x).round()
  y = (box.y + box.height / 2.0 - board.y).round()
  tab.point_at(css(".board"), x, y)
  tab.pointer_down()
  tab.point_at(css(".board"), x + right, y + down)
  tab.pointer_up()
}

test "a small drag of a strider in mid-dance moves its start just a little" {
  (right, start) = each((12.0, "translate(-121 -238)"), (-10.0, "translate(-152 -238)"))
  tab = open_page(small_sheet, screen: :laptop)
  if each(true, false) { tab.click("Finish") } else { tab.type("Progress", "333") }
  drag_by(tab, ".body.voice-call", right, 0.0)
  expect starts_on(tab) == [start, "translate(138 -238)"]
}

test "at any moment, dragging a strider does what dragging its starting mark does" {
  set_time_limit(120s)

  // From these places, the strider ends up under its partner's mark.
  (index, voice, places) = each((0, "call", "-300.0.-40.-15"), (1, "answer", "40.15.300.0"))
  tab = open_page("/#0_900_{places}_5.1", screen: :laptop, then_click: "Finish")
  before = starts_on(tab)
  drag_by(tab, ".start.voice-{voice}", 9.0, 14.0)
  moved = starts_on(tab)
  expect moved[index] != before[index] and moved[1 - index] == before[1 - index]

  for progress in 0..=1000 by 125 {
    tab.click("Undo")
    tab.type("Progress", "{progress}")
    drag_by(tab, ".body.voice-{voice}", 9.0, 14.0)
    expect starts_on(tab) == moved
  }
}

test "on any screen, a slight roll on a strider is a tap, and a real move is a drag" {
  set_time_limit(120s)
  (width, height) = each((320, 640), (740, 360), (1280, 800), (3200, 2000))
  tab = open_page("/#0_0_{short_dance}", is_still: true)
  tab.resize(width, height)
  for (pixels, call) in [(6.0, "0.00 s"), (-6.0, "0.00 s"), (12.0, "silent"), (-12.0, "silent")] {
    tab.press("b")
    tab.click("Clear")
    tab.focus("Starting place of the call")
    distance = tab.texts(css("#dimension"))
    point = middle_of(tab, "Starting place of the call")
    put_finger(tab, point, 1)
    slide_and_lift(tab, point, pixels, 1)
    expect rhythms_on(tab) == [call, "silent"]
    expect (tab.texts(css("#dimension")) != distance) == (call == "silent")
  }
}

test "a click on a strider or its mark taps for a silent one, and never loses a beat" {
  set_time_limit(120s)
  rhythms = each("_", "0.300_", "_0.300", "0.300_900", "0.100_4900.5000")
  tab = open_page("/#{rhythms}_{short_dance}", is_still: true)
  before = rhythms_on(tab)
  for index, voice in ["call", "answer"] {
    for handle in ["body", "start"] {
      // Any sooner, this click and the last would be a pair.
      wait(40ms)
      tab.click(css(".{handle}.voice-{voice}"))
      if before[index] == "silent" {
        after = rhythms_on(tab)
        expect after[index] != "silent" and after[1 - index] == before[1 - index]
        tab.click("Undo")
      }

      expect rhythms_on(tab) == before
    }
  }
}

test "a strider's beat falls at its press, even if it's held until the recording has closed" {
  (earlier, answer) = each(("f", "2.00 s"), ("b", "0.00, 2.00 s"))
  tab = open_page("/#__{short_dance}", is_still: true, frame_rate: 4)
  tab.press(earlier)
  wait(2s)
  put_finger(tab, middle_of(tab, css(".start.voice-answer")), 1)
  wait(6s)
  tab.finger_up()
  expect rhythms_on(tab) == ["0.00 s", answer]
}

test "a press that a later tap has made a tap stays one, and its drag is a step of its own" {
  tab = open_page("/#__-138.-238.138.-238_12.3", screen: :laptop)
  (x, y) = middle_of(tab, "Starting place of the call")
  tab.point_at(css("main"), x, y)
  tab.pointer_down()
  wait(500ms)
  tab.press("j")
  tab.point_at(css("main"), x + 12.0, y)
  tab.pointer_up()
  expect rhythms_on(tab) == ["0.00 s", "0.50 s"] and starts_on(tab)[0] == "translate(-121 -238)"
  tab.click("Undo")
  expect rhythms_on(tab) == ["0.00 s", "0.50 s"] and starts_on(tab)[0] == "translate(-138 -238)"
  tab.click("Undo")
  expect rhythms_on(tab) == ["silent", "silent"]
}
