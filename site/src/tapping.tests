import test_tabs { css, open_tab, role, wait }
import ./helpers { rhythms_on }

with test_tabs

test "a call and an answer are tapped out, and the courtship then plays to its end" {
  tab = open_tab("/")
  tab.set_frame_rate(4)
  tab.click("Call")
  expect tab.texts(role(:status)) == ["Listening… now reply on Answer."]
  wait(400ms)
  tab.press("f")
  wait(800ms)
  tab.click("Answer")
  wait(300ms)
  tab.press("j")
  wait(300ms)
  tab.press_in("Answer", "enter")
  expect rhythms_on(tab) == ["0.00, 0.40 s", "1.20, 1.50, 1.80 s"]
  wait(40s)
  expect tab.texts(css(".figure")) == ["36 of 36", "216"]
  expect tab.has_text(role(:status), "Their feet touch.")
}

test "an unanswered call leaves the pond blank, and can be answered much later" {
  tab = open_tab("/")
  tab.set_frame_rate(4)
  tab.click("Call")
  always(() => tab.count(css("#sheet .lace")) == 0, () => wait(20s))
  expect tab.has_text(role(:status), "No reply, so the pond stays blank.")
  expect tab.attribute(css("#strider-call"), "transform") == "translate(-138 -238) rotate(0)"
  tab.click("Answer")
  wait(4s)
  expect rhythms_on(tab) == ["0.00 s", "0.80 s"] and tab.count(css("#sheet .lace")) == 1
}

test "a late reply keeps its time if it's inside the bar" {
  tab = open_tab("/")
  tab.click("Call")
  wait(4800ms)
  tab.click("Answer")
  wait(1s)
  expect rhythms_on(tab) == ["0.00 s", "4.80 s"]
  expect tab.has_text(role(:status), "These ripples never meet.")
}

test "Both taps together even when it's a reply that missed the bar" {
  tab = open_tab("/")
  tab.click("Call")
  wait(5500ms)
  tab.click("Both")
  expect rhythms_on(tab) == ["0.00, 0.80 s", "0.80 s"]
}

test "F and J together are a late reply too, whichever key the page hears first" {
  (first, second) = each(("j", "f"), ("f", "j"))
  tab = open_tab("/")
  tab.click("Call")
  wait(5500ms)
  tab.press(first)
  tab.press(second)
  expect rhythms_on(tab) == ["0.00, 0.80 s", "0.80 s"]
}

test "two taps together share a beat even if the bar ends between them" {
  tab = open_tab("/")
  tab.press("f")
  wait(4990ms)
  tab.press("f")
  wait(20ms)
  tab.press("j")
  expect rhythms_on(tab) == ["0.00, 4.99 s", "4.99 s"]
}

test "a late Both joins a beat of the call that's too near to leave room for another" {
  tab = open_tab("/#0.3450__-138.-238.138.-238_12.3")
  tab.click("Both")
  expect rhythms_on(tab) == ["0.00, 3.45 s", "3.45 s"]
}

test "someone who taps on and on keeps their first eight beats" {
  tab = open_tab("/")
  tab.set_frame_rate(4)
  for _ in 0..20 {
    tab.press("b")
    wait(500ms)
  }

  eight = "0.00, 0.50, 1.00, 1.50, 2.00, 2.50, 3.00, 3.50 s"
  expect rhythms_on(tab) == [eight, eight]
  wait(2s)
  tab.press("j")
  expect rhythms_on(tab) == ["silent", "0.00 s"]
}

test "a key that's held down taps once, and one with Control doesn't tap" {
  tab = open_tab("/")
  tab.key_down("f")
  wait(500ms)
  tab.key_repeat("f")
  tab.key_up("f")
  tab.press("ctrl+j")
  expect rhythms_on(tab) == ["0.00 s", "silent"]
}

test "choosing a study ends a recording, so the next tap doesn't add to the study" {
  tab = open_tab("/")
  tab.click("Call")
  tab.click("In step")
  wait(200ms)
  tab.click("Call")
  expect rhythms_on(tab) == ["0.00 s", "silent"]
}

test "taps are recorded with the sound off" {
  tab = open_tab("/")
  tab.click("Mute")
  tab.click("Both")
  expect tab.is_visible("Unmute") and rhythms_on(tab) == ["0.00 s", "0.00 s"]
}

test "two fingers tap together, and lifting them doesn't tap again" {
  tab = open_tab("/")
  tab.finger_down(css(".pad-call"), 20.0, 20.0)
  wait(20ms)
  tab.finger_down(css(".pad-answer"), 20.0, 20.0, finger: 2)
  tab.finger_up(finger: 2)
  tab.finger_up()
  wait(480ms)
  tab.finger_down(css(".pad-call"), 20.0, 20.0)
  wait(150ms)
  tab.finger_up()
  expect rhythms_on(tab) == ["0.00, 0.50 s", "0.00 s"]
}

test "Space on the Call pad taps together with J" {
  tab = open_tab("/")
  tab.focus("Call")
  tab.key_down("space")
  tab.press("j")
  wait(120ms)
  tab.key_repeat("space")
  wait(120ms)
  tab.key_up("space")
  expect rhythms_on(tab) == ["0.00 s", "0.00 s"]
}

test "the page doesn't ask for a new courtship while it's ignoring taps" {
  tab = open_tab("/")
  tab.set_frame_rate(4)
  tab.press("b")
  wait(5600ms)
  expect tab.texts(role(:status))
    == ["The five seconds are up. Wait a moment before you tap again."]
  wait(1500ms)
  expect tab.has_text(role(:status), "For a new one, tap a few beats")
}

test "a tap after the five seconds is ignored only while the page asks for something else" {
  set_time_limit(120s)

  // The call has a reply, one that's too late to meet it, or none.
  (reply, delay) = each(("j", 500ms), ("j", 4800ms), ("f", 500ms))
  key = each("f", "j")
  tab = open_tab("/#__-138.-238.138.-238_5.1")
  tab.set_frame_rate(4)
  tab.press("f")
  wait(delay)
  tab.press(reply)
  wait(5s - delay)
  for pause in [400ms, 1400ms, 1900ms] {
    wait(pause)
    is_warned = tab.has_text(role(:status), "Wait a moment")
      or (key == "f"
        and pause < 1500ms
        and tab.has_text(role(:status), "You can still tap Answer."))
    before = rhythms_on(tab)
    tab.press(key)
    expect (rhythms_on(tab) == before) == is_warned
    if not is_warned { break }
  }
}
