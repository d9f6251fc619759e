// The rules that hold for every control that's dragged or tapped.
import test_tabs { BrowserTab, css, role, wait }
import ../helpers { open_page, rhythms_on, starts_on }

with test_tabs

type Point = (F64, F64)

// The end of a link, with the starting places and a short dance.
const short_dance = "-138.-200.138.-200_5.1"

// The middle of the target, from the page's corner.
fn middle_of(tab: BrowserTab, target: Str) -> Point {
  (box, whole) = (tab.bounding_box(target), tab.bounding_box(css("main")))
  ((box.x + box.width / 2.0 - whole.x).round(), (box.y + box.height / 2.0 - whole.y).round())
}

fn put_finger(tab: BrowserTab, at: Point, finger: Int) {
  tab.finger_down(css("main"), at.0, at.1, finger: finger)
}

fn slide_and_lift(tab: BrowserTab, from: Point, pixels: F64, finger: Int) {
  tab.finger_move(css("main"), from.0 + pixels, from.1, finger: finger)
  tab.finger_up(finger: finger)
}

const handles = [
  "Starting place of the call",
  "Starting place of the answer",
  "Call beat 1",
  "Call beat 2",
  "Whole answer",
]

test "two fingers on any two handles drag them just as they would in turn" {
  set_time_limit(120s)
  first = each(0..handles.size - 1)
  second = each(first + 1..handles.size)
  in_turn = open_page("/#1000.3000_500.2000_{short_dance}", is_still: true)
  points = [first, second].map(index => middle_of(in_turn, handles[index]))
  for point in points {
    before = (rhythms_on(in_turn), starts_on(in_turn))
    put_finger(in_turn, point, 1)
    slide_and_lift(in_turn, point, 40.0, 1)
    expect (rhythms_on(in_turn), starts_on(in_turn)) != before
  }

  at_once = open_page("/#1000.3000_500.2000_{short_dance}", is_still: true)
  for index, point in points { put_finger(at_once, point, index + 1) }
  for index, point in points { slide_and_lift(at_once, point, 40.0, index + 1) }
  expect (rhythms_on(at_once), starts_on(at_once)) == (rhythms_on(in_turn), starts_on(in_turn))
}

type Way = finger(on: Text) | key(Text)

fn press(tab: BrowserTab, way: Way, finger: Int, pause: Duration = 200ms) {
  match way {
    :finger(on) => put_finger(tab, middle_of(tab, css(on)), finger)
    :key(name) => tab.key_down(name)
  }

  wait(pause)
}

fn lift(tab: BrowserTab, way: Way, finger: Int) {
  match way {
    :finger(_) => tab.finger_up(finger: finger)
    :key(name) => tab.key_up(name)
  }

  wait(130ms)
}

test "however two taps are made and held, each beat falls at its press" {
  set_time_limit(120s)
  call: Way = each(
    :finger(".pad-call"),
    :finger(".body.voice-call"),
    :finger(".start.voice-call"),
    :key("f"),
    :key("enter"),
    :key("space"),
  )
  tab = open_page("/#0_0_{short_dance}", is_still: true, frame_rate: 4)
  for answer in [Way.finger(".body.voice-answer"), :key("j")] {
    taps = [(call, 1), (answer, 2)]
    for lifts in [taps, [taps[1], taps[0]]] {
      tab.click("Clear")
      tab.focus("Call")
      for (way, finger) in taps { press(tab, way, finger) }
      for (way, finger) in lifts { lift(tab, way, finger) }
      expect rhythms_on(tab) == ["0.00 s", "0.20 s"]
    }
  }
}

test "on any screen, a slight roll on a strider is a tap, and a real move is a drag" {
  set_time_limit(120s)
  (width, height) = each((320, 640), (740, 360), (1280, 800), (3200, 2000))
  tab = open_page("/#0_0_{short_dance}", is_still: true)
  tab.resize(width, height)
  for (pixels, call) in [(6.0, "0.00 s"), (-6.0, "0.00 s"), (12.0, "silent"), (-12.0, "silent")] {
    tab.press("b")
    tab.click("Clear")
    tab.focus("Starting place of the call")
    distance = tab.texts(css("#dimension"))
    point = middle_of(tab, "Starting place of the call")
    put_finger(tab, point, 1)
    slide_and_lift(tab, point, pixels, 1)
    expect rhythms_on(tab) == [call, "silent"]
    expect (tab.texts(css("#dimension")) != distance) == (call == "silent")
  }
}

test "a click on a strider or its mark taps for a silent one, and never loses a beat" {
  set_time_limit(120s)
  rhythms = each("_", "0.300_", "_0.300", "0.300_900", "0.100_4900.5000")
  tab = open_page("/#{rhythms}_{short_dance}", is_still: true)
  before = rhythms_on(tab)
  for index, voice in ["call", "answer"] {
    for handle in ["body", "start"] {
      // Any sooner, this click and the last would be a pair.
      wait(40ms)
      tab.click(css(".{handle}.voice-{voice}"))
      if before[index] == "silent" {
        after = rhythms_on(tab)
        expect after[index] != "silent" and after[1 - index] == before[1 - index]
        tab.click("Undo")
      }

      expect rhythms_on(tab) == before
    }
  }
}

test "a strider's beat falls at its press, even if it's held until the recording has closed" {
  (earlier, answer) = each(("f", "2.00 s"), ("b", "0.00, 2.00 s"))
  tab = open_page("/#__{short_dance}", is_still: true, frame_rate: 4)
  tab.press(earlier)
  wait(2s)
  put_finger(tab, middle_of(tab, css(".start.voice-answer")), 1)
  wait(6s)
  tab.finger_up()
  expect rhythms_on(tab) == ["0.00 s", answer]
}

fn way_to_tap(kind: Str, voice: Str) -> Way {
  match kind {
    "key" => :key(if voice == "call" { "f" } else { "j" })
    "pad" => :finger(".pad-{voice}")
    else => :finger(".start.voice-{voice}")
  }
}

fn has_shared_beat(rhythms: [Text]) -> Bool {
  times = rhythms.map(rhythm => rhythm.replace(" s", "").replace(" ", ""))
  times[0].split(',').list().any(time => time != "silent" and times[1].split(',').list().has(time))
}

test "however two taps are made together, they share a beat, or the page says neither was kept" {
  set_time_limit(120s)
  rhythms = each("0_900", "0.300_", "_0.300.600.900.1200.1500.1800.2100")
  tab = open_page("/#{rhythms}_{short_dance}", is_still: true, frame_rate: 4)
  before = rhythms_on(tab)
  kinds = each(["key", "pad"], ["strider", "key"], ["pad", "strider"], ["strider", "strider"])
  for voices in [["call", "answer"], ["answer", "call"]] {
    ways = [0, 1].map(index => way_to_tap(kinds[index], voices[index]))
    for index, way in ways { press(tab, way, index + 1, pause: 30ms) }
    for index, way in reverse ways { lift(tab, way, index + 1) }
    is_refused = tab.has_text(role(:status), "Neither tap was kept")
    expect has_shared_beat(rhythms_on(tab)) != is_refused
    expect (rhythms_on(tab) == before) == is_refused

    // A pair is one step for Undo, or none. The step before it is the opening of the link.
    if not is_refused { tab.click("Undo") }
    expect rhythms_on(tab) == before
    tab.click("Undo")
    expect tab.is_disabled("Undo")
    tab.click("Redo")
  }
}
