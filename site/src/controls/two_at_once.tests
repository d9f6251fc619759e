// Two controls that are dragged or tapped at once. The tests of one alone are beside its own file:
// a beat's or a ruler's in lanes.tests, and a strider's or a starting mark's in board.tests.
import test_tabs { BrowserTab, css, role, wait }
import ../helpers {
  middle_of, open_page, put_finger, rhythms_on, short_dance, slide_and_lift, small_sheet, starts_on,
}

with test_tabs

const handles = [
  "Starting place of the call",
  "Starting place of the answer",
  "Call beat 1",
  "Call beat 2",
  "Whole answer",
]

test "two fingers on any two handles drag them just as they would in turn" {
  set_time_limit(120s)
  first = each(0..handles.size - 1)
  second = each(first + 1..handles.size)
  in_turn = open_page("/#1000.3000_500.2000_{short_dance}", is_still: true)
  points = [first, second].map(index => middle_of(in_turn, handles[index]))
  for point in points {
    before = (rhythms_on(in_turn), starts_on(in_turn))
    put_finger(in_turn, point, 1)
    slide_and_lift(in_turn, point, 40.0, 1)
    expect (rhythms_on(in_turn), starts_on(in_turn)) != before
  }

  at_once = open_page("/#1000.3000_500.2000_{short_dance}", is_still: true)
  for index, point in points { put_finger(at_once, point, index + 1) }
  for index, point in points { slide_and_lift(at_once, point, 40.0, index + 1) }
  expect (rhythms_on(at_once), starts_on(at_once)) == (rhythms_on(in_turn), starts_on(in_turn))
}

type Way = finger(on: Text) | key(Text)

fn press(tab: BrowserTab, way: Way, finger: Int, pause: Duration = 200ms) {
  match way {
    :finger(on) => put_finger(tab, middle_of(tab, css(on)), finger)
    :key(name) => tab.key_down(name)
  }

  wait(pause)
}

fn lift(tab: BrowserTab, way: Way, finger: Int) {
  match way {
    :finger(_) => tab.finger_up(finger: finger)
    :key(name) => tab.key_up(name)
  }

  wait(130ms)
}

test "however two taps are made and held, each beat falls at its press" {
  set_time_limit(120s)
  call: Way = each(
    :finger(".pad-call"),
    :finger(".body.voice-call"),
    :finger(".start.voice-call"),
    :key("f"),
    :key("enter"),
    :key("space"),
  )
  tab = open_page("/#0_0_{short_dance}", is_still: true, frame_rate: 4)
  for answer in [Way.finger(".body.voice-answer"), :key("j")] {
    taps = [(call, 1), (answer, 2)]
    for lifts in [taps, [taps[1], taps[0]]] {
      tab.click("Clear")
      tab.focus("Call")
      for (way, finger) in taps { press(tab, way, finger) }
      for (way, finger) in lifts { lift(tab, way, finger) }
      expect rhythms_on(tab) == ["0.00 s", "0.20 s"]
    }
  }
}

fn way_to_tap(kind: Str, voice: Str) -> Way {
  match kind {
    "key" => :key(if voice == "call" { "f" } else { "j" })
    "pad" => :finger(".pad-{voice}")
    else => :finger(".start.voice-{voice}")
  }
}

fn has_shared_beat(rhythms: [Text]) -> Bool {
  times = rhythms.map(rhythm => rhythm.replace(" s", "").replace(" ", ""))
  times[0].split(',').list().any(time => time != "silent" and times[1].split(',').list().has(time))
}

test "however two taps are made together, they share a beat, or the page says neither was kept" {
  set_time_limit(120s)
  rhythms = each("0_900", "0.300_", "_0.300.600.900.1200.1500.1800.2100")
  tab = open_page("/#{rhythms}_{short_dance}", is_still: true, frame_rate: 4)
  before = rhythms_on(tab)
  kinds = each(["key", "pad"], ["strider", "key"], ["pad", "strider"], ["strider", "strider"])
  for voices in [["call", "answer"], ["answer", "call"]] {
    ways = [0, 1].map(index => way_to_tap(kinds[index], voices[index]))
    for index, way in ways { press(tab, way, index + 1, pause: 30ms) }
    for index, way in reverse ways { lift(tab, way, index + 1) }
    is_refused = tab.has_text(role(:status), "Neither tap was kept")
    expect has_shared_beat(rhythms_on(tab)) != is_refused
    expect (rhythms_on(tab) == before) == is_refused

    // A pair is one step for Undo, or none. The step before it is the opening of the link.
    if not is_refused { tab.click("Undo") }
    expect rhythms_on(tab) == before
    tab.click("Undo")
    expect tab.is_disabled("Undo")
    tab.click("Redo")
  }
}

test "a finger on each starting mark would wipe out the rhythms, so neither tap is kept" {
  tab = open_page(small_sheet, screen: :laptop, then_click: "Finish")
  marks = ["call", "answer"].map(voice => middle_of(tab, "Starting place of the {voice}"))
  put_finger(tab, marks[0], 1)
  wait(10ms)
  put_finger(tab, marks[1], 2)
  for finger in [1, 2] { tab.finger_up(finger: finger) }
  expect rhythms_on(tab) == ["0.00, 0.30 s", "1.80 s"] and tab.is_visible("36 of 36")
  expect starts_on(tab) == ["translate(-138 -238)", "translate(138 -238)"]
  expect tab.texts(css("p[role=status]"))
    == ["Neither tap was kept: they'd wipe out the rhythms. Press Clear, or use the pads."]
}
