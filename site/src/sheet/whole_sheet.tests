// These compare every petal, line, dot, ring and strider on the sheet with a plain model.
import random
import test_tabs { BrowserTab, css, open_tab }
import vectors { Vec2, vec2 }
import ./drawn { dots_in, feet_of, lines_of, number, placed, radii_of, read }
import ./model { Feet, Meeting, Model, Rings, any_model, largest }

with test_tabs

// The sheet writes lengths to a hundredth of a unit, and its boldest line is about one unit wide.
const tolerance = 0.03

const opening_study = Model {
  calls: [0, 300, 600, 900, 1200],
  answers: [1800, 2100, 2400, 2700, 3000],
  caller: (-138, -238),
  answerer: (138, -238),
  petals: 12,
  layers: 3,
}

test "the opening study ends with all three layers in their places" {
  tab = open_tab("/")
  tab.click("Finish")
  expect_sheet(tab, opening_study, 1000)
}

test "the largest ornament has all 64 lines in each of its 72 petals" {
  set_time_limit(120s)
  tab = open_tab(largest.address())
  tab.click("Finish")
  expect lines_of(tab, "#sheet .petal-71").size == 64
  expect_sheet(tab, largest, 1000)

  // By here the first petal has all its lines, and some are still growing.
  tab.type("Progress", "6")
  expect lines_of(tab, "#wet-petal").size == 64
  expect_sheet(tab, largest, 6)
}

test "the lines lie where the ripples met, whichever side the caller starts on" {
  (x, y) =
    each((100, 0), (80, 60), (0, 100), (-60, 80), (-100, 0), (-80, -60), (0, -100), (60, -80))
  turned = Model {
    ..opening_study,
    answers: [200, 900],
    caller: (40 + x, 150 + y),
    answerer: (40, 150),
  }

  expect_moments(turned, [6, 62])
}

test "the pair stay with their rings when the call ends after the answer" {
  long_call = Model {
    ..opening_study,
    calls: [0, 2000, 5000],
    answers: [500],
    petals: 5,
    layers: 1,
  }

  expect_moments(long_call, List.filled_by(21, step => step * 10))
}

test "the pond stays blank if either strider is silent, or the reply is a moment too late" {
  blank = each(
    Model { ..opening_study, answers: [] },
    Model { ..opening_study, calls: [] },
    Model { ..opening_study, calls: [0], answers: [4600] },
    Model { ..opening_study, calls: [4600], answers: [0] },
  )
  expect blank.exchanges() == 0
  expect_moments(blank, [0, 300, 600, 999, 1000])
}

test "the whole sheet follows a nudged beat, a moved strider and a new dance" {
  tab = open_tab("/")
  tab.press_in("Call beat 2", "shift+right")
  nudged = Model { ..opening_study, calls: [0, 400, 600, 900, 1200] }
  expect_sheet(tab, nudged, 1000)
  tab.press_in("Starting place of the call", "shift+down")
  moved = Model { ..nudged, caller: (-138, -213) }
  expect_sheet(tab, moved, 1000)
  tab.type("Petals", "7")
  expect_sheet(tab, Model { ..moved, petals: 7 }, 1000)
}

test "any courtship is drawn as the model has it, at any moment" (seed: u64) {
  set_time_limit(120s)

  // Generated values lean small, and these should cover the whole pond and the whole bar.
  var dice = random.new(seed)
  expect_moments(any_model(edit dice), [dice.below(1001)])
}

fn expect_moments(expected: Model, slider_stops: [Int]) {
  tab = open_tab(expected.address())
  tab.click("Finish")
  for progress in slider_stops {
    tab.type("Progress", "{progress}")
    expect_sheet(tab, expected, progress)
  }
}

fn expect_sheet(tab: BrowserTab, expected: Model, progress: Int) {
  (done, now) = expected.moment(progress)
  expect_lace(tab, expected, done, now)
  expect_title_block(tab, expected, done)

  feet = expected.feet(done, now: now)
  expect_strider(tab, "call", feet.call, facing: feet.answer)
  expect_strider(tab, "answer", feet.answer, facing: feet.call)
  if progress == 1000 {
    expect tab.count(css(".ring")) == 0
    return
  }

  for (voice, beats) in [("call", expected.calls), ("answer", expected.answers)] {
    (radii, ages) = (radii_of(tab, voice), expected.ring_ages(beats, now))
    expect radii.size == ages.size
    for index, age in ages {
      expect radii[index].is_near(expected.radius(age, feet), tolerance)
    }
  }
}

fn expect_strider(tab: BrowserTab, voice: Str, feet: Vec2<F64>, facing: Vec2<F64>) {
  ahead = placed(read(tab, "#strider-{voice}", "transform"), vec2((facing - feet).length(), 0.0))
  expect (feet_of(tab, voice) - feet).length() < tolerance and (ahead - facing).length() < tolerance
}

fn expect_title_block(tab: BrowserTab, expected: Model, done: Int) {
  meetings = done * expected.meetings().size
  expect tab.texts(css(".figure"))
    == ["{done} of {expected.petals * expected.layers}", meetings.with_commas()]
  for (voice, beats) in [("call", expected.calls), ("answer", expected.answers)] {
    times = beats.map(beat => (F64(beat) / 1000.0).to_fixed(2)).join(", ")
    expect tab.texts(css("#staff-{voice} .times"))
      == [if beats.is_empty() { "silent" } else { "{times} s" }]
    expect tab.count(css("#staff-{voice} circle")) == beats.size

    // The ruler has 78 units to a second.
    for index, beat in beats {
      pin = read(tab, "#staff-{voice} circle:nth-of-type({index + 1})", "cx")
      expect number(pin).is_near(F64(beat) * 0.078, tolerance)
    }
  }
}

fn expect_lace(tab: BrowserTab, expected: Model, done: Int, now: Int) {
  (dry, wet) = (expected.meetings(), expected.meetings(now: now))
  expect tab.count(css("#sheet .lace")) == done + min(wet.size, 1)
  for exchange in 0..done {
    expect_petal(tab, "#sheet .petal-{exchange}", expected, dry, expected.feet(exchange))
  }

  if wet.is_empty() { return }
  feet = expected.feet(done)
  expect_petal(tab, "#wet-petal", expected, wet, feet)
  growing = wet.filter(meeting => max(meeting.call_age, meeting.answer_age) < expected.lifetime())
  pens = dots_in(read(tab, "#pens", "d"), read(tab, "#pens", "transform"))
  expect_dots(pens, growing.map(meeting => expected.rings(meeting, feet)))
}

fn expect_petal(tab: BrowserTab, petal: Str, expected: Model, meetings: [Meeting], feet: Feet) {
  pairs = meetings.map(meeting => expected.rings(meeting, feet))
  lines = lines_of(tab, petal)
  expect read(tab, petal, "stroke") == "#ffffff"
  for line in lines { expect pairs.any(rings => rings.left_trail(line, tolerance)) }
  for rings in pairs { expect lines.any(line => rings.left_trail(line, tolerance)) }
  expect_dots(dots_in(read(tab, "{petal} .tips", "d"), read(tab, petal, "transform")), pairs)
}

fn expect_dots(dots: [Vec2<F64>], pairs: [Rings]) {
  expect dots.size == 2 * pairs.size
  for index, rings in pairs {
    expect rings.cross_at(dots[2 * index], dots[2 * index + 1], tolerance)
  }
}
