// These compare every petal, line, dot, ring and strider on the sheet with a plain model.
import random
import test_tabs { BrowserTab, css, open_tab }
import vectors { Vec2, vec2 }
import ./drawn { dots_in, feet_of, lines_of, placed, radii_of, read }
import ./model { Feet, Meeting, Model, Rings }

with test_tabs

// The sheet writes lengths to a hundredth of a unit, and its boldest line is about one unit wide.
const tolerance = 0.03

const opening_study = Model {
  calls: [0, 300, 600, 900, 1200],
  answers: [1800, 2100, 2400, 2700, 3000],
  caller: (-138, -238),
  answerer: (138, -238),
  petals: 12,
  layers: 3,
}

test "the opening study ends with all three layers in their places" {
  tab = open_tab("/")
  tab.click("Finish")
  expect_sheet(tab, opening_study, 1000)
}

test "the largest ornament has all 64 lines in each of its 72 petals" {
  set_time_limit(120s)
  largest = Model {
    calls: [0, 80, 160, 240, 320, 400, 480, 560],
    answers: [0, 700, 1400, 2100, 2800, 3500, 4200, 5000],
    caller: (350, 0),
    answerer: (-350, 0),
    petals: 18,
    layers: 4,
  }

  tab = open_tab(largest.address())
  tab.click("Finish")
  expect lines_of(tab, "#sheet .petal-71").size == 64
  expect_sheet(tab, largest, 1000)

  // By here the first petal has all its lines, and some are still growing.
  tab.type("Progress", "6")
  expect lines_of(tab, "#wet-petal").size == 64
  expect_sheet(tab, largest, 6)
}

test "the lines lie where the ripples met, whichever side the caller starts on" {
  (x, y) =
    each((100, 0), (80, 60), (0, 100), (-60, 80), (-100, 0), (-80, -60), (0, -100), (60, -80))
  turned = Model {
    ..opening_study,
    answers: [200, 900],
    caller: (40 + x, 150 + y),
    answerer: (40, 150),
  }

  expect_moments(turned, [6, 62])
}

test "the pair stay with their rings when the call ends after the answer" {
  long_call = Model {
    ..opening_study,
    calls: [0, 2000, 5000],
    answers: [500],
    petals: 5,
    layers: 1,
  }

  expect_moments(long_call, List.filled_by(21, step => step * 10))
}

test "the pond stays blank if either strider is silent, or the reply is a moment too late" {
  blank = each(
    Model { ..opening_study, answers: [] },
    Model { ..opening_study, calls: [] },
    Model { ..opening_study, calls: [0], answers: [4600] },
    Model { ..opening_study, calls: [4600], answers: [0] },
  )
  expect blank.exchanges() == 0
  expect_moments(blank, [0, 300, 600, 999, 1000])
}

test "any courtship is drawn as the model has it, at any moment" (seed: u64) {
  set_time_limit(5m)

  // Generated values lean small, and these should cover the whole pond and the whole bar.
  var dice = random.new(seed)
  expect_moments(any_model(edit dice), [dice.below(1001)])
}

fn any_model(edit dice: random.Rng) -> Model {
  loop {
    (caller, answerer) = (any_place(edit dice), any_place(edit dice))
    if F64(caller.0 - answerer.0).hypot(F64(caller.1 - answerer.1)) < 100.0 { continue }
    (calls, answers) = (any_beats(edit dice), any_beats(edit dice))
    return Model {
      calls,
      answers,
      caller,
      answerer,
      petals: 5 + dice.below(14),
      layers: 1 + dice.below(4),
    }
  }
}

fn any_place(edit dice: random.Rng) -> (Int, Int) {
  loop {
    (x, y) = (dice.below(701) - 350, dice.below(701) - 350)
    if F64(x).hypot(F64(y)) <= 350.0 { return (x, y) }
  }
}

fn any_beats(edit dice: random.Rng) -> List<Int> {
  var beats = List<Int>()
  for _ in 0..1 + dice.below(8) {
    beat = dice.below(5001)
    if beats.all(other => (other - beat).abs() >= 80) { beats.push(beat) }
  }

  beats.sorted()
}

fn expect_moments(expected: Model, slider_stops: [Int]) {
  tab = open_tab(expected.address())
  tab.click("Finish")
  for progress in slider_stops {
    tab.type("Progress", "{progress}")
    expect_sheet(tab, expected, progress)
  }
}

fn expect_sheet(tab: BrowserTab, expected: Model, progress: Int) {
  (done, now) = expected.moment(progress)
  (feet, wet) = (expected.feet(done, now: now), expected.meetings(now: now))
  expect tab.count(css("#sheet .lace")) == done + min(wet.size, 1)
  for exchange in 0..done {
    expect_petal(
      tab,
      "#sheet .petal-{exchange}",
      expected,
      expected.meetings(),
      expected.feet(exchange),
    )
  }

  if not wet.is_empty() {
    expect_petal(tab, "#wet-petal", expected, wet, expected.feet(done))
    growing = wet.filter(meeting => max(meeting.call_age, meeting.answer_age) < expected.lifetime())
    pens = dots_in(read(tab, "#pens", "d"), read(tab, "#pens", "transform"))
    expect_dots(pens, growing.map(meeting => expected.rings(meeting, feet)))
  }

  expect (feet_of(tab, "call") - feet.call).length() < tolerance
  expect (feet_of(tab, "answer") - feet.answer).length() < tolerance
  if progress == 1000 {
    expect tab.count(css(".ring")) == 0
    return
  }

  for (voice, beats, partner) in [
    ("call", expected.calls, feet.answer),
    ("answer", expected.answers, feet.call),
  ] {
    (radii, ages) = (radii_of(tab, voice), expected.ring_ages(beats, now))
    expect radii.size == ages.size
    for index, age in ages {
      expect radii[index].is_near(expected.radius(age, feet), tolerance)
    }

    straight_ahead = vec2((feet.answer - feet.call).length(), 0.0)
    expect (placed(read(tab, "#strider-{voice}", "transform"), straight_ahead) - partner).length()
      < tolerance
  }
}

fn expect_petal(tab: BrowserTab, petal: Str, expected: Model, meetings: [Meeting], feet: Feet) {
  pairs = meetings.map(meeting => expected.rings(meeting, feet))
  lines = lines_of(tab, petal)
  for line in lines { expect pairs.any(rings => rings.left_trail(line, tolerance)) }
  for rings in pairs { expect lines.any(line => rings.left_trail(line, tolerance)) }
  expect_dots(dots_in(read(tab, "{petal} .tips", "d"), read(tab, petal, "transform")), pairs)
}

fn expect_dots(dots: [Vec2<F64>], pairs: [Rings]) {
  expect dots.size == 2 * pairs.size
  for index, rings in pairs {
    expect rings.cross_at(dots[2 * index], dots[2 * index + 1], tolerance)
  }
}
