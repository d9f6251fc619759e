// A plain model of a courtship. It works in the pond's own coordinates, and shares no code or
// constant with the page, so that one slip can't change both.
import random
import vectors { Vec2, vec2 }

pub data Model {
  calls: List<Int>,
  answers: List<Int>,
  caller: (Int, Int),
  answerer: (Int, Int),
  petals: Int,
  layers: Int,
}

// It has 64 lines in each of its 72 petals.
pub const largest = Model {
  calls: [0, 80, 160, 240, 320, 400, 480, 560],
  answers: [0, 700, 1400, 2100, 2800, 3500, 4200, 5000],
  caller: (350, 0),
  answerer: (-350, 0),
  petals: 18,
  layers: 4,
}

pub data Feet { call: Vec2<F64>, answer: Vec2<F64> }

// Two ripples that have met, by how old each was when they last crossed.
pub data Meeting { call_age: Int, answer_age: Int }

pub fn Model.address(self) -> Text {
  parts: List<List<Int>> = [
    @calls,
    @answers,
    [@caller.0, @caller.1, @answerer.0, @answerer.1],
    [@petals, @layers],
  ]
  "/#{parts.map(numbers => numbers.map(number => "{number}").join(".")).join("_")}"
}

// A ripple spreads 60 units a second, and lives until it reaches the other strider.
pub fn Model.lifetime(self) -> Int {
  distance = F64(@answerer.0 - @caller.0).hypot(F64(@answerer.1 - @caller.1))
  (distance / 60.0 * 1000.0).round().to_int_clamped()
}

pub fn Model.ring_ages(self, beats: [Int], now: Int) -> List<Int> {
  beats.map(beat => now - beat).filter(age => 0 <= age < @lifetime())
}

pub fn Model.radius(self, age: Int, feet: Feet) -> F64 {
  (feet.answer - feet.call).length() * F64(age) / F64(@lifetime())
}

pub fn Model.meetings(self, now: Int = 1_000_000) -> List<Meeting> {
  var found = List<Meeting>()
  for call in @calls {
    for answer in @answers {
      last = min(now, min(call, answer) + @lifetime())
      meeting = Meeting { call_age: last - call, answer_age: last - answer }
      if meeting.call_age + meeting.answer_age > @lifetime() { found.push(meeting) }
    }
  }

  found
}

pub fn Model.exchanges(self) -> Int {
  if @meetings().is_empty() { 0 } else { @petals * @layers }
}

fn Model.calm(self) -> Int { max(5000, ((@calls + @answers).max() else 0) + @lifetime()) }

// How many exchanges are over, and how far the next has got, with the slider at 0 to 1000.
pub fn Model.moment(self, progress: Int) -> (Int, Int) {
  period = @calm() + @calm() / 2
  end = if @exchanges() == 0 { @calm() } else { period * @exchanges() }
  clock = (progress * end).ceil_div(1000)
  (clock / period, clock % period)
}

// Walks through the dance a step at a time, as far as the time `now` after `done` exchanges.
pub fn Model.feet(self, done: Int, now: Int = 0) -> Feet {
  var scale = 1.0, turns = 0.0
  for step in 1..=done + 1 {
    time = if step <= done { 1.0 } else { F64(max(0, now - @calm())) / F64(@calm() / 2) }
    share = 3.0 * time.powi(2) - 2.0 * time.powi(3)
    layer_scale = 1.0 - F64(step / @petals) / F64(@layers)
    scale += (layer_scale * (1.0 - 0.005 * F64(step % @petals)) - scale) * share
    turns += (if step % @petals == 0 { 1.5 } else { 1.0 }) / F64(@petals) * share
  }

  Feet { call: carried(@caller, scale, turns), answer: carried(@answerer, scale, turns) }
}

fn carried(start: (Int, Int), scale: F64, turns: F64) -> Vec2<F64> {
  (x, y) = (F64(start.0), F64(start.1))
  angle = y.atan2(x) + (turns * 360.0).to_radians()
  vec2(angle.cos(), angle.sin()) * (x.hypot(y) * scale)
}

// A ring of each strider, on the pond.
pub data Rings { feet: Feet, call_radius: F64, answer_radius: F64 }

pub fn Model.rings(self, meeting: Meeting, feet: Feet) -> Rings {
  Rings {
    feet,
    call_radius: @radius(meeting.call_age, feet),
    answer_radius: @radius(meeting.answer_age, feet),
  }
}

// Whether both points are on both rings, one to each side of the striders.
pub fn Rings.cross_at(self, one: Vec2<F64>, other: Vec2<F64>, tolerance: F64) -> Bool {
  axis = @feet.answer - @feet.call
  [one, other].all(point => {
    (inside_call, inside_answer) = @depths(point)
    inside_call.abs() < tolerance and inside_answer.abs() < tolerance
  }) and axis.cross(one - @feet.call) * axis.cross(other - @feet.call) <= tolerance
}

// Whether their crossings traced this line. The rings grow equally fast, so they once crossed at
// each point that's equally far inside both.
pub fn Rings.left_trail(self, line: [Vec2<F64>], tolerance: F64) -> Bool {
  if not @cross_at(line[0], line[line.size - 1], tolerance) { return false }

  // A straight piece may cut the curve's corner by a thousandth of the striders' distance.
  sag = (@feet.answer - @feet.call).length() / 1000.0
  for index in 1..line.size {
    if not @once_crossed(line[index], tolerance) { return false }
    if not @once_crossed(line[index - 1].mix(line[index], 0.5), tolerance + sag) { return false }
  }

  true
}

fn Rings.once_crossed(self, point: Vec2<F64>, tolerance: F64) -> Bool {
  (inside_call, inside_answer) = @depths(point)
  inside_call > -tolerance and inside_call.is_near(inside_answer, tolerance)
}

fn Rings.depths(self, point: Vec2<F64>) -> (F64, F64) {
  (@call_radius - (point - @feet.call).length(), @answer_radius - (point - @feet.answer).length())
}

// How far the lace gets from the center before the bank stops it, by following every crossing.
pub fn Model.reach(self) -> F64 {
  feet = @feet(0)
  axis = feet.answer - feet.call
  var farthest = 0.0
  for meeting in @meetings() {
    since_touch = F64(meeting.call_age + meeting.answer_age - @lifetime()) / 2.0
    for step in 0..=100 {
      ago = since_touch * (1.0 - (F64(step) / 100.0).powi(2))
      call_radius = (F64(meeting.call_age) - ago) / F64(@lifetime())
      answer_radius = (F64(meeting.answer_age) - ago) / F64(@lifetime())
      along = (call_radius.powi(2) - answer_radius.powi(2) + 1.0) / 2.0
      aside = max(0.0, call_radius.powi(2) - along.powi(2)).sqrt()
      for side in [-aside, aside] {
        farthest = max(farthest, (feet.call + axis * along + vec2(-axis.y, axis.x) * side).length())
      }
    }
  }

  min(farthest, 460.0)
}

pub fn any_model(edit dice: random.Rng) -> Model {
  loop {
    (caller, answerer) = (any_place(edit dice), any_place(edit dice))
    if F64(caller.0 - answerer.0).hypot(F64(caller.1 - answerer.1)) < 100.0 { continue }
    (calls, answers) = (any_beats(edit dice), any_beats(edit dice))
    return Model {
      calls,
      answers,
      caller,
      answerer,
      petals: 5 + dice.below(14),
      layers: 1 + dice.below(4),
    }
  }
}

fn any_place(edit dice: random.Rng) -> (Int, Int) {
  loop {
    (x, y) = (dice.below(701) - 350, dice.below(701) - 350)
    if F64(x).hypot(F64(y)) <= 350.0 { return (x, y) }
  }
}

fn any_beats(edit dice: random.Rng) -> List<Int> {
  var beats = List<Int>()
  for _ in 0..1 + dice.below(8) {
    beat = dice.below(5001)
    if beats.all(other => (other - beat).abs() >= 80) { beats.push(beat) }
  }

  beats.sorted()
}
