// The pond, and where on it the striders start. The origin is its center, and y runs down.
import vectors { Vec2, vec2 }
import ./ripples { Gap }

pub const pond_radius = 460.0

// A strider starts no farther from the center than this, which leaves room for its hind legs.
pub const farthest_start = 350
pub const closest_start = 100

// How far a ripple spreads in a millisecond.
const ripple_speed = 0.06

pub table Voice | label: Str {
  call          | "Call"
  answer        | "Answer"
}

pub fn Voice.partner(self) -> Voice {
  if self == :call { :answer } else { :call }
}

pub type Coordinate = Int where -1000 <= it <= 1000

// Where a strider's forefeet rest.
pub data Place { x: Coordinate, y: Coordinate }

pub fn Place.point(self) -> Vec2<F64> { vec2(F64(@x), F64(@y)) }

pub type Places { pub readonly call: Place, pub readonly answer: Place }
  claim is_afloat(@call) and is_afloat(@answer) and are_apart(@call, @answer)

fn is_afloat(place: Place) -> Bool {
  place.x * place.x + place.y * place.y <= farthest_start * farthest_start
}

fn are_apart(a: Place, b: Place) -> Bool { squared_distance(a, b) >= closest_start * closest_start }

fn squared_distance(a: Place, b: Place) -> Int {
  (a.x - b.x) * (a.x - b.x) + (a.y - b.y) * (a.y - b.y)
}

pub fn Places.checked(call: Place, answer: Place) -> Places? {
  claim (result is not none) == (is_afloat(call) and is_afloat(answer) and are_apart(call, answer))
  claim if result is some(places) { places.call == call and places.answer == answer }

  if not (is_afloat(call) and is_afloat(answer) and are_apart(call, answer)) { return none }
  Places { call, answer }
}

pub fn Places.start(self, voice: Voice) -> Vec2<F64> {
  if voice == :call { @call.point() } else { @answer.point() }
}

// Moves one strider toward `target`, keeping it off the bank and clear of its partner.
pub fn Places.move(edit self, voice: Voice, target: Vec2<F64>) {
  claim if voice == :call { @answer == old @answer } else { @call == old @call }

  // In open water, it goes to the nearest whole place.
  spec is_open =
    target.length() <= 349.0 and (target - (old @start(voice.partner()))).length() >= 101.0
  tested claim if is_open { (@start(voice) - target).length() < 0.71 }

  // Each limit has one unit to spare, for rounding.
  var point = target
  if point.length() > F64(farthest_start - 1) {
    point = point.normalize_or_zero() * F64(farthest_start - 1)
  }

  partner = @start(voice.partner())
  if (point - partner).length() < F64(closest_start + 1) {
    point = partner + (point - partner).normalize_or_zero() * F64(closest_start + 1)
  }

  place = Place {
    x: point.x.round().to_int_clamped(-1000, 1000),
    y: point.y.round().to_int_clamped(-1000, 1000),
  }

  (call, answer) = if voice == :call { (place, @answer) } else { (@call, place) }
  self = Places.checked(call, answer) else return
}

pub fn Places.middle(self) -> Vec2<F64> { @start(:call).mix(@start(:answer), 0.5) }

pub fn Places.distance(self) -> F64 {
  spec across = @answer.x - @call.x
  spec down = @answer.y - @call.y
  claim (result * result).is_near(F64(across * across + down * down), 1e-6)
  claim 99.99 <= result <= 700.01

  root(squared_distance(@call, @answer))
}

// The striders are between 100 and 700 apart.
fn root(squared: Int) -> F64 {
  proved require 10_000 <= squared <= 490_000
  claim (result * result).is_near(F64(squared), 1e-6)
  claim 99.99 <= result <= 700.01

  F64(squared).sqrt()
}

// The direction in which one strider sees the other, in degrees clockwise from the x axis.
pub fn Places.heading(self, voice: Voice) -> F64 {
  // A strider that walks this way comes to its partner. Proofs can't follow a sine or a cosine.
  spec way = vec2(result.to_radians().cos(), result.to_radians().sin())
  tested claim (@start(voice) + way * @distance() - @start(voice.partner())).length() < 1e-6

  toward = @start(voice.partner()) - @start(voice)
  toward.y.atan2(toward.x).to_degrees()
}

// The milliseconds that a ripple takes to get from one strider to the other.
pub fn Places.gap(self) -> Gap {
  claim never panics
  claim 1666 <= result <= 11_667

  // However far apart the striders are, a ripple spreads 60 units a second.
  claim (F64(result) * 60.0 / 1000.0).is_near(@distance(), 0.031)

  Gap((@distance() / ripple_speed).round().to_int() else panic("a distance is finite"))
}

// How far a ripple spreads in this many milliseconds. It allows for the rounding of the gap.
pub fn Places.spread(self, time: F64) -> F64 { time * @distance() / F64(@gap()) }
