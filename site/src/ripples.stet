// Where the ripples of a call and an answer cross, during one exchange.
//
// A length here is the milliseconds that a ripple takes to cover it, so a ripple's radius is its
// age. The origin is midway between the striders, with the caller's feet at -gap / 2 and the
// answerer's at gap / 2. A ripple dies away as it reaches the other strider.
import ./rhythm { Beat, Rhythm }

// Each half of a line is drawn in this many straight pieces.
const pieces = 14

pub type Gap = Int where 1000 <= it <= 15_000

// Two ripples cross at a pair of points, `along` the line between the striders and to each side of
// it. So that a crossing is exact, its time is doubled, and its lengths are multiplied by 2 * gap.
pub type Crossing { doubled_time: Int, along: Int, aside_squared: Int }

// Returns (along, aside) as plain lengths. The other point is its mirror image, (along, -aside).
pub fn Crossing.point(self, gap: Gap) -> (F64, F64) {
  (F64(@along) / F64(2 * gap), F64(@aside_squared).sqrt() / F64(2 * gap))
}

// The trail that the crossing of two ripples has left, from their first touch onward.
pub data Line { call: Beat, answer: Beat, crossings: List<Crossing> }

// Returns none if the beat hasn't been tapped yet, or its ripple has died away.
pub fn radius(beat: Beat, gap: Gap, now: Size) -> Int? {
  claim (result is not none) == (beat <= now < beat + gap)
  claim if result is some(age) { beat + age == now }

  if 0 <= now - beat < gap { now - beat } else { none }
}

// The lines that an exchange has left by the time `now`.
pub fn lines(call: Rhythm, answer: Rhythm, gap: Gap, now: Size) -> List<Line> {
  // Every line comes from a beat of each strider, and lies where their ripples met.
  claim every line in result { call.beats.has(line.call) and answer.beats.has(line.answer) }
  claim every line in result { have_met(line.call, line.answer, gap, now) }
  claim every line in result { is_true(line, gap, now) }

  // Every pair of ripples that have met has left a line.
  claim every called in call.beats {
    every answered in answer.beats {
      if have_met(called, answered, gap, now) {
        any line in result { line.call == called and line.answer == answered }
      }
    }
  }

  // No pair has left two, so counting the lines counts the meetings.
  claim are_in_order(result)

  claim if call.beats.is_empty() or answer.beats.is_empty() { result.is_empty() }

  var found = List<Line>()
  for call_index, called in call.beats {
    for answer_index, answered in answer.beats {
      // The lines so far all come from earlier pairs, so the next one goes after them.
      invariant every line in found {
        call.beats[..call_index].has(line.call)
          or (line.call == called and answer.beats[..answer_index].has(line.answer))
      }

      if follow(called, answered, gap, now) is some(line) { found.push(line) }
    }
  }

  found
}

// Whether the two ripples are still crossing, and so still drawing.
pub fn Line.is_growing(self, gap: Gap, now: Size) -> Bool {
  claim if now >= max(@call, @answer) {
    result == (radius(@call, gap, now) is not none and radius(@answer, gap, now) is not none)
  }

  now < min(@call, @answer) + gap
}

// Returns the line's points as (along, aside), spaced as its crossings would be if they didn't have
// to fall on whole milliseconds. A very short line would show corners there, once it's enlarged.
pub fn Line.fine_points(self, gap: Gap) -> List<(F64, F64)> {
  latest = @crossings.last() else panic("a line has its first touch")
  overlap = F64(latest.doubled_time - @call - @answer - gap)
  (lag, apart) = (F64(@answer - @call), F64(gap))
  List.filled_by(pieces + 1, piece => {
    spread = apart + overlap * F64(piece * piece) / F64(pieces * pieces)
    aside = ((apart * apart - lag * lag) * (spread * spread - apart * apart)).sqrt()
    (lag * spread / (2.0 * apart), aside / (2.0 * apart))
  })
}

// The two radii add up to the gap when the ripples first touch. That sum is called the spread.
fn follow(call: Beat, answer: Beat, gap: Gap, now: Size) -> Line? {
  claim (result is not none) == have_met(call, answer, gap, now)
  claim if result is some(line) {
    line.call == call and line.answer == answer and is_true(line, gap, now)
  }

  latest = min(now, min(call, answer) + gap)
  overlap = (latest - call) + (latest - answer) - gap
  if overlap <= 0 { return none }

  // The crossing moves fastest just after the first touch, so the early samples are the closest.
  var crossings = List<Crossing>()
  for piece in 0..=pieces {
    // Each spread is between the first touch and the latest, where `cross` gives a true meeting.
    invariant every point in crossings { is_meeting(point, call, answer, gap, now) }

    spread = gap + overlap * piece * piece / (pieces * pieces)
    prove gap <= spread <= gap + overlap
    crossings.push(cross(call, answer, gap, spread))
  }

  Line { call, answer, crossings }
}

// The radii always differ by the same lag, so the crossing runs along a hyperbola.
fn cross(call: Beat, answer: Beat, gap: Gap, spread: Int) -> Crossing {
  proved require (answer - call).abs() < gap <= spread
  claim result.doubled_time == spread + call + answer
  claim is_on_ripple(result, call, -1, gap) and is_on_ripple(result, answer, 1, gap)
  claim result.aside_squared >= 0
  claim if call == answer { result.along == 0 }

  lag = answer - call
  prove lag * lag <= gap * gap and gap * gap <= spread * spread
  Crossing {
    doubled_time: spread + call + answer,
    along: lag * spread,
    aside_squared: (gap * gap - lag * lag) * (spread * spread - gap * gap),
  }
}

// Two ripples meet once their radii add up to more than the gap, unless one has died by then.
pub spec fn have_met(call: Int, answer: Int, gap: Int, now: Int) -> Bool {
  (answer - call).abs() < gap and (now - call) + (now - answer) > gap
}

// Lines are in the order of their calls, and then of their answers, with no repeats.
pub spec fn are_in_order(drawn: [Line]) -> Bool {
  every later in 0..drawn.size {
    every earlier in 0..later { comes_before(drawn[earlier], drawn[later]) }
  }
}

spec fn comes_before(a: Line, b: Line) -> Bool {
  a.call < b.call or (a.call == b.call and a.answer < b.answer)
}

// The line runs from the first touch to the latest, through points where its ripples met.
pub spec fn is_true(line: Line, gap: Gap, now: Size) -> Bool {
  latest = min(now, min(line.call, line.answer) + gap)
  line.crossings.size > 1
    and line.crossings[0].doubled_time == line.call + line.answer + gap
    and line.crossings[line.crossings.size - 1].doubled_time == 2 * latest
    and every point in line.crossings { is_meeting(point, line.call, line.answer, gap, now) }
}

// The point was on both ripples at one past moment, while both were alive. If they were tapped at
// the same instant, it's exactly midway between the striders.
spec fn is_meeting(point: Crossing, call: Beat, answer: Beat, gap: Gap, now: Size) -> Bool {
  2 * max(call, answer) <= point.doubled_time <= 2 * min(now, min(call, answer) + gap)
    and point.aside_squared >= 0
    and is_on_ripple(point, call, -1, gap)
    and is_on_ripple(point, answer, 1, gap)
    and (call != answer or point.along == 0)
}

// This is Pythagoras, for the strider on the `side` -1 or 1.
spec fn is_on_ripple(point: Crossing, beat: Beat, side: Int, gap: Gap) -> Bool {
  from_feet = point.along - side * gap * gap
  reach = (point.doubled_time - 2 * beat) * gap
  from_feet * from_feet + point.aside_squared == reach * reach
}
