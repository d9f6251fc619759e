// A courtship is everything that a person chooses. The whole sheet follows from it.
import ./dance { Dance }
import ./pond { Places, Voice }
import ./rhythm { Rhythm, bar_length }
import ./ripples { Line }

// No hand is steady enough to tap two keys in one millisecond, so this close counts as together.
pub const same_instant = 35.0

pub data Courtship { call: Rhythm, answer: Rhythm, places: Places, dance: Dance }

pub fn Courtship.rhythm(self, voice: Voice) -> edit Rhythm {
  if voice == :call { @call } else { @answer }
}

pub fn Courtship.is_silent(self) -> Bool { @call.is_silent() and @answer.is_silent() }

pub fn Courtship.silence(edit self) {
  @call = Rhythm()
  @answer = Rhythm()
}

// Whether this strider's partner has tapped, and has had no reply.
pub fn Courtship.waits_for(self, voice: Voice) -> Bool {
  @rhythm(voice).is_silent() and not @rhythm(voice.partner()).is_silent()
}

// The partner's beat if there's one at about this time, or else the nearest hundredth of a second.
pub fn Courtship.snap(self, voice: Voice, time: F64) -> Int {
  claim every beat in @rhythm(voice.partner()).beats {
    if time.is_near(F64(beat), 35.0) { result == beat }
  }

  // No tap is moved by more than that, and one that's by itself is only rounded.
  claim if time.abs() <= 1e9 {
    time.is_near(
      F64(result),
      if @rhythm(voice.partner()).beats.any(beat => beat == result) { 35.0 } else { 5.001 },
    )
  }

  together =
    @rhythm(voice.partner()).beats.first_where(beat => time.is_near(F64(beat), same_instant))
  hundredths = (time / 10.0).round().to_int_clamped(-1_000_000_000, 1_000_000_000)
  together else (hundredths * 10)
}

// The time by which the bar has ended, and its last ripple has died away.
pub fn Courtship.calm_at(self) -> Size {
  // No ring of either strider is left, then or later.
  claim every now: Size {
    if now >= result { not @has_rings(now) }
  }

  // The pair wait out the bar, and after that no longer than they have to. Silence isn't played.
  claim result >= bar_length
  claim if result > bar_length and not @is_silent() { @has_rings(result - 1) }

  last_beat = max(@call.beats.last() else 0, @answer.beats.last() else 0)
  max(bar_length, last_beat + @places.gap())
}

// Whether any ring is spreading at the time `now` of an exchange.
pub spec fn Courtship.has_rings(self, now: Size) -> Bool {
  (any beat in @call.beats { ripples.radius(beat, @places.gap(), now) is not none })
    or (any beat in @answer.beats { ripples.radius(beat, @places.gap(), now) is not none })
}

// The lines that an exchange has left by the time `now`.
pub fn Courtship.lines(self, now: Size) -> List<Line> {
  claim @has_drawn(result, now)
  claim if @call.is_silent() or @answer.is_silent() { result.is_empty() }

  ripples.lines(@call, @answer, @places.gap(), now)
}

// All the lines of one exchange. The pair tap faster in proportion as they come closer, so every
// exchange draws this same figure at its own size.
pub fn Courtship.petal(self) -> List<Line> {
  // Nothing is left to draw, however long the pair might wait.
  claim every now: Size {
    if now >= @calm_at() { @has_drawn(result, now) }
  }

  @lines(@calm_at())
}

// The petal without its repeats. Two finished lines are the same line if their answers lag their
// calls by the same time, as many do in even rhythms.
pub fn Courtship.distinct_lines(self) -> List<Line> {
  var distinct = List<Line>(), lags = Set<Int>()
  for line in take @petal() {
    lag = line.answer - line.call
    if lags.has(lag) { continue }
    lags.add(lag)
    distinct.push(line)
  }

  distinct
}

// There's one true line for each call and answer whose ripples have met by `now`, and no other.
pub spec fn Courtship.has_drawn(self, drawn: [Line], now: Size) -> Bool {
  gap = @places.gap()
  are_true = every line in drawn {
    @call.beats.has(line.call)
      and @answer.beats.has(line.answer)
      and ripples.is_true(line, gap, now)
  }

  are_all_there = every called in @call.beats {
    every answered in @answer.beats {
      ripples.have_met(called, answered, gap, now)
        == any line in drawn { line.call == called and line.answer == answered }
    }
  }

  are_true and are_all_there and ripples.are_in_order(drawn)
}
