import ./helpers { courtship_of }

type Session {
  ear: Ear = Ear(),
  scene: Scene = Scene { open: none, courtship: courtship_of([], []) },
}

fn Session.tap(edit self, voices: [Voice], time: F64) -> Refusal? {
  if @scene.open?.is_closed(time) == true { @scene.open = none }
  _ = @ear.hear(edit @scene, Tap { voices, time }) catch refusal { return refusal }
  none
}

// A strider remembers eight beats, so these leave room for one more.
type Rest = Int where 0 <= it <= 7000
type EarlierTaps = List<(Voice, Rest)> where it.size <= 7

test "two taps at one instant draw a straight line, whenever they come" (earlier: EarlierTaps) {
  var session = Session {}, now = 1000.0
  for (voice, rest) in earlier {
    now += F64(rest)
    _ = session.tap([voice], now)
  }

  for delay in 0..7000 by 10 {
    for first in Voice.all {
      for lag in [0.0, 30.0] { expect_together(session, first, now + F64(delay), lag) }
    }
  }
}

fn expect_together(start: Session, first: Voice, time: F64, lag: F64) {
  var session = copy start
  _ = session.tap([first], time)
  _ = session.tap([first.partner()], time + lag)
  (before, after) = (start.scene.courtship, session.scene.courtship)

  if start.scene.open is some(present) {
    // A strider can't tap twice in 80 ms, and snapping may bring a tap 35 ms nearer.
    at = present.elapsed(time)
    beats = before.call.beats + before.answer.beats
    if at <= 5035.0 and beats.any(beat => at.is_near(F64(beat), 115.0)) { return }

    // Once both have had their five seconds, taps are ignored until there's a silence.
    is_answered = not before.call.is_silent() and not before.answer.is_silent()
    if is_answered and at >= 5005.0 and not present.is_closed(time) {
      expect after == before
      return
    }
  }

  expect shared_beats(after) > shared_beats(before) or after == courtship_of([0], [0])
}

fn shared_beats(courtship: Courtship) -> Int {
  courtship.call.beats.count(beat => courtship.answer.beats.has(beat))
}

// The rests are mostly short, so that a strider is often full, or has only just tapped.
type ShortRest = Int where 0 <= it <= 700
type BusyTaps = List<(Voice, ShortRest)> where it.size <= 18

test "two taps at one instant share a beat or change nothing, whenever they come" (
  earlier: BusyTaps,
) {
  var session = Session {}, now = 1000.0
  for (voice, rest) in earlier {
    now += F64(rest)
    _ = session.tap([voice], now)
  }

  for delay in 36..7000 by 9 {
    for first in Voice.all {
      for lag in [0.0, 35.0] {
        expect_both_or_neither(session, first, now + F64(delay), lag)
      }
    }
  }
}

fn expect_both_or_neither(start: Session, first: Voice, time: F64, lag: F64) {
  var session = copy start
  _ = session.tap([first], time)
  _ = session.tap([first.partner()], time + lag)
  (before, after) = (start.scene.courtship, session.scene.courtship)
  expect after == before
    or shared_beats(after) > shared_beats(before)
    or after == courtship_of([0], [0])
}
