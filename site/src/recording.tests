import ./helpers { courtship_of }

test "the first tap replaces both rhythms, and two that are nearly together share an instant" {
  var courtship = courtship_of([100], [200])
  var recording = Recording.begin(edit courtship, :answer, 7000.0)
  expect recording.tap(edit courtship, :call, 7028.0)
  expect recording.tap(edit courtship, :call, 7504.0)
  expect recording.tap(edit courtship, :answer, 7556.0)
  expect courtship == courtship_of([0, 500], [0, 560])
}

test "a reply that missed the bar keeps the call, and follows it" {
  var courtship = courtship_of([0, 700], [])
  _ = Recording.begin(edit courtship, :answer, 60_000.0)
  expect courtship == courtship_of([0, 700], [1500])
}

test "a reply that missed the bar begins no later than 3.5 seconds, whichever strider owes it" {
  var courtship = courtship_of([], [0, 4900])
  _ = Recording.begin(edit courtship, :call, 60_000.0)
  expect courtship == courtship_of([3500], [0, 4900])
}

test "two taps at one instant become equal beats, anywhere in the bar" (beat: Beat, first: Voice) {
  var courtship = courtship_of([], [])
  var recording = Recording { bar_began: 1234.5, last_tap: 1234.5 }
  time = 1234.6 + F64(beat)
  expect recording.tap(edit courtship, first, time)
  expect recording.tap(edit courtship, first.partner(), time)
  expect courtship.call == courtship.answer and (courtship.call.beats[0] - beat).abs() <= 5
}

test "tapping past the end of the bar adds nothing, and holds the recording open" {
  var courtship = courtship_of([], [])
  var recording = Recording.begin(edit courtship, :call, 0.0)
  expect not recording.is_closed(6500.0) and recording.is_closed(6501.0)
  expect not recording.tap(edit courtship, :call, 6000.0)
  expect recording.takes(courtship, :call, 7400.0) and not recording.takes(courtship, :call, 7600.0)
  expect courtship == courtship_of([0], [])
}

// A strider remembers eight beats, so these leave room for one more.
type Rest = Int where 0 <= it <= 7000
type EarlierTaps = List<(Voice, Rest)> where it.size <= 7

test "two taps at one instant draw a straight line, whenever they come" (earlier: EarlierTaps) {
  var courtship = courtship_of([], []), now = 1000.0
  var open: Recording? = none
  for (voice, rest) in earlier {
    now += F64(rest)
    open = hear(open, edit courtship, voice, now).0
  }

  for delay in 0..7000 by 10 {
    for first in Voice.all {
      for lag in [0.0, 30.0] {
        expect_together(open, courtship, first, now + F64(delay), lag)
      }
    }
  }
}

fn expect_together(open: Recording?, before: Courtship, first: Voice, time: F64, lag: F64) {
  var after = copy before
  (between, _) = hear(open, edit after, first, time)
  _ = hear(between, edit after, first.partner(), time + lag)

  if open is some(present) {
    // A strider can't tap twice in 80 ms, and snapping may bring a tap 35 ms nearer.
    at = time - present.bar_began
    beats = before.call.beats + before.answer.beats
    if at <= 5035.0 and beats.any(beat => at.is_near(F64(beat), 115.0)) { return }

    // Once both have had their five seconds, taps are ignored until there's a silence.
    is_answered = not before.call.is_silent() and not before.answer.is_silent()
    if is_answered and at >= 5005.0 and not present.is_closed(time) {
      expect after == before
      return
    }
  }

  expect shared_beats(after) > shared_beats(before) or after == courtship_of([0], [0])
}

fn shared_beats(courtship: Courtship) -> Int {
  courtship.call.beats.count(beat => courtship.answer.beats.has(beat))
}

// The rests are mostly short, so that a strider is often full, or has only just tapped.
type ShortRest = Int where 0 <= it <= 700
type BusyTaps = List<(Voice, ShortRest)> where it.size <= 18

test "two taps at one instant share a beat or change nothing, whenever they come" (
  earlier: BusyTaps,
) {
  var courtship = courtship_of([], []), now = 1000.0
  var open: Recording? = none
  for (voice, rest) in earlier {
    now += F64(rest)
    open = hear(open, edit courtship, voice, now).0
  }

  for delay in 36..7000 by 9 {
    for first in Voice.all {
      for lag in [0.0, 35.0] {
        expect_both_or_neither(open, courtship, first, now + F64(delay), lag)
      }
    }
  }
}

fn expect_both_or_neither(open: Recording?, before: Courtship, first: Voice, time: F64, lag: F64) {
  var after = copy before
  (between, _) = hear(open, edit after, first, time)
  _ = hear(between, edit after, first.partner(), time + lag)
  expect after == before
    or shared_beats(after) > shared_beats(before)
    or after == courtship_of([0], [0])
}
