import ./helpers { courtship_of }

test "the first tap replaces both rhythms, and two that are nearly together share an instant" {
  var courtship = courtship_of([100], [200])
  var recording = Recording.begin(edit courtship, :answer, 7000.0)
  expect recording.tap(edit courtship, :call, 7028.0)
  expect recording.tap(edit courtship, :call, 7504.0)
  expect recording.tap(edit courtship, :answer, 7556.0)
  expect courtship == courtship_of([0, 500], [0, 560])
}

test "a reply that missed the bar keeps the call, and follows it" {
  var courtship = courtship_of([0, 700], [])
  _ = Recording.begin(edit courtship, :answer, 60_000.0)
  expect courtship == courtship_of([0, 700], [1500])
}

test "a reply that missed the bar begins no later than 3.5 seconds, whichever strider owes it" {
  var courtship = courtship_of([], [0, 4900])
  _ = Recording.begin(edit courtship, :call, 60_000.0)
  expect courtship == courtship_of([3500], [0, 4900])
}

test "two taps at one instant become equal beats, anywhere in the bar" (beat: Beat, first: Voice) {
  var courtship = courtship_of([], [])
  var recording = Recording { bar_began: 1234.5, last_tap: 1234.5 }
  time = 1234.6 + F64(beat)
  expect recording.tap(edit courtship, first, time)
  expect recording.tap(edit courtship, first.partner(), time)
  expect courtship.call == courtship.answer and (courtship.call.beats[0] - beat).abs() <= 5
}

test "tapping past the end of the bar adds nothing, and holds the recording open" {
  var courtship = courtship_of([], [])
  var recording = Recording.begin(edit courtship, :call, 0.0)
  expect not recording.is_closed(6500.0) and recording.is_closed(6501.0)
  expect not recording.tap(edit courtship, :call, 6000.0)
  expect recording.takes(courtship, :call, 7400.0) and not recording.takes(courtship, :call, 7600.0)
  expect courtship == courtship_of([0], [])
}
