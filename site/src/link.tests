import ./helpers { courtship_of }

expect write(courtship_of([0, 300], []), "Jo") == "0.300__-120.-200.120.-200_6.2_Jo"
expect read("0_0_-120.-200.120.-200_6.2") is not none

test "a link that's cut short or out of range is refused" {
  expect read(each("", "0_0_-120.-200.120", "0_x_-120.-200.120.-200_6.2")) is none
  expect read(each("0_0_5.5.5.5_6.2", "0_0_-999.0.120.-200_6.2", "0_0_-120.0.120.0_0.2")) is none
}

test "a link reads back as it was written" (
  taps: [(Bool, u8)],
  places: Places,
  dance: Dance,
  title: Text,
) {
  var courtship = Courtship { ..courtship_of([], []), places, dance }
  for (is_call, step) in taps {
    _ = courtship.rhythm(if is_call { :call } else { :answer }).add(Int(step) * 19)
  }

  expect read(write(courtship, title)) == some((courtship, title))
}
