import ./link

fn enlarged(address: Str, width: F64) -> Enlargement? {
  (courtship, _, _) = link.read(address) else panic("not a link")
  enlarge(courtship, width)
}

fn only_trail(made: Enlargement?) -> Trail {
  [trail] = (made else panic("there should be lace")).trails else panic("there should be one line")
  trail
}

expect enlarged(each("0_4000_-100.0.100.0_5.1", "0__-100.0.100.0_5.1"), 160) is none

test "a line through the center is as long as the width" {
  trail = only_trail(enlarged("0_0_-100.0.100.0_5.1", 160))
  expect (trail[0] - vec2(0.0, -80.0)).length() < 1e-6
  expect (trail[trail.size - 1] - vec2(0.0, 80.0)).length() < 1e-6
}

test "the bank sets the width of lace that runs into it" {
  made = enlarged("0_0_-200.-280.200.-280_5.1", 184)
  expect made?.bank is some(bank) and bank.is_near(92.0, 1e-6)
  expect only_trail(made).last() is some(tip) and tip.y.is_near(13.3, 0.05)
}

// The answer comes a millisecond before the call dies, so the call's ripple is as good as straight.
test "the smallest lace of all is enlarged to a smooth parabola round the answerer" {
  trail = only_trail(enlarged("0_1666_-100.0.0.0_5.1", 160))
  expect trail[0].length().is_near(80.0, 1e-6)
  for point in trail {
    expect point.x.is_near(point.y * point.y / 160.0 - 40.0, 0.05)
  }

  for index in 1..trail.size { expect (trail[index] - trail[index - 1]).length() < 8.1 }
}
