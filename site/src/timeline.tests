import ./helpers { courtship_of }

const start = Pose { scale: 1.0, degrees: 0.0 }

test "the pair keep still until the water is calm, then glide, and at last touch" {
  timeline = Timeline(courtship_of([0], [2000]))
  expect timeline.at(6000) == Instant { done: 0, now: 6000, pose: start }
  expect timeline.at(7500).pose.degrees == 30.0
  expect timeline.at(9000)
    == Instant { done: 1, now: 0, pose: Pose { scale: 0.995, degrees: 60.0 } }
  expect timeline.end() == 108_000 and timeline.at(107_999).pose.scale > 0.0
  expect timeline.at(108_000).done == 12 and timeline.at(108_000).pose.scale == 0.0
}

test "a call that ends after the answer keeps them still until its last ring has died" {
  timeline = Timeline(courtship_of([0, 4000], [500]))
  expect timeline.at(8000) == Instant { done: 0, now: 8000, pose: start }
  expect timeline.at(8001).pose.degrees > 0.0 and timeline.at(12_000).done == 1
}

test "the pair never move if the answer is missing, or too late to meet the call" (clock: Size) {
  for courtship in [courtship_of([0, 500], []), courtship_of([0, 500], [4500])] {
    instant = Timeline(courtship).at(clock)
    expect instant.done == 0 and instant.pose == start
  }
}

test "the first bar plays in real time, and later exchanges take half a second" {
  timeline = Timeline(courtship_of([0], [2000]))
  expect timeline.pace(0) == 1.0 and timeline.pace(5000) == 1.0 and timeline.pace(50_000) == 18.0
}
