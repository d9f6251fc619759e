import ./helpers { rhythm_of }

expect rhythm_of([900, 0, 5000]).beats == [0, 900, 5000]
expect Rhythm.from_times([0, 79]) is none
expect Rhythm.from_times([-1]) is none
expect Rhythm.from_times([5001]) is none
expect Rhythm.from_times([0, 100, 200, 300, 400, 500, 600, 700, 800]) is none

expect [0, 1040, 1041, 5000].map(time => rhythm_of([1000, 1080]).nearest(time)) == [0, 0, 1, 1]

test "a nudged beat goes where it's asked, and stops at its neighbors and the bar's ends" {
  var beats = rhythm_of([100, 500, 900])
  beats.nudge(1, 610)
  expect beats == rhythm_of([100, 610, 900])
  beats.nudge(1, 4000)
  expect beats == rhythm_of([100, 820, 900])
  beats.nudge(1, 0)
  beats.nudge(0, -50)
  beats.nudge(2, 9000)
  expect beats == rhythm_of([0, 180, 5000])
}

test "a rhythm slides as a whole, until its last beat reaches the end of the bar" {
  var beats = rhythm_of([1000, 1300, 2000])
  beats.start_at(200)
  expect beats == rhythm_of([200, 500, 1200])
  beats.start_at(4900)
  expect beats == rhythm_of([4000, 4300, 5000])
}

test "the next beat follows the last, and then starts again from the top of the bar" {
  var beats = rhythm_of([0, 4450])
  expect beats.add_next() == 2 and beats.add_next() == 1
  expect beats == rhythm_of([0, 500, 4450, 5000])
}

test "there's room for a next beat until a rhythm is full" (taps: [Beat]) {
  var beats = Rhythm()
  for beat in taps { _ = beats.add(beat) }
  for _ in beats.beats.size..8 { expect beats.add_next() is not none }
  expect beats.add_next() is none
}
