import ./helpers { rhythm_of }

expect lines(rhythm_of([0, 400]), rhythm_of([]), 4000, 99_000).is_empty()

// An answer that waits until the call's ripple has arrived is too late to cross it.
expect lines(rhythm_of([0]), rhythm_of([4000]), 4000, 99_000).is_empty()
expect lines(rhythm_of([0]), rhythm_of([3999]), 4000, 99_000).size == 1

expect [499, 500, 4499, 4500].map(now => radius(500, 4000, now)) == [none, 0, 3999, none]

test "a line starts where the ripples touch, and has reached the corner of a 3-4-5 triangle" {
  (call, answer) = (rhythm_of([0]), rhythm_of([1000]))
  expect lines(call, answer, 5000, 3000).is_empty()
  line = lines(call, answer, 5000, 4000)[0]
  expect line.crossings.first()?.point(5000) == (500.0, 0.0)
  expect line.crossings.last()?.point(5000) == (700.0, 2400.0)
  expect line.is_growing(5000, 4999) and not line.is_growing(5000, 5000)
}

// The proof covers the points. A thousandth of the gap is about a quarter of a line's width.
test "the straight pieces between points keep to the curve" (call: Beat, answer: Beat, gap: Gap) {
  line = follow(call, answer, gap, 99_000) else return
  half = F64(gap) / 2.0
  for i in 1..line.crossings.size {
    (from, to) = (line.crossings[i - 1].point(gap), line.crossings[i].point(gap))
    (along, aside) = ((from.0 + to.0) / 2.0, (from.1 + to.1) / 2.0)
    lag = (along + half).hypot(aside) - (along - half).hypot(aside)
    expect lag.is_near(F64(answer - call), F64(gap) / 1000.0)
  }
}
