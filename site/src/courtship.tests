import ./helpers { courtship_of }

// A ripple lasts four seconds here, and either strider may have the last one.
expect courtship_of([0, 1000, 4500], [300]).calm_at() == 8500
expect courtship_of([300], [0, 1000, 4500]).calm_at() == 8500
expect courtship_of([0, 5000], []).calm_at() == 9000
expect courtship_of([0], [900]).calm_at() == 5000
expect courtship_of([], []).calm_at() == 5000

test "two full rhythms leave 64 lines, and a beat that's too late for some leaves fewer" {
  call = [0, 100, 200, 300, 400, 500, 600, 700]
  expect courtship_of(call, call).petal().size == 64
  expect courtship_of(call, [4500]).petal().map(line => line.call) == [600, 700]
}

test "of the lines that have one lag, only the first is distinct" {
  distinct = courtship_of([0, 300], [0, 300, 700]).distinct_lines()
  expect distinct.map(line => (line.call, line.answer))
    == [(0, 0), (0, 300), (0, 700), (300, 0), (300, 700)]
}

test "a time snaps to the partner's beat from 35 ms away, and no farther" {
  courtship = courtship_of([0, 1003], [2003])
  expect [967.0, 968.0, 1038.0, 1039.0].map(time => courtship.snap(:answer, time))
    == [970, 1003, 1003, 1040]
  expect courtship.snap(:answer, 2004.0) == 2000 and courtship.snap(:call, 2004.0) == 2003
}
