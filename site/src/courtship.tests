import ./helpers { courtship_of }

// A ripple lasts four seconds here, and either strider may have the last one.
expect courtship_of([0, 1000, 4500], [300]).calm_at() == 8500
expect courtship_of([300], [0, 1000, 4500]).calm_at() == 8500
expect courtship_of([0, 5000], []).calm_at() == 9000
expect courtship_of([0], [900]).calm_at() == 5000
expect courtship_of([], []).calm_at() == 5000

test "two full rhythms leave 64 lines, and a beat that's too late for some leaves fewer" {
  call = [0, 100, 200, 300, 400, 500, 600, 700]
  expect courtship_of(call, call).petal().size == 64
  expect courtship_of(call, [4500]).petal().map(line => line.call) == [600, 700]
}
