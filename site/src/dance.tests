const waltz = Dance { petals: 6, layers: 2 }

expect waltz.pose(0) == Pose { scale: 1.0, degrees: 0.0 }
expect waltz.pose(1) == Pose { scale: 0.995, degrees: 60.0 }
expect waltz.pose(6) == Pose { scale: 0.5, degrees: 390.0 }
expect waltz.pose(12) == Pose { scale: 0.0, degrees: 780.0 }
expect waltz.pose(6).toward(waltz.pose(12), 0.5) == Pose { scale: 0.25, degrees: 585.0 }

test "each exchange ends with a glide and a turn" (dance: Dance) {
  for done in 0..dance.exchanges() {
    (from, to) = (dance.pose(done), dance.pose(done + 1))
    expect to.scale < from.scale and to.degrees > from.degrees
  }
}
