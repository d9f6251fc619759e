fn pair() -> Places {
  Places.checked(Place { x: -90, y: -120 }, Place { x: 90, y: 120 }) else panic("not places")
}

expect pair().distance() == 300.0 and pair().gap() == 5000
expect pair().heading(:call).is_near(53.13, 0.01) and pair().heading(:answer).is_near(-126.87, 0.01)

test "the caller faces the answerer, whichever side it starts on" {
  (x, y, degrees) = each(
    (100, 0, 0.0),
    (100, 100, 45.0),
    (0, 100, 90.0),
    (-100, 100, 135.0),
    (-100, 0, 180.0),
    (-100, -100, -135.0),
    (0, -100, -90.0),
    (100, -100, -45.0),
  )
  places = Places.checked(Place { x: -x, y: -y }, Place { x, y }) else panic("not places")
  expect places.heading(:call).is_near(degrees, 1e-9)
}

test "a strider goes where it's put, but stops at the bank and short of its partner" {
  var places = pair()
  places.move(:call, vec2(-10.2, 30.7))
  expect places.call == Place { x: -10, y: 31 }
  places.move(:answer, vec2(0.0, -900.0))
  expect places.answer == Place { x: 0, y: -349 }
  places.move(:answer, vec2(0.0, 31.0))
  expect places.answer == Place { x: 91, y: 31 }
}

test "the striders' gap is in range wherever they're put" (moves: [(Voice, F64, F64)]) {
  var places = pair()
  for (voice, x, y) in moves {
    places.move(voice, vec2(x, y))
    expect 1666 <= places.gap() <= 11_667
  }
}
