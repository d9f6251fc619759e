test "a narrow paper lowers the width, where it stays" {
  var framing = usual
  framing.change_paper(:card)
  expect framing.width == 107
  framing.change_paper(:letter)
  expect framing.width == 107 and framing.paper == :letter
}

test "a width is from 40 mm to the paper's less 20" {
  (paper, most) = each((Paper.a4, 190), (Paper.letter, 195), (Paper.card, 107))
  units = each(Units.millimeters, Units.inches)
  for width in 0..300 {
    expect (Framing.checked(:print, paper, width, units) is not none) == (40 <= width <= most)
  }
}
