test "a narrow paper lowers the width, where it stays" {
  var framing = usual
  framing.change_paper(:card)
  expect framing.width == 107
  framing.change_paper(:letter)
  expect framing.width == 107 and framing.paper == :letter
}

test "a width is from 40 mm to the paper's less 20" {
  (paper, most) = each((Paper.a4, 190), (Paper.letter, 195), (Paper.card, 107))
  units = each(Units.millimeters, Units.inches)
  for width in 0..300 {
    expect (Framing.checked(:print, paper, width, units) is not none) == (40 <= width <= most)
  }
}

fn framing_of(paper: Paper, width: Int, units: Units) -> Framing {
  Framing.checked(:print, paper, width, units) else panic("not a framing")
}

test "in inches the lace is drawn at the tenth that's stated, if the paper has room" {
  (paper, width, stated, drawn) = each(
    (Paper.a4, 40, "1.6 in", 40.64),
    (Paper.a4, 100, "3.9 in", 99.06),
    (Paper.a4, 127, "5.0 in", 127.0),
    (Paper.a4, 190, "7.5 in", 190.0),
    (Paper.letter, 190, "7.5 in", 190.5),
    (Paper.letter, 195, "7.7 in", 195.58),
    (Paper.card, 107, "4.2 in", 106.68),
  )
  framed = framing_of(paper, width, :inches)
  expect framed.stated_width() == stated and framed.drawn_width() == drawn
}

test "every width is stated in the nearest step, and a ruler agrees with the words" {
  paper = each(Paper.a4, Paper.letter, Paper.card)
  for width in 40..=paper.widest() {
    metric = framing_of(paper, width, :millimeters)
    expect metric.stated_width() == "{width} mm" and metric.drawn_width() == F64(width)
    imperial = framing_of(paper, width, :inches)
    figure = (F64(width) / 25.4).to_fixed(1)
    expect imperial.stated_width() == "{figure} in"
    expect figure.to_float() is some(inches)
      and (inches * 25.4 - imperial.drawn_width()).abs() <= 0.5
  }
}
