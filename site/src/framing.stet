// How a courtship is shown: as the blueprint, or as a print on some paper at some width.

pub table View | label: Str {
  blueprint    | "Blueprint"
  print        | "Print"
}

// Every length here is in millimeters.
pub table Paper | label: Str | width: F64 | height: F64 {
  a4            | "A4"       | 210.0      | 297.0
  letter        | "Letter"   | 215.9      | 279.4
  card          | "Card"     | 127.0      | 177.8
}

pub const narrowest = 40

pub table Paper.widest(self) -> Int {
  :a4     => 190
  :letter => 195
  :card   => 107
}

// It's the greatest whole width that leaves 20 mm of the paper's.
claim every paper: Paper {
  F64(paper.widest()) <= paper.width - 20.0 < F64(paper.widest() + 1)
}

pub type Units = millimeters | inches

pub type Framing {
  pub view: View,
  pub readonly paper: Paper,
  pub readonly width: Int,
  pub units: Units,
}
  claim 40 <= @width <= @paper.widest()

pub const usual = Framing { view: :blueprint, paper: :a4, width: 160, units: :millimeters }

pub fn Framing.checked(view: View, paper: Paper, width: Int, units: Units) -> Framing? {
  claim (result is not none) == (40 <= width <= paper.widest())
  claim if result is some(made) {
    made.view == view and made.paper == paper and made.width == width and made.units == units
  }

  if narrowest <= width <= paper.widest() { Framing { view, paper, width, units } } else { none }
}

// A paper that's too narrow lowers the width, and a wider one never raises it again.
pub fn Framing.change_paper(edit self, paper: Paper) {
  claim @paper == paper and @view == old @view and @units == old @units
  claim @width == if old @width <= paper.widest() { old @width } else { paper.widest() }

  self = Framing { ..self, paper, width: min(@width, paper.widest()) }
}
