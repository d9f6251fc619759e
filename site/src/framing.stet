// How a courtship is shown: as the blueprint, or as a print on some paper at some width.

pub table View | label: Str {
  blueprint    | "Blueprint"
  print        | "Print"
}

// Every length here is in millimeters.
pub table Paper | label: Str | width: F64 | height: F64 {
  a4            | "A4"       | 210.0      | 297.0
  letter        | "Letter"   | 215.9      | 279.4
  card          | "Card"     | 127.0      | 177.8
}

const narrowest = 40

pub table Paper.widest(self) -> Int {
  :a4     => 190
  :letter => 195
  :card   => 107
}

// It's the greatest whole width that leaves 20 mm of the paper's.
claim every paper: Paper {
  F64(paper.widest()) <= paper.width - 20.0 < F64(paper.widest() + 1)
}

// A width is stated in whole steps, which are millimeters or tenths of an inch.
pub table Units | label: Str    | symbol: Str | microns_to_a_step: Int {
  millimeters   | "Millimeters" | "mm"        | 1000
  inches        | "Inches"      | "in"        | 2540
}

fn Units.nearest_steps(self, millimeters: Int) -> Int {
  (1000 * millimeters + @microns_to_a_step / 2) / @microns_to_a_step
}

pub fn Units.figure(self, steps: Int) -> Text {
  match self {
    :millimeters => "{steps}"
    :inches => "{steps / 10}.{steps % 10}"
  }
}

// The width is the one that was chosen, in millimeters whatever the units.
pub type Framing {
  pub view: View,
  pub readonly paper: Paper,
  pub readonly width: Int,
  pub units: Units,
}
  claim 40 <= @width <= @paper.widest()

pub const usual = Framing { view: :blueprint, paper: :a4, width: 160, units: :millimeters }

pub fn Framing.checked(view: View, paper: Paper, width: Int, units: Units) -> Framing? {
  claim (result is not none) == (40 <= width <= paper.widest())
  claim if result is some(made) {
    made.view == view and made.paper == paper and made.width == width and made.units == units
  }

  if narrowest <= width <= paper.widest() { Framing { view, paper, width, units } } else { none }
}

// A paper that's too narrow lowers the width, and a wider one never raises it again.
pub fn Framing.change_paper(edit self, paper: Paper) {
  claim @paper == paper and @view == old @view and @units == old @units
  claim @width == if old @width <= paper.widest() { old @width } else { paper.widest() }

  self = Framing { ..self, paper, width: min(@width, paper.widest()) }
}

pub fn Framing.steps(self) -> Int {
  claim if @units == :millimeters { result == @width }
  claim if @units == :inches { -127 <= 254 * result - 100 * @width <= 127 }

  @units.nearest_steps(@width)
}

pub fn Framing.fewest_steps(self) -> Int { @units.nearest_steps(narrowest) }
pub fn Framing.most_steps(self) -> Int { @units.nearest_steps(@paper.widest()) }

// The last tenth of an inch can be past the paper's widest millimeter, which then stands for it.
pub fn Framing.change_width(edit self, steps: Int) {
  claim if @fewest_steps() <= steps <= @most_steps() { @steps() == steps } else { self == old self }
  claim @view == old @view and @paper == old @paper and @units == old @units

  if steps < @fewest_steps() or steps > @most_steps() { return }
  nearest = (steps * @units.microns_to_a_step + 500) / 1000
  self = Framing { ..self, width: min(nearest, @paper.widest()) }
}

pub fn Framing.stated_width(self) -> Text { "{@units.figure(@steps())} {@units.symbol}" }

// The nearest tenth of an inch can be 1.27 mm from the chosen width, which a ruler would show. So
// the lace is drawn at the width that's stated, as far as the paper has room.
pub fn Framing.drawn_width(self) -> F64 {
  claim if @units == :millimeters { result == F64(@width) }

  // A ruler agrees with the stated tenths of an inch, and the lace leaves 20 mm of the paper.
  claim if @units == :inches { result.is_near(F64(254 * @steps()) / 100.0, 0.5) }
  claim 40.0 <= result <= @paper.width - 20.0 and result <= 196.0

  if @units == :millimeters { return F64(@width) }
  min(F64(@steps() * @units.microns_to_a_step) / 1000.0, @paper.width - 20.0)
}
