// The print's paper, units and width, and the button that puts it on that paper.
import icons { Icon }
import ../framing { Paper, Units }
import ../studio

// It's as high in both views, so that no pad moves under the finger that brings back the blueprint.
pub view Sizing() {
  <div class="sizing" role="group" aria-label="Paper and width" tabindex="-1">
    if studio.is_print {
      <Papers/>
      <UnitsChoice/>
      <Width/>
      <button on.click={Window.print()}><Icon name={icons.printer}/>"Print on paper"</button>
    } else {
      <small>
        "To frame the ornament or give it as a card, switch to Print. It has the finished lace alone, on white paper, at the size that you choose."
      </small>
    }
  </div>
}

view Papers() {
  <div class="segmented" role="group" aria-label="Paper">
    for paper in Paper.all {
      <button
        aria-pressed={paper == studio.framed.paper}
        data-tip={size_of(paper, studio.framed.units)}
        on.click={studio.choose_paper(paper)}
      >
        {paper.label}
      </button>
    }
  </div>
}

// A tip has to be a Literal, or the page would need leave to put outside text in an attribute.
table size_of(paper: Paper, units: Units) -> Literal {
  :a4     | :millimeters => "210 × 297 mm"
  :a4     | :inches      => "8.3 × 11.7 in"
  :letter | :millimeters => "215.9 × 279.4 mm"
  :letter | :inches      => "8.5 × 11.0 in"
  :card   | :millimeters => "127 × 177.8 mm"
  :card   | :inches      => "5.0 × 7.0 in"
}

view UnitsChoice() {
  <div class="segmented" role="group" aria-label="Units">
    for units in Units.all {
      <button
        aria-label={units.label}
        aria-pressed={units == studio.framed.units}
        on.click={studio.choose_units(units)}
      >
        {units.symbol}
      </button>
    }
  </div>
}

// A finger can't pick one step on the slider, so there's a button on each side of it.
view Width() {
  live steps = studio.framed.steps()
  live units = studio.framed.units

  <div class="width">
    <label for="width-slider">"Width"</label>
    <button
      class="ghost small icon"
      aria-label="Narrower"
      on.click={studio.choose_width(@steps - 1)}
    >
      <Icon name={icons.minus}/>
    </button>
    <input
      id="width-slider"
      type="range"
      min={studio.framed.fewest_steps()}
      max={studio.framed.most_steps()}
      value={@steps}
      aria-valuetext="{@units.figure(@steps)} {@units.name}"
      on.input={studio.choose_width(value)}
    />
    <button class="ghost small icon" aria-label="Wider" on.click={studio.choose_width(@steps + 1)}>
      <Icon name={icons.plus}/>
    </button>
    <span>{studio.framed.stated_width()}</span>
  </div>
}
