// The print's paper and width, and the button that puts it on that paper.
import icons { Icon }
import ../framing { Paper, narrowest }
import ../studio

// It's as high in both views, so that no pad moves under the finger that brings back the blueprint.
pub view Sizing() {
  <div class="sizing" role="group" aria-label="Paper and width" tabindex="-1">
    if studio.is_print {
      <Papers/>
      <button on.click={Window.print()}><Icon name={icons.printer}/>"Print on paper"</button>
      <Width/>
    } else {
      <small>
        "To frame the ornament or give it as a card, switch to Print. It has the finished lace alone, on white paper, at the size that you choose."
      </small>
    }
  </div>
}

view Papers() {
  <div class="segmented" role="group" aria-label="Paper">
    for paper in Paper.all {
      <button
        aria-pressed={paper == studio.framed.paper}
        data-tip="{paper.width} × {paper.height} mm"
        on.click={studio.choose_paper(paper)}
      >
        {paper.label}
      </button>
    }
  </div>
}

// A finger can't pick one millimeter on the slider, so there's a button on each side of it.
view Width() {
  live width = studio.framed.width

  <div class="width">
    <label for="width-slider">"Width"</label>
    <button
      class="ghost small icon"
      aria-label="Narrower"
      on.click={studio.choose_width(@width - 1)}
    >
      <Icon name={icons.minus}/>
    </button>
    <input
      id="width-slider"
      type="range"
      min={narrowest}
      max={studio.framed.paper.widest()}
      value={@width}
      aria-valuetext="{@width} millimeters"
      on.input={studio.choose_width(value)}
    />
    <button class="ghost small icon" aria-label="Wider" on.click={studio.choose_width(@width + 1)}>
      <Icon name={icons.plus}/>
    </button>
    <span>"{@width} mm"</span>
  </div>
}
