// The sliders for the dance.
import ../dance { Layers, Petals }
import ../studio

fn set_petals(count: Int) {
  petals = Petals.of(count) else return
  studio.drag((edit it) => it.dance.petals = petals)
}

fn set_layers(count: Int) {
  layers = Layers.of(count) else return
  studio.drag((edit it) => it.dance.layers = layers)
}

pub view DanceSteps() {
  live chosen = studio.courtship.dance

  <div class="steps">
    <CountSlider
      label="Petals"
      count={@chosen.petals}
      least={5}
      most={18}
      on.slide={set_petals(value)}
    />
    <CountSlider
      label="Layers"
      count={@chosen.layers}
      least={1}
      most={4}
      on.slide={set_layers(value)}
    />
  </div>
}

view CountSlider(label: Str, count: Int, least: Int, most: Int, on.slide: Int) {
  <label>
    {label}
    <input
      type="range"
      aria-label={label}
      min={least}
      max={most}
      value={count}
      on.input={on.slide(value)}
      on.change={studio.let_go()}
    />
    <span>"{count}"</span>
  </label>
}
