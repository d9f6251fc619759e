// Helpers that read the drawing back from the page's own attributes.
import test_tabs { BrowserTab, css }
import vectors { Vec2, vec2 }

pub fn number(text: Str) -> F64 { text.to_float() else panic("{text} isn't a number") }

pub fn read(tab: BrowserTab, selector: Str, name: Str) -> Text {
  tab.attribute(css(selector), name) else panic("{selector} has no {name}")
}

// Applies an element's transform to a point, as a browser would.
pub fn placed(transform: Str, local: Vec2<F64>) -> Vec2<F64> {
  var point = local
  for step in reverse transform.split(')').list() {
    (name, some(rest)) = step.trim().cut('(') else continue
    values = rest.split(' ').list().map(word => number(word))
    point = match name {
      "translate" => point + vec2(values[0], values[1])
      "scale" => point * values[0]
      "rotate" => point.rotate(vec2(values[0].to_radians().cos(), values[0].to_radians().sin()))
      else => panic("can't apply {name}")
    }
  }

  point
}

// Each of a petal's lines, as points on the pond.
pub fn lines_of(tab: BrowserTab, petal: Str) -> List<List<Vec2<F64>>> {
  strokes_in(read(tab, "{petal} .lace", "d"), read(tab, petal, "transform"))
}

// A dot is a stroke of no length.
pub fn dots_in(path: Str, transform: Str) -> List<Vec2<F64>> {
  expect path.split_text("h0").list().size == path.split('M').list().size
  strokes_in(path.replace("h0", ""), transform).flat_map(stroke => stroke)
}

fn strokes_in(path: Str, transform: Str) -> List<List<Vec2<F64>>> {
  origin = placed(transform, vec2(0.0, 0.0))
  across = placed(transform, vec2(1.0, 0.0)) - origin
  down = placed(transform, vec2(0.0, 1.0)) - origin
  path.split('M').list()[1..].map(stroke => stroke.split('L').list().map(pair => {
    (x, y) = pair.cut(' ')
    origin + across * number(x) + down * number(y else "")
  }))
}

pub fn feet_of(tab: BrowserTab, voice: Str) -> Vec2<F64> {
  placed(read(tab, "#strider-{voice}", "transform"), vec2(0.0, 0.0))
}

// The radii of a strider's rings, each of which has to be centered on its feet.
pub fn radii_of(tab: BrowserTab, voice: Str) -> List<F64> {
  transform = read(tab, "#rings", "transform")
  var radii = List<F64>()
  for index in 0..8 {
    ring = "#ring-{voice}-{index}"
    if tab.count(css(ring)) == 0 { continue }
    center = vec2(number(read(tab, ring, "cx")), number(read(tab, ring, "cy")))
    edge = center + vec2(number(read(tab, ring, "r")), 0.0)
    expect (placed(transform, center) - feet_of(tab, voice)).length() < 0.02
    radii.push((placed(transform, edge) - placed(transform, center)).length())
  }

  radii
}
