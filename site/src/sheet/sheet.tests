// These read the drawing back from the page's own attributes, and measure it.
import test_tabs { BrowserTab, css, open_tab, wait }
import vectors { Vec2, vec2 }

with test_tabs

fn number(text: Str) -> F64 { text.to_float() else panic("{text} isn't a number") }

fn read(tab: BrowserTab, selector: Str, name: Str) -> Text {
  tab.attribute(css(selector), name) else panic("{selector} has no {name}")
}

// Applies an element's transform to a point, as a browser would.
fn placed(transform: Str, local: Vec2<F64>) -> Vec2<F64> {
  var point = local
  for step in reverse transform.split(')').list() {
    (name, some(rest)) = step.trim().cut('(') else continue
    values = rest.split(' ').list().map(word => number(word))
    point = match name {
      "translate" => point + vec2(values[0], values[1])
      "scale" => point * values[0]
      "rotate" => point.rotate(vec2(values[0].to_radians().cos(), values[0].to_radians().sin()))
      else => panic("can't apply {name}")
    }
  }

  point
}

// Each of a petal's lines, as points on the pond.
fn lines_of(tab: BrowserTab, petal: Str) -> List<List<Vec2<F64>>> {
  transform = read(tab, petal, "transform")
  path = read(tab, "{petal} .lace", "d")
  path.split('M').list()[1..].map(line => line.split('L').list().map(pair => {
    (x, y) = pair.cut(' ')
    placed(transform, vec2(number(x), number(y else "")))
  }))
}

fn feet_of(tab: BrowserTab, voice: Str) -> Vec2<F64> {
  placed(read(tab, "#strider-{voice}", "transform"), vec2(0.0, 0.0))
}

// The radii of a strider's rings, each of which has to be centered on its feet.
fn radii_of(tab: BrowserTab, voice: Str) -> List<F64> {
  transform = read(tab, "#rings", "transform")
  var radii = List<F64>()
  for index in 0..8 {
    ring = "#ring-{voice}-{index}"
    if tab.count(css(ring)) == 0 { continue }
    center = vec2(number(read(tab, ring, "cx")), number(read(tab, ring, "cy")))
    edge = center + vec2(number(read(tab, ring, "r")), 0.0)
    expect (placed(transform, center) - feet_of(tab, voice)).length() < 0.02
    radii.push((placed(transform, edge) - placed(transform, center)).length())
  }

  radii
}

test "in every layer, each growing line ends where a ring of each strider is" {
  tab = open_tab("/")

  // These are about 4.3 seconds into exchanges 1, 15 and 32, when no ring has died yet.
  tab.type("Progress", each("11", "399", "872"))
  lines = lines_of(tab, "#wet-petal")
  expect lines.size >= 9
  for voice in ["call", "answer"] {
    (feet, radii) = (feet_of(tab, voice), radii_of(tab, voice))
    for line in lines {
      expect (line[0] - line[line.size - 1]).length() > 1.0
      for tip in [line[0], line[line.size - 1]] {
        expect radii.any(radius => radius.is_near((tip - feet).length(), 0.05))
      }
    }
  }
}

test "a line has a dot at each end, which glows only while it's drawing" {
  tab = open_tab("/")
  tab.click("Both")
  wait(3s)
  expect read(tab, "#pens", "d") == read(tab, "#wet-petal .tips", "d")
  wait(2s)
  expect read(tab, "#pens", "d") == ""

  // Each end makes an equilateral triangle with the striders, who are 276 apart.
  expect read(tab, "#wet-petal .tips", "d") == "M0 -239.02h0M0 239.02h0"
}

test "a petal stays just where it was drawn, during the glide and to the end" {
  tab = open_tab("/")
  tab.type("Progress", "410")
  drawn = lines_of(tab, "#wet-petal")
  tab.type("Progress", "416")
  expect lines_of(tab, "#wet-petal") == drawn
  tab.click("Finish")
  expect lines_of(tab, "#sheet .petal-14") == drawn and drawn.size == 9
}

test "two taps at the same instant draw a straight line midway between the striders" {
  tab = open_tab("/")
  tab.set_frame_rate(4)
  tab.click(each("In step", "Circling"))
  tab.click("Both")
  wait(4500ms)
  (call, answer) = (feet_of(tab, "call"), feet_of(tab, "answer"))
  [line] = lines_of(tab, "#wet-petal") else panic("there should be one line")
  expect line.all(point => (point - call).length().is_near((point - answer).length(), 0.01))
  expect (line[0] - line[line.size - 1]).length() > 300.0
}

test "an answer a second late bends the line round the answerer" {
  tab = open_tab("/")
  tab.click("Call")
  wait(1s)
  tab.click("Answer")
  (call, answer) = (feet_of(tab, "call"), feet_of(tab, "answer"))
  tab.click("Finish")
  [line] = lines_of(tab, "#sheet .petal-0") else panic("there should be one line")
  expect line.all(
    point => ((point - call).length() - (point - answer).length()).is_near(60.0, 0.05)
  )
}
