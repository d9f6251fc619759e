// These read the print back, in millimeters from the pond's center.
import random
import test_tabs { BrowserTab, css, open_tab }
import vectors { Vec2, vec2 }
import ../helpers { rhythms_on }
import ./drawn { dots_in, lines_of, number, placed, read }
import ./model { Model, any_model, largest }

with test_tabs

fn tips_of(tab: BrowserTab, exchange: Int) -> List<Vec2<F64>> {
  petal = "#sheet .petal-{exchange}"
  dots_in(read(tab, "{petal} .tips", "d"), read(tab, petal, "transform"))
}

// The width of a petal's lines or dots, on the paper.
fn pen_of(tab: BrowserTab, exchange: Int, part: Str) -> F64 {
  petal = "#sheet .petal-{exchange}"
  width = number(read(tab, "{petal} .{part}", "stroke-width"))
  placed(read(tab, petal, "transform"), vec2(width, 0.0)).length()
}

test "Print shows the whole of a study that was still playing, and the blueprint is then finished" {
  tab = open_tab("/")
  expect tab.is_visible("9 of 36")
  tab.click("Print")
  expect read(tab, "#sheet", "width") == "210mm" and read(tab, "#sheet", "height") == "297mm"
  expect read(tab, "#sheet", "viewBox") == "0 0 210 297"
  expect read(tab, "#ornament", "transform").starts_with("translate(105 ")
  expect tab.count(css("#sheet .lace")) == 36
  printed = List.filled_by(36, exchange => lines_of(tab, "#sheet .petal-{exchange}"))
  farthest = tips_of(tab, 0).max_by(tip => tip.length()) else panic("there are tips")
  expect (farthest - vec2(5.9, -79.8)).length() < 0.05 and farthest.length().is_near(80.0, 0.01)
  expect tab.texts(css("#title, #width")) == ["A courtship", "160 mm across"]
  expect rhythms_on(tab) == ["0.00, 0.30, 0.60, 0.90, 1.20 s", "1.80, 2.10, 2.40, 2.70, 3.00 s"]

  // Outside the caption, there's just the paper, the lace and the bank that cuts it off.
  expect tab.count(css("#sheet :is(path, rect, circle, text):not(#title-block *)")) == 2 * 36 + 2
  expect tab.count(css(".handle")) == 0

  tab.click("Blueprint")
  expect tab.is_visible("36 of 36")
  scale = 80.0 / (tips_of(tab, 0).map(tip => tip.length()).max() else 0.0)
  for exchange, lines in printed {
    drawn = lines_of(tab, "#sheet .petal-{exchange}")
    expect lines.size == 9 and drawn.size == 9
    for index, line in lines {
      for at, point in line { expect (drawn[index][at] * scale - point).length() < 0.2 }
    }
  }
}

test "one shared beat prints as five straight lines through the center" {
  tab = open_tab("/#0_0_-100.0.100.0_5.1")
  expect tab.is_visible("0 of 5")
  tab.click("Print")
  expect tab.count(css("#sheet .lace")) == 5
  for exchange, length in [160.0, 159.2, 158.4, 157.6, 156.8] {
    [line] = lines_of(tab, "#sheet .petal-{exchange}") else panic("there should be one line")
    angle = F64(72 * exchange).to_radians()
    tip = vec2(angle.sin(), -angle.cos()) * (length / 2.0)
    expect (line[0] - tip).length() < 0.01 and (line[line.size - 1] + tip).length() < 0.01
    expect line.all(point => point.cross(tip).abs() < 0.01 * length)
  }
}

test "lace that runs into the bank is cut off on the circle of its width" {
  tab = open_tab("/#0_0_-200.-280.200.-280_5.1.print.a4.184")
  expect read(tab, "#bank circle", "r") == "92"
  expect tab.count(css("[clip-path='url(#bank)'] .lace")) == 5
  expect (tips_of(tab, 0)[1] - vec2(0.0, 13.3)).length() < 0.05
  for exchange in 0..5 { expect tips_of(tab, exchange)[0].length() > 92.0 }
}

test "if no ripples meet, there's only a title block with no width, and the page says why" {
  (beats, rhythms, why) = each(
    ("0_4000", "0.00 s | 4.00 s", "These ripples never meet."),
    ("0_", "0.00 s | silent", "No reply"),
    ("_", "silent | silent", "The pond is still."),
  )
  tab = open_tab("/#{beats}_-100.0.100.0_5.1")
  tab.click("Print")
  expect tab.count(css(".print")) == 1 and tab.count(css("#sheet .lace, #width")) == 0
  expect rhythms_on(tab).join(" | ") == rhythms and tab.has_text(css("p[role=status]"), why)
}

test "the largest ornament is whole at 40 mm, with no line under 0.1 mm" {
  set_time_limit(120s)
  expect_print(largest, "card", 40)
}

test "a lace that's only a speck on the pond is enlarged to its width" {
  answer = each(1666, 1660, 1600, 1300)
  (caller, answerer) = each(((-100, 0), (0, 0)), ((61, -79), (1, 1)))
  speck = Model { calls: [0], answers: [answer], caller, answerer, petals: 5, layers: 2 }
  expect_print(speck, "letter", 195)
}

test "any courtship is printed as the model has it, at the stated width" (seed: u64) {
  set_time_limit(120s)
  var dice = random.new(seed)
  (paper, most) = [("a4", 190), ("letter", 195), ("card", 107)][dice.below(3)]
  expect_print(any_model(edit dice), paper, 40 + dice.below(most - 39))
}

test "in inches too, any courtship is printed at the stated width" (seed: u64) {
  set_time_limit(120s)
  var dice = random.new(seed)
  (paper, most, room) =
    [("a4", 190, 190.0), ("letter", 195, 195.9), ("card", 107, 107.0)][dice.below(3)]
  width = 40 + dice.below(most - 39)
  inches = (F64(width) / 25.4).round_to(1)
  drawn = min(inches * 25.4, room)
  expect_framed(any_model(edit dice), "{paper}.{width}.inches", "{inches.to_fixed(1)} in", drawn)
}

fn expect_print(expected: Model, paper: Str, width: Int) {
  expect_framed(expected, "{paper}.{width}", "{width} mm", F64(width))
}

fn expect_framed(expected: Model, frame: Str, stated: Str, width: F64) {
  tab = open_tab("{expected.address()}.print.{frame}")
  expect tab.count(css(".print")) == 1 and tab.count(css("#sheet .lace")) == expected.exchanges()
  if expected.exchanges() == 0 { return }
  expect tab.texts(css("#width")) == ["{stated} across"]

  // The lace is shrunk back onto the pond, where it may be out by a tenth of a printed millimeter.
  scale = width / 2.0 / expected.reach()
  tolerance = 0.1 / scale
  var farthest = 0.0
  for exchange in 0..expected.exchanges() {
    pairs = expected.meetings().map(meeting => expected.rings(meeting, expected.feet(exchange)))
    printed = lines_of(tab, "#sheet .petal-{exchange}")
    lines = printed.map(line => line.map(point => point / scale))
    for line in lines { expect pairs.any(rings => rings.left_trail(line, tolerance)) }
    for rings in pairs { expect lines.any(line => rings.left_trail(line, tolerance)) }
    expect tips_of(tab, exchange) == printed.flat_map(line => [line[0], line[line.size - 1]])
    expect 0.1 <= pen_of(tab, exchange, "lace") < pen_of(tab, exchange, "tips") < 0.45
    for point in printed.flat_map(line => line) { farthest = max(farthest, point.length()) }
  }

  bank = number(read(tab, "#bank circle", "r"))
  expect (2.0 * min(farthest, bank)).is_near(width, 0.01)
  expect bank.is_near(460.0 * scale, 0.1) or min(bank, 460.0 * scale) > farthest + 1.0
}

test "the fullest title block fits on each paper, clear of the widest lace, in legible lettering" {
  (frame, paper_width, width) = each(
    ("a4.190", 210.0, 190.0),
    ("letter.195", 215.9, 195.0),
    ("letter.195.inches", 215.9, 195.58),
    ("card.107", 127.0, 107.0),
  )
  letter = each("W", "水")
  beats = "0.700.1400.2100.2800.3500.4200.5000"
  tab = open_tab("/#{beats}_{beats}_-200.-280.200.-280_5.1.print.{frame}_{letter.repeat(30)}")
  (sheet, block) = (tab.bounding_box(css("#sheet")), tab.bounding_box(css("#title-block")))
  millimeter = sheet.width / paper_width
  center = placed(read(tab, "#ornament", "transform"), vec2(0.0, 0.0))
  expect center.x == paper_width / 2.0 and center.y - width / 2.0 >= 10.0
  expect block.y > sheet.y + (center.y + width / 2.0 + 5.0) * millimeter
  expect block.y + block.height < sheet.y + sheet.height - 10.0 * millimeter
  expect (block.x + block.width / 2.0).is_near(sheet.x + sheet.width / 2.0, millimeter)
  expect block.width < sheet.width - 20.0 * millimeter

  lettering = tab.bounding_boxes(css("#title-block text"))
  for box in lettering { expect lettering.count(other => other.overlaps(box)) == 1 }
  transform = read(tab, "g:has(> #title-block)", "transform")
  unit = (placed(transform, vec2(1.0, 0.0)) - placed(transform, vec2(0.0, 0.0))).x
  expect tab.count(css("#sheet [font-size]")) == 2
  for part in ["#title-block", "#title"] {
    expect number(read(tab, part, "font-size")) * unit >= 2.0
  }
}

test "the print takes the blueprint's place, on a phone and on a laptop" {
  (width, height) = each((360, 740), (1440, 900))
  tab = open_tab("/#0_0_-100.0.100.0_5.1")
  tab.resize(width, height)
  (blueprint, pads) = (tab.bounding_box(css("#sheet")), tab.bounding_box(css(".pads")))
  tab.click("Print")
  printed = tab.bounding_box(css("#sheet"))
  expect printed.y == blueprint.y and printed.height.is_near(blueprint.height, 0.5)
  expect (printed.width / printed.height).is_near(210.0 / 297.0, 0.001)
  expect (printed.x + printed.width / 2.0).is_near(blueprint.x + blueprint.width / 2.0, 0.5)
  expect tab.bounding_box(css(".pads")) == pads and not tab.overflows_horizontally(css("html"))
}
