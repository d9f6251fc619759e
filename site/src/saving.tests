import test_tabs { becomes_true, css, open_tab, wait }
import ./helpers { rhythms_on }
import ./sheet/drawn { lines_of }

with test_tabs

test "the first ornament in README.md is drawn and saved as it says" {
  tab = open_tab("/#0.300_1800_-138.-238.138.-238_12.3_For%20Jo")
  tab.click("Finish")
  expect tab.count(css("#sheet .lace")) == 36 and lines_of(tab, "#sheet .petal-0").size == 2
  expect tab.texts(css("#title, .figure")) == ["For Jo", "36 of 36", "72"]
  expect rhythms_on(tab) == ["0.00, 0.30 s", "1.80 s"]
  tab.click("Save PNG")
  expect becomes_true(30s, () => tab.downloads().map(file => file.name) == ["for-jo.png"])
}

test "a sheet that's saved midway has just what the screen shows, with both rhythms" {
  tab = open_tab("/")
  tab.type("Progress", "399")
  tab.click("Play")
  tab.click("Save SVG")
  wait(1s)
  saved = tab.downloads()[0].text()
  expect saved.contains(`xmlns="http://www.w3.org/2000/svg"`)
  expect saved.split_text(`class="lace"`).list().size - 1 == 15
  expect saved.contains("0.00, 0.30, 0.60, 0.90, 1.20 s")
  expect saved.contains("1.80, 2.10, 2.40, 2.70, 3.00 s")
  for (selector, name) in [
    ("#wet-petal .lace", "d"), ("#ring-call-4", "r"), ("#strider-call", "transform"),
  ] {
    expect saved.contains("{name}=\"{tab.attribute(css(selector), name) else "missing"}\"")
  }
}

test "the PNG is three times the sheet's size, and isn't blank" {
  tab = open_tab("/")
  tab.click("Finish")
  tab.click("Save PNG")
  expect becomes_true(30s, () => tab.downloads().size == 1)
  file = tab.downloads()[0]
  expect file.name == "where-two-ripples-meet.png"
  expect file.body.be32(16) == 3120 and file.body.be32(20) == 3600
  expect file.body.size > 1_000_000
}

test "a title goes on the saved sheet, and typing it doesn't tap the pads" {
  tab = open_tab("/")
  tab.type("Title", "for jo & <b>")
  expect tab.texts(css("#title")) == ["for jo & <b>"] and tab.is_disabled("Undo")
  tab.click("Save SVG")
  expect tab.downloads()[0].text().contains("for jo &amp; &lt;b&gt;")
}

test "a control character in a link's title never reaches the saved SVG" {
  tab = open_tab("/#0_0_-138.-238.138.-238_5.1_For%01%20Jo")
  tab.click("Save SVG")
  saved = tab.downloads()[0].text()
  expect saved.contains("For Jo") and not saved.contains("\u{1}")
}

test "a file is named after its title" {
  tab = open_tab("/#0_0_-138.-238.138.-238_5.1")
  tab.type("Title", "Для Оли")
  tab.click("Save SVG")
  tab.type("Title", "For Jo & Zoë, 2027!")
  tab.click("Save PNG")
  expect becomes_true(30s, () => tab.downloads().size == 2)
  expect tab.downloads().map(file => file.name) == ["для-оли.svg", "for-jo-zoë-2027.png"]
}

test "a print's files give the paper's size, and its PNG has 300 pixels to the inch" {
  (paper, size, across, down) = each(
    ("A4", `width="210mm" height="297mm"`, 2480, 3508),
    ("Letter", `width="215.9mm" height="279.4mm"`, 2550, 3300),
    ("Card", `width="127mm" height="177.8mm"`, 1500, 2100),
  )
  tab = open_tab("/")
  for control in ["Print", paper, "Save SVG", "Save PNG"] { tab.click(control) }
  expect becomes_true(30s, () => tab.downloads().size == 2)
  (svg, picture) = (tab.downloads()[0].text(), tab.downloads()[1].body)
  expect size.split(' ').list().all(attribute => svg.cut('>').0.contains(attribute))
  expect picture.be32(16) == u32(across) and picture.be32(20) == u32(down)
  expect picture[37..41] == "pHYs".bytes and picture[49] == 1
  expect picture.be32(41) == 11_811 and picture.be32(45) == 11_811
}

test "a print that's saved two seconds after a nudge is whole, and has the new time" {
  tab = open_tab("/")
  tab.click("Print")
  tab.press_in("Answer beat 1", "shift+right")
  wait(2s)
  tab.click("Save SVG")
  saved = tab.downloads()[0].text()
  expect saved.split_text(`class="lace"`).list().size - 1 == 36
  expect saved.contains("0.00, 0.30, 0.60, 0.90, 1.20 s")
  expect saved.contains("1.90, 2.10, 2.40, 2.70, 3.00 s")
}

test "a print with no lace can be saved, and a print's name ends in -print" {
  (title, name) = each(
    ("For Jo & Zoë, 2027!", "for-jo-zoë-2027-print"),
    ("../?", "where-two-ripples-meet-print"),
    ("", "where-two-ripples-meet-print"),
  )
  tab = open_tab("/#0_4000_-100.0.100.0_5.1.print.card.90")
  tab.type("Title", title)
  tab.click("Save SVG")
  tab.click("Clear")
  tab.click("Save PNG")
  expect becomes_true(30s, () => tab.downloads().size == 2)
  expect tab.downloads().map(file => file.name) == ["{name}.svg", "{name}.png"]
  expect tab.downloads()[0].text().contains("4.00 s")
}

test "a print's files give its width in inches, and keep their names and sizes" {
  tab = open_tab("/#0.300_1800_-138.-238.138.-238_12.3.print.card.94_For%20Jo")
  for control in ["Inches", "Save SVG", "Save PNG"] { tab.click(control) }
  expect becomes_true(30s, () => tab.downloads().size == 2)
  expect tab.downloads().map(file => file.name) == ["for-jo-print.svg", "for-jo-print.png"]
  (svg, picture) = (tab.downloads()[0].text(), tab.downloads()[1].body)
  expect tab.texts(css("#width")) == ["3.7 in across"] and svg.contains(">3.7 in across<")
  expect svg.contains(`width="127mm"`) and svg.contains(`height="177.8mm"`)
  expect picture.be32(16) == 1500 and picture.be32(20) == 2100 and picture.be32(41) == 11_811
}
