// These measure the drawing's parts against each other.
import test_tabs { css, open_tab, wait }
import vectors { vec2 }
import ./drawn { feet_of, lines_of, placed, radii_of, read }

with test_tabs

test "in every layer, each growing line ends where a ring of each strider is" {
  tab = open_tab("/")

  // These are about 4.3 seconds into exchanges 1, 15 and 32, when no ring has died yet.
  tab.type("Progress", each("11", "399", "872"))
  lines = lines_of(tab, "#wet-petal")
  expect lines.size >= 9
  for voice in ["call", "answer"] {
    (feet, radii) = (feet_of(tab, voice), radii_of(tab, voice))
    for line in lines {
      expect (line[0] - line[line.size - 1]).length() > 1.0
      for tip in [line[0], line[line.size - 1]] {
        expect radii.any(radius => radius.is_near((tip - feet).length(), 0.05))
      }
    }
  }
}

test "a line has a dot at each end, which glows only while it's drawing" {
  tab = open_tab("/")
  tab.click("Both")
  wait(3s)
  expect read(tab, "#pens", "d") == read(tab, "#wet-petal .tips", "d")
  wait(2s)
  expect read(tab, "#pens", "d") == ""

  // Each end makes an equilateral triangle with the striders, who are 276 apart.
  expect read(tab, "#wet-petal .tips", "d") == "M0 -239.02h0M0 239.02h0"
}

test "a petal stays just where it was drawn, during the glide and to the end" {
  tab = open_tab("/")
  tab.type("Progress", "410")
  drawn = lines_of(tab, "#wet-petal")
  tab.type("Progress", "416")
  expect lines_of(tab, "#wet-petal") == drawn
  tab.click("Finish")
  expect lines_of(tab, "#sheet .petal-14") == drawn and drawn.size == 9
}

test "two taps at the same instant draw a straight line midway between the striders" {
  tab = open_tab("/")
  tab.set_frame_rate(4)
  tab.click(each("In step", "Circling"))
  tab.click("Both")
  wait(4500ms)
  (call, answer) = (feet_of(tab, "call"), feet_of(tab, "answer"))
  [line] = lines_of(tab, "#wet-petal") else panic("there should be one line")
  expect line.all(point => (point - call).length().is_near((point - answer).length(), 0.01))
  expect (line[0] - line[line.size - 1]).length() > 300.0
}

test "an answer a second late bends the line round the answerer" {
  tab = open_tab("/")
  tab.click("Call")
  wait(1s)
  tab.click("Answer")
  (call, answer) = (feet_of(tab, "call"), feet_of(tab, "answer"))
  tab.click("Finish")
  [line] = lines_of(tab, "#sheet .petal-0") else panic("there should be one line")
  expect line.all(
    point => ((point - call).length() - (point - answer).length()).is_near(60.0, 0.05)
  )
}

test "the starting distance is the right way up, whichever side the caller starts on" {
  tab = open_tab("/#0.300_1800_{each("-138.-238.138.-238", "138.-238.-138.-238")}_12.3")
  expect tab.texts(css("#dimension")) == ["55 mm"]
  transform = read(tab, "g:has(> #dimension)", "transform") + read(tab, "#dimension", "transform")
  upward = placed(transform, vec2(0.0, -1.0)) - placed(transform, vec2(0.0, 0.0))
  expect (upward - vec2(0.0, -1.0)).length() < 1e-6
}
