import test_tabs { BrowserTab, css, open_blank_tab }
import ./courtship { Courtship }
import ./dance { Dance }
import ./pond { Place, Places }
import ./rhythm { Rhythm }

pub fn rhythm_of(times: [Int]) -> Rhythm { Rhythm.from_times(times) else panic("not a rhythm") }

// The striders start 240 apart, which a ripple crosses in four seconds.
pub fn courtship_of(call: [Int], answer: [Int]) -> Courtship {
  places = Places.checked(Place { x: -120, y: -200 }, Place { x: 120, y: -200 })
  Courtship {
    call: rhythm_of(call),
    answer: rhythm_of(answer),
    places: places else panic("not places"),
    dance: Dance { petals: 6, layers: 2 },
  }
}

pub const small_sheet = "/#0.300_1800_-138.-238.138.-238_12.3"

// The end of a link, with the starting places and a short dance.
pub const short_dance = "-138.-200.138.-200_5.1"

// Only the phone has a touch screen. At full size, the sheet is drawn at one pixel to a unit.
pub table Screen | width: Int | height: Int {
  phone          | 390        | 844
  laptop         | 1440       | 900
  full_size      | 1800       | 1232
}

// It's `open_tab` for a test that needs the tab set up first, and `then_click` names a button. A
// still pond moves only while it's recording, which makes a test quicker, as a low frame rate does.
pub fn open_page(
  address: Str,
  screen: Screen? = none,
  is_still: Bool = false,
  frame_rate: Int? = none,
  then_click: Str? = none,
) -> BrowserTab {
  tab = open_blank_tab()
  if screen == :phone { tab.add_touch_screen() }
  if screen is some(chosen) { tab.resize(chosen.width, chosen.height) }
  if is_still { tab.set_reduced_motion(true) }
  tab.visit(address)
  if frame_rate is some(rate) { tab.set_frame_rate(rate) }
  if then_click is some(button) { tab.click(button) }
  tab
}

// The call and the answer, as the title block gives them.
pub fn rhythms_on(tab: BrowserTab) -> List<Text> { tab.texts(css("#title-block .times")) }

// Where the caller's starting mark is drawn, and the answerer's.
pub fn starts_on(tab: BrowserTab) -> List<Text?> {
  ["call", "answer"].map(voice => tab.attribute(css("#start-{voice}"), "transform"))
}

// The starting distance, the title and both rhythms.
pub fn work_on(tab: BrowserTab) -> List<Text> { tab.texts(css("#dimension, #title, .times")) }

// The paper that's chosen, and the width that the print states.
pub fn framing_on(tab: BrowserTab) -> List<Text> {
  tab.texts(css("[aria-label=Paper] [aria-pressed=true]")) + tab.texts(css("#width"))
}

pub type Point = (F64, F64)

// The middle of the target, from the page's corner.
pub fn middle_of(tab: BrowserTab, target: Str) -> Point {
  (box, whole) = (tab.bounding_box(target), tab.bounding_box(css("main")))
  ((box.x + box.width / 2.0 - whole.x).round(), (box.y + box.height / 2.0 - whole.y).round())
}

pub fn put_finger(tab: BrowserTab, at: Point, finger: Int) {
  tab.finger_down(css("main"), at.0, at.1, finger: finger)
}

pub fn slide_and_lift(tab: BrowserTab, from: Point, pixels: F64, finger: Int) {
  tab.finger_move(css("main"), from.0 + pixels, from.1, finger: finger)
  tab.finger_up(finger: finger)
}
