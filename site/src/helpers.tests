import test_tabs { BrowserTab, css }
import ./courtship { Courtship }
import ./dance { Dance }
import ./pond { Place, Places }
import ./rhythm { Rhythm }

pub fn rhythm_of(times: [Int]) -> Rhythm { Rhythm.from_times(times) else panic("not a rhythm") }

// The striders start 240 apart, which a ripple crosses in four seconds.
pub fn courtship_of(call: [Int], answer: [Int]) -> Courtship {
  places = Places.checked(Place { x: -120, y: -200 }, Place { x: 120, y: -200 })
  Courtship {
    call: rhythm_of(call),
    answer: rhythm_of(answer),
    places: places else panic("not places"),
    dance: Dance { petals: 6, layers: 2 },
  }
}

// The call and the answer, as the title block gives them.
pub fn rhythms_on(tab: BrowserTab) -> List<Text> { tab.texts(css("#title-block .times")) }

// The starting distance, the title and both rhythms.
pub fn work_on(tab: BrowserTab) -> List<Text> { tab.texts(css("#dimension, #title, .times")) }

// The paper that's chosen, and the width that the print states.
pub fn framing_on(tab: BrowserTab) -> List<Text> {
  tab.texts(css("[aria-label=Paper] [aria-pressed=true]")) + tab.texts(css("#width"))
}
