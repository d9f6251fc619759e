import test_tabs { BrowserTab, css, open_tab, role, wait }
import ./helpers { rhythms_on, work_on }

with test_tabs

test "a whole recording is undone and redone as one step" {
  tab = open_tab("/")
  before = rhythms_on(tab)
  tab.click("Call")
  wait(500ms)
  tab.click("Both")
  tab.press("ctrl+z")
  expect rhythms_on(tab) == before and tab.is_disabled("Undo")
  tab.click("Redo")
  expect rhythms_on(tab) == ["0.00, 0.50 s", "0.50 s"] and tab.is_disabled("Redo")
}

test "a recording is a step of its own, even if its first tap changes nothing" {
  tab = open_tab("/#0__-138.-238.138.-238_5.1")
  tab.press("f")
  wait(300ms)
  tab.press("j")
  tab.click("Undo")
  expect rhythms_on(tab) == ["0.00 s", "silent"]
}

test "Clear leaves a still pond, and Undo brings the lace back" {
  tab = open_tab("/")
  tab.click("Clear")
  expect rhythms_on(tab) == ["silent", "silent"] and tab.count(css("#sheet .lace")) == 0
  expect tab.has_text(role(:status), "The pond is still.") and tab.is_disabled("Play")
  tab.click("Undo")
  expect tab.count(css("#sheet .lace")) == 36
}

test "a new dance is shown whole, and then unfolds from its start" {
  tab = open_tab("/")
  tab.type("Petals", "7")
  tab.type("Layers", "2")
  expect tab.is_visible("14 of 14") and tab.count(css("#sheet .lace")) == 14
  wait(2s)
  expect tab.is_visible("0 of 14")
  tab.click("Undo")
  expect tab.is_visible("21 of 21") and tab.value("Layers") == "3"
}

fn link_on(tab: BrowserTab) -> Text {
  wait(400ms)
  tab.address()
}

test "Undo takes back each kind of change in turn, and Redo makes it again" {
  tab = open_tab("/#0.300_900_-138.-238.138.-238_5.1_Jo")
  var links: List<Text> = [link_on(tab)]
  for (control, key) in [
    ("Call beat 2", "right"),
    ("Whole call", "right"),
    ("Call beat 1", "delete"),
    ("Starting place of the answer", "down"),
    ("Circling", "enter"),
    ("Clear", "enter"),
  ] {
    tab.press_in(control, key)
    changed = link_on(tab)
    expect not links.has(changed)
    links.push(changed)
  }

  for earlier in reverse links[..links.size - 1] {
    tab.click("Undo")
    expect link_on(tab) == earlier
  }

  // Opening the link was a change too.
  tab.click("Undo")
  expect tab.texts(css("[aria-pressed=true]")) == ["Shy reply"] and tab.is_disabled("Undo")
  for later in links {
    tab.click("Redo")
    expect link_on(tab) == later
  }
}

const shared_beat = "/#0_0_-138.-238.138.-238_5.1"

type Change = tap_once | tap_and_reply | move | clear | study | other_link | retitled_link

fn make(tab: BrowserTab, change: Change) {
  match change {
    :tap_once | :tap_and_reply => {
      tab.click("Call")
      if change == :tap_and_reply {
        // Any sooner, the two would be a pair.
        wait(40ms)
        tab.click("Answer")
      }

      tab.click("Pause")
    }
    :move => tab.press_in("Starting place of the call", "left")
    :clear => if tab.is_enabled("Clear") { tab.click("Clear") }
    :study => tab.click("Circling")
    :other_link => follow(tab, "/#0_900_-100.-238.100.-238_5.1")
    :retitled_link => follow(tab, "{shared_beat}_Theirs")
  }
}

// It waits for the address to catch up first, as it would have while a person fetched the link.
fn follow(tab: BrowserTab, address: Str) {
  wait(400ms)
  tab.visit(address)
}

test "after any two changes, Undo and Redo stop at just the sheets that were seen" {
  set_time_limit(120s)
  first = each(Change.all)
  tab = open_tab(shared_beat)
  tab.set_frame_rate(4)
  tab.type("Title", "Mine")
  for second in Change.all {
    var seen: List<List<Text>> = [work_on(tab)]
    for change in [first, second] {
      make(tab, change)

      // Two taps always change the sheet on the way, even if they end up where it began.
      if change == :tap_and_reply or seen.last() != work_on(tab) { seen.push(work_on(tab)) }
    }

    earlier = seen[..seen.size - 1].reversed()
    expect_stops(tab, "Undo", earlier)
    expect_stops(tab, "Redo", seen[1..])
    expect_stops(tab, "Undo", earlier)
  }
}

fn expect_stops(tab: BrowserTab, button: Str, sheets: [List<Text>]) {
  for sheet in sheets {
    tab.click(button)
    expect work_on(tab) == sheet
  }
}

test "Undo leaves a typed title alone, unless it leaves that title's link, and Redo brings it back" {
  change = each(Change.all)
  tab = open_tab("{shared_beat}_First")
  make(tab, change)
  tab.type("Title", "Second")
  tab.click("Undo")
  expect tab.value("Title")
    == if change is :other_link | :retitled_link { "First" } else { "Second" }
  tab.click("Redo")
  expect tab.value("Title") == "Second"
}
