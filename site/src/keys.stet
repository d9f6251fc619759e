// The keyboard's shortcuts.
import browser
import unicode
import widgets/shortcuts { Command }
import ./controls/pads { Pad }
import ./studio

type Action = strike(Pad) | undo | redo

const commands: List<Command<Action>> = [
  Command { id: :strike(:call), label: "Call", keys: Pad.call.key },
  Command { id: :strike(:both), label: "Both", keys: Pad.both.key },
  Command { id: :strike(:answer), label: "Answer", keys: Pad.answer.key },
  Command { id: :undo, label: "Undo", keys: "mod+z" },
  Command { id: :redo, label: "Redo", keys: "mod+shift+z" },
]

var listener = shortcuts.Listener()

// When nothing has the focus, the page's handler gets a copy of the browser's event, stamped with
// the time of the copying. Both pass the window, the copy while the original is still on its way.
var original: KeyboardEvent? = none
var copied_at: F64? = none

task watch_window {
  window.on_keydown(event => note_passing(event), capture: true)
}

fn note_passing(event: KeyboardEvent) {
  if @original?.current_target is not none {
    @copied_at = event.time_stamp
  } else {
    @original = event
  }
}

// A copy is known by its stamp. So a page test, whose handlers have their own clock, keeps to that.
fn went_down_at(event: KeyEvent) -> F64 {
  if @copied_at == event.time_stamp and @original is some(original) { return original.time_stamp }
  event.time_stamp
}

// A key that types a letter of another script stands for the Latin letter in its place. So does one
// that the browser can't name, such as the Arabic key in B's place, which types two letters.
fn as_latin(event: KeyEvent) -> KeyEvent {
  in_place = event.code.strip_prefix("Key") else return event
  if event.key is "" | "Unidentified" or event.key.chars.any(is_of_another_script) {
    KeyEvent { ..event, key: in_place.lower_ascii() }
  } else {
    event
  }
}

// Hindi and Thai have marks, and not whole letters, on some of these keys.
fn is_of_another_script(typed: Char) -> Bool {
  unicode.script(typed) is not :latin | :common | :inherited | :unknown
}

pub fn press(event: KeyEvent) {
  action = @listener.press(as_latin(event), commands) else return
  match action {
    :strike(pad) => if not event.repeat { pads.strike(pad, went_down_at(event)) }
    :undo => studio.go_back()
    :redo => studio.go_forward()
  }
}
