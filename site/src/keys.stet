// The keyboard's shortcuts.
import widgets/shortcuts { Command }
import ./controls/pads { Pad }
import ./studio

type Action = strike(Pad) | undo | redo

const commands: List<Command<Action>> = [
  Command { id: :strike(:call), label: "Call", keys: Pad.call.key },
  Command { id: :strike(:both), label: "Both", keys: Pad.both.key },
  Command { id: :strike(:answer), label: "Answer", keys: Pad.answer.key },
  Command { id: :undo, label: "Undo", keys: "mod+z" },
  Command { id: :redo, label: "Redo", keys: "mod+shift+z" },
]

var listener = shortcuts.Listener()

pub fn press(event: KeyEvent) {
  action = @listener.press(event, commands) else return
  match action {
    :strike(pad) => if not event.repeat { pads.strike(pad, event.time_stamp) }
    :undo => studio.go_back()
    :redo => studio.go_forward()
  }
}
