// The keyboard's shortcuts.
import widgets/shortcuts { Command }
import ./controls/pads { Pad }

type Action = strike(Pad)

const commands: List<Command<Action>> =
  Pad.all.map(pad => Command { id: Action.strike(pad), label: pad.label, keys: pad.key })

var listener = shortcuts.Listener()

pub fn press(event: KeyEvent) {
  action = @listener.press(event, commands) else return
  match action {
    :strike(pad) => if not event.repeat { pads.strike(pad, event.time_stamp) }
  }
}
