// The sheet, with the handles that move the striders. The handles lie over the sheet and aren't
// part of it, so they're never in a saved picture.
import page
import vectors { Vec2, vec2 }
import widgets/tabs
import ../playback
import ../pond { Voice }
import ../sheet/print { Print }
import ../sheet/sheet { Sheet }
import ../studio
import ../tapping
import ../titles
import ./grips { Grips }

// How far behind its forefeet the middle of a strider's body is.
const to_body = 55.0

// Where on the pond a strider was pressed, and where it started from then.
data HeldStrider { voice: Voice, pressed_at: Vec2<F64>, start: Vec2<F64> }

var held_striders = Grips<HeldStrider>()

// The print has no handles, so a strider that was being held neither moves nor taps.
task drop_for_print {
  run while studio.is_print

  for pointer in @held_striders.pointers() { tapping.withdraw(pointer) }
  @held_striders.cancel_all()
}

pub view Board() {
  live title = titles.tidy(studio.title)

  // It takes no focus of its own, or tapping by key after a click on it would draw a ring round it.
  <tabs.Panel
    id="views"
    class="board"
    tabindex={none}
    on.pointermove={drag_strider(event)}
    on.pointerup={lift_from_strider(event)}
    on.pointercancel={drop_strider(event)}
  >
    if studio.is_print {
      <Print
        title={@title}
        courtship={studio.courtship}
        paper={studio.framed.paper}
        width={studio.framed.drawn_width()}
        stated_width={studio.framed.stated_width()}
      />
    } else {
      <Sheet title={@title} courtship={studio.courtship} instant={playback.instant}/>
      for voice in Voice.all { <BodyHandle voice={voice}/> }
      for voice in Voice.all { <StartHandle voice={voice}/> }
    }
  </tabs.Panel>
}

// Where the middle of a strider's body is, at this moment of the dance.
fn body_of(voice: Voice) -> Vec2<F64> {
  pose = playback.instant.pose
  heading = (studio.courtship.places.heading(voice) + pose.degrees).to_radians()
  pose.carry(studio.courtship.places.start(voice)) - vec2(heading.cos(), heading.sin()) * to_body
}

// A handle's empty `on.pointermove` makes it keep a pointer that strays outside it. The moves then
// bubble up to the board, which handles them.
view BodyHandle(voice: Voice) {
  live body = sheet.to_percent(body_of(voice))

  <div
    class="handle body voice-{voice.name}"
    style.left="{@body.x}%"
    style.top="{@body.y}%"
    on.pointerdown={grab_strider(voice, event)}
    on.pointermove={}
  ></div>
}

// It keeps its pointer as a BodyHandle does.
view StartHandle(voice: Voice) {
  live start = studio.courtship.places.start(voice)

  <button
    class="plain handle start voice-{voice.name}"
    aria-label="Starting place of the {voice.name}"
    data-tip="Drag, or use the arrow keys"
    style.left="{sheet.to_percent(@start).x}%"
    style.top="{sheet.to_percent(@start).y}%"
    on.pointerdown={grab_strider(voice, event)}
    on.pointermove={}
    on.keydown={step(voice, event)}
  ></button>
}

fn pointed_at(event: PointerEvent) -> Vec2<F64>? {
  box = try page.rect("#sheet")
  across = (event.client_x - box.x) / box.width
  down = (event.client_y - box.y) / box.height
  sheet.from_percent(vec2(across, down) * 100.0)
}

// A strider may pass under its partner's mark, and then a drag takes whichever is nearer.
fn dragged_by(pressed: Voice, point: Vec2<F64>) -> Voice {
  to_mark = (studio.courtship.places.start(pressed) - point).length()
  to_own = min(to_mark, (body_of(pressed) - point).length())
  if (body_of(pressed.partner()) - point).length() < to_own { pressed.partner() } else { pressed }
}

fn grab_strider(pressed: Voice, event: PointerEvent) {
  pressed_at = pointed_at(event) else return
  voice = dragged_by(pressed, pressed_at)
  held = HeldStrider { voice, pressed_at, start: studio.courtship.places.start(voice) }
  if @held_striders.take_hold(held, :wide, event) {
    tapping.press_strider(event.id, pressed, event.time_stamp)
  }
}

fn drag_strider(event: PointerEvent) {
  (held, _) = @held_striders.follow(event) else return
  moved = (pointed_at(event) else return) - held.pressed_at
  tapping.withdraw(event.id)
  studio.drag((edit it) => it.places.move(held.voice, held.start + moved))
}

fn lift_from_strider(event: PointerEvent) {
  if @held_striders.release(event) is not none { tapping.lift(event.id) }
}

fn drop_strider(event: PointerEvent) {
  @held_striders.cancel(event)
  tapping.withdraw(event.id)
}

fn step(voice: Voice, event: KeyEvent) {
  direction = match event.key {
    "ArrowLeft" => vec2(-1.0, 0.0)
    "ArrowRight" => vec2(1.0, 0.0)
    "ArrowUp" => vec2(0.0, -1.0)
    "ArrowDown" => vec2(0.0, 1.0)
    else => return
  }

  event.prevent_default()
  stride = direction * (if event.shift { 25.0 } else { 5.0 })
  studio.drag((edit it) => it.places.move(voice, it.places.start(voice) + stride))
}
