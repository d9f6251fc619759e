// Works out what the presses on a lane mean: a drag, a tap on the bare ruler, or a double tap on a
// pin. lanes.stet draws the lane, and makes the changes.
import page
import ../pond { Voice }
import ../rhythm { Beat, Rhythm, bar_length }
import ../studio
import ./grips { Grips, Slack }

// A pin moves one beat, the tie under the pins moves them all, and the bare ruler moves none.
pub type Handle = pin(index: Int) | tie | ruler

// A handle, and a time on the ruler at which it was pressed or to which it's sent.
pub data HandleAt { handle: Handle, time: Int }

data TappedHandle { voice: Voice, handle: Handle }

// What the last two presses tapped, on either lane, or none for a drag. A browser counts a short
// drag as a click too, on whatever is under it by then, so a click is believed only if these agree.
var earlier_tap: TappedHandle? = none
var latest_tap: TappedHandle? = none

pub helper presses_on(voice: Voice, on.drag: HandleAt, on.tap_ruler: Beat, on.double_tap_pin: Int) {
  var held_handles = Grips<HandleAt>()

  // The rhythm that a drag has just left.
  var as_dragged: Rhythm? = none

  // The index of the pin that the pointer is on.
  pub var aimed_at = 0
  live beats = studio.courtship.rhythm(voice).beats

  // If anything but a drag changes the rhythm, what was being held may be another beat, or gone.
  // This runs before the next event, so a pin that's dragged is always there.
  task drop_if_replaced {
    restart on @beats

    if @as_dragged.take() != studio.courtship.rhythm(voice) { @held_handles.cancel_all() }
  }

  pub fn press_ruler(event: PointerEvent) { press(:ruler, 0, event) }
  pub fn press_tie(event: PointerEvent) { press(:tie, @beats[0], event) }

  pub fn press_pin(event: PointerEvent) {
    aim(event)
    press(:pin(@aimed_at), @beats[@aimed_at], event)
  }

  fn press(handle: Handle, time: Int, event: PointerEvent) {
    @earlier_tap = @latest_tap.take()
    slack = if handle == :ruler { Slack.wide } else { Slack.narrow }
    _ = @held_handles.take_hold(HandleAt { handle, time }, slack, event)
  }

  pub fn hover_pin(event: PointerEvent) {
    if @held_handles.is_empty() { aim(event) }
  }

  // Close pins overlap, and the browser would always choose the later.
  fn aim(event: PointerEvent) {
    box = page.rect("#lane-{voice.name}") else return
    time = (event.client_x - box.x) / box.width * F64(bar_length)
    beat = Beat(time.round().to_int_clamped(0, bar_length))
    @aimed_at = studio.courtship.rhythm(voice).nearest(beat) else return
  }

  pub fn slide(event: PointerEvent) {
    (held, moved) = @held_handles.follow(event) else return
    time = F64(held.time) + moved.x / event.width * F64(bar_length)
    on.drag(HandleAt { ..held, time: studio.courtship.snap(voice, time) })
    @as_dragged = studio.courtship.rhythm(voice)
  }

  pub fn lift(event: PointerEvent) {
    tapped = @held_handles.release(event) else return
    @latest_tap = TappedHandle { voice, handle: tapped.handle }
  }

  pub fn cancel(event: PointerEvent) { @held_handles.cancel(event) }

  pub fn click_ruler(event: PointerEvent) {
    if @latest_tap != (TappedHandle { voice, handle: :ruler }) { return }
    time = studio.courtship.snap(voice, event.x / event.width * F64(bar_length))
    on.tap_ruler(Beat.of(time) else return)
  }

  pub fn double_click_pin() {
    tap = TappedHandle { voice, handle: :pin(@aimed_at) }
    if @earlier_tap == tap and @latest_tap == tap { on.double_tap_pin(@aimed_at) }
  }
}
