// Both rhythms on a ruler, where their beats can be nudged, added and removed.
import icons { Icon }
import page
import vectors { Vec2, vec2 }
import widgets/toasts
import ../playback
import ../pond { Voice }
import ../rhythm { Beat, Rhythm, bar_length, most_beats, seconds }
import ../studio
import ./board { slack }

// A pin moves one beat, the tie under the pins moves them all, and the bare ruler moves none.
type Handle = pin(index: Int) | tie | ruler
data Grip { handle: Handle, from: Vec2<F64>, time: Int, is_drag: Bool = false }
data Tap { voice: Voice, handle: Handle }

// A press on a pin or the tie is a drag once it has gone this many pixels along the ruler.
const shortest_nudge = 2.0

// What the last two presses tapped, or none for a drag. A browser counts a short drag as a click
// too, on whatever is under it by then, so a click is believed only if these agree.
var earlier_tap: Tap? = none
var latest_tap: Tap? = none

pub view Lanes() {
  <div class="lanes" role="group" aria-label="Beats" tabindex="-1">
    for voice in Voice.all { <Lane voice={voice}/> }
    <div class="scale" aria-hidden="true">
      for second in 0..=bar_length / 1000 {
        <span style.left="{percent(second * 1000)}%">"{second}s"</span>
      }
      if playback.is_moving and playback.time < bar_length {
        <div class="playhead" style.left="{percent(playback.time)}%"></div>
      }
    </div>
  </div>
}

view Lane(voice: Voice) {
  // What each pointer is holding, by its id.
  var grips = Map<Int, Grip>()

  // The rhythm that a drag has just left.
  var as_dragged: Rhythm? = none

  // The index of the pin that the pointer is on.
  var aimed_at = 0
  live beats = studio.courtship.rhythm(voice).beats

  // If anything but a drag changes the rhythm, what was being held may be another beat, or gone.
  task lose_grips {
    restart on @beats

    if @as_dragged.take() != studio.courtship.rhythm(voice) { @grips.clear() }
  }

  fn take_hold(handle: Handle, time: Int, event: PointerEvent) {
    @earlier_tap = @latest_tap.take()
    if event.button == 0 {
      @grips[event.id] = Grip { handle, from: vec2(event.client_x, event.client_y), time }
    }
  }

  // Close pins overlap, and the browser would always choose the later.
  fn aim(event: PointerEvent) {
    box = page.rect("#lane-{voice.name}") else return
    time = (event.client_x - box.x) / box.width * F64(bar_length)
    beat = Beat(time.round().to_int_clamped(0, bar_length))
    @aimed_at = studio.courtship.rhythm(voice).nearest(beat) else return
  }

  fn take_pin(event: PointerEvent) {
    aim(event)
    take_hold(:pin(@aimed_at), @beats[@aimed_at], event)
  }

  fn follow(event: PointerEvent) {
    held = @grips.get(event.id) else return
    moved = vec2(event.client_x, event.client_y) - held.from
    is_far = if held.handle == :ruler {
      moved.length() >= slack
    } else {
      moved.x.abs() >= shortest_nudge
    }

    if not is_far and not held.is_drag { return }
    @grips[event.id] = Grip { ..held, is_drag: true }
    time = F64(held.time) + moved.x / event.width * F64(bar_length)
    move(voice, held.handle, studio.courtship.snap(voice, time))
    @as_dragged = studio.courtship.rhythm(voice)
  }

  fn release(event: PointerEvent) {
    held = @grips.swap_remove(event.id) else return
    if not held.is_drag { @latest_tap = Tap { voice, handle: held.handle } }
  }

  fn add(event: PointerEvent) {
    if @latest_tap != (Tap { voice, handle: :ruler }) { return }
    time = studio.courtship.snap(voice, event.x / event.width * F64(bar_length))
    beat = Beat.of(time) else return
    if @beats.size == most_beats { toasts.show("A strider remembers only {most_beats} beats.") }
    studio.revise((edit it) => { _ = it.rhythm(voice).add(beat) })
  }

  fn double_click() {
    tap = Tap { voice, handle: :pin(@aimed_at) }
    if @earlier_tap == tap and @latest_tap == tap { remove(voice, @aimed_at) }
  }

  <span class="name voice-{voice.name}">{voice.label}</span>
  <div
    id="lane-{voice.name}"
    class="lane voice-{voice.name}"
    role="presentation"
    on.click={if event.target_is_self { add(event) }}
    on.pointerdown={if event.target_is_self { take_hold(:ruler, 0, event) }}
    on.pointermove={follow(event)}
    on.pointerup={release(event)}
    on.pointercancel={_ = @grips.swap_remove(event.id)}
  >
    if @beats.size > 1 {
      <Slider
        class="tie"
        aria-label="Whole {voice.name}"
        style.width="{percent(@beats[@beats.size - 1] - @beats[0])}%"
        time={@beats[0]}
        on.pointerdown={take_hold(:tie, @beats[0], event)}
        on.step={move(voice, :tie, value)}
      />
    }
    for index, beat in @beats key index {
      <Slider
        id="pin-{voice.name}-{index}"
        class="pin"
        class.aimed={index == @aimed_at}
        aria-label="{voice.label} beat {index + 1}"
        time={beat}
        on.pointerdown={take_pin(event)}
        on.pointermove={if @grips.is_empty() { aim(event) }}
        on.step={move(voice, :pin(index), value)}
        on.click={Window.focus("pin-{voice.name}-{@aimed_at}")}
        on.dblclick={double_click()}
        on.keydown={if event.key is "Delete" | "Backspace" { remove(voice, index) }}
      />
    }
  </div>
  <button
    class="ghost small icon add"
    aria-label="Add a beat to the {voice.name}"
    data-tip="Add a beat"
    disabled={@beats.size == most_beats}
    on.click={add_next(voice)}
  >
    <Icon name={icons.plus}/>
  </button>
}

view Slider(time: Int, on.step: Int, ...div) {
  fn step(event: KeyEvent) {
    size = if event.shift { 100 } else { 10 }
    match event.key {
      "ArrowLeft" | "ArrowDown" => on.step(time - size)
      "ArrowRight" | "ArrowUp" => on.step(time + size)
      else => return
    }

    event.prevent_default()
  }

  <div
    role="slider"
    tabindex="0"
    aria-valuemin="0"
    aria-valuemax={bar_length}
    aria-valuenow={time}
    aria-valuetext="{seconds(time)} seconds"
    style.left="{percent(time)}%"
    on.pointermove={}
    on.keydown={step(event)}
    ...
  ></div>
}

fn percent(time: Int) -> F64 { F64(100 * time) / F64(bar_length) }

// A key may have replaced the rhythm in the middle of a drag, so the pin may have gone.
fn move(voice: Voice, handle: Handle, time: Int) {
  studio.drag((edit it) => {
    edit held = it.rhythm(voice)
    match handle {
      :pin(index) => if index < held.beats.size { held.nudge(index, time) }
      :tie => held.start_at(time.clamp(0, bar_length))
      :ruler => {}
    }
  })
}

// The new beat takes the focus, so that the arrow keys can put it in its place.
fn add_next(voice: Voice) {
  studio.revise((edit it) => {
    if it.rhythm(voice).add_next() is some(index) { Window.focus("pin-{voice.name}-{index}") }
  })
}

fn remove(voice: Voice, index: Int) { studio.revise((edit it) => it.rhythm(voice).remove(index)) }
