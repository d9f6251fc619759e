// Both rhythms on a ruler, where their beats can be nudged, added and removed.
import icons { Icon }
import widgets/toasts
import ../playback
import ../pond { Voice }
import ../rhythm { Beat, bar_length, most_beats, seconds }
import ../studio

// A pin moves one beat, and the tie under the pins moves them all.
type Handle = pin(index: Int) | tie
data Grip { handle: Handle, client_x: F64, time: Int }

pub view Lanes() {
  <div class="lanes" role="group" aria-label="Beats" tabindex="-1">
    for voice in Voice.all { <Lane voice={voice}/> }
    <div class="scale" aria-hidden="true">
      for second in 0..=bar_length / 1000 {
        <span style.left="{percent(second * 1000)}%">"{second}s"</span>
      }
      if playback.is_moving and playback.time < bar_length {
        <div class="playhead" style.left="{percent(playback.time)}%"></div>
      }
    </div>
  </div>
}

view Lane(voice: Voice) {
  // What each pointer is holding, by its id.
  var grips = Map<Int, Grip>()
  var added_at: F64? = none
  live beats = studio.courtship.rhythm(voice).beats

  // A handle that's taken away in the middle of a drag never hears that it was let go.
  task lose_grips {
    restart on @beats.size

    @grips.clear()
  }

  fn take_hold(handle: Handle, time: Int, event: PointerEvent) {
    if event.button == 0 {
      @grips[event.id] = Grip { handle, client_x: event.client_x, time }
    }
  }

  fn follow(event: PointerEvent) {
    held = @grips.get(event.id) else return
    moved = event.client_x - held.client_x
    if moved.abs() < 2.0 and not studio.is_dragging { return }
    time = F64(held.time) + moved / event.width * F64(bar_length)
    move(voice, held.handle, studio.courtship.snap(voice, time))
  }

  fn add(event: PointerEvent) {
    time = studio.courtship.snap(voice, event.x / event.width * F64(bar_length))
    beat = Beat.of(time) else return
    if @beats.size == most_beats { toasts.show("A strider remembers only {most_beats} beats.") }
    studio.revise((edit it) => { _ = it.rhythm(voice).add(beat) })
    @added_at = event.time_stamp
  }

  // A double click on the bare ruler shouldn't remove the beat that its first click added.
  fn double_click(index: Int, event: PointerEvent) {
    if @added_at is some(added) and event.time_stamp - added < 600.0 { return }
    remove(voice, index)
  }

  <span class="name voice-{voice.name}">{voice.label}</span>
  <div
    id="lane-{voice.name}"
    class="lane voice-{voice.name}"
    role="presentation"
    on.click={if event.target_is_self { add(event) }}
    on.pointermove={follow(event)}
    on.pointerup={_ = @grips.swap_remove(event.id)}
    on.pointercancel={_ = @grips.swap_remove(event.id)}
  >
    if @beats.size > 1 {
      <Slider
        class="tie"
        aria-label="Whole {voice.name}"
        style.width="{percent(@beats[@beats.size - 1] - @beats[0])}%"
        time={@beats[0]}
        on.pointerdown={take_hold(:tie, @beats[0], event)}
        on.step={move(voice, :tie, value)}
      />
    }
    for index, beat in @beats key index {
      <Slider
        id="pin-{voice.name}-{index}"
        class="pin"
        aria-label="{voice.label} beat {index + 1}"
        time={beat}
        on.pointerdown={take_hold(:pin(index), beat, event)}
        on.step={move(voice, :pin(index), value)}
        on.dblclick={double_click(index, event)}
        on.keydown={if event.key is "Delete" | "Backspace" { remove(voice, index) }}
      />
    }
  </div>
  <button
    class="ghost small icon add"
    aria-label="Add a beat to the {voice.name}"
    data-tip="Add a beat"
    disabled={@beats.size == most_beats}
    on.click={add_next(voice)}
  >
    <Icon name={icons.plus}/>
  </button>
}

view Slider(time: Int, on.step: Int, ...div) {
  fn step(event: KeyEvent) {
    size = if event.shift { 100 } else { 10 }
    match event.key {
      "ArrowLeft" | "ArrowDown" => on.step(time - size)
      "ArrowRight" | "ArrowUp" => on.step(time + size)
      else => return
    }

    event.prevent_default()
  }

  <div
    role="slider"
    tabindex="0"
    aria-valuemin="0"
    aria-valuemax={bar_length}
    aria-valuenow={time}
    aria-valuetext="{seconds(time)} seconds"
    style.left="{percent(time)}%"
    on.pointermove={}
    on.keydown={step(event)}
    ...
  ></div>
}

fn percent(time: Int) -> F64 { F64(100 * time) / F64(bar_length) }

// A key may have replaced the rhythm in the middle of a drag, so the pin may have gone.
fn move(voice: Voice, handle: Handle, time: Int) {
  studio.drag((edit it) => {
    edit held = it.rhythm(voice)
    match handle {
      :pin(index) => if index < held.beats.size { held.nudge(index, time) }
      :tie => held.start_at(time.clamp(0, bar_length))
    }
  })
}

// The new beat takes the focus, so that the arrow keys can put it in its place.
fn add_next(voice: Voice) {
  studio.revise((edit it) => {
    if it.rhythm(voice).add_next() is some(index) { Window.focus("pin-{voice.name}-{index}") }
  })
}

fn remove(voice: Voice, index: Int) { studio.revise((edit it) => it.rhythm(voice).remove(index)) }
