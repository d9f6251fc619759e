// Both rhythms on a ruler, where their beats can be nudged, added and removed.
import icons { Icon }
import widgets/toasts
import ../playback
import ../pond { Voice }
import ../rhythm { Beat, bar_length, most_beats, seconds }
import ../studio
import ./lane_presses { Handle, presses_on }

pub view Lanes() {
  <div class="lanes" role="group" aria-label="Beats" tabindex="-1">
    for voice in Voice.all { <Lane voice={voice}/> }
    <div class="scale" aria-hidden="true">
      for second in 0..=bar_length / 1000 {
        <span style.left="{percent(second * 1000)}%">"{second}s"</span>
      }
      if playback.is_moving and playback.time < bar_length {
        <div class="playhead" style.left="{percent(playback.time)}%"></div>
      }
    </div>
  </div>
}

view Lane(voice: Voice) {
  live beats = studio.courtship.rhythm(voice).beats
  live presses = presses_on(
    voice,
    on.drag: move(voice, value.handle, value.time),
    on.tap_ruler: add(voice, value),
    on.double_tap_pin: remove(voice, value),
  )

  <span class="name voice-{voice.name}">{voice.label}</span>
  <div
    id="lane-{voice.name}"
    class="lane voice-{voice.name}"
    role="presentation"
    on.click={if event.target_is_self { @presses.click_ruler(event) }}
    on.pointerdown={if event.target_is_self { @presses.press_ruler(event) }}
    on.pointermove={@presses.slide(event)}
    on.pointerup={@presses.lift(event)}
    on.pointercancel={@presses.cancel(event)}
  >
    if @beats.size > 1 {
      <TimeSlider
        class="tie"
        aria-label="Whole {voice.name}"
        style.width="{percent(@beats[@beats.size - 1] - @beats[0])}%"
        time={@beats[0]}
        on.pointerdown={@presses.press_tie(event)}
        on.step={move(voice, :tie, value)}
      />
    }
    for index, beat in @beats key index {
      <TimeSlider
        id="pin-{voice.name}-{index}"
        class="pin"
        class.aimed={index == @presses.aimed_at}
        aria-label="{voice.label} beat {index + 1}"
        time={beat}
        on.pointerdown={@presses.press_pin(event)}
        on.pointermove={@presses.hover_pin(event)}
        on.step={move(voice, :pin(index), value)}
        on.click={Window.focus("pin-{voice.name}-{@presses.aimed_at}")}
        on.dblclick={@presses.double_click_pin()}
        on.keydown={if event.key is "Delete" | "Backspace" { remove(voice, index) }}
      />
    }
  </div>
  <button
    class="ghost small icon add"
    aria-label="Add a beat to the {voice.name}"
    data-tip="Add a beat"
    disabled={@beats.size == most_beats}
    on.click={add_next(voice)}
  >
    <Icon name={icons.plus}/>
  </button>
}

// Its empty `on.pointermove` makes it keep a pointer that strays outside it. The moves then bubble
// up to the lane, which handles them.
view TimeSlider(time: Int, on.step: Int, ...div) {
  fn step(event: KeyEvent) {
    size = if event.shift { 100 } else { 10 }
    match event.key {
      "ArrowLeft" | "ArrowDown" => on.step(time - size)
      "ArrowRight" | "ArrowUp" => on.step(time + size)
      else => return
    }

    event.prevent_default()
  }

  <div
    role="slider"
    tabindex="0"
    aria-valuemin="0"
    aria-valuemax={bar_length}
    aria-valuenow={time}
    aria-valuetext="{seconds(time)} seconds"
    style.left="{percent(time)}%"
    on.pointermove={}
    on.keydown={step(event)}
    ...
  ></div>
}

fn percent(time: Int) -> F64 { F64(100 * time) / F64(bar_length) }

fn move(voice: Voice, handle: Handle, time: Int) {
  studio.drag((edit it) => {
    edit held = it.rhythm(voice)
    match handle {
      :pin(index) => held.nudge(index, time)
      :tie => held.start_at(time.clamp(0, bar_length))
      :ruler => {}
    }
  })
}

fn add(voice: Voice, beat: Beat) {
  if studio.courtship.rhythm(voice).is_full() {
    toasts.show("A strider remembers only {most_beats} beats.")
  }

  studio.revise((edit it) => { _ = it.rhythm(voice).add(beat) })
}

// The new beat takes the focus, so that the arrow keys can put it in its place.
fn add_next(voice: Voice) {
  studio.revise((edit it) => {
    if it.rhythm(voice).add_next() is some(index) { Window.focus("pin-{voice.name}-{index}") }
  })
}

fn remove(voice: Voice, index: Int) { studio.revise((edit it) => it.rhythm(voice).remove(index)) }
