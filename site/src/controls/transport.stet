// Playing, pausing and scrubbing through the courtship.
import icons { Icon }
import ../playback
import ../studio

const steps = 1000

fn play() {
  studio.show(:blueprint)
  playback.play()
}

fn scrub(step: Int) {
  studio.show(:blueprint)
  playback.seek((step * playback.timeline.end()).ceil_div(steps))
}

pub view Transport() {
  live label = if playback.is_moving {
    "Pause"
  } else if playback.is_over {
    "Replay"
  } else {
    "Play"
  }

  live icon = if playback.is_moving { icons.pause } else { icons.play }
  live progress = playback.time * steps / playback.timeline.end()

  <fieldset class="transport" aria-label="Playback" disabled={studio.courtship.is_silent()}>
    <button class="play" on.click={if playback.is_moving { playback.pause() } else { play() }}>
      <Icon name={@icon}/>{@label}
    </button>
    <input
      type="range"
      aria-label="Progress"
      min="0"
      max={steps}
      value={@progress}
      on.input={scrub(value)}
    />
    <button class="ghost" on.click={playback.finish()}>
      <Icon name={icons.skip_forward}/>"Finish"
    </button>
  </fieldset>
}
