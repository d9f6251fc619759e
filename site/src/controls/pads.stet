// The pads to tap on, and the line that says what the striders make of it.
import icons { Icon }
import ../advice
import ../playback
import ../sound
import ../studio
import ../tapping

pub table Pad | label: Str | key: Str {
  call        | "Call"     | "f"
  both        | "Both"     | "b"
  answer      | "Answer"   | "j"
}

pub fn strike(pad: Pad, time: F64) {
  match pad {
    :call => tapping.tap([:call], time)
    :both => tapping.tap([:call, :answer], time)
    :answer => tapping.tap([:answer], time)
  }
}

pub view Pads() {
  live is_open = playback.recording is not none

  <div class="pads">
    for pad in Pad.all {
      // A beat falls when the pad goes down. A click with no count comes from Enter or a screen
      // reader. Space wouldn't click until it came up, so it's heard as a key.
      <button
        class="plain pad-{pad.name}"
        aria-label={pad.label}
        aria-keyshortcuts={pad.key}
        on.pointerdown={if event.button == 0 { strike(pad, event.time_stamp) }}
        on.click={if event.click_count == 0 { strike(pad, event.time_stamp) }}
        on.keydown.space.prevent={if not event.repeat { strike(pad, event.time_stamp) }}
        on.keyup.space.prevent={}
      >
        {pad.label}<kbd>{pad.key.upper_ascii()}</kbd>
      </button>
    }
  </div>
  <p role="status">
    if tapping.refusal is some(why) {
      {advice.after_refusal(why, studio.courtship, playback.is_listening, @is_open)}
    } else if playback.is_listening {
      {advice.while_listening(studio.courtship)}
    } else {
      {advice.afterward(studio.courtship, @is_open, playback.is_over)}
    }
  </p>
}

pub view MuteButton() {
  live label = if sound.is_muted { "Unmute" } else { "Mute" }

  <button
    class="ghost small icon"
    aria-label={@label}
    data-tip="Sound on or off"
    on.click={sound.toggle()}
  >
    <Icon name={if sound.is_muted { icons.volume_x } else { icons.volume_2 }}/>
  </button>
}
