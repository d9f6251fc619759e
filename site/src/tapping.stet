// What a tap does to the page.
import ./playback
import ./pond { Voice }
import ./recording
import ./sound
import ./studio

pub fn tap(voice: Voice, time: F64) {
  var courtship = copy studio.courtship
  (open, outcome) = recording.hear(playback.recording, edit courtship, voice, time)
  if outcome == :began {
    playback.start_listening(open, time)
    studio.step_to(courtship)
  } else {
    playback.keep_listening(open)
    if outcome == :dropped { return }
    studio.amend(courtship)
  }

  sound.wake()
  sound.play(voice, courtship.rhythm(voice).beats.size - 1)
}

// A strider that owes a reply goes first, since its tap may move the bar.
pub fn tap_both(time: F64) {
  first = if studio.courtship.waits_for(:answer) { Voice.answer } else { Voice.call }
  tap(first, time)
  tap(first.partner(), time)
}
