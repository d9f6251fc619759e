// What a tap does to the page.
import ./playback
import ./pond { Voice }
import ./recording { Recording }
import ./sound
import ./studio

pub fn tap(voice: Voice, time: F64) {
  var courtship = copy studio.courtship
  if playback.recording is some(open) and open.takes(courtship, voice, time) {
    var recording = copy open
    is_kept = recording.tap(edit courtship, voice, time)
    playback.keep_listening(recording)
    if not is_kept { return }
    studio.amend(courtship)
  } else {
    playback.start_listening(Recording.begin(edit courtship, voice, time), time)
    studio.step_to(courtship)
  }

  sound.wake()
  sound.play(voice, courtship.rhythm(voice).beats.size - 1)
}

// A strider that owes a reply goes first, since its tap may move the bar.
pub fn tap_both(time: F64) {
  first = if studio.courtship.waits_for(:answer) { Voice.answer } else { Voice.call }
  tap(first, time)
  tap(first.partner(), time)
}
