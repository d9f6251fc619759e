// What a tap does to the page.
import ./playback
import ./pond { Voice }
import ./recording { Recording }
import ./studio

pub fn tap(voice: Voice, time: F64) {
  var courtship = copy studio.courtship
  if playback.recording is some(open) and open.takes(courtship, voice, time) {
    var recording = copy open
    if recording.tap(edit courtship, voice, time) { studio.amend(courtship) }
    playback.keep_listening(recording)
  } else {
    playback.start_listening(Recording.begin(edit courtship, voice, time), time)
    studio.step_to(courtship)
  }
}

// A strider that owes a reply goes first, since its tap may move the bar.
pub fn tap_both(time: F64) {
  first = if studio.courtship.waits_for(:answer) { Voice.answer } else { Voice.call }
  tap(first, time)
  tap(first.partner(), time)
}
