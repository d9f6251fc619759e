// What a tap does to the page.
import ./playback
import ./pond { Voice }
import ./recording
import ./sound
import ./studio

data Press { pointer: Int, voice: Voice, time: F64 }

// Presses on the striders, oldest first. Each may yet turn out to be a tap or a drag.
var undecided = List<Press>()

pub fn press_strider(pointer: Int, voice: Voice, time: F64) {
  withdraw(pointer)
  @undecided.push(Press { pointer, voice, time })
}

pub fn withdraw(pointer: Int) { @undecided.retain(press => press.pointer != pointer) }

// A press that hasn't been withdrawn by now was a tap.
pub fn lift(pointer: Int) {
  if @undecided.first_where(press => press.pointer == pointer) is some(lifted) {
    settle(lifted.time)
  }
}

// Taps have to be recorded in order, so each one settles the presses before it as taps too.
fn settle(time: F64) {
  while @undecided.any(press => press.time <= time) {
    oldest = @undecided.remove(0)

    // A strider can be tapped like its pad, except where a fumbled drag would then wipe out beats.
    open = playback.recording_at(oldest.time)
    if not recording.would_wipe(open, studio.courtship, oldest.voice, oldest.time) {
      record(oldest.voice, oldest.time)
    }
  }
}

pub fn tap(voice: Voice, time: F64) {
  settle(time)
  record(voice, time)
}

fn record(voice: Voice, time: F64) {
  var courtship = copy studio.courtship
  (open, outcome) = recording.hear(playback.recording_at(time), edit courtship, voice, time)
  if outcome == :began {
    playback.start_listening(open, time)
    studio.step_to(courtship)
  } else {
    playback.keep_listening(open)
    if outcome == :dropped { return }
    studio.amend(courtship)
  }

  sound.wake()
  sound.play(voice, courtship.rhythm(voice).beats.size - 1)
}

// A strider that owes a reply goes first, since its tap may move the bar.
pub fn tap_both(time: F64) {
  first = if studio.courtship.waits_for(:answer) { Voice.answer } else { Voice.call }
  tap(first, time)
  tap(first.partner(), time)
}
