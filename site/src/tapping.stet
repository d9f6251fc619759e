// What a tap does to the page.
import ./courtship { Courtship }
import ./pairing { Ear, Hearing, Tap }
import ./playback
import ./pond { Voice }
import ./recording { Refusal, Scene }
import ./sound
import ./studio

data Press { pointer: Int, voice: Voice, time: F64 }
data Refused { why: Refusal, on: Courtship }

// Presses on the striders, oldest first. Each may yet turn out to be a tap or a drag.
var undecided = List<Press>()
var ear = Ear()

// Why the latest pair of taps was refused. It's shown for a while, or until the courtship changes.
var refused: Refused? = none
pub live refusal: Refusal? = if @refused?.on == studio.courtship { @refused?.why } else { none }

pub fn press_strider(pointer: Int, voice: Voice, time: F64) {
  withdraw(pointer)
  @undecided.push(Press { pointer, voice, time })
}

pub fn withdraw(pointer: Int) { @undecided.retain(press => press.pointer != pointer) }

// A press that hasn't been withdrawn by now was a tap.
pub fn lift(pointer: Int) {
  if @undecided.first_where(press => press.pointer == pointer) is some(lifted) {
    settle(lifted.time)
  }
}

// Taps have to be recorded in order, so each one settles the presses before it as taps too.
fn settle(time: F64) {
  while @undecided.any(press => press.time <= time) {
    oldest = @undecided.remove(0)
    record(Tap { voices: [oldest.voice], time: oldest.time, is_on_strider: true })
  }
}

pub fn tap(voices: [Voice], time: F64) {
  studio.show(:blueprint)
  settle(time)
  record(Tap { voices, time })
}

fn record(made: Tap) {
  var scene = Scene { open: playback.recording_at(made.time), courtship: studio.courtship }
  Hearing { outcome, made_on, voices } = @ear.hear(edit scene, made) catch why {
    refuse(why, scene)
    return
  }

  open = scene.open else return
  if outcome != :dropped { @refused = none }
  if made_on != studio.courtship { studio.retract(made_on) }
  if outcome == :began {
    playback.start_listening(open, made.time)
    studio.step_to(scene.courtship)
  } else {
    playback.keep_listening(open)
    studio.amend(scene.courtship)
  }

  for voice in voices {
    rhythm = scene.courtship.rhythm(voice)
    if outcome == :began or rhythm != made_on.rhythm(voice) {
      sound.wake()
      sound.play(voice, rhythm.beats.size - 1)
    }
  }
}

// The pair's first tap may have been kept, and may even have begun a recording.
fn refuse(why: Refusal, scene: Scene) {
  is_taken_back = scene.courtship != studio.courtship
  if is_taken_back { studio.retract(scene.courtship) }
  if scene.open is some(open) {
    playback.keep_listening(open)
  } else if is_taken_back {
    playback.finish()
  }

  explain(why)
}

action explain(why: Refusal) {
  restart if running

  @refused = Refused { why, on: studio.courtship }
  await sleep(5s)
  @refused = none
}
