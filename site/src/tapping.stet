// What a tap does to the page. A tap goes through three layers:
//
// 1. This file decides when a press has become a tap, and afterward shows and sounds what it did.
// 2. pairing.stet *hears* it, and decides whether it's alone or half of a pair.
// 3. recording.stet *records* the tap or the pair, and decides which beats it makes.
import ./courtship { Courtship }
import ./pairing { Ear, Tap, Verdict }
import ./playback
import ./pond { Voice }
import ./recording { Refusal, Scene }
import ./sound
import ./studio

data Press { pointer: Int, voice: Voice, time: F64 }
data Refused { why: Refusal, on: Courtship }

// Presses on the striders, oldest first. Each may yet turn out to be a tap or a drag.
var undecided = List<Press>()
var ear = Ear()

// Why the latest pair of taps was refused. It's shown for a while, or until the courtship changes.
var refused: Refused? = none
pub live refusal: Refusal? = if @refused?.on == studio.courtship { @refused?.why } else { none }

pub fn press_strider(pointer: Int, voice: Voice, time: F64) {
  withdraw(pointer)
  @undecided.push(Press { pointer, voice, time })
}

pub fn withdraw(pointer: Int) { @undecided.retain(press => press.pointer != pointer) }

// A press that hasn't been withdrawn by now was a tap.
pub fn lift(pointer: Int) {
  if @undecided.first_where(press => press.pointer == pointer) is some(lifted) {
    confirm_presses_until(lifted.time)
  }
}

// Taps have to be recorded in order, so each one makes the presses before it taps too.
fn confirm_presses_until(time: F64) {
  while @undecided.any(press => press.time <= time) {
    oldest = @undecided.remove(0)
    carry_out(Tap { voices: [oldest.voice], time: oldest.time, is_on_strider: true })
  }
}

pub fn tap(voices: [Voice], time: F64) {
  studio.show(:blueprint)
  confirm_presses_until(time)
  carry_out(Tap { voices, time })
}

fn carry_out(made: Tap) {
  var scene = Scene { open: playback.recording_at(made.time), courtship: studio.courtship }
  verdict = @ear.hear(edit scene, made)

  // A pair's first tap may already have been kept, and may even have begun a recording.
  is_taken_back = verdict.made_on != studio.courtship
  if is_taken_back { studio.take_back_tap(verdict.made_on) }

  match scene.open {
    some(open) if verdict.outcome == :began => {
      playback.start_listening(open, made.time)
      studio.begin_taps(scene.courtship)
    }
    some(open) => {
      playback.keep_listening(open)
      studio.add_tap(scene.courtship)
    }
    none => if is_taken_back { playback.finish() }
  }

  match verdict.outcome {
    :began | :added => {
      @refused = none
      sound_new_beats(verdict, scene.courtship)
    }
    :dropped => {}
    :refused(why) => explain(why)
  }
}

// A pair that falls on a beat which a strider already has doesn't sound that one again.
fn sound_new_beats(verdict: Verdict, courtship: Courtship) {
  for voice in verdict.unsounded {
    rhythm = courtship.rhythm(voice)
    if verdict.outcome == :began or rhythm != verdict.made_on.rhythm(voice) {
      sound.wake()
      sound.play(voice, rhythm.beats.size - 1)
    }
  }
}

action explain(why: Refusal) {
  restart if running

  @refused = Refused { why, on: studio.courtship }
  await sleep(5s)
  @refused = none
}
