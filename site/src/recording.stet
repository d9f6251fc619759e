// Turns taps into beats. Its times are the page's, in milliseconds.
import ./courtship { Courtship, same_instant }
import ./pond { Voice }
import ./rhythm { Beat, Rhythm, bar_length, shortest_rest }

// Someone who's still tapping when the bar ends would wipe out their own rhythm. So there has to be
// a silence this long before a tap starts a new one.
const closing_silence = 1500.0

// A reply that missed the bar is put this long after the last beat, with room left to finish it.
const breath = 800
const latest_reply = 3500

pub type Recording { bar_began: F64, last_tap: F64 }

// A tap begins a new bar, adds a beat to the present one, or finds no room in it.
pub type Outcome = began | added | dropped

// Takes any tap, and returns the recording that's open afterward.
pub fn hear(
  open: Recording?,
  edit courtship: Courtship,
  voice: Voice,
  time: F64,
) -> (Recording, Outcome) {
  // Only an open recording drops a tap, and then nothing changes.
  claim if result.1 == :dropped {
    open is not none and identical(courtship, old courtship)
  } else {
    not courtship.rhythm(voice).is_silent()
  }

  // Only a tap that `would_wipe` warns of can lose a beat, of either strider.
  claim if not would_wipe(open, old courtship, voice, time) {
    (every beat in old courtship.call.beats { courtship.call.beats.has(beat) })
      and (every beat in old courtship.answer.beats { courtship.answer.beats.has(beat) })
  }

  if open is some(present) and present.takes(courtship, voice, time) {
    var recording = copy present
    is_kept = recording.tap(edit courtship, voice, time)
    return (recording, if is_kept { :added } else { :dropped })
  }

  var begun = Recording.begin(edit courtship, voice, time)

  // If the partner tapped at this same instant, and missed the old bar, it joins the new one.
  if open is some(ended) and ended.just_missed_a_tap(time) {
    _ = begun.tap(edit courtship, voice.partner(), time)
  }

  (begun, :began)
}

// Whether this tap would throw beats away, to start a new courtship.
pub fn would_wipe(open: Recording?, courtship: Courtship, voice: Voice, time: F64) -> Bool {
  is_taken = open is some(present) and present.takes(courtship, voice, time)
  not is_taken and not courtship.rhythm(voice).is_silent()
}

// Starts a new bar with this tap. If the partner is still waiting for a reply, its rhythm is kept.
fn Recording.begin(edit courtship: Courtship, voice: Voice, time: F64) -> Recording {
  claim courtship.places == old courtship.places and courtship.dance == old courtship.dance
  claim if (old courtship).waits_for(voice) {
    courtship.rhythm(voice.partner()) == (old courtship).rhythm(voice.partner())
  } else {
    courtship.rhythm(voice.partner()).is_silent()
  }

  // The tap is always kept. A reply always meets a ripple, and anything else starts the bar.
  claim courtship.rhythm(voice).beats is [beat]
    and if courtship.rhythm(voice.partner()).beats.last() is some(last) {
      (beat - last).abs() < courtship.places.gap()
    } else {
      beat == 0
    }

  var first_beat: Beat = 0
  if courtship.waits_for(voice) {
    first_beat = late_reply_to(courtship.rhythm(voice.partner()))
  } else {
    courtship.silence()
  }

  _ = courtship.rhythm(voice).add(first_beat)
  Recording { bar_began: time - F64(first_beat), last_tap: time }
}

// The partner couldn't join in just beside a beat of its own, so the reply falls on such a beat.
fn late_reply_to(rhythm: Rhythm) -> Beat {
  claim every beat in rhythm.beats { beat == result or (beat - result).abs() >= shortest_rest }

  due = min((rhythm.beats.last() else 0) + breath, latest_reply)
  rhythm.beats.first_where(beat => (beat - due).abs() < shortest_rest) else due
}

// A tap that's under 5 ms late is rounded to the end of the bar, and hasn't missed it.
fn Recording.just_missed_a_tap(self, time: F64) -> Bool {
  time.is_near(@last_tap, same_instant) and @elapsed(@last_tap) >= F64(bar_length + 5)
}

pub fn Recording.elapsed(self, time: F64) -> F64 { time - @bar_began }

pub fn Recording.is_closed(self, time: F64) -> Bool {
  time > max(@last_tap, @bar_began + F64(bar_length)) + closing_silence
}

// Whether a tap belongs to this recording, or should begin another.
fn Recording.takes(self, courtship: Courtship, voice: Voice, time: F64) -> Bool {
  if courtship.waits_for(voice) {
    courtship.snap(voice, @elapsed(time)) <= bar_length
  } else {
    not @is_closed(time)
  }
}

// Returns false if the bar has ended, or has no room for the beat.
fn Recording.tap(edit self, edit courtship: Courtship, voice: Voice, time: F64) -> Bool {
  // A tap adds one beat to its own strider's rhythm, or none, and changes nothing else.
  spec before = (old courtship).rhythm(voice).beats
  claim if not result { identical(courtship, old courtship) }
  claim if result { courtship.rhythm(voice).beats.size == before.size + 1 }
  claim every beat in before { courtship.rhythm(voice).beats.has(beat) }
  claim courtship.rhythm(voice.partner()) == (old courtship).rhythm(voice.partner())
  claim courtship.places == old courtship.places and courtship.dance == old courtship.dance

  // It's kept just if it's inside the bar, and its strider has room for it.
  spec snapped = (old courtship).snap(voice, old @elapsed(time))
  spec has_room = before.size < 8 and every beat in before { (beat - snapped).abs() >= 80 }
  claim result == (0 <= snapped <= 5000 and has_room)
  claim if result {
    any beat in courtship.rhythm(voice).beats { beat == snapped }
  }

  // A tap that's kept, and is within 35 ms of a beat of the partner's, falls on that very beat.
  claim every beat in courtship.rhythm(voice.partner()).beats {
    if result and @elapsed(time).is_near(F64(beat), 35.0) {
      courtship.rhythm(voice).beats.has(beat)
    }
  }

  @last_tap = time
  beat = Beat.of(courtship.snap(voice, @elapsed(time))) else return false
  courtship.rhythm(voice).add(beat) is not none
}
