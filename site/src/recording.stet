// The last of a tap's three layers, which tapping.stet lists. It decides which bar a tap or a pair
// goes in, and which beats it makes. Its times are the page's, in milliseconds.
import ./courtship { Courtship, same_instant }
import ./pond { Voice }
import ./rhythm { Beat, Rhythm, bar_length, shortest_rest }

// Someone who's still tapping when the bar ends would wipe out their own rhythm. So there has to be
// a silence this long before a tap starts a new one.
const closing_silence = 1500.0

// A reply that missed the bar is put this long after the last beat, with room left to finish it.
const breath = 800
const latest_reply = 3500

pub type Recording { bar_began: F64, last_tap: F64 }

// All that a tap can change.
pub data Scene { open: Recording?, courtship: Courtship }

// A tap or a pair begins a new bar, or adds to the present one. If it can't, a lone tap is dropped
// with nothing said, and a pair is refused.
pub type Outcome = began | added | dropped | refused(Refusal)

// Why two taps at one instant can't both be kept.
pub type Refusal = full(Voice) | too_soon(Voice) | missed_bar | would_wipe

// Records one strider's tap, and leaves a recording open.
pub fn Scene.record_tap(edit self, voice: Voice, time: F64) -> Outcome {
  claim @open is not none

  // Only an open recording drops a tap, and then no beat changes.
  claim if result == :dropped {
    old @open is not none and identical(@courtship, old @courtship)
  } else {
    not @courtship.rhythm(voice).is_silent()
  }

  // Only a tap that `would_wipe` warns of can lose a beat, of either strider.
  claim if not (old self).would_wipe(voice, time) { keeps_every_beat(old @courtship, @courtship) }

  // Real times never make a NaN, which wouldn't equal itself.
  claim if old @open == old @open and time.abs() <= 1e12 { @open == @open }

  if @open is some(present) and present.takes(@courtship, voice, time) {
    var recording = copy present
    is_kept = recording.tap(edit @courtship, voice, time)
    @open = recording
    return if is_kept { :added } else { :dropped }
  }

  @open = Recording.begin(edit @courtship, voice, time)
  :began
}

// Records a tap of each strider at one instant, and either keeps both or changes nothing.
pub fn Scene.record_pair(edit self, time: F64) -> Outcome {
  claim if fails { identical(self, old self) } else { @open is not none }
  claim are_new_beats_shared(old @courtship, @courtship)

  // They then share a beat, which is at this instant unless it begins a bar.
  claim if succeeds {
    any beat in @courtship.call.beats {
      @courtship.answer.beats.has(beat)
        and (result == :began
          or (old @open is some(present)
            and beat == beat_for_both(old @courtship, present.elapsed(time))))
    }
  }

  // A recording refuses them just if they're outside its bar, or a strider has no room.
  claim if old @open is some(present) and present.takes(old @courtship, old @leader(), time) {
    succeeds
      == (Beat.of(beat_for_both(old @courtship, present.elapsed(time))) is some(beat)
        and can_have(old @courtship.call, beat)
        and can_have(old @courtship.answer, beat))
  }

  // A new courtship is never refused, and nothing else loses a beat.
  claim if (old self).would_wipe(old @leader(), time) {
    succeeds and @courtship.call.beats == [0] and @courtship.answer.beats == [0]
  } else {
    keeps_every_beat(old @courtship, @courtship)
  }

  voice = @leader()
  if @open is some(present) and present.takes(@courtship, voice, time) {
    beat = Beat.of(beat_for_both(@courtship, present.elapsed(time))) else fail Refusal.missed_bar
    share(edit @courtship, beat)
    @hold_open(time)
    return :added
  }

  var renewed = copy @courtship
  begun = Recording.begin(edit renewed, voice, time)
  share(edit renewed, renewed.rhythm(voice).beats[0])
  self = Scene { open: begun, courtship: renewed }
  :began
}

// Whether this tap would throw beats away, to start a new courtship.
pub fn Scene.would_wipe(self, voice: Voice, time: F64) -> Bool {
  is_taken = @open is some(present) and present.takes(@courtship, voice, time)
  not is_taken and not @courtship.rhythm(voice).is_silent()
}

// Of two taps together, that of a strider that owes a reply decides which bar they go in.
pub fn Scene.leader(self) -> Voice {
  if @courtship.waits_for(:answer) { :answer } else { :call }
}

// Any tap breaks the silence that closes a recording, even one that isn't kept.
pub fn Scene.hold_open(edit self, time: F64) {
  if edit @open is some(present) { present.last_tap = time }
}

pub spec fn keeps_every_beat(before: Courtship, after: Courtship) -> Bool {
  (every beat in before.call.beats { after.call.beats.has(beat) })
    and (every beat in before.answer.beats { after.answer.beats.has(beat) })
}

// Neither strider has gained a beat that the other lacks, which would draw only curves.
pub spec fn are_new_beats_shared(before: Courtship, after: Courtship) -> Bool {
  (every beat in after.call.beats { before.call.beats.has(beat) or after.answer.beats.has(beat) })
    and (every beat in after.answer.beats {
      before.answer.beats.has(beat) or after.call.beats.has(beat)
    })
}

// Either strider's beat if there's one at about this time, or else the nearest hundredth.
fn beat_for_both(courtship: Courtship, elapsed: F64) -> Int {
  claim if elapsed.abs() <= 1e9 { elapsed.is_near(F64(result), 35.0) }
  claim if (any beat in courtship.call.beats + courtship.answer.beats {
    elapsed.is_near(F64(beat), 35.0)
  }) {
    any beat in courtship.call.beats + courtship.answer.beats { beat == result }
  }

  is_by_call = courtship.call.beats.any(beat => elapsed.is_near(F64(beat), same_instant))
  courtship.snap(if is_by_call { :answer } else { :call }, elapsed)
}

// Gives this beat to each strider that hasn't got it, or to neither.
fn share(edit courtship: Courtship, beat: Beat) {
  claim succeeds == (can_have(old courtship.call, beat) and can_have(old courtship.answer, beat))
  claim if fails { identical(courtship, old courtship) }
  claim if succeeds {
    courtship.call.beats.has(beat) and courtship.answer.beats.has(beat)
  }

  var shared = copy courtship
  for voice in Voice.all {
    edit rhythm = shared.rhythm(voice)
    if not rhythm.beats.has(beat) and rhythm.add(beat) is none {
      fail if rhythm.is_full() { Refusal.full(voice) } else { Refusal.too_soon(voice) }
    }
  }

  courtship = shared
}

spec fn can_have(rhythm: Rhythm, beat: Beat) -> Bool {
  rhythm.beats.has(beat)
    or (rhythm.beats.size < 8 and every other in rhythm.beats { (other - beat).abs() >= 80 })
}

// Starts a new bar with this tap. If the partner is still waiting for a reply, its rhythm is kept.
fn Recording.begin(edit courtship: Courtship, voice: Voice, time: F64) -> Recording {
  claim courtship.places == old courtship.places and courtship.dance == old courtship.dance
  claim if (old courtship).waits_for(voice) {
    courtship.rhythm(voice.partner()) == (old courtship).rhythm(voice.partner())
  } else {
    courtship.rhythm(voice.partner()).is_silent()
  }

  // The tap is always kept. A reply always meets a ripple, and anything else starts the bar.
  claim courtship.rhythm(voice).beats is [beat]
    and if courtship.rhythm(voice.partner()).beats.last() is some(last) {
      (beat - last).abs() < courtship.places.gap()
    } else {
      beat == 0
    }

  var first_beat: Beat = 0
  if courtship.waits_for(voice) {
    first_beat = late_reply_to(courtship.rhythm(voice.partner()))
  } else {
    courtship.silence()
  }

  _ = courtship.rhythm(voice).add(first_beat)
  Recording { bar_began: time - F64(first_beat), last_tap: time }
}

// The partner couldn't join in just beside a beat of its own, so the reply falls on such a beat.
fn late_reply_to(rhythm: Rhythm) -> Beat {
  claim every beat in rhythm.beats { beat == result or (beat - result).abs() >= shortest_rest }

  due = min((rhythm.beats.last() else 0) + breath, latest_reply)
  rhythm.beats.first_where(beat => (beat - due).abs() < shortest_rest) else due
}

pub fn Recording.elapsed(self, time: F64) -> F64 { time - @bar_began }

pub fn Recording.is_closed(self, time: F64) -> Bool {
  time > max(@last_tap, @bar_began + F64(bar_length)) + closing_silence
}

// Whether a tap belongs to this recording, or should begin another.
fn Recording.takes(self, courtship: Courtship, voice: Voice, time: F64) -> Bool {
  if courtship.waits_for(voice) {
    courtship.snap(voice, @elapsed(time)) <= bar_length
  } else {
    not @is_closed(time)
  }
}

// Returns false if the bar has ended, or has no room for the beat.
fn Recording.tap(edit self, edit courtship: Courtship, voice: Voice, time: F64) -> Bool {
  // A tap adds one beat to its own strider's rhythm, or none, and changes nothing else.
  spec before = (old courtship).rhythm(voice).beats
  claim if not result { identical(courtship, old courtship) }
  claim if result { courtship.rhythm(voice).beats.size == before.size + 1 }
  claim every beat in before { courtship.rhythm(voice).beats.has(beat) }
  claim courtship.rhythm(voice.partner()) == (old courtship).rhythm(voice.partner())
  claim courtship.places == old courtship.places and courtship.dance == old courtship.dance

  // It's kept just if it's inside the bar, and its strider has room for it.
  spec snapped = (old courtship).snap(voice, old @elapsed(time))
  spec has_room = before.size < 8 and every beat in before { (beat - snapped).abs() >= 80 }
  claim result == (0 <= snapped <= 5000 and has_room)
  claim if result {
    any beat in courtship.rhythm(voice).beats { beat == snapped }
  }

  // A tap that's kept, and is within 35 ms of a beat of the partner's, falls on that very beat.
  claim every beat in courtship.rhythm(voice.partner()).beats {
    if result and @elapsed(time).is_near(F64(beat), 35.0) {
      courtship.rhythm(voice).beats.has(beat)
    }
  }

  @last_tap = time
  beat = Beat.of(courtship.snap(voice, @elapsed(time))) else return false
  courtship.rhythm(voice).add(beat) is not none
}
