// Hears taps one at a time, and treats a call and an answer at one instant as a pair.
import ./courtship { Courtship, same_instant }
import ./pond { Voice }
import ./recording { Outcome, Refusal, Scene }

// A strider can be tapped like its pad, except where a fumbled drag would then wipe out beats.
pub data Tap { voices: List<Voice>, time: F64, is_on_strider: Bool = false }

// If this tap turns out to be half of a pair, the scene first goes back to `fallback`.
type Heard { tap: Tap, fallback: Scene, was_kept_alone: Bool = false }

// What became of a tap, and the courtship that it was made on, which for a pair is the one before
// its first tap. `voices` leaves out a strider whose tap had already been kept.
pub data Hearing { outcome: Outcome, made_on: Courtship, voices: List<Voice> }

// It holds the taps of the latest instant, oldest first, and the scene that they left.
pub type Ear { recent: List<Heard> = [], left: Scene? = none }

pub fn Ear.new() -> Ear { Ear {} }

// It fails only for a pair.
pub fn Ear.hear(edit self, edit scene: Scene, tap: Tap) -> Hearing fails Refusal {
  spec is_alone = every heard in old @recent { not heard.tap.time.is_near(tap.time, 35.0) }

  // One strider's tap with no other about is never refused, and waits for its partner.
  claim if is_alone and tap.voices.size == 1 {
    succeeds
      and identical(@recent, [
        Heard { tap, fallback: old scene, was_kept_alone: result.outcome != :dropped },
      ])
      and identical(@left, some(scene))
  }

  // The second tap of a pair takes back the first, and either adds nothing or only shared beats.
  claim if old @recent is [first] and old @left == old scene and are_a_pair(first.tap, tap) {
    if fails {
      scene.courtship == first.fallback.courtship
    } else {
      shares_a_beat(scene.courtship)
        and recording.are_new_beats_shared(first.fallback.courtship, scene.courtship)
        and result.made_on == first.fallback.courtship
    }
  }

  // Both is a pair by itself.
  claim if is_alone and are_a_pair(tap, tap) {
    if fails {
      scene.courtship == old scene.courtship
    } else {
      shares_a_beat(scene.courtship)
        and recording.are_new_beats_shared(old scene.courtship, scene.courtship)
    }
  }

  // A tap from before some other change to the scene can't be taken back.
  is_unchanged = @left == scene
  @recent.retain(heard => is_unchanged and heard.tap.time.is_near(tap.time, same_instant))
  @recent.push(Heard { tap, fallback: scene })

  if tap.voices is [voice] and not @recent.any(heard => heard.tap.voices.has(voice.partner())) {
    made_on = copy scene.courtship
    outcome = hear_alone(edit scene, voice, tap)
    @recent[@recent.size - 1].was_kept_alone = outcome != :dropped
    @left = scene
    return Hearing { outcome, made_on, voices: [voice] }
  }

  // Whatever the first tap did by itself, the pair is heard afresh, as Both would have been.
  first = copy @recent[0]
  scene = first.fallback
  time = min(first.tap.time, tap.time)
  is_on_striders = @recent.all(heard => heard.tap.is_on_strider)
  outcome = hear_pair(edit scene, time, is_on_striders) catch refusal {
    scene.hold_open(time)
    @settle(scene)
    fail refusal
  }

  @settle(scene)
  voices = Voice.all.filter(
    voice => not @recent.any(heard => heard.was_kept_alone and heard.tap.voices.has(voice))
  )
  Hearing { outcome, made_on: first.fallback.courtship, voices }
}

// What a pair has done stays done, even if one of its taps pairs with a later one.
fn Ear.settle(edit self, scene: Scene) {
  for edit heard in @recent { heard.fallback = scene }
  @left = scene
}

fn hear_alone(edit scene: Scene, voice: Voice, tap: Tap) -> Outcome {
  if tap.is_on_strider and scene.would_wipe(voice, tap.time) { return :dropped }
  scene.record_tap(voice, tap.time)
}

fn hear_pair(edit scene: Scene, time: F64, is_on_striders: Bool) -> Outcome {
  if is_on_striders and scene.would_wipe(scene.leader(), time) { fail Refusal.would_wipe }
  scene.record_pair(time)
}

// In either order, a call and an answer at one instant give just what Both would at the earlier
// time: the same beats, the same recording, and the same refusal.
pub proof fn pair_is_both(start: Scene, first: Tap, second: Tap) {
  require first.voices.size == 1 and second.voices.size == 1 and are_a_pair(first, second)

  // Every time is a real one, and not NaN.
  require start == start and first.time.abs() <= 1e12

  spec both = Tap {
    voices: [:call, :answer],
    time: min(first.time, second.time),
    is_on_strider: first.is_on_strider and second.is_on_strider,
  }

  spec fresh = Stage { ear: Ear(), scene: start }
  spec by_pair = fresh.after(first).after(second)
  claim identical(by_pair.scene, fresh.after(both).scene)
  claim by_pair.refusal == fresh.after(both).refusal

  // It never loses a beat of a rhythm that's waiting for a reply, or if it's made on the striders.
  claim if start.courtship.call.is_silent()
      or start.courtship.answer.is_silent()
      or both.is_on_strider {
    recording.keeps_every_beat(start.courtship, by_pair.scene.courtship)
  }

  // The first tap is still waiting for its partner when the second comes.
  spec middle = fresh.after(first)
  prove middle.ear.left == middle.scene
  prove middle.ear.recent is [heard]
    and identical(heard.tap, first)
    and identical(heard.fallback, start)
}

// An ear, its scene, and why it refused the latest tap, if it did.
data Stage { ear: Ear, scene: Scene, refusal: Refusal? = none }

fn Stage.after(self, tap: Tap) -> Stage {
  var next = Stage { ..self, refusal: none }
  _ = next.ear.hear(edit next.scene, tap) catch refusal { next.refusal = refusal }
  next
}

spec fn are_a_pair(first: Tap, second: Tap) -> Bool {
  first.time.is_near(second.time, 35.0)
    and (first.voices.has(:call) or second.voices.has(:call))
    and (first.voices.has(:answer) or second.voices.has(:answer))
}

spec fn shares_a_beat(courtship: Courtship) -> Bool {
  any beat in courtship.call.beats { courtship.answer.beats.has(beat) }
}
