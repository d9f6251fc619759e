// The second of a tap's three layers, which tapping.stet lists. It decides whether a tap is alone,
// or makes a pair with its partner's at the same instant. Such a pair gives just what Both does, as
// `pair_is_both` proves.
import ./courtship { Courtship, same_instant }
import ./pond { Voice }
import ./recording { Outcome, Refusal, Scene }

part proofs/pairing

// A strider can be tapped like its pad, except where a fumbled drag would then wipe out beats.
pub data Tap { voices: List<Voice>, time: F64, is_on_strider: Bool = false }

// What became of a tap. For a pair, `made_on` is the courtship from before its first tap, and
// `unsounded` leaves out a strider whose tap had already been kept.
pub data Verdict { outcome: Outcome, made_on: Courtship, unsounded: List<Voice> }

// If this tap turns out to be half of a pair, the scene first goes back to `fallback`.
type RecentTap { tap: Tap, fallback: Scene, was_kept_alone: Bool }

// It holds the taps of the latest instant, oldest first, and the scene that they left.
pub type Ear { recent: List<RecentTap> = [], left: Scene? = none }

pub fn Ear.new() -> Ear { Ear {} }

pub fn Ear.hear(edit self, edit scene: Scene, tap: Tap) -> Verdict {
  spec is_alone = every other in old @recent { not other.tap.time.is_near(tap.time, 35.0) }
  spec is_refused = result.outcome is :refused(_)

  // One strider's tap with no other about is never refused, and waits for its partner.
  claim if is_alone and tap.voices.size == 1 {
    not is_refused
      and identical(@recent, [
        RecentTap { tap, fallback: old scene, was_kept_alone: result.outcome != :dropped },
      ])
      and identical(@left, some(scene))
  }

  // The second tap of a pair takes back the first, and either adds nothing or only shared beats.
  claim if old @recent is [first] and old @left == old scene and are_a_pair(first.tap, tap) {
    result.made_on == first.fallback.courtship
      and if is_refused {
        scene.courtship == first.fallback.courtship
      } else {
        shares_a_beat(scene.courtship)
          and recording.are_new_beats_shared(first.fallback.courtship, scene.courtship)
      }
  }

  // Both is a pair by itself.
  claim if is_alone and are_a_pair(tap, tap) {
    if is_refused {
      scene.courtship == old scene.courtship
    } else {
      shares_a_beat(scene.courtship)
        and recording.are_new_beats_shared(old scene.courtship, scene.courtship)
    }
  }

  // A tap from before some other change to the scene can't be taken back.
  is_unchanged = @left == scene
  @recent.retain(other => is_unchanged and other.tap.time.is_near(tap.time, same_instant))

  verdict = if tap.voices is [voice] and not @has_recent(voice.partner()) {
    @hear_alone(edit scene, voice, tap)
  } else {
    @hear_pair(edit scene, tap)
  }

  @left = scene
  verdict
}

fn Ear.has_recent(self, voice: Voice) -> Bool { @recent.any(other => other.tap.voices.has(voice)) }

// The tap is recorded at once, since its partner may never come.
fn Ear.hear_alone(edit self, edit scene: Scene, voice: Voice, tap: Tap) -> Verdict {
  before = copy scene
  outcome = if tap.is_on_strider and scene.would_wipe(voice, tap.time) {
    Outcome.dropped
  } else {
    scene.record_tap(voice, tap.time)
  }

  @recent.push(RecentTap { tap, fallback: before, was_kept_alone: outcome != :dropped })
  Verdict { outcome, made_on: before.courtship, unsounded: [voice] }
}

// Whatever the first tap did by itself is taken back, and the pair is recorded as Both would be.
fn Ear.hear_pair(edit self, edit scene: Scene, tap: Tap) -> Verdict {
  @recent.push(RecentTap { tap, fallback: scene, was_kept_alone: false })
  first = copy @recent[0]
  scene = first.fallback
  time = min(first.tap.time, tap.time)
  is_on_striders = @recent.all(other => other.tap.is_on_strider)
  outcome = if is_on_striders and scene.would_wipe(scene.leader(), time) {
    Outcome.refused(:would_wipe)
  } else {
    scene.record_pair(time) catch why { Outcome.refused(why) }
  }

  if outcome is :refused(_) { scene.hold_open(time) }

  // What a pair has done stays done, even if one of its taps pairs with a later one.
  for edit other in @recent { other.fallback = scene }

  unsounded = Voice.all.filter(
    voice => not @recent.any(other => other.was_kept_alone and other.tap.voices.has(voice))
  )
  Verdict { outcome, made_on: first.fallback.courtship, unsounded }
}

spec fn are_a_pair(first: Tap, second: Tap) -> Bool {
  first.time.is_near(second.time, 35.0)
    and (first.voices.has(:call) or second.voices.has(:call))
    and (first.voices.has(:answer) or second.voices.has(:answer))
}

spec fn shares_a_beat(courtship: Courtship) -> Bool {
  any beat in courtship.call.beats { courtship.answer.beats.has(beat) }
}
