// Hears taps one at a time, and treats a call and an answer at one instant as a pair.
import ./courtship { Courtship, same_instant }
import ./pond { Voice }
import ./recording { Outcome, Recording, Refusal }

// A strider can be tapped like its pad, except where a fumbled drag would then wipe out beats.
pub data Tap { voices: List<Voice>, time: F64, is_on_strider: Bool = false }

// All that a tap can change.
pub data Scene { open: Recording?, courtship: Courtship }

// If this tap's pair is refused, the scene goes back to `fallback`.
type Heard { tap: Tap, fallback: Scene }

// It holds the taps of the latest instant, oldest first, and the scene that they left.
pub type Ear { recent: List<Heard> = [], left: Scene? = none }

pub fn Ear.new() -> Ear { Ear {} }

// Returns what became of the tap, and which striders were heard. It fails only for a pair.
pub fn Ear.hear(edit self, edit scene: Scene, tap: Tap) -> (Outcome, List<Voice>) fails Refusal {
  // A tap from before some other change to the scene can't be taken back.
  is_unchanged = @left == scene
  @recent.retain(heard => is_unchanged and heard.tap.time.is_near(tap.time, same_instant))
  @recent.push(Heard { tap, fallback: scene })

  voices = Voice.all.filter(voice => @recent.any(heard => heard.tap.voices.has(voice)))
  if voices is [voice] {
    outcome = hear_alone(edit scene, voice, tap)
    @left = scene
    return (outcome, voices)
  }

  first = copy @recent[0]
  is_on_striders = @recent.all(heard => heard.tap.is_on_strider)
  outcome = hear_pair(edit scene, first.tap.time, is_on_striders) catch refusal {
    scene = first.fallback
    scene.open = scene.open.map(open => open.held_open(tap.time))
    @settle(scene)
    fail refusal
  }

  @settle(scene)
  (outcome, voices)
}

// What a pair has done stays done, even if one of its taps pairs with a later one.
fn Ear.settle(edit self, scene: Scene) {
  for edit heard in @recent { heard.fallback = scene }
  @left = scene
}

fn hear_alone(edit scene: Scene, voice: Voice, tap: Tap) -> Outcome {
  if tap.is_on_strider and scene.would_wipe(voice, tap.time) { return :dropped }
  (open, outcome) = recording.hear(scene.open, edit scene.courtship, voice, tap.time)
  scene.open = open
  outcome
}

// If the first tap was kept by itself, the second falls on its beat.
fn hear_pair(edit scene: Scene, time: F64, is_on_striders: Bool) -> Outcome {
  leader = recording.leader(scene.courtship)
  if is_on_striders and scene.would_wipe(leader, time) { fail Refusal.would_wipe }
  (open, outcome) = recording.hear_both(scene.open, edit scene.courtship, time)
  scene.open = open
  outcome
}

fn Scene.would_wipe(self, voice: Voice, time: F64) -> Bool {
  recording.would_wipe(@open, @courtship, voice, time)
}
