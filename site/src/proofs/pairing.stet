// The proof that compares two taps with one press of Both.
part of pairing

// In either order, a call and an answer at one instant give just what Both would at the earlier
// time: the same beats, the same recording, and the same refusal.
pub proof fn pair_is_both(start: Scene, first: Tap, second: Tap) {
  require first.voices.size == 1 and second.voices.size == 1 and are_a_pair(first, second)

  // Every time is a real one, and not NaN.
  require start == start and first.time.abs() <= 1e12

  spec both = Tap {
    voices: [:call, :answer],
    time: min(first.time, second.time),
    is_on_strider: first.is_on_strider and second.is_on_strider,
  }

  spec fresh = Stage { ear: Ear(), scene: start }
  spec by_pair = fresh.after(first).after(second)
  claim identical(by_pair.scene, fresh.after(both).scene)
  claim by_pair.refusal == fresh.after(both).refusal

  // It never loses a beat of a rhythm that's waiting for a reply, or if it's made on the striders.
  claim if start.courtship.call.is_silent()
      or start.courtship.answer.is_silent()
      or both.is_on_strider {
    recording.keeps_every_beat(start.courtship, by_pair.scene.courtship)
  }

  // The first tap is still waiting for its partner when the second comes.
  spec middle = fresh.after(first)
  prove middle.ear.left == middle.scene
  prove middle.ear.recent is [waiting]
    and identical(waiting.tap, first)
    and identical(waiting.fallback, start)
}

// A claim can't change an ear or a scene, so it steps from one of these to the next. `refusal` is
// why the latest tap was refused, if it was.
data Stage { ear: Ear, scene: Scene, refusal: Refusal? = none }

fn Stage.after(self, tap: Tap) -> Stage {
  var next = Stage { ..self, refusal: none }
  if next.ear.hear(edit next.scene, tap).outcome is :refused(why) { next.refusal = why }
  next
}
