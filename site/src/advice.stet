// A sentence about what's happening on the pond, and what to do next.
import ./courtship { Courtship }
import ./pond { Voice }
import ./recording { Refusal }
import ./rhythm { most_beats, shortest_rest }

const wait_first = "Wait a moment before you tap again."

pub fn while_listening(courtship: Courtship) -> Text {
  for voice in Voice.all {
    if courtship.waits_for(voice) { return "Listening… now reply on {voice.label}." }
  }

  if courtship.call.is_full() or courtship.answer.is_full() {
    "Listening… a strider remembers only {most_beats} beats."
  } else {
    "Listening until the five seconds are up…"
  }
}

// While a recording is closing, it takes only a reply that's still owed.
pub fn afterward(courtship: Courtship, is_closing: Bool, is_over: Bool) -> Text {
  for voice in Voice.all {
    if courtship.waits_for(voice) {
      return "No reply, so the pond stays blank. You can still tap {voice.label}."
    }
  }

  if courtship.is_silent() {
    "The pond is still. Tap a few beats on Call, and then a few on Answer."
  } else if courtship.petal().is_empty() {
    next = if is_closing { wait_first } else { "Reply sooner, or start farther apart." }
    "These ripples never meet. {next}"
  } else if is_closing {
    "The five seconds are up. {wait_first}"
  } else if is_over {
    "Their feet touch. Save the sheet, or tap to begin another."
  } else {
    "They're courting. For a new one, tap a few beats on Call, then Answer."
  }
}

pub fn after_refusal(
  why: Refusal,
  courtship: Courtship,
  is_listening: Bool,
  is_open: Bool,
) -> Text {
  reason = match why {
    :full(voice) => "{voice.label} already has {most_beats} beats."
    :too_soon(voice) => "{voice.label} needs {shortest_rest} ms between beats."
    :missed_bar => "the five seconds were up."
    :would_wipe => "they'd wipe out the rhythms. Press Clear, or use the pads."
  }

  next = if is_listening {
    " Still listening…"
  } else if Voice.all.first_where(voice => courtship.waits_for(voice)) is some(voice) {
    " You can still tap {voice.label}."
  } else if is_open {
    " {wait_first}"
  } else {
    ""
  }

  "Neither tap was kept: {reason}{next}"
}
