import ./helpers { courtship_of }
import ./rhythm { Beat }

type Session {
  ear: Ear = Ear(),
  scene: Scene = Scene { open: none, courtship: courtship_of([], []) },
}

fn Session.tap(edit self, voices: [Voice], time: F64) -> Refusal? {
  if @scene.open?.is_closed(time) == true { @scene.open = none }
  if @ear.hear(edit @scene, Tap { voices, time }).outcome is :refused(why) { why } else { none }
}

// Makes each tap after its rest, and returns the time of the last too.
fn session_after(taps: [(Voice, Rest)]) -> (Session, F64) {
  var session = Session {}, now = 1000.0
  for (voice, rest) in taps {
    now += F64(rest)
    _ = session.tap([voice], now)
  }

  (session, now)
}

// A strider remembers eight beats, so these leave room for one more.
type Rest = Int where 0 <= it <= 7000
type EarlierTaps = List<(Voice, Rest)> where it.size <= 7

test "two taps at one instant draw a straight line, whenever they come" (earlier: EarlierTaps) {
  (session, now) = session_after(earlier)
  for delay in 0..7000 by 10 {
    for first in Voice.all {
      for lag in [0.0, 30.0] { expect_together(session, first, now + F64(delay), lag) }
    }
  }
}

fn expect_together(start: Session, first: Voice, time: F64, lag: F64) {
  var session = copy start
  _ = session.tap([first], time)
  _ = session.tap([first.partner()], time + lag)
  (before, after) = (start.scene.courtship, session.scene.courtship)

  if start.scene.open is some(present) {
    // A strider can't tap twice in 80 ms, and snapping may bring a tap 35 ms nearer.
    at = present.elapsed(time)
    beats = before.call.beats + before.answer.beats
    if at <= 5035.0 and beats.any(beat => at.is_near(F64(beat), 115.0)) { return }

    // Once both have had their five seconds, taps are ignored until there's a silence.
    is_answered = not before.call.is_silent() and not before.answer.is_silent()
    if is_answered and at >= 5005.0 and not present.is_closed(time) {
      expect after == before
      return
    }
  }

  expect shared_beats(after) > shared_beats(before) or after == courtship_of([0], [0])
}

fn shared_beats(courtship: Courtship) -> Int {
  courtship.call.beats.count(beat => courtship.answer.beats.has(beat))
}

// The rests are mostly short, so that a strider is often full, or has only just tapped.
type ShortRest = Int where 0 <= it <= 700
type BusyTaps = List<(Voice, ShortRest)> where it.size <= 18

test "two taps at one instant share a beat or change nothing, whenever they come" (
  earlier: BusyTaps,
) {
  (session, now) = session_after(earlier.map(((voice, rest)) => (voice, Rest(rest))))
  for delay in 36..7000 by 9 {
    for first in Voice.all {
      for lag in [0.0, 35.0] {
        expect_both_or_neither(session, first, now + F64(delay), lag)
      }
    }
  }
}

fn expect_both_or_neither(start: Session, first: Voice, time: F64, lag: F64) {
  var session = copy start
  _ = session.tap([first], time)
  refusal = session.tap([first.partner()], time + lag)
  (before, after) = (start.scene.courtship, session.scene.courtship)
  expect after == before
    or shared_beats(after) > shared_beats(before)
    or after == courtship_of([0], [0])

  // Either they share a beat at that very instant, or the reason that's given is true.
  at = session.scene.open?.elapsed(time) else 0.0
  is_in_bar = session.scene.open is not none and at < 5005.0
  match refusal {
    none => {
      expect after.call.beats.any(
        beat => after.answer.beats.has(beat) and at.is_near(F64(beat), 35.0)
      )
    }
    some(:full(voice)) => expect before.rhythm(voice).beats.size == 8
    some(:too_soon(voice)) => {
      expect not is_in_bar or before.rhythm(voice).beats.any(beat => at.is_near(F64(beat), 115.0))
    }
    some(:missed_bar) => expect not is_in_bar
    some(:would_wipe) => panic("no strider was touched")
  }

  if refusal is not none { expect after == before }
}

type Pad = call | answer | both
type BeatCount = Int where 0 <= it <= 8
type Gap = Int where 0 <= it <= 60
type Flurry = List<(Pad, Gap)> where it.size <= 12

test "in a flurry, what any two taps at one instant add is shared, and stays so" (
  earlier: BeatCount,
  flurry: Flurry,
) {
  for busy in Voice.all {
    var session = Session {}, now = 0.0
    for _ in 0..earlier {
      now += 300.0
      _ = session.tap([busy], now)
    }

    now += 50.0
    start = copy session.scene.courtship
    var taps = List<(Pad, F64, Courtship, Courtship)>()
    for (pad, gap) in flurry {
      now += F64(gap)
      before = copy session.scene.courtship
      voices: List<Voice> = match pad {
        :call => [:call]
        :answer => [:answer]
        :both => [:call, :answer]
      }

      _ = session.tap(voices, now)
      taps.push((pad, now, before, session.scene.courtship))
    }

    end = session.scene.courtship
    expect gained(end, start).is_empty()
    for index, (pad, time, before, _) in taps {
      for (other, later, _, after) in taps[index..] {
        if later - time > 35.0 or (pad == other and pad != :both) { continue }
        for beat in gained(before, after) {
          expect end.call.beats.has(beat) and end.answer.beats.has(beat)
        }
      }
    }
  }
}

// The beats that either strider has in `to` and lacks in `from`.
fn gained(from: Courtship, to: Courtship) -> List<Beat> {
  Voice.all.flat_map(
    voice => to.rhythm(voice).beats.filter(beat => not from.rhythm(voice).beats.has(beat))
  )
}

test "a second tap joins the first's beat, though rounding has moved that over 35 ms away" {
  var session = Session {}
  for (voice, time) in [(Voice.call, 0.0), (:answer, 504.0), (:call, 538.0)] {
    expect session.tap([voice], time) is none
  }

  expect session.scene.courtship == courtship_of([0, 500], [500])
}

test "a pair does just what Both does, whenever it comes and in either order" (earlier: BusyTaps) {
  (session, now) = session_after(earlier.map(((voice, rest)) => (voice, Rest(rest))))
  for delay in 36..9000 by 19 {
    time = now + F64(delay)
    var by_both = copy session
    refusal = by_both.tap([:call, :answer], time)
    for first in Voice.all {
      for lag in [0.0, 35.0] {
        var by_pair = copy session
        _ = by_pair.tap([first], time)
        expect by_pair.tap([first.partner()], time + lag) == refusal
        expect by_pair.scene == by_both.scene
      }
    }
  }
}
