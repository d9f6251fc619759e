// The clock that plays a courtship out.
import ./pond { Voice }
import ./recording { Recording }
import ./rhythm { bar_length }
import ./sound
import ./studio
import ./timeline { Timeline }

// After a change, the finished sheet lingers for a moment, and then unfolds faster than usual.
const linger = 1400.0
const brisk = 3.0

// A hidden tab gets no frames, and shouldn't skip ahead when it's shown again.
const longest_frame = 250.0

type Motion = still | lingering(left: F64) | playing(speed: F64) | listening(Recording)

var clock = 0.0
var motion = Motion.still

// The recording that has run its course, until the sheet moves on to something else.
var lapsed: Recording? = none

pub live timeline = Timeline(studio.courtship)
pub live time = Size(@clock.to_int_clamped(0, @timeline.end()))
pub live instant = @timeline.at(@time)
pub live is_moving = @motion is not :still
pub live is_over = @time == @timeline.end()
pub live recording: Recording? = if @motion is :listening(open) { open } else { none }
pub live is_listening = @recording is not none and @time < bar_length

pub fn pause() { @motion = :still }
pub fn finish() { seek(@timeline.end()) }

pub fn seek(to: Int) {
  @clock = F64(to)
  @motion = :still
  @lapsed = none
}

pub fn play() {
  if @is_over { @clock = 0.0 }
  @motion = :playing(1.0)
}

pub fn unfold_soon() {
  if not studio.is_print { @motion = :lingering(linger) }
}

pub fn unfold() {
  play_unasked(0.0, brisk)
  @lapsed = none
}

// The recording that was open when a tap was made, which may be long before the page hears of it.
pub fn recording_at(time: F64) -> Recording? {
  latest = try (if @recording is none { @lapsed } else { @recording })
  if latest.is_closed(time) { none } else { latest }
}

pub fn start_listening(begun: Recording, now: F64) {
  @clock = begun.elapsed(now)
  keep_listening(begun)
}

pub fn keep_listening(open: Recording) { @motion = :listening(open) }

// Someone who prefers less motion gets the finished sheet, unless they press Play. So does
// someone who's looking at the print.
fn play_unasked(from: F64, speed: F64) {
  if studio.is_print or Window.matches_media("(prefers-reduced-motion: reduce)") {
    finish()
  } else {
    @clock = from
    @motion = :playing(speed)
  }
}

// The page opens partway through, so that there's lace to see at once, and more being made.
// A link may already have started a courtship of its own.
task open_midway {
  if not @is_moving { play_unasked(F64(@timeline.end()) * 0.25, 0.5) }
}

task run_clock {
  run while @is_moving

  var last_frame = await Window.next_frame()
  loop {
    frame = await Window.next_frame()
    tick(frame, min(frame - last_frame, longest_frame))
    last_frame = frame
  }
}

fn tick(frame: F64, elapsed: F64) {
  match @motion {
    :still => {}
    :lingering(left) => if left > elapsed { @motion = :lingering(left - elapsed) } else { unfold() }
    :listening(open) => {
      @clock = open.elapsed(frame)
      if open.is_closed(frame) {
        play_unasked(F64(@time), 1.0)
        @lapsed = open
      }
    }
    :playing(speed) => {
      step = elapsed * speed * @timeline.pace(@time)
      sound_beats(@clock, @clock + step)
      @clock += step
      if @is_over { pause() }
    }
  }
}

// Only the first exchange is heard, since the later ones go by too fast to be a tune.
fn sound_beats(from: F64, to: F64) {
  for voice in Voice.all {
    for index, beat in studio.courtship.rhythm(voice).beats {
      if from <= F64(beat) < to { sound.play(voice, index) }
    }
  }
}
