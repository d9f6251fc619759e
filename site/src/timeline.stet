// The course of a courtship. Each exchange takes one period of the clock, first for its ripples and
// then for the glide. The water is calm before the pair move, so exchanges never cross each other.
import ./courtship { Courtship }
import ./dance { Dance, Pose }
import ./rhythm { bar_length }

part proofs/timeline

// At full pace, an exchange is on screen for this many milliseconds.
const fastest_exchange = 500.0

pub type Timeline { dance: Dance, calm_at: Size, pub readonly is_answered: Bool }
  claim bar_length <= @calm_at <= 20_000

// `done` exchanges are over, and the next is `now` milliseconds into its bar.
pub data Instant { done: Size, now: Size?, pose: Pose }

pub fn Timeline.new(courtship: Courtship) -> Timeline {
  claim result.dance == courtship.dance and result.calm_at == courtship.calm_at()

  // It's answered if some beat falls while a ripple of the partner's is still spreading.
  claim result.is_answered == any called in courtship.call.beats {
    any answered in courtship.answer.beats { (answered - called).abs() < courtship.places.gap() }
  }

  petal = courtship.petal()
  prove if petal.size > 0 {
    (petal[0].answer - petal[0].call).abs() < courtship.places.gap()
  }

  Timeline {
    dance: courtship.dance,
    calm_at: courtship.calm_at(),
    is_answered: not petal.is_empty(),
  }
}

fn Timeline.period(self) -> Size { @calm_at + @calm_at / 2 }

// If no ripples meet, the pair stay where they are, and it's over once the water is calm.
pub fn Timeline.end(self) -> Size {
  if @is_answered { @period() * @dance.exchanges() } else { @calm_at }
}

pub fn Timeline.at(self, clock: Size) -> Instant {
  // An exchange is under way until the end.
  claim (result.now is none) == (clock >= @end())

  // Their feet touch just as the last petal is finished, and no sooner.
  spec is_finished = @is_answered and clock >= @end()
  claim if is_finished { result.pose.scale == 0.0 } else { result.pose.scale > 0.0 }
  claim if is_finished {
    result.done == @dance.exchanges()
  } else {
    result.done < @dance.exchanges()
  }

  // If no ripples meet, no petal is ever finished and the pair never move.
  claim if not @is_answered {
    result.done == 0 and result.pose == Pose { scale: 1.0, degrees: 0.0 }
  }

  // Until the water is calm, they stand in the pose that this exchange's petal is drawn in.
  claim if result.now is some(now) and now <= @calm_at { result.pose == @dance.pose(result.done) }

  if clock >= @end() {
    total = if @is_answered { @dance.exchanges() } else { 0 }
    return Instant { done: total, now: none, pose: @dance.pose(total) }
  }

  (done, now) = (clock / @period(), clock % @period())
  Instant { done, now, pose: @dance.pose(done).toward(@dance.pose(done + 1), ease(@glided(now))) }
}

// The share of the glide's time that has gone by.
fn Timeline.glided(self, now: Size) -> F64 {
  proved require now < @period()
  claim 0.0 <= result <= 0.99995
  claim if now <= @calm_at { result == 0.0 }

  F64(max(0, now - @calm_at)) / F64(@period() - @calm_at)
}

// The share of the way that a glide has covered, since it starts and stops gently.
fn ease(share: F64) -> F64 {
  proved require 0.0 <= share <= 0.99995
  claim 0.0 <= result <= 1.0 - 1e-9
  claim if share == 0.0 { result == 0.0 }

  share * share * (3.0 - 2.0 * share)
}

// How fast the clock runs. The first bar plays as it was tapped, and then the pace picks up.
pub fn Timeline.pace(self, clock: Size) -> F64 {
  warmth = (F64(clock - bar_length) / F64(3 * @period())).clamp(0.0, 1.0)
  1.0 + warmth * (F64(@period()) / fastest_exchange - 1.0)
}

// The pair never glide away from a ring that's still spreading.
pub proof fn stay_with_their_rings(courtship: Courtship, clock: Size) {
  claim if Timeline(courtship) returns timeline {
    instant = timeline.at(clock)
    if instant.now is some(now) and courtship.has_rings(now) {
      instant.pose == courtship.dance.pose(instant.done)
    }
  }
}

// It starts from a blank pond and skips nothing, so no petal appears before its ripples have met.
pub proof fn plays_every_moment(timeline: Timeline, clock: Size) {
  require clock < timeline.end()

  spec before = timeline.at(clock)
  spec after = timeline.at(clock + 1)
  claim timeline.at(0).done == 0 and timeline.at(0).now == 0
  claim before.now is some(now)
    and if after.done == before.done and after.now is some(next) {
      next == now + 1
    } else {
      now + 1 >= timeline.calm_at
        and before.done <= after.done <= before.done + 1
        and (after.now else 0) == 0
    }
}

// The pair never back away from each other, by more than a float's rounding.
pub proof fn never_back_away(timeline: Timeline, earlier: Size, later: Size) {
  require earlier <= later

  claim timeline.at(later).pose.scale <= timeline.at(earlier).pose.scale + 1e-9

  if later < timeline.end() {
    if timeline.at(earlier).done == timeline.at(later).done {
      closer_in_one_exchange(timeline, earlier, later)
    } else {
      closer_across_exchanges(timeline, earlier, later)
    }
  }
}
