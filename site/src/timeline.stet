// The course of a courtship. Each exchange takes one period of the clock, first for its ripples and
// then for the glide. The water is calm before the pair move, so exchanges never cross each other.
import ./courtship { Courtship }
import ./dance { Dance, Pose }
import ./rhythm { bar_length }

// At full pace, an exchange is on screen for this many milliseconds.
const fastest_exchange = 500.0

pub type Timeline { dance: Dance, calm_at: Size, pub readonly is_answered: Bool }

// `done` exchanges are over, and the next is `now` milliseconds into its bar.
pub data Instant { done: Size, now: Size?, pose: Pose }

pub fn Timeline.new(courtship: Courtship) -> Timeline {
  Timeline {
    dance: courtship.dance,
    calm_at: courtship.calm_at(),
    is_answered: not courtship.petal().is_empty(),
  }
}

fn Timeline.period(self) -> Size { @calm_at + @calm_at / 2 }

// If no ripples meet, the pair stay where they are, and it's over once the water is calm.
pub fn Timeline.end(self) -> Size {
  if @is_answered { @period() * @dance.exchanges() } else { @calm_at }
}

pub fn Timeline.at(self, clock: Size) -> Instant {
  if clock >= @end() {
    total = if @is_answered { @dance.exchanges() } else { 0 }
    return Instant { done: total, now: none, pose: @dance.pose(total) }
  }

  (done, now) = (clock / @period(), clock % @period())
  glided = F64(max(0, now - @calm_at)) / F64(@period() - @calm_at)
  eased = glided * glided * (3.0 - 2.0 * glided)
  Instant { done, now, pose: @dance.pose(done).toward(@dance.pose(done + 1), eased) }
}

// How fast the clock runs. The first bar plays as it was tapped, and then the pace picks up.
pub fn Timeline.pace(self, clock: Size) -> F64 {
  warmth = (F64(clock - bar_length) / F64(3 * @period())).clamp(0.0, 1.0)
  1.0 + warmth * (F64(@period()) / fastest_exchange - 1.0)
}
