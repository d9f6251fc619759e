// The lemmas behind `never_back_away`. Each allows a little for the rounding of floats.
part of timeline

// A later moment has had more of the glide's time, so it has covered more of the way inward.
proof fn closer_in_one_exchange(timeline: Timeline, earlier: Size, later: Size) {
  require earlier <= later < timeline.end()
  require timeline.at(earlier).done == timeline.at(later).done
  claim timeline.at(later).pose.scale <= timeline.at(earlier).pose.scale + 1e-9

  (done, period) = (timeline.at(earlier).done, timeline.period())
  (less, more) = (timeline.glided(earlier % period), timeline.glided(later % period))
  glided_rises(timeline, earlier % period, later % period)
  ease_rises(less, more)
  dance.petals_shrink(timeline.dance, done, done + 1)
  closes_in(timeline.dance.pose(done), timeline.dance.pose(done + 1), ease(less), ease(more))
}

// The earlier exchange's glide stops at a pose that the later one has reached or passed.
proof fn closer_across_exchanges(timeline: Timeline, earlier: Size, later: Size) {
  require earlier <= later < timeline.end()
  require timeline.at(earlier).done < timeline.at(later).done
  claim timeline.at(later).pose.scale <= timeline.at(earlier).pose.scale + 1e-9

  (first, second) = (timeline.at(earlier), timeline.at(later))
  glides_between_poses(timeline, earlier)
  glides_between_poses(timeline, later)
  if first.done + 1 < second.done {
    dance.petals_shrink(timeline.dance, first.done + 1, second.done)
  }

  (stop, start) = (timeline.dance.pose(first.done + 1), timeline.dance.pose(second.done))
  roundings_add_up(second.pose.scale, start.scale, stop.scale, first.pose.scale)
}

proof fn glides_between_poses(timeline: Timeline, clock: Size) {
  require clock < timeline.end()

  spec instant = timeline.at(clock)
  claim instant.pose.scale <= timeline.dance.pose(instant.done).scale + 1e-12
  claim instant.pose.scale >= timeline.dance.pose(instant.done + 1).scale - 1e-12

  dance.petals_shrink(timeline.dance, instant.done, instant.done + 1)
}

proof fn glided_rises(timeline: Timeline, earlier: Size, later: Size) {
  require earlier <= later < timeline.period()
  claim timeline.glided(earlier) <= timeline.glided(later)
}

proof fn ease_rises(less: F64, more: F64) {
  require 0.0 <= less <= more <= 0.99995
  claim ease(less) <= ease(more) + 1e-12
}

proof fn closes_in(from: Pose, to: Pose, less: F64, more: F64) {
  require 0.0 <= to.scale <= from.scale <= 1.0
  require 0.0 <= less <= 1.0 and 0.0 <= more <= 1.0 and less <= more + 1e-12
  claim from.toward(to, more).scale <= from.toward(to, less).scale + 1e-9
}

proof fn roundings_add_up(least: F64, low: F64, high: F64, most: F64) {
  require 0.0 <= low <= high <= 1.0
  require least <= low + 1e-12 and high - 1e-12 <= most
  claim least <= most + 1e-9
}
