// The approach. The pair waltz round the pond's center, facing each other. Each exchange draws one
// petal, and each lap draws one layer of the rosette.
import vectors { Vec2, vec2 }

pub type Petals = Int where 5 <= it <= 18
pub type Layers = Int where 1 <= it <= 4

pub data Dance { petals: Petals = 12, layers: Layers = 3 }

// The starting places, shrunk toward the center by `scale` and turned round it by `degrees`.
pub data Pose { scale: F64, degrees: F64 }

pub fn Pose.carry(self, start: Vec2<F64>) -> Vec2<F64> {
  angle = @degrees.to_radians()
  start.rotate(vec2(angle.cos(), angle.sin())) * @scale
}

pub fn Pose.toward(self, next: Pose, share: F64) -> Pose {
  // A glide inward doesn't overshoot either end, by more than a float's rounding.
  claim if 0.0 <= next.scale <= @scale <= 1.0 and 0.0 <= share <= 1.0 {
    next.scale - 1e-12 <= result.scale <= @scale + 1e-12
  }

  // It leaves from one pose, and arrives at the next.
  claim if [self, next].all(pose => 0.0 <= pose.scale <= 1.0 and 0.0 <= pose.degrees <= 1800.0) {
    (share != 0.0 or result == self)
      and (share != 1.0
        or (result.scale.is_near(next.scale, 1e-9) and result.degrees.is_near(next.degrees, 1e-9)))
  }

  Pose {
    scale: @scale + (next.scale - @scale) * share,
    degrees: @degrees + (next.degrees - @degrees) * share,
  }
}

pub fn Dance.exchanges(self) -> Int { @petals * @layers }

// Where the pair are once they've finished `done` exchanges.
pub fn Dance.pose(self, done: Int) -> Pose {
  require 0 <= done <= @exchanges()

  // They begin at their starting places, and are well apart until the last exchange is over.
  claim if done == 0 { result == Pose { scale: 1.0, degrees: 0.0 } }
  claim if done == @exchanges() { result.scale == 0.0 } else { 0.2 <= result.scale <= 1.0 }

  // A layer's petals share out one whole turn, and each finished layer adds half a petal's share.
  claim (result.degrees * F64(@petals)).is_near(F64(360 * done + 180 * (done / @petals)), 1e-6)
  claim 0.0 <= result.degrees <= 1800.0

  // A lap ends with an extra half step, so that the next layer's petals fall between this one's.
  half_steps = 2 * done + done / @petals
  Pose {
    scale: F64(@apart(done)) / F64(@apart(0)),
    degrees: F64(half_steps) * 180.0 / F64(@petals),
  }
}

// How far apart the pair are, in no particular unit. They only edge closer during a lap, which
// keeps the rosette round, and make a bold glide at its end.
fn Dance.apart(self, done: Int) -> Int { (@layers - done / @petals) * (200 - done % @petals) }

// Each petal is smaller than all the earlier ones, so no two are ever drawn in the same place.
pub proof fn petals_shrink(dance: Dance, earlier: Int, later: Int) {
  require 0 <= earlier < later <= dance.exchanges()

  claim dance.pose(later).scale <= dance.pose(earlier).scale - 0.001

  stays_closer(dance, earlier, later)
}

proof fn stays_closer(dance: Dance, earlier: Int, later: Int) {
  require 0 <= earlier < later <= dance.exchanges()
  claim 0 <= dance.apart(later) < dance.apart(earlier)

  if earlier < later - 1 { stays_closer(dance, earlier, later - 1) }
}
