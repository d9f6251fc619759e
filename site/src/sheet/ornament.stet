// The white lines that crossing ripples have left.
import ../courtship { Courtship }
import ../dance { Pose }
import ../pond { Places }
import ./ink
import ./strokes

// The petals of the first `done` exchanges.
pub view Rosette(courtship: Courtship, done: Size) {
  live petal = courtship.petal()
  live curves = strokes.curves(@petal, courtship.places)
  live tips = strokes.tips(@petal, courtship.places)
  live pen = pen_for(courtship)

  for exchange in 0..done {
    <Petal
      class="petal-{exchange}"
      curves={@curves}
      tips={@tips}
      pen={@pen}
      places={courtship.places}
      pose={courtship.dance.pose(exchange)}
    />
  }
}

// The more lines there are in a layer, the finer the pen, so that they don't run into a blot.
pub fn pen_for(courtship: Courtship) -> F64 {
  crowding = F64(courtship.distinct_lines().size * courtship.dance.petals) / 110.0
  1.0 / max(crowding, 0.8).pow(0.65)
}

// The pen gets finer toward the center, though more slowly than the petals shrink.
pub fn taper(pose: Pose) -> F64 { 0.3 + 0.7 * pose.scale }

pub view Petal(curves: Str, tips: Str, pen: F64, places: Places, pose: Pose, ...g) {
  live weight = pen * taper(pose) / pose.scale

  <g transform="{strokes.posed(pose)} {strokes.between(places)}" stroke={ink.white} ...>
    <path class="lace" d={curves} stroke-width={@weight.round_to(2)} stroke-opacity="0.85"/>
    <path class="tips" d={tips} stroke-width={(3.6 * @weight).round_to(2)}/>
  </g>
}
