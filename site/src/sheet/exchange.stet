// The exchange that's under way: its rings, and the lines that their crossings have drawn so far.
import ../courtship { Courtship }
import ../dance { Pose }
import ../pond { Voice }
import ../ripples
import ./ink
import ./ornament { Petal }
import ./strokes

// A new ring is too small to see, so the water glints for this long under the feet that tapped.
const glint = 300.0

pub view Exchange(courtship: Courtship, now: Size, pose: Pose) {
  live places = courtship.places
  live pen = ornament.pen_for(courtship)
  live lines = courtship.lines(now)
  live growing = @lines.filter(line => line.is_growing(@places.gap(), now))

  <g id="rings" transform={strokes.posed(pose)} stroke-width={1.3 / pose.scale}>
    for voice in Voice.all { <Rings voice={voice} courtship={courtship} now={now}/> }
  </g>
  if not @lines.is_empty() {
    <Petal
      id="wet-petal"
      curves={strokes.curves(@lines, @places)}
      tips={strokes.tips(@lines, @places)}
      pen={@pen}
      places={@places}
      pose={pose}
    />
    // A point glows for as long as it's drawing.
    <path
      id="pens"
      d={strokes.tips(@growing, @places)}
      transform="{strokes.posed(pose)} {strokes.between(@places)}"
      stroke={ink.white}
      stroke-width="12"
      stroke-opacity="0.25"
    />
  }
}

view Rings(voice: Voice, courtship: Courtship, now: Size) {
  live feet = courtship.places.start(voice)
  live gap = courtship.places.gap()

  for index, beat in courtship.rhythm(voice).beats key index {
    age = F64(ripples.radius(beat, @gap, now) else continue)
    if age < glint {
      <circle
        cx={@feet.x}
        cy={@feet.y}
        r="26"
        fill={ink.color(voice)}
        opacity={0.5 * (1.0 - age / glint)}
      />
    }
    <circle
      class="ring"
      id="ring-{voice.name}-{index}"
      cx={@feet.x}
      cy={@feet.y}
      r={courtship.places.spread(age).round_to(2)}
      stroke={ink.color(voice)}
      stroke-opacity={(0.7 * (1.0 - age / F64(@gap)).sqrt()).round_to(2)}
    />
  }
}
