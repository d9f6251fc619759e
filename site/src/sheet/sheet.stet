// The blueprint. The pond's center is the origin of its coordinates.
import vectors { Vec2, vec2 }
import ../courtship { Courtship }
import ../pond { Voice, pond_radius }
import ../timeline { Instant }
import ./backdrop { Backdrop }
import ./dimensions { Dimensions, StartMarks }
import ./exchange { Exchange }
import ./ink
import ./ornament { Rosette }
import ./strider { Strider }
import ./title_block { TitleBlock }

pub const width = 1040.0
pub const height = 1200.0

// The pond's center is this far from the sheet's left edge, and from its top.
const inset = width / 2.0

// These convert between the sheet's coordinates and percentages of its width and height.
pub fn to_percent(point: Vec2<F64>) -> Vec2<F64> {
  vec2((point.x + inset) / width, (point.y + inset) / height) * 100.0
}

pub fn from_percent(percent: Vec2<F64>) -> Vec2<F64> {
  vec2(percent.x / 100.0 * width - inset, percent.y / 100.0 * height - inset)
}

pub view Sheet(title: Str, courtship: Courtship, instant: Instant) {
  <svg
    id="sheet"
    viewBox="{-inset} {-inset} {width} {height}"
    width={width}
    height={height}
    role="img"
    aria-label="A blueprint of two water striders, and the ornament that their ripples draw"
    fill="none"
    stroke-linecap="round"
    stroke-linejoin="round"
    text-rendering="geometricPrecision"
    font-family={ink.lettering}
  >
    <Backdrop/>
    <clipPath id="bank"><circle r={pond_radius}/></clipPath>
    <g clip-path="url(#bank)">
      <Rosette courtship={courtship} done={instant.done}/>
      <Dimensions places={courtship.places}/>
      // The lines stay where they were drawn while the striders glide away.
      if instant.now is some(now) {
        <Exchange courtship={courtship} now={now} pose={courtship.dance.pose(instant.done)}/>
      }
    </g>
    <TitleBlock title={title} courtship={courtship} done={instant.done}/>
    for voice in Voice.all {
      <Strider voice={voice} places={courtship.places} pose={instant.pose}/>
    }
    // Until they glide away, the striders mark their own starting places.
    if instant.pose.scale < 1.0 { <StartMarks places={courtship.places}/> }
  </svg>
}
