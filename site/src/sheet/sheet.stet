// The blueprint. The pond's center is the origin of its coordinates.
import ../courtship { Courtship }
import ../pond { Voice, pond_radius }
import ../timeline { Instant }
import ./dimensions { Dimensions }
import ./exchange { Exchange }
import ./ink
import ./ornament { Rosette }
import ./paper { Paper }
import ./strider { Strider }
import ./title_block { TitleBlock }

pub view Sheet(courtship: Courtship, instant: Instant) {
  <svg
    id="sheet"
    viewBox="-520 -520 1040 1200"
    width="1040"
    height="1200"
    role="img"
    aria-label="A blueprint of two water striders, and the ornament that their ripples draw"
    fill="none"
    stroke-linecap="round"
    stroke-linejoin="round"
    font-family={ink.lettering}
  >
    <Paper/>
    <clipPath id="bank"><circle r={pond_radius}/></clipPath>
    <g clip-path="url(#bank)">
      <Rosette courtship={courtship} done={instant.done}/>
    </g>
    <g class="moving" clip-path="url(#bank)">
      // The lines stay where they were drawn while the striders glide away.
      if instant.now is some(now) {
        <Exchange courtship={courtship} now={now} pose={courtship.dance.pose(instant.done)}/>
      }
    </g>
    <Dimensions places={courtship.places}/>
    <TitleBlock courtship={courtship} done={instant.done}/>
    for voice in Voice.all {
      <Strider voice={voice} places={courtship.places} pose={instant.pose}/>
    }
  </svg>
}
