// A water strider, built like a drafting instrument. It has a ruling pen for a body, dividers for
// legs, and a spring bow for forelegs, whose points meet where its ripples start.
import ../dance { Pose }
import ../pond { Places, Voice }
import ./ink
import ./strokes

const legs = "M0 0L-13 -9L-27 -3M-39 -5L-29 -36L-9 -63M-51 -5L-73 -32L-110 -46"
const body = "M-27 0C-29 -8 -50 -8 -60 -5L-94 0L-60 5C-50 8 -29 8 -27 0Z"

pub view Strider(voice: Voice, places: Places, pose: Pose) {
  <g
    id="strider-{voice.name}"
    transform={strokes.standing(voice, places, pose)}
    stroke={ink.color(voice)}
    stroke-width="1.4"
  >
    // A margin of bare water keeps the thin legs from getting lost in the lace.
    <g stroke={ink.paper} stroke-width="14" opacity="0.9">
      <path d="{legs}{body}"/>
      <path d={legs} transform="scale(1 -1)"/>
    </g>
    <Legs/>
    <g transform="scale(1 -1)"><Legs/></g>
    <path d="M-13 -9V9M-15.5 -1H-10.5M-15.5 1H-10.5" stroke-width="0.9"/>
    <path d={body} fill={ink.paper}/>
    <path d="M-55 -6V6M-59 -5V5M-63 -4V4M-63 0H-100" stroke-width="0.9"/>
    <circle cx="-43" r="3.4"/>
    <path d="M-45 -2L-41 2" stroke-width="0.9"/>
    <circle cx="-25" r="3.6" fill={ink.color(voice)}/>
  </g>
}

// One side's three legs, with their hinges and the dimples under their feet.
view Legs() {
  <path d={legs}/>
  <path d="M-39 -5L-29 -36L-21 -46.8M-51 -5L-73 -32L-89 -38" stroke-width="2.8"/>
  <g fill={ink.paper}>
    <circle cx="-13" cy="-9" r="2"/>
    <circle cx="-29" cy="-36" r="3.4"/>
    <circle cx="-73" cy="-32" r="3.4"/>
  </g>
  <g stroke-width="0.8" opacity="0.7">
    <circle cx="-9" cy="-63" r="5.5"/>
    <circle cx="-110" cy="-46" r="5.5"/>
  </g>
}
