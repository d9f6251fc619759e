// The print's title block. It's 480 units wide and 190 high, and hangs from the middle of its top.
// Its smallest lettering is 12 units, so a unit mustn't be under a sixth of a millimeter.
import ../courtship { Courtship }
import ../pond { Voice }
import ../rhythm { Rhythm }
import ../titles
import ./ink
import ./title_block { across, ruler, times }

pub view Caption(title: Str, courtship: Courtship, width: Str?) {
  <g id="title-block" fill={ink.print} font-size="12">
    <text
      id="title"
      y="30"
      font-family={ink.script}
      font-size={titles.font_size(title, 460.0)}
      font-style="italic"
      text-anchor="middle"
    >
      {title}
    </text>
    <path d="M-240 50H240" stroke={ink.print} stroke-width="1.2"/>
    <Staff voice={:call} rhythm={courtship.call} top={78}/>
    <Staff voice={:answer} rhythm={courtship.answer} top={132}/>
    <path d="M-240 168H240" stroke={ink.print} stroke-width="0.6"/>
    <text x="-240" y="187" letter-spacing="2">"WHERE TWO RIPPLES MEET"</text>
    if width is some(stated) {
      <text id="width" x="240" y="187" text-anchor="end">"{stated} across"</text>
    }
  </g>
}

view Staff(voice: Voice, rhythm: Rhythm, top: Int) {
  <g id="staff-{voice.name}" transform="translate(-153 {top - 38})">
    <text x="-87" y="42" letter-spacing="2">{voice.label.upper_ascii()}</text>
    <path d={ruler()} stroke={ink.print} stroke-width="0.6"/>
    for beat in rhythm.beats {
      <path d="M{across(beat)} 38V24" stroke={ink.print}/>
      <circle cx={across(beat)} cy="24" r="2.6"/>
    }
    <text class="times" x="-2" y="62">{times(rhythm)}</text>
  </g>
}
