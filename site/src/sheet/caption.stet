// The print's title block. It's 480 units wide and 190 high, and hangs from the middle of its top.
// Its smallest lettering is 12 units, so a unit mustn't be under a sixth of a millimeter.
import ../courtship { Courtship }
import ../titles
import ./ink
import ./staff { Staff }

pub view Caption(title: Str, courtship: Courtship, width: Str?) {
  <g id="title-block" fill={ink.print} font-size="12">
    <text
      id="title"
      y="30"
      font-family={ink.script}
      font-size={titles.font_size(title, 460.0)}
      font-style="italic"
      text-anchor="middle"
    >
      {title}
    </text>
    <path d="M-240 50H240" stroke={ink.print} stroke-width="1.2"/>
    <Staff voice={:call} rhythm={courtship.call} shown_on={:print} x={-153} y={40}/>
    <Staff voice={:answer} rhythm={courtship.answer} shown_on={:print} x={-153} y={94}/>
    <path d="M-240 168H240" stroke={ink.print} stroke-width="0.6"/>
    <text x="-240" y="187" letter-spacing="2">"WHERE TWO RIPPLES MEET"</text>
    if width is some(stated) {
      <text id="width" x="240" y="187" text-anchor="end">"{stated} across"</text>
    }
  </g>
}
