// The strip along the bottom of the sheet, which carries its title and both rhythms.
import ../courtship { Courtship }
import ../titles
import ./ink
import ./staff { Staff }

pub view TitleBlock(title: Str, courtship: Courtship, done: Size) {
  live lines = courtship.petal().size

  <g id="title-block" transform="translate(-504 504)" fill={ink.pale} font-size="13">
    <path d="M0 0H1008" stroke={ink.pale} stroke-width="1.8"/>
    <path d="M350 0V160M868 0V160M350 80H1008M0 104H350" stroke={ink.pale} stroke-width="0.8"/>
    <text x="20" y="30" letter-spacing="2.5">"WHERE TWO RIPPLES MEET"</text>
    <text
      id="title"
      x="20"
      y="76"
      fill={ink.white}
      font-family={ink.script}
      font-size={titles.font_size(title, 310.0)}
      font-style="italic"
    >
      {title}
    </text>
    <text x="20" y="128">"Each white line is the path of a point"</text>
    <text x="20" y="146">"where a call crossed an answer."</text>
    <Staff voice={:call} rhythm={courtship.call} shown_on={:blueprint} x={456} y={0}/>
    <Staff voice={:answer} rhythm={courtship.answer} shown_on={:blueprint} x={456} y={80}/>
    <Figure label="EXCHANGES" value="{done} of {courtship.dance.exchanges()}" top={0}/>
    <Figure label="MEETINGS" value={(@lines * done).with_commas()} top={80}/>
  </g>
}

view Figure(label: Str, value: Str, top: Int) {
  <text x="884" y={top + 28} letter-spacing="2">{label}</text>
  <text class="figure" x="884" y={top + 59} fill={ink.white} font-size="22">{value}</text>
}
