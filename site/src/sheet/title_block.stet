// The strip along the bottom of the sheet, which carries its title and both rhythms.
import ../courtship { Courtship }
import ../pond { Voice }
import ../rhythm { Rhythm, bar_length, seconds }
import ../titles
import ./ink

const staff_width = 390

pub view TitleBlock(title: Str, courtship: Courtship, done: Size) {
  live lines = courtship.petal().size

  <g id="title-block" transform="translate(-504 504)" fill={ink.pale} font-size="13">
    <path d="M0 0H1008" stroke={ink.pale} stroke-width="1.8"/>
    <path d="M350 0V160M868 0V160M350 80H1008M0 104H350" stroke={ink.pale} stroke-width="0.8"/>
    <text x="20" y="30" letter-spacing="2.5">"WHERE TWO RIPPLES MEET"</text>
    <text
      id="title"
      x="20"
      y="76"
      fill={ink.white}
      font-family={ink.script}
      font-size={titles.font_size(title, 310.0)}
      font-style="italic"
    >
      {title}
    </text>
    <text x="20" y="128">"Each white line is the path of a point"</text>
    <text x="20" y="146">"where a call crossed an answer."</text>
    <Staff voice={:call} rhythm={courtship.call} top={0}/>
    <Staff voice={:answer} rhythm={courtship.answer} top={80}/>
    <Figure label="EXCHANGES" value="{done} of {courtship.dance.exchanges()}" top={0}/>
    <Figure label="MEETINGS" value={(@lines * done).with_commas()} top={80}/>
  </g>
}

// A rhythm, as pins on a ruler, with their times written underneath.
view Staff(voice: Voice, rhythm: Rhythm, top: Int) {
  <g id="staff-{voice.name}" transform="translate(456 {top})">
    <text x="-90" y="45" fill={ink.color(voice)} font-size="15" letter-spacing="2">
      {voice.label.upper_ascii()}
    </text>
    <path d={ruler()} stroke={ink.pale} stroke-width="0.8"/>
    for beat in rhythm.beats {
      <path d="M{across(beat)} 38V20" stroke={ink.color(voice)} stroke-width="1.4"/>
      <circle cx={across(beat)} cy="19" r="3.5" fill={ink.color(voice)}/>
    }
    <text class="times" x="-3" y="66">{times(rhythm)}</text>
  </g>
}

view Figure(label: Str, value: Str, top: Int) {
  <text x="884" y={top + 28} letter-spacing="2">{label}</text>
  <text class="figure" x="884" y={top + 59} fill={ink.white} font-size="22">{value}</text>
}

pub fn times(rhythm: Rhythm) -> Text {
  if rhythm.is_silent() {
    "silent"
  } else {
    "{rhythm.beats.map(beat => seconds(beat)).join(", ")} s"
  }
}

pub fn across(time: Int) -> F64 { F64(time * staff_width) / F64(bar_length) }

pub fn ruler() -> Text {
  var path = "M0 38H{staff_width}"
  for time in 0..=bar_length by 250 {
    path += "M{across(time)} 38v{if time % 1000 == 0 { 9 } else { 4 }}"
  }

  path
}
