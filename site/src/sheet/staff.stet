// A rhythm, as pins on a ruler, with their times written underneath. The blueprint's title block
// and the print's caption each have one for each strider.
import ../framing { View }
import ../pond { Voice }
import ../rhythm { Rhythm, bar_length, seconds }
import ./ink

const ruler_width = 390

// The ruler starts at x = 0, and lies along this line.
const ruler_y = 38

// What's left out here is inherited from the block that the staff is in.
data Look {
  label_at: (Int, Int),
  label_size: Int? = none,
  ruler_ink: Literal,
  ruler_pen: F64,
  pin_top: Int,
  pin_pen: F64? = none,
  head_y: Int,
  head_radius: F64,
  times_at: (Int, Int),
}

const on_blueprint = Look {
  label_at: (-90, 45),
  label_size: 15,
  ruler_ink: ink.pale,
  ruler_pen: 0.8,
  pin_top: 20,
  pin_pen: 1.4,
  head_y: 19,
  head_radius: 3.5,
  times_at: (-3, 66),
}

const on_print = Look {
  label_at: (-87, 42),
  ruler_ink: ink.print,
  ruler_pen: 0.6,
  pin_top: 24,
  head_y: 24,
  head_radius: 2.6,
  times_at: (-2, 62),
}

pub view Staff(voice: Voice, rhythm: Rhythm, shown_on: View, x: Int, y: Int) {
  live look = if shown_on == :print { on_print } else { on_blueprint }

  // The print has just the one ink.
  live color: Literal? = if shown_on == :print { none } else { ink.color(voice) }

  <g id="staff-{voice.name}" transform="translate({x} {y})">
    <text
      x={@look.label_at.0}
      y={@look.label_at.1}
      fill={@color}
      font-size={@look.label_size}
      letter-spacing="2"
    >
      {voice.label.upper_ascii()}
    </text>
    <path d={ruler()} stroke={@look.ruler_ink} stroke-width={@look.ruler_pen}/>
    for beat in rhythm.beats {
      <path
        d="M{across(beat)} {ruler_y}V{@look.pin_top}"
        stroke={@color else ink.print}
        stroke-width={@look.pin_pen}
      />
      <circle cx={across(beat)} cy={@look.head_y} r={@look.head_radius} fill={@color}/>
    }
    <text class="times" x={@look.times_at.0} y={@look.times_at.1}>{times(rhythm)}</text>
  </g>
}

fn times(rhythm: Rhythm) -> Text {
  if rhythm.is_silent() {
    "silent"
  } else {
    "{rhythm.beats.map(beat => seconds(beat)).join(", ")} s"
  }
}

fn across(time: Int) -> F64 { F64(time * ruler_width) / F64(bar_length) }

fn ruler() -> Text {
  var path = "M0 {ruler_y}H{ruler_width}"
  for time in 0..=bar_length by 250 {
    path += "M{across(time)} {ruler_y}v{if time % 1000 == 0 { 9 } else { 4 }}"
  }

  path
}
