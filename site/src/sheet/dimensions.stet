// The marks that record where the striders started, and how far apart.
import ../pond { Places, Voice }
import ./ink
import ./strokes

pub view Dimensions(places: Places) {
  live half = (places.distance() / 2.0).round_to(1)
  live is_upside_down = places.heading(:call).abs() > 90.0

  <g transform={strokes.between(places)} stroke-width="0.9">
    // The arrows are in color, so that nobody takes them for a part of the ornament.
    for voice in Voice.all {
      side = if voice == :call { -1 } else { 1 }
      <path
        d="M29 0H{@half - 14.0}m-10 -3l10 3l-10 3"
        transform="scale({side} 1)"
        stroke={ink.color(voice)}
      />
    }
    <rect
      x="-27"
      y="-9"
      width="54"
      height="18"
      rx="3"
      fill={ink.paper}
      fill-opacity="0.8"
      stroke="none"
    />
    <text
      id="dimension"
      y="4.5"
      transform="rotate({if @is_upside_down { 180 } else { 0 }})"
      fill={ink.pale}
      stroke="none"
      font-size="13"
      text-anchor="middle"
    >
      {millimeters(places.distance())}
    </text>
  </g>
}

pub view StartMarks(places: Places) {
  for voice in Voice.all {
    start = places.start(voice)
    <g id="start-{voice.name}" transform="translate({start.x} {start.y})" stroke={ink.color(voice)}>
      <circle r="13" fill={ink.paper} stroke-width="0.8"/>
      <circle r="7" stroke-width="1.4"/>
      <path d="M-7 0H7A7 7 0 0 1 0 7V-7A7 7 0 0 0 -7 0" fill={ink.color(voice)} stroke="none"/>
    </g>
  }
}

// At this scale a strider's body is 15 mm long, as a real one's is.
fn millimeters(length: F64) -> Text { "{(length / 5.0).to_fixed(0)} mm" }
