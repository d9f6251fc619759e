// The parts of the sheet that never change: its grid, its border and the pond's graduated rim.
import ../pond { pond_radius }
import ./ink

pub view Backdrop() {
  <defs>
    <radialGradient id="water">
      <stop offset="0" stop-color="#1d5490"/>
      <stop offset="1" stop-color="#143f73"/>
    </radialGradient>
  </defs>
  <rect x="-520" y="-520" width="1040" height="1200" fill={ink.paper}/>
  <circle r={pond_radius} fill="url(#water)"/>
  <g stroke={ink.pale}>
    <path d={grid(20)} stroke-width="0.6" opacity="0.07"/>
    <path d={grid(100)} stroke-width="0.8" opacity="0.09"/>
    <path d="M-460 0H460M0 -460V460" stroke-dasharray="26 6 3 6" opacity="0.22"/>
    <rect x="-504" y="-504" width="1008" height="1168" stroke-width="1.8"/>
    <circle r={pond_radius} opacity="0.7"/>
    for degrees in 0..360 by 2 {
      <path
        d="M{pond_radius} 0h{if degrees % 10 == 0 { 11 } else { 5 }}"
        transform="rotate({degrees})"
        opacity="0.55"
      />
    }
  </g>
  <g fill={ink.pale} font-size="12" text-anchor="middle" opacity="0.75">
    for degrees in 0..360 by 30 {
      <text y={-pond_radius - 17.0} transform="rotate({degrees})">"{degrees}°"</text>
    }
  </g>
}

fn grid(spacing: Int) -> Text {
  var path = ""
  for step in 0..=1000 / spacing {
    at = step * spacing - 500
    path += "M{at} -504V504M-504 {at}H504"
  }

  path
}
