// The print: the finished ornament alone, over its caption. Its coordinates are millimeters from
// the paper's top left corner.
import ../courtship { Courtship }
import ../enlargement { Enlargement }
import ../framing { Paper }
import ../pond { pond_radius }
import ./caption { Caption }
import ./ink
import ./ornament
import ./strokes

// This is a little over 0.1 mm, so that no rounding takes a line under that.
const finest_line = 0.105

// A ruler takes in half a dot on each side of the ornament, and has to be within 0.5 mm of its
// width.
const boldest_dot = 0.42

// The widest ornament leaves at least 8 mm above the caption.
data Layout { center_y: F64, caption_y: F64, caption_scale: F64 }

table layout(paper: Paper) -> Layout {
  :a4     => Layout { center_y: 117.0, caption_y: 225.0, caption_scale: 0.26 }
  :letter => Layout { center_y: 110.0, caption_y: 217.0, caption_scale: 0.25 }
  :card   => Layout { center_y: 66.0, caption_y: 128.0, caption_scale: 0.2 }
}

pub view Print(title: Str, courtship: Courtship, paper: Paper, width: F64, stated_width: Str) {
  live enlarged = enlargement.enlarge(courtship, width)
  live laid = layout(paper)

  <svg
    id="sheet"
    class="print paper-{paper.name}"
    viewBox="0 0 {paper.width} {paper.height}"
    width="{paper.width}mm"
    height="{paper.height}mm"
    role="img"
    aria-label="A print of the finished ornament, on {paper.label} paper"
    fill="none"
    stroke-linecap="round"
    stroke-linejoin="round"
    text-rendering="geometricPrecision"
    font-family={ink.lettering}
  >
    <rect width={paper.width} height={paper.height} fill={ink.white}/>
    if @enlarged is some(enlarged) {
      <g id="ornament" transform="translate({paper.width / 2.0} {@laid.center_y})">
        <Lace courtship={courtship} enlarged={enlarged} width={width}/>
      </g>
    }
    <g transform="translate({paper.width / 2.0} {@laid.caption_y}) scale({@laid.caption_scale})">
      <Caption title={title} courtship={courtship} width={@enlarged.map(_ => stated_width)}/>
    </g>
  </svg>
}

view Lace(courtship: Courtship, enlarged: Enlargement, width: F64) {
  live curves = strokes.printed_curves(enlarged.trails)
  live tips = strokes.printed_tips(enlarged.trails)

  // The pen is as bold for the ornament's width as the blueprint's is for the pond's.
  live pen = ornament.pen_for(courtship) * width / (2.0 * pond_radius)

  // Round a tiny lace the bank is hundreds of meters off, and a nearer circle cuts just as little.
  <clipPath id="bank"><circle r={min(enlarged.bank, width).round_to(3)}/></clipPath>
  <g clip-path="url(#bank)" stroke={ink.print}>
    for exchange in 0..courtship.dance.exchanges() {
      pose = courtship.dance.pose(exchange)
      line = max(@pen * ornament.taper(pose), finest_line)
      <g class="petal-{exchange}" transform={strokes.posed(pose)}>
        <path class="lace" d={@curves} stroke-width={(line / pose.scale).round_to(3)}/>
        <path
          class="tips"
          d={@tips}
          stroke-width={(min(2.6 * line, boldest_dot) / pose.scale).round_to(3)}
        />
      </g>
    }
  </g>
}
