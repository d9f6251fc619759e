// Turns lines into SVG paths, and places into SVG transforms.
import vectors { Vec2 }
import ../dance { Pose }
import ../enlargement { Trail }
import ../pond { Places, Voice }
import ../ripples { Crossing, Line }

// Carries the first exchange to where the pair are in this pose.
pub fn posed(pose: Pose) -> Text {
  "rotate({pose.degrees.round_to(3)}) scale({pose.scale.round_to(5)})"
}

// Carries an exchange's own axes, which run between the striders, onto the pond.
pub fn between(places: Places) -> Text {
  middle = places.middle()
  "translate({middle.x} {middle.y}) rotate({places.heading(:call).round_to(3)})"
}

// Puts a strider on its feet, facing its partner. Unlike its ripples, it keeps its size.
pub fn standing(voice: Voice, places: Places, pose: Pose) -> Text {
  feet = pose.carry(places.start(voice))
  heading = places.heading(voice) + pose.degrees
  "translate({feet.x.round_to(2)} {feet.y.round_to(2)}) rotate({heading.round_to(3)})"
}

// Each line runs from one tip, through the place where its ripples first touched, to the other.
// Even rhythms retrace their lines, and a line that's stroked twice gets ragged edges.
pub fn curves(lines: [Line], places: Places) -> Text {
  var paths = List<Text>()
  for line in lines {
    inward = line.crossings[1..].reversed().map(crossing => point(crossing, -1.0, places))
    outward = line.crossings.map(crossing => point(crossing, 1.0, places))
    path = "M{(inward + outward).join("L")}"
    if not paths.has(path) { paths.push(path) }
  }

  paths.join("")
}

// A stroke of no length at each end of each line, which a round cap turns into a dot.
pub fn tips(lines: [Line], places: Places) -> Text {
  var path = ""
  for line in lines {
    tip = line.crossings.last() else continue
    path += "M{point(tip, -1.0, places)}h0M{point(tip, 1.0, places)}h0"
  }

  path
}

// The print's curves and tips come from its enlarged trails, which are in millimeters.
pub fn printed_curves(trails: [Trail]) -> Text {
  trails.map(trail => "M{trail.map(spot => on_paper(spot)).join("L")}").join("")
}

pub fn printed_tips(trails: [Trail]) -> Text {
  trails.map(trail => "M{on_paper(trail[0])}h0M{on_paper(trail[trail.size - 1])}h0").join("")
}

fn on_paper(spot: Vec2<F64>) -> Text { "{spot.x.round_to(3)} {spot.y.round_to(3)}" }

fn point(crossing: Crossing, side: F64, places: Places) -> Text {
  (along, aside) = crossing.point(places.gap())
  "{places.spread(along).round_to(2)} {places.spread(side * aside).round_to(2)}"
}
