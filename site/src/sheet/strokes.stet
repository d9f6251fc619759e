// Turns lines into SVG paths, and places into SVG transforms.
import ../dance { Pose }
import ../pond { Places, Voice }
import ../ripples { Crossing, Line }

// Carries the first exchange to where the pair are in this pose.
pub fn posed(pose: Pose) -> Text {
  "rotate({pose.degrees.round_to(3)}) scale({pose.scale.round_to(5)})"
}

// Carries an exchange's own axes, which run between the striders, onto the pond.
pub fn between(places: Places) -> Text {
  middle = places.middle()
  "translate({middle.x} {middle.y}) rotate({places.heading(:call).round_to(3)})"
}

// Each line runs from one tip, through the place where its ripples first touched, to the other.
pub fn curves(lines: [Line], places: Places) -> Text {
  var path = ""
  for line in lines {
    inward = line.crossings[1..].reversed().map(crossing => point(crossing, -1.0, places))
    outward = line.crossings.map(crossing => point(crossing, 1.0, places))
    path += "M{(inward + outward).join("L")}"
  }

  path
}

// A stroke of no length at each end of each line, which a round cap turns into a dot.
pub fn tips(lines: [Line], places: Places) -> Text {
  var path = ""
  for line in lines {
    tip = line.crossings.last() else continue
    path += "M{point(tip, -1.0, places)}h0M{point(tip, 1.0, places)}h0"
  }

  path
}

fn point(crossing: Crossing, side: F64, places: Places) -> Text {
  (along, aside) = crossing.point(places.gap())
  "{places.spread(along).round_to(2)} {places.spread(side * aside).round_to(2)}"
}
