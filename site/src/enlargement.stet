// The first petal, enlarged so that the whole rosette has a chosen width. The other petals are
// smaller copies, turned round the pond's center, so none reaches farther.
import vectors { Vec2, vec2 }
import ./courtship { Courtship }
import ./pond { pond_radius }

// A line runs from one of its tips to the other.
pub type Trail = List<Vec2<F64>>

// These are in millimeters from the pond's center. The trails still have to be cut off at the bank.
pub data Enlargement { trails: List<Trail>, bank: F64 }

pub fn enlarge(courtship: Courtship, width: Int) -> Enlargement? {
  claim (result is none) == courtship.petal().is_empty()

  if courtship.petal().is_empty() { return none }
  trails = trails_on_pond(courtship)
  scale = scale_for(trails.flat_map(trail => trail.map(point => point.length())), width)
  Enlargement {
    trails: trails.map(trail => trail.map(point => point * scale)),
    bank: pond_radius * scale,
  }
}

// Returns the millimeters to a unit of the pond, for lace whose points are at these distances.
fn scale_for(distances: [F64], width: Int) -> F64 {
  var reach = 0.0
  for distance in distances { reach = max(reach, distance) }

  F64(width) / 2.0 / min(reach, pond_radius)
}

// Nothing is rounded here, since the whole lace can be a tenth of a unit across.
fn trails_on_pond(courtship: Courtship) -> List<Trail> {
  places = courtship.places
  ahead = (places.start(:answer) - places.start(:call)) / F64(places.gap())
  sideways = vec2(-ahead.y, ahead.x)
  var trails = List<Trail>(), lags = Set<Int>()
  for line in courtship.petal() {
    // Two finished lines with the same lag are the same line.
    if lags.has(line.answer - line.call) { continue }
    lags.add(line.answer - line.call)
    outward = line.fine_points(places.gap())
    inward = outward[1..].reversed().map(((along, aside)) => (along, -aside))
    trails.push(
      (inward + outward).map(((along, aside)) => places.middle() + ahead * along + sideways * aside)
    )
  }

  trails
}
