// The first petal, enlarged so that the whole rosette has a chosen width. The other petals are
// smaller copies, turned round the pond's center, so none reaches farther.
import vectors { Vec2, vec2 }
import ./courtship { Courtship }
import ./pond { pond_radius }

// A line runs from one of its tips to the other.
pub type Trail = List<Vec2<F64>>

// These are in millimeters from the pond's center. The trails still have to be cut off at the bank.
pub data Enlargement { trails: List<Trail>, bank: F64 }

pub fn enlarge(courtship: Courtship, width: F64) -> Enlargement? {
  claim (result is none) == courtship.petal().is_empty()

  if courtship.petal().is_empty() { return none }
  trails = trails_on_pond(courtship)
  scale = scale_for(trails.flat_map(trail => trail.map(point => point.length())), width)
  Enlargement {
    trails: trails.map(trail => trail.map(point => point * scale)),
    bank: pond_radius * scale,
  }
}

// Returns the millimeters to a unit of the pond, for lace whose points are at these distances.
fn scale_for(distances: [F64], width: F64) -> F64 {
  // Cut off at the bank, all of it is inside the circle of that width, and some of it is on that
  // circle.
  spec radius = width / 2.0
  spec is_lace = distances.all(far => 0.0 <= far <= 1e6) and distances.any(far => far >= 0.001)
  claim if is_lace and 40.0 <= width <= 196.0 {
    (every far in distances { min(far, 460.0) * result <= radius + 1e-6 })
      and (any far in distances { min(far, 460.0) * result >= radius - 1e-6 })
  }

  var reach = 0.0
  for at, distance in distances {
    invariant if is_lace {
      0.0 <= reach <= 1e6
        and distances[..at].all(far => far <= reach)
        and (reach == 0.0 or distances.any(far => far == reach))
    }

    reach = max(reach, distance)
  }

  scale_to_fit(min(reach, pond_radius), width)
}

fn scale_to_fit(reach: F64, width: F64) -> F64 {
  claim if 0.001 <= reach <= 460.0 and 40.0 <= width <= 196.0 {
    (reach * result).is_near(width / 2.0, 1e-9) and 0.0 < result <= 1e5
  }

  width / 2.0 / reach
}

// Nothing is rounded here, since the whole lace can be a tenth of a unit across.
fn trails_on_pond(courtship: Courtship) -> List<Trail> {
  places = courtship.places
  ahead = (places.start(:answer) - places.start(:call)) / F64(places.gap())
  sideways = vec2(-ahead.y, ahead.x)
  var trails = List<Trail>()
  for line in courtship.distinct_lines() {
    outward = line.fine_points(places.gap())
    inward = outward[1..].reversed().map(((along, aside)) => (along, -aside))
    trails.push(
      (inward + outward).map(((along, aside)) => places.middle() + ahead * along + sideways * aside)
    )
  }

  trails
}
