// Finds room on the plot for the suggestions' numbers.
import math { tau }
import ./frame as frames { Pixel }

// The width of a number's disc with its ring, and of the star, in pixels.
pub const disc = 22.0

// With more numbers than this, they all stay at their settings.
const max_kept_apart = 20

// For the number at each place, how far it stands off, or none if it stays put. It moves if it
// would overlap the star, or an earlier number that stayed.
pub fn offsets(places: [Pixel], star: Pixel?) -> List<Pixel?> {
  var found: List<Pixel?> = places.map(_ => none)
  if places.size > max_kept_apart { return found }

  var unmoved = List<Pixel>()
  if star is some(place) { unmoved.push(place) }

  // One that moves keeps off every place, so that it can't displace a later number.
  var taken = unmoved + places
  for index, place in places {
    if unmoved.all(other => other.distance(place) >= disc) {
      unmoved.push(place)
    } else {
      offset = nearest_room(place, taken)
      found[index] = offset
      taken.push(place.plus(offset))
    }
  }

  found
}

// Looks in widening circles, and takes the most open spot on the first that has room. The spot is
// in the plotting area, away from the axes' numbers and the legend, and some of its line shows.
fn nearest_room(place: Pixel, taken: [Pixel]) -> Pixel {
  for radius in 32..frames.right - frames.left by 2 {
    inside = circle(F64(radius)).filter(offset => place.plus(offset).is_in_plot())
    best = inside.max_by(offset => clearance(place.plus(offset), taken)) else continue
    if clearance(place.plus(best), taken) >= disc + 2.0 { return best }
  }

  panic("twenty numbers don't fill the plot")
}

// Offsets of whole pixels, in 64 directions.
fn circle(radius: F64) -> List<Pixel> {
  List.filled_by(64, index => {
    angle = tau * F64(index) / 64.0
    Pixel { x: (radius * angle.sin()).round(), y: (-radius * angle.cos()).round() }
  })
}

fn clearance(spot: Pixel, taken: [Pixel]) -> F64 {
  nearest = taken.min_by(other => other.distance(spot)) else panic("the number's place is taken")
  nearest.distance(spot)
}
