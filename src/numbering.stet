// Decides where on the plot the number of each suggestion, or of each of a trial's cuts, goes.
import math { tau }
import ./analysis { Analysis }
import ./frame as frames { Frame, Pixel }
import ./plane { Rect, Setting }
import ./suggest { Suggestion }
import ./trial { Trial }

// The width of a number's disc with its ring, and of the star. All these sizes are in pixels.
const disc = 22.0

// The least that a trial's numbers are apart, on each axis, so that some of the box shows between.
const min_trial_spacing = 28.0

// A trial's numbers move out from their corners by this much at a time, on each axis.
const trial_gap_step = 16.0

// A suggestion's number that stands off has a line at least this long, so that some of it shows.
const min_line_length = 32
const line_length_step = 2

// It's then at least this far from the star and the other numbers.
const min_clearance = disc + 2.0

// With more suggestions than this, their numbers all stay at their settings.
const max_kept_apart = 20

// `place` is where the number's setting is. `offset` is how far it stands off, if it does.
pub data Number { value: Int, place: Pixel, offset: Pixel? }

// Returns the numbers in the order to draw them.
pub fn arrange(analysis: Analysis, star: Pixel?, frame: Frame) -> List<Number> {
  trial = analysis.plan.trial() else return for_suggestions(analysis.suggestions, star, frame)
  for_trial(trial, star else panic("a trial has a recommendation to beat"), frame)
}

// The numbers move together, straight out from their corners.
fn for_trial(trial: Trial, star: Pixel, frame: Frame) -> List<Number> {
  var numbers = List<Number>(), gap = 0.0
  while is_crowded(trial, gap, star, frame) { gap += trial_gap_step }
  for index, cut in trial.cuts {
    offset = if gap == 0.0 { none } else { outward(trial.box, cut, gap) }
    numbers.push(Number { value: index + 1, place: frame.place(cut), offset })
  }

  numbers
}

// Whether the numbers, this far out from their corners, would hide each other or the box, or lie
// under the star.
fn is_crowded(trial: Trial, gap: F64, star: Pixel, frame: Frame) -> Bool {
  (low, high) = (frame.place(trial.box.low), frame.place(trial.box.high))
  min(high.x - low.x, low.y - high.y) + 2.0 * gap < min_trial_spacing
    or trial.cuts.any(
      cut => frame.place(cut).plus(outward(trial.box, cut, gap)).distance(star) < disc
    )
}

fn outward(box: Rect, corner: Setting, gap: F64) -> Pixel {
  Pixel {
    x: if corner.speed == box.low.speed { -gap } else { gap },
    y: if corner.power == box.low.power { gap } else { -gap },
  }
}

fn for_suggestions(suggestions: [Suggestion], star: Pixel?, frame: Frame) -> List<Number> {
  places = suggestions.map(next => frame.place(next.setting))
  var numbers = List<Number>()
  for index, offset in offsets(places, star) {
    numbers.push(Number { value: index + 1, place: places[index], offset })
  }

  // The longest lines are drawn first, so that they run under the nearer numbers.
  numbers.sort_by(number => if number.offset is some(end) { -end.x.hypot(end.y) } else { 0.0 })
  numbers
}

// For the number at each place, how far it stands off, or none if it stays put. It moves if it
// would overlap the star, or an earlier number that stayed.
fn offsets(places: [Pixel], star: Pixel?) -> List<Pixel?> {
  var found: List<Pixel?> = places.map(_ => none)
  if places.size > max_kept_apart { return found }

  var unmoved = List<Pixel>()
  if star is some(place) { unmoved.push(place) }

  // One that moves keeps off every place, so that it can't displace a later number.
  var taken = unmoved + places
  for index, place in places {
    if unmoved.all(other => other.distance(place) >= disc) {
      unmoved.push(place)
    } else {
      offset = nearest_room(place, taken)
      found[index] = offset
      taken.push(place.plus(offset))
    }
  }

  found
}

// Looks in widening circles, and takes the most open spot on the first that has room. The spot is
// in the plotting area, away from the axes' numbers and the legend.
fn nearest_room(place: Pixel, taken: [Pixel]) -> Pixel {
  for radius in min_line_length..frames.right - frames.left by line_length_step {
    inside = circle(F64(radius)).filter(offset => place.plus(offset).is_in_plot())
    best = inside.max_by(offset => clearance(place.plus(offset), taken)) else continue
    if clearance(place.plus(best), taken) >= min_clearance { return best }
  }

  panic("twenty numbers don't fill the plot")
}

// Offsets of whole pixels, in 64 directions.
fn circle(radius: F64) -> List<Pixel> {
  List.filled_by(64, index => {
    angle = tau * F64(index) / 64.0
    Pixel { x: (radius * angle.sin()).round(), y: (-radius * angle.cos()).round() }
  })
}

fn clearance(spot: Pixel, taken: [Pixel]) -> F64 {
  nearest = taken.min_by(other => other.distance(spot)) else panic("the number's place is taken")
  nearest.distance(spot)
}
