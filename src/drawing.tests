// Reads shapes back out of the SVG, and works out where they belong without the plot's own frame.
import ./cuts { Cut }
import ./plane { Setting }
import ./ranges { tested_range }

// An x and a y, in pixels.
pub type Spot = [F64; 2]

pub fn distance(a: Spot, b: Spot) -> F64 { (a[0] - b[0]).hypot(a[1] - b[1]) }

// The tested range takes up the middle 20 of 22 parts of an axis.
fn share(range: (Int, Int), level: Int) -> F64 {
  (low, high) = range
  if low == high { return 0.5 }
  (1.0 + 20.0 * F64(level - low) / F64(high - low)) / 22.0
}

// The SVG's numbers are rounded to a tenth of a pixel.
pub fn is_at(spot: Spot, setting: Setting, log: [Cut]) -> Bool {
  x = 84.0 + 640.0 * share(tested_range(log, 0), setting.speed)
  y = 624.0 - 540.0 * share(tested_range(log, 1), setting.power)
  (spot[0] - x).abs() < 0.0501 and (spot[1] - y).abs() < 0.0501
}

// Whether a spot on one log's axes stands for the same place as a spot on a wider log's. Both have
// been rounded.
pub fn is_moved(from: Spot, log: [Cut], to: Spot, wider: [Cut]) -> Bool {
  for axis, (start, length) in [(84.0, 640.0), (624.0, -540.0)] {
    (low, high) = tested_range(log, axis)
    (first, last) = (share(tested_range(wider, axis), low), share(tested_range(wider, axis), high))
    along = ((from[axis] - start) / length * 22.0 - 1.0) / 20.0
    if (start + length * (first + along * (last - first)) - to[axis]).abs() > 0.1001 {
      return false
    }
  }

  true
}

// Whether the shape's corners are at these settings, in any order.
pub fn joins(shape: [Spot], settings: [Setting], log: [Cut]) -> Bool {
  shape.size == settings.size
    and settings.all(setting => shape.any(spot => is_at(spot, setting, log)))
}

fn text_between(text: Str, start: Str, end: Str) -> Text {
  rest = text.cut_text(start).1 else panic("the start is missing")
  rest.cut_text(end).0
}

fn read_spot(text: Str) -> Spot {
  [x, y] = text.split(' ').filter_map(number => number.to_float()) else panic("that's not a point")
  [x, y]
}

// The lines or polygons of the first path on the line that has this marker, if there is one.
pub fn shapes(picture: Str, marker: Str) -> List<List<Spot>> {
  lines = picture.lines()
  line = lines.first_where(each => each.contains(marker)) else return []
  moves = text_between(line.replace("'", `"`), ` d="M`, `"`).replace("Z", "")
  moves.split('M').map(shape => shape.split('L').map(corner => read_spot(corner)))
}

// Where each symbol that has this marker is placed, leaving out the legend's.
pub fn symbols(picture: Str, marker: Str) -> List<Spot> {
  picture.lines()
    .filter(line => line.contains(marker))
    .map(line => read_spot(text_between(line, "translate(", ")")))
    .filter(spot => spot[0] <= 724.0)
}

// Where the one symbol that has this marker shows, once it's been moved aside from its place.
pub fn seen_at(picture: Str, marker: Str) -> Spot {
  lines = picture.lines()
  line = lines.first_where(each => each.contains(marker)) else panic("it's drawn")
  moves = line.split_text("translate(").list()[1..].map(rest => read_spot(rest.cut(')').0))
  [moves.sum(move => move[0]), moves.sum(move => move[1])]
}
