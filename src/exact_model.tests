// A slow model of when a margin box fits, which is exact over the whole range of settings. It has
// no outline, and looks for a failed triangle in the box, so it shares none of the search's
// geometry.
import ./mesh { Mesh, Triangle }
import ./plane { Margin, Setting }

// A speed and a power, which may be out of range.
type Point = [Int; 2]

fn point(setting: Setting) -> Point { [setting.speed, setting.power] }

fn holds(triangle: Triangle, at: Point) -> Bool {
  for i in 0..3 {
    (a, b) = (triangle[i].setting, triangle[(i + 1) % 3].setting)
    if (a.speed - at[0]) * (b.power - at[1]) < (a.power - at[1]) * (b.speed - at[0]) {
      return false
    }
  }

  true
}

// How far along a segment a point is.
data Fraction { over: Int, under: Int }

fn is_less(a: Fraction, b: Fraction) -> Bool { a.over * b.under < b.over * a.under }

// Whether any of the segment is left once it's clipped to the inside of the box.
fn enters(a: Point, b: Point, low: Point, high: Point) -> Bool {
  var start = Fraction { over: 0, under: 1 }, end = Fraction { over: 1, under: 1 }
  for axis in 0..2 {
    run = b[axis] - a[axis]
    if run == 0 {
      if low[axis] < a[axis] < high[axis] { continue }
      return false
    }

    (to_low, to_high) = ((low[axis] - a[axis]) * run.sign(), (high[axis] - a[axis]) * run.sign())
    way_in = Fraction { over: min(to_low, to_high), under: run.abs() }
    way_out = Fraction { over: max(to_low, to_high), under: run.abs() }
    if is_less(start, way_in) { start = way_in }
    if is_less(way_out, end) { end = way_out }
  }

  is_less(start, end)
}

// Whether the box is in the tested area, and meets no triangle that has a failed corner.
pub fn fits(mesh: Mesh, setting: Setting, margin: Margin) -> Bool {
  low = [setting.speed - margin.speed, setting.power - margin.power]
  high = [setting.speed + margin.speed, setting.power + margin.power]
  for triangle in mesh.triangles {
    if triangle.all(test => test.outcome == :clean) { continue }
    if holds(triangle, point(setting)) { return false }
    for i in 0..3 {
      if enters(point(triangle[i].setting), point(triangle[(i + 1) % 3].setting), low, high) {
        return false
      }
    }
  }

  [low, [high[0], low[1]], high, [low[0], high[1]]].all(
    corner => mesh.triangles.any(triangle => holds(triangle, corner))
  )
}
