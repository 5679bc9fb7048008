// Divides the tested area among the outcomes. Each changes to the next halfway between two tests.
import ./cuts { Outcome }
import ./frame { Frame, Pixel }
import ./mesh { Triangle }

// Returns the part of a triangle that's shaded as this outcome, which is a polygon or empty.
pub fn part(triangle: Triangle, outcome: Outcome, frame: Frame) -> List<Pixel> {
  corners = triangle.map(test => frame.place(test.setting))
  var polygon = List<Pixel>()
  for i in 0..3 {
    next = (i + 1) % 3
    is_ours = triangle[i].outcome == outcome
    if is_ours { polygon.push(corners[i]) }
    if is_ours != (triangle[next].outcome == outcome) {
      polygon.push(middle([corners[i], corners[next]]))

      // Three different outcomes meet at the center.
      if is_ours and has_three_outcomes(triangle) { polygon.push(middle(corners)) }
    }
  }

  polygon
}

fn has_three_outcomes(triangle: Triangle) -> Bool {
  Set.of(triangle.map(test => test.outcome)).size == 3
}

fn middle(pixels: [Pixel]) -> Pixel {
  count = F64(pixels.size)
  Pixel { x: pixels.sum(pixel => pixel.x) / count, y: pixels.sum(pixel => pixel.y) / count }
}
