import ./plane { Rect }
import ./samples { at }
import ./survey { Test }

fn area(polygon: [Pixel]) -> F64 {
  var twice = 0.0
  for i, a in polygon {
    b = polygon[(i + 1) % polygon.size]
    twice += a.x * b.y - a.y * b.x
  }

  twice / 2.0
}

test "each outcome gets its share of a triangle" {
  triangle = [
    Test { setting: at(0, 0), outcome: each(Outcome.all) },
    Test { setting: at(9, 2), outcome: each(Outcome.all) },
    Test { setting: at(3, 7), outcome: each(Outcome.all) },
  ]

  frame = Frame.around(Rect { low: at(0, 0), high: at(9, 7) })
  whole = area(triangle.map(test => frame.place(test.setting)))
  for outcome in Outcome.all {
    corners = triangle.count(test => test.outcome == outcome)
    expected = if has_three_outcomes(triangle) {
      F64(corners) / 3.0
    } else {
      [0.0, 0.25, 0.75, 1.0][corners]
    }

    expect (area(part(triangle, outcome, frame)) / whole - expected).abs() < 1e-9
  }
}
