// A slow model of when a margin box fits. It works by clipping areas, and so shares none of the
// search's geometry.
import ./mesh { Mesh }
import ./plane { Margin, Setting, Steps }

type Point = [F64; 2]

// Keeps the part of a convex polygon where `sign * (coordinate - limit)` isn't negative.
fn clip(polygon: [Point], axis: Int, sign: F64, limit: Int) -> List<Point> {
  var kept = List<Point>()
  for i, a in polygon {
    b = polygon[(i + 1) % polygon.size]
    (depth_a, depth_b) = (sign * (a[axis] - F64(limit)), sign * (b[axis] - F64(limit)))
    if depth_a >= 0.0 { kept.push(a) }
    if depth_a * depth_b < 0.0 {
      share = depth_a / (depth_a - depth_b)
      kept.push([a[0] + share * (b[0] - a[0]), a[1] + share * (b[1] - a[1])])
    }
  }

  kept
}

fn area(polygon: [Point]) -> F64 {
  var twice = 0.0
  for i, a in polygon {
    b = polygon[(i + 1) % polygon.size]
    twice += a[0] * b[1] - a[1] * b[0]
  }

  twice / 2.0
}

// Whether all-clean triangles cover the whole box. With numbers up to 24, the smallest piece that
// could be missing is far larger than the tolerance.
pub fn fits(mesh: Mesh, setting: Setting, margin: Margin) -> Bool {
  var covered = 0.0
  for triangle in mesh.triangles {
    if triangle.any(test => test.outcome != :clean) { continue }
    var part: List<Point> = triangle.map(test => [F64(test.setting.speed), F64(test.setting.power)])
    part = clip(part, 0, 1.0, setting.speed - margin.speed)
    part = clip(part, 0, -1.0, setting.speed + margin.speed)
    part = clip(part, 1, 1.0, setting.power - margin.power)
    part = clip(part, 1, -1.0, setting.power + margin.power)
    covered += area(part)
  }

  covered > F64(4 * margin.speed * margin.power) - 1e-9
}

// Tries every setting up to 24, from the fastest down, and then from the lowest power up.
pub fn fastest(mesh: Mesh, margin: Margin, steps: Steps) -> Setting? {
  for speed in reverse 0..25 {
    if speed % steps.speed != 0 { continue }
    for power in 0..25 by steps.power {
      if fits(mesh, Setting { speed, power }, margin) { return Setting { speed, power } }
    }
  }

  none
}
