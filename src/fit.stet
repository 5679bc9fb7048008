// What it means for a margin box to fit in the dependable region. The search is proved against
// these terms, so they share none of its geometry.
import ./plane { Margin, Rect, Setting, Span, Steps }
import ./region { Region }

part fit_proof

// Whether the machine can be set to this, and drift by the margin without leaving the region.
pub spec fn keeps(region: Region, steps: Steps, setting: Setting, margin: Margin) -> Bool {
  is_on_steps(steps, setting)
    and is_inside(region, setting)
    and is_clear_of_outline(region, setting, margin)
    and is_within_extent(region, setting, margin)
}

pub spec fn none_keeps(region: Region, steps: Steps, margin: Margin) -> Bool {
  every setting: Setting { not keeps(region, steps, setting, margin) }
}

// How much of a shape a margin covers, on the axis where it covers less. That's counted in whole
// units of the shape's longer side.
pub spec fn room(margin: Margin, shape: Margin) -> Int {
  opaque
  whole = max(shape.speed, shape.power)
  min(whole, min(margin.speed * whole / shape.speed, margin.power * whole / shape.power))
}

// Some setting keeps this margin, and none keeps one with more room.
pub spec fn is_widest(region: Region, steps: Steps, widest: Margin, shape: Margin) -> Bool {
  is_in_proportion(widest, shape)
    and not none_keeps(region, steps, widest)
    and every margin: Margin {
      if room(margin, shape) > room(widest, shape) { none_keeps(region, steps, margin) }
    }
}

// It's the smallest margin with that much room.
pub spec fn is_in_proportion(margin: Margin, shape: Margin) -> Bool {
  every other: Margin {
    if room(other, shape) >= room(margin, shape) {
      other.speed >= margin.speed and other.power >= margin.power
    }
  }
}

pub spec fn is_on_steps(steps: Steps, setting: Setting) -> Bool {
  setting.speed % steps.speed == 0 and setting.power % steps.power == 0
}

pub spec fn is_inside(region: Region, setting: Setting) -> Bool {
  any triangle in region.triangles { holds(triangle, setting) }
}

pub spec fn is_clear_of_outline(region: Region, center: Setting, margin: Margin) -> Bool {
  every side in region.outline { not cuts_through(side, center, margin) }
}

// The outline goes at least as far as the box does, in all four directions.
pub spec fn is_within_extent(region: Region, center: Setting, margin: Margin) -> Bool {
  region.outline.any(side => side[0].speed <= center.speed - margin.speed)
    and region.outline.any(side => side[0].speed >= center.speed + margin.speed)
    and region.outline.any(side => side[0].power <= center.power - margin.power)
    and region.outline.any(side => side[0].power >= center.power + margin.power)
}

// Whether the setting is in the counterclockwise triangle, or on its edge.
pub spec fn holds(triangle: [Setting; 3], setting: Setting) -> Bool {
  opaque
  (a, b, c) = (triangle[0], triangle[1], triangle[2])
  leftness(a, b, c) > 0
    and leftness(a, b, setting) >= 0
    and leftness(b, c, setting) >= 0
    and leftness(c, a, setting) >= 0
}

// Whether the side passes through the inside of the margin box: they overlap on both axes, and the
// side's line is nearer to the center than the box reaches in that direction.
pub spec fn cuts_through(side: [Setting; 2], center: Setting, margin: Margin) -> Bool {
  opaque
  (a, b) = (side[0], side[1])
  min(a.speed, b.speed) - margin.speed < center.speed < max(a.speed, b.speed) + margin.speed
    and min(a.power, b.power) - margin.power < center.power < max(a.power, b.power) + margin.power
    and leftness(a, b, center).abs() < reach(a, b, margin)
}

// How far the setting is to the left of the line from a to b, times the distance between them.
spec fn leftness(a: Setting, b: Setting, setting: Setting) -> Int {
  (b.speed - a.speed) * (setting.power - a.power) - (b.power - a.power) * (setting.speed - a.speed)
}

// The most that drifting within the margin can change that.
spec fn reach(a: Setting, b: Setting, margin: Margin) -> Int {
  (b.speed - a.speed).abs() * margin.power + (b.power - a.power).abs() * margin.speed
}
