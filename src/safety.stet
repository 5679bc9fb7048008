// Checks a margin box against the log itself, so that a slip in the triangulation or the search
// can't reach the shop floor.
import ./cuts { Cut }
import ./mesh { Triangle }
import ./plane { Margin, Rect, Setting, is_in_triangle, max_level, turn }

part safety_proof

// No cut within the margin ever failed, even at a setting that also passed.
pub spec fn avoids_failures(log: [Cut], center: Setting, margin: Margin) -> Bool {
  every cut in log {
    if is_within_margin(center, margin, cut.setting) { cut.outcome == :clean }
  }
}

// Each corner of the margin box lies among the cuts.
pub spec fn stays_in_tested_area(log: [Cut], center: Setting, margin: Margin) -> Bool {
  margin.speed <= center.speed <= max_level - margin.speed
    and margin.power <= center.power <= max_level - margin.power
    and every corner in Rect.at(center).grown(margin).corners() { is_among(log, corner) }
}

// Whether drifting by up to the margin could take the machine from one setting to the other.
pub spec fn is_within_margin(center: Setting, margin: Margin, other: Setting) -> Bool {
  (other.speed - center.speed).abs() <= margin.speed
    and (other.power - center.power).abs() <= margin.power
}

// Whether the setting lies in a triangle of three cuts, and so in their convex hull.
pub spec fn is_among(log: [Cut], setting: Setting) -> Bool {
  any a in log {
    any b in log {
      any c in log { is_in_triangle(a.setting, b.setting, c.setting, setting) }
    }
  }
}

// The triangles are only hints about which three cuts to try.
fn is_surrounded(log: [Cut], hints: [Triangle], setting: Setting) -> Bool {
  claim if result { is_among(log, setting) }

  for hint in hints {
    if not is_in_triangle(hint[0].setting, hint[1].setting, hint[2].setting, setting) { continue }
    if hint.all(corner => log.any(cut => cut.setting == corner.setting)) { return true }
  }

  false
}

// Whether the box holds no failed cut, and lies in the tested area. That area is convex, so it's
// enough that it holds the box's corners.
pub fn is_safe(log: [Cut], hints: [Triangle], box: Rect) -> Bool {
  claim if result {
    every cut in log {
      if box.has(cut.setting) { cut.outcome == :clean }
    }
  }

  claim if result {
    every corner in box.corners() { is_among(log, corner) }
  }

  log.all(cut => cut.outcome == :clean or not box.has(cut.setting))
    and box.corners().all(corner => is_surrounded(log, hints, corner))
}
