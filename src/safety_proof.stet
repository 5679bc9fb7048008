// Shows what `stays_in_tested_area` means, in terms that share none of the code's geometry.
part of safety

// If every cut is on one side of some straight line, then so is every setting within the margin.
pub proof fn never_beyond_the_cuts(
  log: [Cut],
  center: Setting,
  margin: Margin,
  drifted: Setting,
  line: Line,
) {
  require stays_in_tested_area(log, center, margin), is_within_margin(center, margin, drifted)
  require every cut in log { is_behind(line, cut.setting) }
  claim is_behind(line, drifted)

  corners = Rect.at(center).grown(margin).corners()
  hull_is_behind(log, corners[0], line)
  hull_is_behind(log, corners[1], line)
  hull_is_behind(log, corners[2], line)
  hull_is_behind(log, corners[3], line)
}

pub data Line { per_speed: Int, per_power: Int, limit: Int }

pub spec fn is_behind(line: Line, setting: Setting) -> Bool {
  line.per_speed * setting.speed + line.per_power * setting.power <= line.limit
}

proof fn hull_is_behind(log: [Cut], setting: Setting, line: Line) {
  require is_among(log, setting), every cut in log { is_behind(line, cut.setting) }
  claim is_behind(line, setting)

  prove every a in log {
    every b in log {
      every c in log {
        if is_in_triangle(a.setting, b.setting, c.setting, setting) { is_behind(line, setting) }
      }
    }
  } by {
    triangle_is_behind(a.setting, b.setting, c.setting, setting, line)
  }
}

spec fn slack(line: Line, setting: Setting) -> Int {
  line.limit - line.per_speed * setting.speed - line.per_power * setting.power
}

proof fn triangle_is_behind(a: Setting, b: Setting, c: Setting, setting: Setting, line: Line) {
  require is_behind(line, a), is_behind(line, b), is_behind(line, c)
  claim if is_in_triangle(a, b, c, setting) { is_behind(line, setting) }

  // A point in a triangle is a weighted mean of its corners.
  prove turn(a, b, c) * slack(line, setting)
    == turn(b, c, setting) * slack(line, a)
      + turn(c, a, setting) * slack(line, b)
      + turn(a, b, setting) * slack(line, c)

  if is_in_triangle(a, b, c, setting) {
    mean_is_not_negative(
      [turn(b, c, setting), turn(c, a, setting), turn(a, b, setting)],
      [slack(line, a), slack(line, b), slack(line, c)],
      turn(a, b, c),
      slack(line, setting),
    )
  }
}

proof fn mean_is_not_negative(weights: [Int], values: [Int], total: Int, mean: Int) {
  require weights.size == 3, values.size == 3, total > 0
  require every i in 0..3 { weights[i] >= 0 and values[i] >= 0 }
  require total * mean == weights[0] * values[0] + weights[1] * values[1] + weights[2] * values[2]
  claim mean >= 0
}
