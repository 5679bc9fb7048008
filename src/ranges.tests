// The ranges that a log tested, worked out without the program's own geometry. Axis 0 is speed, and
// axis 1 is power.
import ./cuts { Cut }
import ./plane { Setting }

pub fn level_on(axis: Int, setting: Setting) -> Int { [setting.speed, setting.power][axis] }

// The lowest and the highest level in the log.
pub fn tested_range(log: [Cut], axis: Int) -> (Int, Int) {
  levels = log.map(cut => level_on(axis, cut.setting)).sorted()
  (levels[0], levels[levels.size - 1])
}

// The size of each tested range. A range of one level counts as 1.
pub fn tested_spans(log: [Cut]) -> [Int; 2] {
  (speeds, powers) = (tested_range(log, 0), tested_range(log, 1))
  [max(speeds.1 - speeds.0, 1), max(powers.1 - powers.0, 1)]
}
