// A slow model of which tests to suggest, written from NOTES.md. It takes only the mesh's edges
// from the program, and measures every distance afresh from the log.
import ./cuts { Cut, Outcome }
import ./plane { Setting, Steps }
import ./ranges { level_on, tested_range, tested_spans }
import ./suggest { Suggestion }
import ./survey { Test }

// The squared distance in shares of the tested ranges, times a constant that keeps it whole.
fn distance(a: Setting, b: Setting, spans: [Int; 2]) -> i128 {
  (across, up) = (a.speed - b.speed, a.power - b.power)
  i128(across * across) * (spans[1] * spans[1]) + i128(up * up) * (spans[0] * spans[0])
}

// The machine's levels in the tested range that are less than a step from the middle of two tests.
fn middle_levels(log: [Cut], a: Test, b: Test, axis: Int, step: Int) -> List<Int> {
  (low, high) = tested_range(log, axis)
  sum = level_on(axis, a.setting) + level_on(axis, b.setting)
  [-2, -1, 0, 1, 2]
    .map(offset => (sum / 2 / step + offset) * step)
    .filter(level => (2 * level - sum).abs() < 2 * step and low <= level <= high)
}

// Nothing is suggested between two tests once an earlier suggestion is around their middle.
fn worth_testing(
  log: [Cut],
  edges: [(Test, Test)],
  steps: Steps,
  earlier: [Setting],
) -> List<Suggestion> {
  spans = tested_spans(log)
  var places = List<Suggestion>()
  for (a, b) in edges {
    [first, second] =
      Outcome.all.filter(outcome => [a.outcome, b.outcome].has(outcome)) else continue
    length = distance(a.setting, b.setting, spans)
    speeds = middle_levels(log, a, b, 0, steps.speed)
    powers = middle_levels(log, a, b, 1, steps.power)
    if earlier.any(setting => speeds.has(setting.speed) and powers.has(setting.power)) { continue }
    for speed in speeds {
      for power in powers {
        setting = Setting { speed, power }
        if [a, b].all(end => distance(setting, end.setting, spans) < length) {
          places.push(Suggestion { setting, between: (first, second) })
        }
      }
    }
  }

  places
}

// For each turn, the suggestions that would be right. They share a setting, and there are several
// if it's near the middle of several edges.
pub fn turns(
  log: [Cut],
  edges: [(Test, Test)],
  steps: Steps,
  count: Size,
) -> List<List<Suggestion>> {
  spans = tested_spans(log)
  var taken = log.map(cut => cut.setting), chosen = List<List<Suggestion>>()
  while chosen.size < count {
    left = worth_testing(log, edges, steps, taken[log.size..])
      .filter(place => not taken.has(place.setting))
    best = left.map(place => rank(place, taken, spans)).max() else break
    winners = left.filter(place => rank(place, taken, spans) == best)
    taken.push(winners[0].setting)
    chosen.push(winners)
  }

  chosen
}

// Beside a clean test, then farthest from what's taken, then faster, then at the lower power.
fn rank(place: Suggestion, taken: [Setting], spans: [Int; 2]) -> (Bool, i128, Int, Int) {
  Suggestion { setting, between } = place
  nearest = taken.map(other => distance(setting, other, spans)).min() else panic("there's a cut")
  (between.0 == :clean or between.1 == :clean, nearest, setting.speed, -setting.power)
}
