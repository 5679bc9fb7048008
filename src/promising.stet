// Finds where, at one speed, test cuts are likely to come out clean.
import ./fit
import ./mesh { Mesh }
import ./plane { Level, Margin, Rect, Scale, Setting, Span, Steps }
import ./survey { Test }

// The box has four different corners that the machine can be set to, and holds no failed test.
pub spec fn is_fit_to_try(box: Rect, tests: [Test], steps: Steps, limits: Setting) -> Bool {
  box.low.speed < box.high.speed <= limits.speed
    and box.low.power < box.high.power <= limits.power
    and fit.is_on_steps(steps, box.low)
    and fit.is_on_steps(steps, box.high)
    and every test in tests {
      if box.has(test.setting) { test.outcome == :clean }
    }
}

// Returns the trial box of each promising setting at this speed, from the lowest power up. The box
// reaches `reach` each way, which is whole steps.
pub fn boxes(mesh: Mesh, speed: Level, reach: Margin, steps: Steps, limits: Setting) -> List<Rect> {
  require speed % steps.speed == 0
    and steps.allow(Setting { speed: reach.speed, power: reach.power })
  claim every box in result { is_fit_to_try(box, mesh.tests, steps, limits) }

  (slow, fast) = (speed - reach.speed, speed + reach.speed)
  if slow < mesh.bounds.low.speed or fast > limits.speed { return [] }

  powers = levels_on_steps(mesh.bounds.low.power, limits.power, steps.power)
  tests = mesh.tests.sorted_by(test => test.setting.power)
  slow_side = nearest_is_clean(tests, slow, powers, mesh.bounds.scale())
  fast_side = nearest_is_clean(tests, fast, powers, mesh.bounds.scale())
  failed_powers = tests
    .filter(test => not test.is_clean() and slow <= test.setting.speed <= fast)
    .map(test => test.setting.power)

  var found = List<Rect>()
  height = 2 * reach.power / steps.power
  for top in height..powers.size {
    invariant every box in found { is_fit_to_try(box, mesh.tests, steps, limits) }

    bottom = top - height
    if not (slow_side[bottom] and slow_side[top] and fast_side[bottom] and fast_side[top]) {
      continue
    }

    if has_between(failed_powers, powers[bottom], powers[top]) { continue }
    found.push(Rect {
      low: Setting { speed: slow, power: powers[bottom] },
      high: Setting { speed: fast, power: powers[top] },
    })
  }

  found
}

fn levels_on_steps(low: Level, high: Level, step: Span) -> List<Level> {
  claim every level in result { level <= high and level % step == 0 }
  claim every i, level in result {
    every earlier in result[..i] { earlier < level }
  }

  var levels = List<Level>(), next = low.round_up(step)
  while next <= high {
    levels.push(next)
    next += step
  }

  levels
}

fn has_between(sorted: [Level], low: Level, high: Level) -> Bool {
  proved require sorted.is_sorted()
  claim result == any level in sorted { low <= level <= high }

  sorted.get(sorted.partition_point(level => level < low)) is some(next) and next <= high
}

// For each of these rising powers at one speed, whether some clean test is strictly nearer than
// every failed one. The tests are sorted by power.
fn nearest_is_clean(tests: [Test], speed: Level, powers: [Level], scale: Scale) -> List<Bool> {
  if powers.is_empty() or tests.size == 1 { return List.filled(powers.size, tests[0].is_clean()) }

  // A tie goes to a failed test.
  middle = powers.size / 2
  setting = Setting { speed, power: powers[middle] }
  nearest = tests.find_min_by(
    test => (scale.distance_squared(setting, test.setting), test.is_clean())
  ) else panic("there's a test")

  // There can be a million powers, so each isn't measured against every test. As the power rises,
  // the nearest test's power never falls, so each half only needs the tests on its own side.
  nearest_is_clean(tests[..nearest + 1], speed, powers[..middle], scale)
    + [tests[nearest].is_clean()]
    + nearest_is_clean(tests[nearest..], speed, powers[middle + 1..], scale)
}
