// Finds where, at one speed, test cuts are likely to come out clean.
import ./mesh { Mesh }
import ./plane { Level, Margin, Rect, Scale, Setting, Steps }
import ./survey { Test }

// Returns the trial box of each promising setting at this speed, from the lowest power up. The box
// reaches `reach` each way, which is whole steps.
pub fn boxes(mesh: Mesh, speed: Level, reach: Margin, steps: Steps, limits: Setting) -> List<Rect> {
  (slow, fast) = (speed - reach.speed, speed + reach.speed)
  if slow < mesh.bounds.low.speed or fast > limits.speed { return [] }

  var powers = List<Level>()
  for power in mesh.bounds.low.power.round_up(steps.power)..=limits.power by steps.power {
    powers.push(power)
  }

  tests = mesh.tests.sorted_by(test => test.setting.power)
  slow_side = nearest_is_clean(tests, slow, powers, mesh.bounds.scale())
  fast_side = nearest_is_clean(tests, fast, powers, mesh.bounds.scale())
  failed_powers = tests
    .filter(test => not test.is_clean() and slow <= test.setting.speed <= fast)
    .map(test => test.setting.power)

  var found = List<Rect>()
  height = 2 * reach.power / steps.power
  for top in height..powers.size {
    bottom = top - height
    if not (slow_side[bottom] and slow_side[top] and fast_side[bottom] and fast_side[top]) {
      continue
    }

    if has_between(failed_powers, powers[bottom], powers[top]) { continue }
    found.push(Rect {
      low: Setting { speed: slow, power: powers[bottom] },
      high: Setting { speed: fast, power: powers[top] },
    })
  }

  found
}

fn has_between(sorted: [Level], low: Level, high: Level) -> Bool {
  sorted.get(sorted.partition_point(level => level < low)) is some(next) and next <= high
}

// For each of these rising powers at one speed, whether some clean test is strictly nearer than
// every failed one. The tests are sorted by power.
fn nearest_is_clean(tests: [Test], speed: Level, powers: [Level], scale: Scale) -> List<Bool> {
  if powers.is_empty() or tests.size == 1 { return List.filled(powers.size, tests[0].is_clean()) }

  // A tie goes to a failed test.
  middle = powers.size / 2
  setting = Setting { speed, power: powers[middle] }
  nearest = tests.find_min_by(
    test => (scale.distance_squared(setting, test.setting), test.is_clean())
  ) else panic("there's a test")

  // There can be a million powers, so each isn't measured against every test. As the power rises,
  // the nearest test's power never falls, so each half only needs the tests on its own side.
  nearest_is_clean(tests[..nearest + 1], speed, powers[..middle], scale)
    + [tests[nearest].is_clean()]
    + nearest_is_clean(tests[nearest..], speed, powers[middle + 1..], scale)
}
