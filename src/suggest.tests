import ./cuts { Cut }
import ./mesh as meshes
import ./samples { at, cut_at, grid, random_log }
import ./survey

fn settings_for(log: [Cut], count: Size, steps: Steps = Steps {}) -> List<Setting> {
  further_tests(meshes.triangulate(survey.merge(log)), steps, count).map(next => next.setting)
}

test "the widest gap in the boundary comes first" {
  expect settings_for(grid(["r...c.....ccu"]), 5) == [at(20, 0), at(115, 0)]
  expect settings_for(grid(["rcc.....c...u"]), 1) == [at(100, 0)]
}

test "the edge of the clean region comes before a wider gap between failures" {
  expect settings_for(grid(["n.......rc"]), 5) == [at(85, 0), at(40, 0)]
}

test "with no clean test, the suggestions look between different failures" {
  expect settings_for(grid(["nn", "..", "uu"]), 1) == [at(5, 10)]
}

test "with one outcome there's no boundary to test" {
  expect settings_for(grid(["cc", "cc"]), 5).is_empty()
}

test "a boundary that's known to the machine's step needs no more tests" {
  expect settings_for(grid(["ccr", "cru"]), 5, Steps { speed: 10, power: 10 }).is_empty()
}

test "a coarse step doesn't suggest a setting far from the boundary" {
  log = [
    cut_at(0, 0, :clean),
    cut_at(140, 0, :clean),
    cut_at(160, 0, :burred),
    cut_at(300, 0, :burred),
  ]
  expect settings_for(log, 5, Steps { speed: 100 }).is_empty()
  expect settings_for(log, 5, Steps { speed: 50 }) == [at(150, 0)]
}

test "suggestions are new, on steps, in range, and each the least certain left" (seed: u16) {
  log = random_log(seed)
  mesh = meshes.triangulate(survey.merge(log))
  steps = Steps { speed: 1 + seed % 3, power: 1 + seed / 3 % 2 }
  var taken = log.map(cut => cut.setting)
  for next in further_tests(mesh, steps, 6) {
    expect not taken.has(next.setting)
      and steps.allow(next.setting)
      and mesh.bounds.has(next.setting)
    gap = gap_around(next.setting, taken, mesh.bounds.scale())
    for other in candidates(mesh, steps) {
      other_gap = gap_around(other.suggestion.setting, taken, mesh.bounds.scale())
      expect other_gap == 0
        or (other.suggestion.between.0 == :clean, other_gap) <= (next.between.0 == :clean, gap)
    }

    taken.push(next.setting)
  }
}
