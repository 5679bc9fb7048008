import ./cuts { Cut }
import ./samples { at, cut_at, grid, mesh_of, random_job, random_log }
import ./suggest_model

fn settings_for(log: [Cut], count: Size, steps: Steps = Steps {}) -> List<Setting> {
  further_tests(mesh_of(log), steps, count).map(next => next.setting)
}

test "the widest gap in the boundary comes first" {
  expect settings_for(grid(["r...c.....ccu"]), 5) == [at(20, 0), at(115, 0)]
  expect settings_for(grid(["rcc.....c...u"]), 1) == [at(100, 0)]
}

test "the edge of the clean region comes before a wider gap between failures" {
  expect settings_for(grid(["n.......rc"]), 5) == [at(85, 0), at(40, 0)]
}

test "with no clean test, the suggestions look between different failures" {
  expect settings_for(grid(["nn", "..", "uu"]), 1) == [at(5, 10)]
}

test "with one outcome there's no boundary to test" {
  expect settings_for(grid(["cc", "cc"]), 5).is_empty()
}

test "a boundary that's known to the machine's step needs no more tests" {
  expect settings_for(grid(["ccr", "cru"]), 5, Steps { speed: 10, power: 10 }).is_empty()
}

test "a coarse step doesn't suggest a setting far from the boundary" {
  log = [
    cut_at(0, 0, :clean),
    cut_at(140, 0, :clean),
    cut_at(160, 0, :burred),
    cut_at(300, 0, :burred),
  ]
  expect settings_for(log, 5, Steps { speed: 100 }).is_empty()
  expect settings_for(log, 5, Steps { speed: 50 }) == [at(150, 0)]
}

test "of equally uncertain places, the faster comes first, and then the lower power" {
  expect settings_for(grid(["rcr"]), 5) == [at(15, 0), at(5, 0)]
  expect settings_for(grid(["r", "c", "r"]), 5) == [at(0, 5), at(0, 15)]
}

// Returns how many suggestions there were, once the model has agreed with them all.
fn judged(log: [Cut], steps: Steps, count: Size) -> Size {
  mesh = mesh_of(log)
  found = further_tests(mesh, steps, count)
  expected = suggest_model.turns(log, mesh.edges, steps, count)
  expect found.map(next => next.setting) == expected.map(winners => winners[0].setting)
  for turn, next in found { expect expected[turn].has(next) }

  found.size
}

test "the model makes the same suggestions among crowded tests" (seed: u16) {
  _ = judged(random_log(seed), Steps { speed: 1 + seed % 3, power: 1 + seed / 3 % 2 }, 6)
}

test "the model makes the same suggestions where distances tie" {
  steps = Steps { speed: each(1..=5), power: each(1..=5) }
  frame = [cut_at(1, 1, :clean), cut_at(6, 6, :clean)]
  for speed in 1..=6 {
    for power in 1..=6 {
      _ = judged(frame + [cut_at(speed, power, :burred)], steps, 99)
    }
  }
}

test "the model makes the same suggestions on any range and steps" (seed: u32) {
  set_time_limit(120s)
  (log, request) = random_job(seed)
  _ = judged(log, request.steps, request.suggestions)
}

test "the model agrees whether or not the places to test run out" {
  set_time_limit(120s)
  var full = 0, short = 0
  for seed in 0..200 {
    (log, request) = random_job(u64(seed))
    made = judged(log, request.steps, request.suggestions)
    if made == 0 { continue }
    if made == request.suggestions { full += 1 } else { short += 1 }
  }

  expect full >= 40 and short >= 40
}
