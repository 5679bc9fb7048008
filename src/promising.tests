import random
import ./cuts { Cut }
import ./samples { at, cut_at, grid, mesh_of, random_log }
import ./trial_model

// The promising powers, with steps and a reach of 5 on both axes.
fn powers_at(speed: Level, log: [Cut], limits: Setting) -> List<Int> {
  mesh = mesh_of(log)
  boxes(mesh, speed, Margin { speed: 5, power: 5 }, Steps { speed: 5, power: 5 }, limits)
    .map(box => box.low.power + 5)
}

test "a box may touch the limits and the lowest tested levels, but not pass them" {
  log = [cut_at(10, 10, :clean), cut_at(20, 20, :clean)]
  expect powers_at(each(15, 35), log, at(40, each(30, 34))) == [15, 20, 25]
  expect powers_at(each(10, 40), log, at(44, 30)).is_empty()
  expect powers_at(15, log + [cut_at(10, 9, :clean)], at(40, 29)) == [15, 20]
}

test "a failed test on a box's edge rules it out, though every corner cut clean" {
  log = grid(["cc", "cc"])
  expect powers_at(5, log, at(10, 10)) == [5]
  failure = each(at(5, 0), at(5, 10), at(0, 5), at(10, 5), at(5, 5))
  expect powers_at(5, log + [Cut { setting: failure, outcome: :burred }], at(10, 10)).is_empty()
}

test "a corner that's as near a failed test as a clean one isn't promising" {
  expect powers_at(5, grid(["nn", "..", "..", "..", "cc"]), at(10, 40)) == [5, 10]
  expect powers_at(5, grid(["cc", "..", "..", "..", "uu"]), at(10, 40)) == [30, 35]
}

test "the model lists the same boxes, inside the tested ranges and beyond" (seed: u32) {
  set_time_limit(120s)
  var rng = random.new(seed)
  log = random_log(seed)
  steps = Steps { speed: rng.between(1, 3), power: rng.between(1, 3) }
  reach = Margin { speed: steps.speed * rng.between(1, 2), power: steps.power * rng.between(1, 3) }
  limits = at(rng.between(24, 40), rng.between(24, 60))
  speed = steps.speed * rng.between(0, 40 / steps.speed)
  expect boxes(mesh_of(log), speed, reach, steps, limits)
    == trial_model.promising_boxes(log, speed, reach, steps, limits)
}
