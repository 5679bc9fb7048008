import ./model
import ./region as regions
import ./samples { at, cut_at, grid, mesh_of, random_log }

fn chosen_for(log: [Cut], margin: Margin, steps: Steps = Steps {}) -> Recommendation? {
  mesh = mesh_of(log)
  chosen = try fastest_with_most_room(regions.dependable(mesh), margin, steps)
  chosen.check(log, mesh, steps)
  chosen
}

const five = Margin { speed: 5, power: 5 }

test "of equally fast settings, the middle of the widest gap wins" {
  log = grid(["cc", "cc", "cc", "cc", "nn", "cc", "cc"])
  expect chosen_for(log, five)
    == Recommendation { setting: at(5, 45), margin: five, power_room: 15 }
}

test "a setting that fails on a second try moves the recommendation away" {
  log = grid(["cccc", "cccc", "cccc"])
  expect chosen_for(log, five)?.setting == at(25, 10)
  expect chosen_for(log + [cut_at(30, 10, :burred)], five)?.setting == at(15, 10)
}

test "the choice is the fastest, and none as fast has more room" (seed: u16, power: samples.Small) {
  log = random_log(seed)
  mesh = mesh_of(log)
  margin = Margin { speed: 2, power: power + 1 }
  steps = Steps { speed: 1, power: 2 }
  chosen = chosen_for(log, margin, steps)
  expect chosen?.setting.speed == model.fastest(mesh, margin, steps)?.speed
  if chosen is some(Recommendation { setting, power_room, .. }) {
    expect model.fits(mesh, setting, Margin { ..margin, power: power_room })
    roomier = model.fastest(mesh, Margin { ..margin, power: power_room + 1 }, steps)
    expect roomier?.speed != setting.speed
  }
}

test "the check refuses room in power that reaches a failed cut, or leaves the tested area" {
  (picture, most) =
    each((["ccc", "cnc", "ccc", "ccc", "ccc"], 9), (["ccc", "ccc", "ccc", "ccc", "..."], 10))
  log = grid(picture)
  mesh = mesh_of(log)
  chosen = Recommendation { setting: at(10, 20), margin: five, power_room: most }
  expect chosen.passes_check(log, mesh, Steps {})
  expect not Recommendation { ..chosen, power_room: most + 1 }.passes_check(log, mesh, Steps {})
}

test "any log and margin pass the safety check" (
  first: Cut,
  rest: List<Cut>,
  margin: Margin,
  steps: Steps,
) {
  _ = chosen_for([first] + rest, margin, steps)
}

test "the widest margin fits, and the next size up doesn't" (seed: u16) {
  mesh = mesh_of(random_log(seed))
  steps = Steps { speed: 2, power: 1 }
  widest = widest_margin(regions.dependable(mesh), Margin { speed: 12, power: 24 }, steps)
  if widest is some(margin) {
    expect margin.speed == (margin.power + 1) / 2
    expect model.fastest(mesh, margin, steps) is not none
  }

  next = (widest?.power else 0) + 1
  expect model.fastest(mesh, Margin { speed: (next + 1) / 2, power: next }, steps) is none
}
