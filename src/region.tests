import ./cuts { Cut }
import ./mesh as meshes
import ./model
import ./samples { at, grid, random_log }
import ./survey

fn region_of(log: [Cut]) -> Region { dependable(meshes.triangulate(survey.merge(log))) }

fn both(size: Int) -> Margin { Margin { speed: size, power: size } }

test "the search agrees with trying every setting" {
  var found = 0
  for seed in 0..300 {
    mesh = meshes.triangulate(survey.merge(random_log(u64(seed))))
    margin = Margin { speed: 1 + seed % 3, power: 1 + seed / 3 % 4 }
    steps = Steps { speed: 1 + seed / 12 % 3, power: 1 + seed / 36 % 3 }
    expected = model.fastest(mesh, margin, steps)
    expect (seed, dependable(mesh).fastest(margin, steps)) == (seed, expected)
    if expected is not none { found += 1 }
  }

  expect 100 < found < 280  // Both answers have to be common for this to show much.
}

test "a box may fill the region exactly, and no more" {
  region = region_of(grid(["cccu", "cccu", "cccu"]))
  expect region.fastest(both(10), Steps {}) == at(10, 10)
  expect region.fastest(Margin { speed: 11, power: 10 }, Steps {}) is none
  expect region.fastest(Margin { speed: 10, power: 11 }, Steps {}) is none
}

test "a failure among clean tests makes a hole" {
  region = region_of(grid(["ccccc", "ccccc", "cccrc", "ccccc", "ccccc"]))
  expect region.outline.size == 16 + 4
  expect region.fastest(Margin { speed: 5, power: 20 }, Steps {}) == at(15, 20)
}

test "a small fast island beats a large slow one, if the box fits in it" {
  region = region_of(grid(["cccrrr", "cccrcc", "cccrcc"]))
  expect region.fastest(both(5), Steps {}) == at(45, 5)
  expect region.fastest(both(6), Steps {}) == at(14, 6)
}

test "nothing fits where no triangle is clean" {
  picture: List<Str> = each(["c"], ["ccc"], ["cr", "rc"], ["nn", "uu"])
  expect region_of(grid(picture)).fastest(both(1), Steps {}) is none
}

test "the largest range is searched to the unit" {
  region = region_of(grid(["cc", "cu"], spacing: 1_000_000))
  expect region.fastest(both(1), Steps {}) == at(999_997, 999_999)
  expect region.fastest(both(250_000), Steps {}) == at(250_000, 750_000)
  expect region.fastest(both(1_000_000), Steps {}) is none
}
