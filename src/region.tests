import ./cuts { Cut }
import ./model
import ./samples { at, grid, mesh_of, random_log }

fn region_of(log: [Cut]) -> Region { dependable(mesh_of(log)) }

fn both(size: Int) -> Margin { Margin { speed: size, power: size } }

test "the search agrees with trying every setting" {
  var found = 0
  for seed in 0..300 {
    mesh = mesh_of(random_log(u64(seed)))
    margin = Margin { speed: 1 + seed % 3, power: 1 + seed / 3 % 4 }
    steps = Steps { speed: 1 + seed / 12 % 3, power: 1 + seed / 36 % 3 }
    expected = model.fastest(mesh, margin, steps)
    expect (seed, dependable(mesh).fastest(margin, steps)) == (seed, expected)
    if expected is not none { found += 1 }
  }

  expect 100 < found < 280  // Both answers have to be common for this to show much.
}

test "a box may fill the region exactly, and no more" {
  region = region_of(grid(["cccu", "cccu", "cccu"]))
  expect region.fastest(both(10), Steps {}) == at(10, 10)
  expect region.fastest(Margin { speed: 11, power: 10 }, Steps {}) is none
  expect region.fastest(Margin { speed: 10, power: 11 }, Steps {}) is none
}

test "a failure among clean tests makes a hole" {
  region = region_of(grid(["ccccc", "ccccc", "cccrc", "ccccc", "ccccc"]))
  expect region.outline.size == 16 + 4
  expect region.fastest(Margin { speed: 5, power: 20 }, Steps {}) == at(15, 20)
}

test "a small fast island beats a large slow one, if the box fits in it" {
  region = region_of(grid(["cccrrr", "cccrcc", "cccrcc"]))
  expect region.fastest(both(5), Steps {}) == at(45, 5)
  expect region.fastest(both(6), Steps {}) == at(14, 6)
}

test "nothing fits where no triangle is clean" {
  picture: List<Str> = each(["c"], ["ccc"], ["cr", "rc"], ["nn", "uu"])
  expect region_of(grid(picture)).fastest(both(1), Steps {}) is none
}

test "the largest range is searched to the unit" {
  region = region_of(grid(["cc", "cu"], spacing: 1_000_000))
  expect region.fastest(both(1), Steps {}) == at(999_997, 999_999)
  expect region.fastest(both(250_000), Steps {}) == at(250_000, 750_000)
  expect region.fastest(both(1_000_000), Steps {}) is none
}

test "a search up to a speed passes over a faster island, and the gap before it" {
  region = region_of(grid(["cccrcc", "cccrcc"]))
  expect [99, 45, 44, 15, 14, 5, 4].map(
    speed => region.fastest(both(5), Steps {}, Speeds { high: speed })
  ) == [at(45, 5), at(45, 5), at(15, 5), at(15, 5), at(14, 5), at(5, 5), none]
}

test "the model agrees on each setting, and on the fastest up to each speed and at it" {
  seed = each(0..24)
  mesh = mesh_of(random_log(u64(seed)))
  region = dependable(mesh)
  margin = Margin { speed: 1 + seed % 3, power: 1 + seed / 3 % 2 }
  steps = Steps { speed: 1 + seed / 6 % 2, power: 1 + seed / 12 }
  var fastest: Setting? = none
  for speed in 0..25 {
    for power in reverse 0..25 {
      is_on_steps = speed % steps.speed == 0 and power % steps.power == 0
      fits = is_on_steps and model.fits(mesh, at(speed, power), margin)
      expect region.fits(at(speed, power), margin, steps) == fits
      if fits { fastest = at(speed, power) }
    }

    expect region.fastest(margin, steps, Speeds { high: speed }) == fastest
    expect region.fastest(margin, steps, Speeds { low: speed, high: speed })
      == if fastest?.speed == speed { fastest } else { none }
  }
}
