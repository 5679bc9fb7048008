import ./analysis { Request }
import ./cuts { Cut }
import ./mesh { Mesh }
import ./model
import ./region as regions
import ./samples { at, crowded_job, cut_at, grid, mesh_of }

const two = Margin { speed: 2, power: 2 }

// The backed-off setting and its room in power, for margins of 2.
fn backed_off(log: [Cut], percent: Percent, steps: Steps = Steps {}) -> (Setting, Int)? {
  region = regions.dependable(mesh_of(log))
  fastest = recommend.fastest_with_most_room(region, two, steps) else panic("the margin fits")
  chosen = try BackOff { fastest, percent }.choose(region, steps)
  (chosen.setting, chosen.power_room)
}

test "the speed is rounded down, and an exact percent takes no extra step" {
  log = grid(["cc", "cc"], spacing: 102)  // The fastest is speed 100, power 51.
  expect backed_off(log, 1) == (at(99, 51), 51)
  expect backed_off(log, 50) == (at(50, 51), 51)
  expect backed_off(log, 10, Steps { speed: 10 }) == (at(90, 51), 51)
  expect backed_off(log, 11, Steps { speed: 10 }) == (at(80, 51), 51)
}

test "the power is kept, even where another has more room" {
  log = grid(["cccrr", "cccrr", "ccccc", "ccccc"])  // The fastest is speed 38, power 5.
  expect backed_off(log, 50) == (at(19, 5), 5)
}

test "the power changes if its box would hold a failed test" {
  // The fastest is speed 58, power 25, and half of that is beside the burned cut.
  log = grid(["ccccccc", "ccccccc", "ccccccc", "ccccccc", "ccccccc", "ccccccc"])
  expect backed_off(log, 50) == (at(29, 25), 25)
  expect backed_off(log + [cut_at(30, 24, :burned)], 50) == (at(29, 10), 10)
}

test "the power changes if its box would leave the tested area" {
  // The cuts make a thin, rising band, and the fastest is speed 94, power 98.
  log = [(0, 0), (10, 0), (100, 100), (90, 100)].map(
    ((speed, power)) => cut_at(speed, power, :clean)
  )
  expect backed_off(log, 50) == (at(47, 47), 3)
}

test "where no power keeps the margin, the next speed down that does is taken" {
  // The fastest is speed 48, power 5. No margin box fits from speed 19 to 41.
  log = grid(["cccrrr", "cccrcc", "cccrcc"])
  expect backed_off(log, 12) == (at(42, 5), 5)
  expect backed_off(log, 13) == (at(18, 5), 5)
}

test "there's no setting if none that's slow enough keeps the margin" {
  log = grid(["nncc", "nncc"])  // Speeds 22 to 28 keep it.
  expect backed_off(log, 21) == (at(22, 5), 5)
  expect backed_off(log, 22) is none
  expect backed_off(log, 1, Steps { speed: 25 }) is none
}

fn modeled_room(mesh: Mesh, setting: Setting, margin: Margin) -> Int {
  var power = margin.power
  while model.fits(mesh, setting, Margin { ..margin, power: power + 1 }) { power += 1 }
  power
}

// Tries every setting up to 24, from the fastest down.
fn modeled(mesh: Mesh, from: BackOff, steps: Steps) -> Recommendation? {
  (fastest, margin) = (from.fastest.setting, from.fastest.margin)
  for speed in reverse 0..25 {
    if speed % steps.speed != 0 or speed * 100 > fastest.speed * (100 - from.percent) { continue }
    var rivals = List<Recommendation>()
    for power in 0..25 by steps.power {
      setting = at(speed, power)
      if not model.fits(mesh, setting, margin) { continue }
      rival = Recommendation { setting, margin, power_room: modeled_room(mesh, setting, margin) }
      if power == fastest.power { return rival }
      rivals.push(rival)
    }

    if not rivals.is_empty() {
      return rivals.min_by(each => (-each.power_room, each.setting.power))
    }
  }

  none
}

test "the model makes the same choice, in many cases of each kind" {
  set_time_limit(120s)
  var counts = Map<(Bool, Bool)?, Int>()
  for seed in 0..1500 {
    (log, request) = crowded_job(u64(seed), max_power_step: 2)
    Request { margin: some(margin), steps, back_off: some(percent), .. } =
      request else panic("the job backs off")
    mesh = mesh_of(log)
    region = regions.dependable(mesh)
    fastest = recommend.fastest_with_most_room(region, margin, steps) else continue
    from = BackOff { fastest, percent }
    chosen = from.choose(region, steps)
    expect (seed, chosen) == (seed, modeled(mesh, from, steps))

    // The speed may have had to drop below the aim, and the power may have had to move.
    kind = chosen.map(
      it => (it.setting.speed == from.aim(steps), it.setting.power == fastest.setting.power)
    )
    counts.increment(kind)
  }

  expect counts.size == 5 and counts.values().all(count => count >= 5)
}
