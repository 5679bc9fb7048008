import ./exact_model { fits }
import ./model
import ./ranges { tested_range, tested_spans }
import ./samples { at, back_off_job, cut_at, grid, mesh_of, random_job, random_log }

// Every multiple of the step in the range. If there are more than about 20, it's that many spread
// over the range, and those next to the level that was chosen.
fn levels_to_try(range: (Int, Int), step: Int, chosen: Int?) -> List<Int> {
  (first, last) = (range.0.ceil_div(step), range.1 / step)
  stride = max(1, (last - first).ceil_div(20))
  var levels = List<Int>()
  for count in first..=last by stride { levels.push(count * step) }
  if chosen is some(level) {
    for offset in -3..=3 { levels.push_unique(level + offset * step) }
  }

  levels.filter(level => range.0 <= level <= range.1)
}

// Judges a verdict by trying other settings in the model.
data Judge { mesh: Mesh, rivals: List<Setting>, has_every_setting: Bool }

fn Judge.new(log: [Cut], steps: Steps, found: Analysis) -> Judge {
  chosen = found.verdict.recommendation()?.setting
  speeds = levels_to_try(tested_range(log, 0), steps.speed, chosen?.speed)
  powers = levels_to_try(tested_range(log, 1), steps.power, chosen?.power)
  spans = tested_spans(log)
  Judge {
    mesh: found.mesh,
    rivals: speeds.flat_map(speed => powers.map(power => at(speed, power))),
    has_every_setting: spans[0] <= 20 * steps.speed and spans[1] <= 20 * steps.power,
  }
}

fn Judge.finds_room_for(self, margin: Margin) -> Bool {
  @rivals.any(rival => fits(@mesh, rival, margin))
}

fn Judge.expect_best(self, chosen: Recommendation) {
  Recommendation { setting, margin, power_room } = chosen
  expect power_room >= margin.power
  expect fits(@mesh, setting, Margin { ..margin, power: power_room })
  for rival in @rivals {
    if rival.speed > setting.speed { expect not fits(@mesh, rival, margin) }
    if rival.speed == setting.speed {
      to_win = if rival.power < setting.power { power_room } else { power_room + 1 }
      expect not fits(@mesh, rival, Margin { ..margin, power: to_win })
    }
  }
}

// A backed-off setting only competes with those that are as slow as was asked.
fn Judge.up_to(self, speed: Int) -> Judge {
  Judge { ..self, rivals: @rivals.filter(rival => rival.speed <= speed) }
}

// Returns which dials had to move, once the model has agreed with the setting.
fn Judge.expect_backed_off(self, chosen: Recommendation, fastest: Setting) -> Text {
  Recommendation { setting, margin, power_room } = chosen
  if not fits(@mesh, at(setting.speed, fastest.power), margin) {
    @expect_best(chosen)
    return "both dials"
  }

  expect setting.power == fastest.power and power_room >= margin.power
  expect fits(@mesh, setting, Margin { ..margin, power: power_room })
  expect not fits(@mesh, setting, Margin { ..margin, power: power_room + 1 })
  expect @rivals.all(rival => rival.speed <= setting.speed or not fits(@mesh, rival, margin))
  "one dial"
}

fn in_proportion(shape: [Int; 2], size: Int) -> Margin {
  whole = max(shape[0], shape[1])
  Margin {
    speed: (shape[0] * size + whole - 1) / whole,
    power: (shape[1] * size + whole - 1) / whole,
  }
}

fn Judge.expect_widest(self, widest: Margin, shape: [Int; 2]) {
  size = max(widest.speed, widest.power)
  expect widest == in_proportion(shape, size)
  expect @finds_room_for(widest) or not @has_every_setting
  expect not @finds_room_for(in_proportion(shape, size + 1))
}

// Returns the kind of verdict, once the model has agreed with it.
fn judged(log: [Cut], request: Request) -> Text {
  found = analyze(log, request)
  judge = Judge(log, request.steps, found)
  has_region = found.mesh.triangles.any(corners => corners.all(test => test.outcome == :clean))
  expect (found.verdict is not :no_region) == has_region
  match found.verdict {
    :fastest(chosen) => {
      expect request.margin == chosen.margin
      judge.expect_best(chosen)
      "fastest"
    }
    :roomiest(chosen) => {
      expect request.margin is none
      judge.expect_widest(chosen.margin, tested_spans(log))
      judge.expect_best(chosen)
      "roomiest"
    }
    :backed_off(_, _) | :none_slower(_) => panic("no back-off was asked for")
    :too_wide(requested, widest) => {
      expect request.margin == requested and not judge.finds_room_for(requested)
      judge.expect_widest(widest, [requested.speed, requested.power])
      "too wide"
    }
    :no_room => {
      expect not judge.finds_room_for(Margin { speed: 1, power: 1 })
      "no room"
    }
    :no_region => "no region"
  }
}

test "the model agrees with the verdict, on any range and steps" (seed: u32) {
  set_time_limit(120s)
  (log, request) = random_job(seed)
  _ = judged(log, request)
}

test "the model agrees with many verdicts of each kind" {
  set_time_limit(120s)
  var counts = Map<Text, Int>()
  for seed in 0..400 {
    (log, request) = random_job(u64(seed))
    counts.increment(judged(log, request))
  }

  expect counts.size == 5 and counts.values().all(count => count >= 20)
}

// Compares a run that backs off with one that doesn't, and returns what backing off did.
fn judged_back_off(log: [Cut], request: Request) -> Text {
  found = analyze(log, request)
  usual = analyze(log, Request { ..request, back_off: none })
  expect found == Analysis { ..usual, verdict: found.verdict }
  :fastest(fastest) = usual.verdict else {
    expect found.verdict == usual.verdict
    return "no change"
  }

  percent = request.back_off else panic("the job backs off")
  from = BackOff { fastest, percent }
  slow_enough = fastest.setting.speed * (100 - percent) / 100
  judge = Judge(log, request.steps, found).up_to(slow_enough)
  chosen = found.verdict.recommendation() else {
    expect found.verdict == :none_slower(from) and not judge.finds_room_for(fastest.margin)
    return "none slower"
  }

  expect found.verdict == :backed_off(chosen, from) and chosen.margin == fastest.margin
  expect chosen.setting.speed <= slow_enough
  judge.expect_backed_off(chosen, fastest.setting)
}

test "the model agrees with a back-off, on any range and steps" (seed: u32) {
  set_time_limit(120s)
  (log, request) = back_off_job(seed)
  _ = judged_back_off(log, request)
}

test "the model agrees with many back-offs of each kind" {
  set_time_limit(120s)
  var counts = Map<Text, Int>()
  for seed in 0..800 {
    (log, request) = back_off_job(u64(seed))
    counts.increment(judged_back_off(log, request))
  }

  expect counts.size == 4 and counts.values().all(count => count >= 20)
}

test "the exact model agrees with the one that clips areas" {
  mesh = mesh_of(random_log(u64(each(0..6))))
  margin = each(Margin { speed: 1, power: 1 }, Margin { speed: 4, power: 2 })
  for speed in 0..25 {
    for power in 0..25 {
      expect fits(mesh, at(speed, power), margin) == model.fits(mesh, at(speed, power), margin)
    }
  }
}

test "with no margins, a large slow island beats a small fast one, and the faster wins a tie" {
  set_time_limit(120s)
  spacing = each(10, 100_000)
  larger = analyze(grid(["cccrrrr", "cccrrcc", "cccrrcc"], spacing), Request { margin: none })
  expect larger.verdict.recommendation()?.setting.speed == spacing

  tied = analyze(grid(["cccrccc", "cccrccc", "cccrccc"], spacing), Request { margin: none })
  expect tied.verdict.recommendation()?.setting == at(5 * spacing, spacing)
}

test "a clean log that spans every level has room for half of them each way" {
  margin = Margin { speed: 500_000, power: 500_000 }
  expect analyze(grid(["cc", "cc"], 1_000_000), Request { margin: none }).verdict
    == :roomiest(Recommendation { setting: at(500_000, 500_000), margin, power_room: 500_000 })
}

test "the smallest box fits in any corner of the range" {
  (speed, power) = (each(1, 999_999), each(1, 999_999))
  log = [(-1, -1), (1, -1), (1, 1), (-1, 1)].map(
    ((across, up)) => cut_at(speed + across, power + up, :clean)
  )
  margin = Margin { speed: 1, power: 1 }
  expect analyze(log, Request { margin }).verdict
    == :fastest(Recommendation { setting: at(speed, power), margin, power_room: 1 })
}
