import random
import ./analysis { Request }
import ./cuts { Cut }
import ./samples { at, cut_at, faster_job, grid }
import ./trial_model

// The plan for margins and steps of 5.
fn plan_for(log: [Cut], limits: Setting) -> Plan {
  (margin, steps) = (Margin { speed: 5, power: 5 }, Steps { speed: 5, power: 5 })
  analysis.analyze(log, Request { margin, steps, faster_within: limits }).plan
}

test "the gain doubles as far as the limit leaves room for a box" {
  log = grid(["cc", "cc"])
  expect plan_for(log, at(14, 10)) == :none_within(at(14, 10))
  expect [15, 20, 29, 30, 49, 50].map(limit => plan_for(log, at(limit, 10)).trial()?.earns.speed)
    == [10, 15, 15, 25, 25, 45]
}

test "of two middle powers, the lower is taken" {
  log = grid(["cc", "cc"])
  expect [15, 20, 25].map(limit => plan_for(log, at(30, limit)).trial()?.box.low.power) == [0, 5, 5]
}

test "a corner that's in the log isn't cut again" {
  expect plan_for(grid(["cc", "cc"]), at(20, 10)).trial()?.cuts == [at(20, 0), at(20, 10)]
}

test "a trial can reach the highest level on both axes" {
  log = [(999_980, 999_990), (999_990, 999_990), (999_980, 1_000_000), (999_990, 1_000_000)].map(
    ((speed, power)) => cut_at(speed, power, :clean)
  )
  expect plan_for(log, at(1_000_000, 1_000_000)).trial()?.earns == at(999_995, 999_995)
}

// Returns the kind of plan, once the model has agreed with it.
fn judged(log: [Cut], request: Request) -> Text {
  found = analysis.analyze(log, request).plan
  expect found == trial_model.plan(log, request)
  match found {
    :not_sought => "no recommendation"
    :none_within(_) => "no trial"
    :found(trial) if trial.cuts.size < 4 => "a tested corner"
    :found(trial) => {
      is_middle = 2 * trial.earns.power == trial.box.low.power + trial.box.high.power
      if is_middle { "earns the box's power" } else { "earns another power" }
    }
  }
}

test "the model makes the same plan, on any range and steps" (seed: u32) {
  set_time_limit(120s)
  (log, request) = faster_job(seed)
  _ = judged(log, request)
}

test "the model agrees with many plans of each kind" {
  set_time_limit(120s)
  var counts = Map<Text, Int>()
  for seed in 0..400 {
    (log, request) = faster_job(u64(seed))
    counts.increment(judged(log, request))
  }

  expect counts.size == 5 and counts.values().all(count => count >= 5)
}

test "a trial earns what it promised, and asks for no cut that's impossible or wasted" (seed: u32) {
  set_time_limit(120s)
  (log, request) = faster_job(seed)
  found = analysis.analyze(log, request)
  Trial { cuts, earns, .. } = found.plan.trial() else return
  expect trial_model.rerun(log, cuts, request) == earns
  expect found.verdict.recommendation() is some(today) and today.setting.speed < earns.speed

  expect 1 <= cuts.size <= 4 and Set.of(cuts).size == cuts.size
  for next in cuts {
    expect next.speed % request.steps.speed == 0 and next.power % request.steps.power == 0
    expect request.faster_within is some(top)
      and next.speed <= top.speed
      and next.power <= top.power
    expect log.all(cut => cut.setting != next)
  }
}

test "a plan changes nothing but the suggestions, and ignores the order of the rows" (seed: u32) {
  set_time_limit(120s)
  (log, request) = faster_job(seed)
  found = analysis.analyze(log, request)
  usual = analysis.analyze(log, Request { ..request, faster_within: none })
  kept = if found.plan is :found(_) { 0 } else { usual.suggestions.size }
  expect found
    == analysis.Analysis { ..usual, plan: found.plan, suggestions: usual.suggestions[..kept] }

  var rng = random.new(seed), shuffled = copy log
  rng.shuffle(edit shuffled)
  expect analysis.analyze(shuffled, request) == found
}
