// Everything that the report and the plot show.
import ./back_off { BackOff, Percent }
import ./cuts { Cut }
import ./fit
import ./mesh as meshes { Mesh }
import ./plane { Margin, Rect, Setting, Steps }
import ./recommend { Recommendation }
import ./region as regions { Region }
import ./suggest { Suggestion }
import ./survey
import ./trial { Plan }

part analysis_proof

// With no margin, the request is for the setting with the most room for error.
pub data Request {
  margin: Margin?,
  steps: Steps = Steps {},
  suggestions: Size = 5,
  faster_within: Setting? = none,  // The machine's limits, if a faster trial is wanted.
  back_off: Percent? = none,       // How far below the fastest speed to stay.
}
  where faster_within is none or (margin is not none and suggestions >= 4),
    back_off is none or (margin is not none and faster_within is none)

pub type Verdict =
  | fastest(Recommendation)
  | roomiest(Recommendation)
  | backed_off(Recommendation, BackOff)
  | none_slower(BackOff)
  | too_wide(requested: Margin, widest: Margin)
  | no_room
  | no_region

pub fn Verdict.recommendation(self) -> Recommendation? {
  match self {
    :fastest(chosen) | :roomiest(chosen) | :backed_off(chosen, _) => chosen
    :none_slower(_) | :too_wide(_, _) | :no_room | :no_region => none
  }
}

pub data Analysis {
  cut_count: Size,
  steps: Steps,
  mesh: Mesh,
  region: Region,
  verdict: Verdict,
  plan: Plan,
  suggestions: List<Suggestion>,  // There are none if the plan has a trial.
}

// What each verdict tells its reader. Only one can be true, so refusing a good request breaks this.
spec fn Verdict.is_true_of(self, region: Region, tested: Rect, request: Request) -> Bool {
  steps = request.steps
  match self {
    :fastest(chosen) => request.back_off is none and is_fastest_for(chosen, region, request)
    :backed_off(chosen, from) => {
      request.back_off == from.percent
        and is_fastest_for(from.fastest, region, request)
        and from.leads_to(chosen, region, steps)
    }
    :none_slower(from) => {
      request.back_off == from.percent
        and is_fastest_for(from.fastest, region, request)
        and from.leads_nowhere(region, steps)
    }
    :roomiest(chosen) => {
      request.margin is none
        and fit.is_widest(region, steps, chosen.margin, ranges_of(tested))
        and recommend.is_best(chosen, region, steps)
    }
    :too_wide(requested, widest) => {
      request.margin == requested
        and fit.none_keeps(region, steps, requested)
        and fit.is_widest(region, steps, widest, requested)
    }
    :no_room => {
      region.triangles.size > 0 and every margin: Margin { fit.none_keeps(region, steps, margin) }
    }
    :no_region => region.triangles.size == 0
  }
}

spec fn is_fastest_for(chosen: Recommendation, region: Region, request: Request) -> Bool {
  request.margin == chosen.margin and recommend.is_best(chosen, region, request.steps)
}

spec fn ranges_of(tested: Rect) -> Margin {
  Margin {
    speed: max(tested.high.speed - tested.low.speed, 1),
    power: max(tested.high.power - tested.low.power, 1),
  }
}

spec fn is_in_tested_ranges(log: [Cut], setting: Setting) -> Bool {
  log.any(cut => cut.setting.speed <= setting.speed)
    and log.any(cut => cut.setting.speed >= setting.speed)
    and log.any(cut => cut.setting.power <= setting.power)
    and log.any(cut => cut.setting.power >= setting.power)
}

pub fn analyze(log: [Cut], request: Request) -> Analysis {
  require log.size > 0

  // Whichever way a setting is chosen, it's sound, and keeps the margin that was asked for.
  claim if result.verdict.recommendation() is some(chosen) {
    recommend.is_sound(chosen, log, request.steps)
      and (request.margin is none or request.margin == chosen.margin)
  }

  // It's the best setting that the request allows, and there's only none if no such setting fits.
  claim result.verdict.is_true_of(result.region, result.mesh.bounds, request)

  // The region is the mesh's clean triangles, and no cut at a corner of one ever failed.
  claim result.region.is_clean_part_of(result.mesh)
  claim every corners in result.region.triangles {
    every cut in log {
      if corners.has(cut.setting) { cut.outcome == :clean }
    }
  }

  // Room is measured against exactly the ranges that were tested.
  claim every cut in log { result.mesh.bounds.has(cut.setting) }
  claim is_in_tested_ranges(log, result.mesh.bounds.low)
  claim is_in_tested_ranges(log, result.mesh.bounds.high)

  // No suggestion repeats a row of the log.
  claim every next in result.suggestions {
    every cut in log { cut.setting != next.setting }
  }

  // They're on the request's steps, all different, and no more than were asked for.
  claim every next in result.suggestions {
    next.setting.speed % request.steps.speed == 0 and next.setting.power % request.steps.power == 0
  }

  claim every i, next in result.suggestions {
    every earlier in result.suggestions[..i] { earlier.setting != next.setting }
  }

  claim result.suggestions.size <= request.suggestions

  // No metal is wasted on a second test between the same two neighbors.
  claim every i, next in result.suggestions {
    suggest.probes_new_place(next.setting, result.suggestions[..i], result.mesh, request.steps)
  }

  // None asks the machine for a speed or a power beyond those that it has been run at.
  claim every next in result.suggestions { is_in_tested_ranges(log, next.setting) }

  // A trial is sought just when one was asked for, and there's a recommendation to beat.
  claim (result.plan is :not_sought)
    == (request.faster_within is none or result.verdict.recommendation() is none)
  claim if result.plan is :none_within(limits) { request.faster_within == limits }

  // It promises a faster setting, and the machine can make each of its cuts.
  claim if result.plan is :found(planned) {
    result.verdict.recommendation() is some(today) and planned.earns.speed > today.setting.speed
  }

  claim if result.plan is :found(planned) {
    request.faster_within is some(limits) and every next in planned.cuts {
      fit.is_on_steps(request.steps, next)
        and next.speed <= limits.speed
        and next.power <= limits.power
    }
  }

  // None repeats a row of the log or another, and in all there are no more than were asked for.
  claim if result.plan is :found(planned) {
    every i, next in planned.cuts {
      log.all(cut => cut.setting != next) and planned.cuts[..i].all(earlier => earlier != next)
    }
  }

  claim if result.plan is :found(planned) {
    planned.cuts.size + result.suggestions.size <= request.suggestions
  }

  // They're corners of a box in which no cut ever failed.
  claim if result.plan is :found(planned) {
    planned.cuts.all(next => planned.box.corners().has(next))
      and log.all(cut => cut.outcome == :clean or not planned.box.has(cut.setting))
  }

  // The plot and the report show each setting in the log, and a failed one never as clean.
  claim every cut in log {
    any test in result.mesh.tests { test.setting == cut.setting }
  }

  claim every test in result.mesh.tests {
    every cut in log {
      if cut.setting == test.setting and cut.outcome != :clean { test.outcome != :clean }
    }
  }

  // Nor do they make up a cut, or a failure that would shrink the region.
  claim every test in result.mesh.tests {
    any cut in log { cut.setting == test.setting and cut.outcome == test.outcome }
  }

  mesh = meshes.triangulate(survey.merge(log))
  region = regions.dependable(mesh)
  verdict = decide(region, mesh.bounds, request)
  verdict.check(log, mesh, request.steps)

  plan: Plan = if request.faster_within is some(limits) and verdict is :fastest(today) {
    trial.plan(mesh, today, request.steps, limits)
  } else {
    :not_sought
  }

  wanted = if plan is :found(_) { 0 } else { request.suggestions }
  suggestions = suggest.further_tests(mesh, request.steps, wanted)
  Analysis { cut_count: log.size, steps: request.steps, mesh, region, verdict, plan, suggestions }
}

fn decide(region: Region, tested: Rect, request: Request) -> Verdict {
  claim result.is_true_of(region, tested, request)

  if region.triangles.is_empty() { return :no_region }

  steps = request.steps
  proof fit.smaller_margins_fit(region, steps, Margin { speed: 1, power: 1 })
  if request.margin is some(margin) {
    if recommend.fastest_with_most_room(region, margin, steps) is some(chosen) {
      percent = request.back_off else return :fastest(chosen)
      from = BackOff { fastest: chosen, percent }
      slower = from.choose(region, steps) else return :none_slower(from)
      return :backed_off(slower, from)
    }

    widest = recommend.widest_margin(region, margin, steps) else return :no_room
    return :too_wide(margin, widest)
  }

  // Room is measured as the same share of the tested range on each axis.
  scale = tested.scale()
  shape = Margin { speed: scale.speed, power: scale.power }
  widest = recommend.widest_margin(region, shape, steps) else return :no_room
  :roomiest(recommend.fastest_with_most_room(region, widest, steps) else panic("that margin fits"))
}

// This is the one place where recommendations are checked against the log. The setting that a
// back-off starts from is checked too, since the report gives it.
fn Verdict.check(self, log: [Cut], mesh: Mesh, steps: Steps) {
  claim if @recommendation() is some(chosen) { recommend.is_sound(chosen, log, steps) }
  claim if self is :backed_off(_, from) | :none_slower(from) {
    recommend.is_sound(from.fastest, log, steps)
  }

  if @recommendation() is some(chosen) { chosen.check(log, mesh, steps) }
  if self is :backed_off(_, from) | :none_slower(from) { from.fastest.check(log, mesh, steps) }
}
