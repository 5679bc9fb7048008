// Suggests further tests where the boundary between outcomes is least certain.
import ./cuts { Outcome }
import ./mesh { Mesh }
import ./plane { Level, Scale, Setting, Span, Steps }
import ./survey { Test }

// A setting to try, and the outcomes of the two tests that it lies between. Clean comes first.
pub data Suggestion { setting: Setting, between: (Outcome, Outcome) }

// `gap` is the squared distance to the nearest test or earlier suggestion. It starts as an upper
// bound, and is only measured when the candidate comes to the front. `edge` is an index into the
// mesh's edges, since the search for the front is slower if a candidate holds both tests.
type Candidate { suggestion: Suggestion, edge: Size, gap: i128 }

// The edge of the clean region comes first. A boundary between two failures is still worth a test
// after that, since a clean strip may hide there. A tie goes to the faster setting.
fn Candidate.priority(self) -> (Bool, i128, Int, Int) {
  Suggestion { setting, between } = @suggestion
  (between.0 == :clean, @gap, setting.speed, -setting.power)
}

// Whether the setting is less than a step, on each axis, from the middle of the two tests.
spec fn is_at_middle(setting: Setting, edge: (Test, Test), steps: Steps) -> Bool {
  (a, b) = (edge.0.setting, edge.1.setting)
  -2 * steps.speed < 2 * setting.speed - (a.speed + b.speed) < 2 * steps.speed
    and -2 * steps.power < 2 * setting.power - (a.power + b.power) < 2 * steps.power
}

// It's at the middle of two neighboring tests that differ, and no earlier suggestion is.
pub spec fn probes_new_place(
  setting: Setting,
  earlier: [Suggestion],
  mesh: Mesh,
  steps: Steps,
) -> Bool {
  any edge in mesh.edges {
    edge.0.outcome != edge.1.outcome
      and is_at_middle(setting, edge, steps)
      and every other in earlier { not is_at_middle(other.setting, edge, steps) }
  }
}

spec fn Candidate.is_on_boundary(self, mesh: Mesh, steps: Steps) -> Bool {
  @edge < mesh.edges.size
    and mesh.edges[@edge].0.outcome != mesh.edges[@edge].1.outcome
    and is_at_middle(@suggestion.setting, mesh.edges[@edge], steps)
}

// A boundary crosses each edge whose ends differ, and it's least certain where it's farthest from
// any test. Returns up to `count` such places, the least certain first, and one to an edge.
pub fn further_tests(mesh: Mesh, steps: Steps, count: Size) -> List<Suggestion> {
  claim result.size <= count
  claim every next in result {
    next.setting.speed % steps.speed == 0 and next.setting.power % steps.power == 0
  }

  claim every next in result {
    every test in mesh.tests { test.setting != next.setting }
  }

  claim every i, next in result {
    every earlier in result[..i] { earlier.setting != next.setting }
  }

  claim every next in result { mesh.bounds.has(next.setting) }
  claim every i, next in result { probes_new_place(next.setting, result[..i], mesh, steps) }

  scale = mesh.bounds.scale()
  var waiting = candidates(mesh, steps), chosen = List<Suggestion>()
  var taken = mesh.tests.map(test => test.setting)
  while chosen.size < count and waiting.find_max_by(each => each.priority()) is some(front) {
    // The two about steps aren't needed, but without them the proof takes a much longer search.
    invariant every each in waiting { steps.allow(each.suggestion.setting) }
    invariant every next in chosen { steps.allow(next.setting) }
    invariant every each in waiting { each.is_on_boundary(mesh, steps) }
    invariant every earlier in chosen { taken.has(earlier.setting) }
    invariant every i, next in chosen {
      every earlier in chosen[..i] { earlier.setting != next.setting }
    }

    invariant every i, next in chosen { probes_new_place(next.setting, chosen[..i], mesh, steps) }

    Candidate { suggestion, edge, gap } = waiting.swap_remove(front)
    if taken.has(suggestion.setting) { continue }
    if chosen.any(earlier => settles(earlier.setting, mesh.edges[edge], steps)) { continue }

    measured = gap_around(suggestion.setting, taken, scale)
    if measured < gap {
      waiting.push(Candidate { suggestion, edge, gap: measured })
    } else {
      chosen.push(suggestion)
      taken.push(suggestion.setting)
    }
  }

  chosen
}

// Whether a test at this setting leaves nothing to learn from another between the edge's ends.
fn settles(setting: Setting, edge: (Test, Test), steps: Steps) -> Bool {
  (a, b) = (edge.0.setting, edge.1.setting)
  (a.speed + b.speed - 2 * setting.speed).abs() / 2 < steps.speed
    and (a.power + b.power - 2 * setting.power).abs() / 2 < steps.power
}

fn gap_around(setting: Setting, others: [Setting], scale: Scale) -> i128 {
  others.map(other => scale.distance_squared(setting, other)).min() else panic("there's a test")
}

// The settings on the machine's steps around the middle of each edge whose ends differ.
fn candidates(mesh: Mesh, steps: Steps) -> List<Candidate> {
  claim every each in result { steps.allow(each.suggestion.setting) }
  claim every each in result { mesh.bounds.has(each.suggestion.setting) }
  claim every each in result { each.is_on_boundary(mesh, steps) }

  var found = List<Candidate>()
  for edge, (a, b) in mesh.edges {
    if a.outcome == b.outcome { continue }
    for speed in near_middle(a.setting.speed, b.setting.speed, steps.speed) {
      for power in near_middle(a.setting.power, b.setting.power, steps.power) {
        if candidate(Setting { speed, power }, edge, mesh) is some(each) { found.push(each) }
      }
    }
  }

  found
}

// The multiples of the step on each side of the middle, or just the middle if it is one.
fn near_middle(a: Level, b: Level, step: Span) -> List<Level> {
  claim every level in result { level % step == 0 }
  claim every level in result { -2 * step < 2 * level - (a + b) < 2 * step }

  below = (a + b) / (2 * step) * step
  if 2 * below < a + b and Level.of(below + step) is some(above) { [below, above] } else { [below] }
}

// A coarse step can round a setting past what the machine is known to manage, or so far from the
// edge that it says nothing about it. Neither is a candidate.
fn candidate(setting: Setting, edge: Size, mesh: Mesh) -> Candidate? {
  (a, b) = mesh.edges[edge]
  scale = mesh.bounds.scale()
  to_a = scale.distance_squared(setting, a.setting)
  to_b = scale.distance_squared(setting, b.setting)
  is_between = max(to_a, to_b) < scale.distance_squared(a.setting, b.setting)
  if not is_between or not mesh.bounds.has(setting) { return none }

  between = if Int(a.outcome) < Int(b.outcome) {
    (a.outcome, b.outcome)
  } else {
    (b.outcome, a.outcome)
  }

  Candidate { suggestion: Suggestion { setting, between }, edge, gap: min(to_a, to_b) }
}
