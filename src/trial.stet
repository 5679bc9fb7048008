// Plans a few test cuts that would earn a faster recommendation.
import ./mesh as meshes { Mesh }
import ./plane { Level, Margin, Rect, Setting, Steps }
import ./promising
import ./recommend { Recommendation }
import ./region as regions
import ./survey { Test }

// The cuts are the box's untested corners. If they all cut clean, `earns` is recommended.
pub data Trial { box: Rect, cuts: List<Setting>, earns: Setting }

pub type Plan = not_sought | none_within(limits: Setting) | found(Trial)

pub fn Plan.trial(self) -> Trial? {
  if self is :found(trial) { trial } else { none }
}

// The box is fit to try, and the cuts are different corners of it that haven't been tested.
pub spec fn Trial.is_sound(self, tests: [Test], steps: Steps, limits: Setting) -> Bool {
  promising.is_fit_to_try(@box, tests, steps, limits)
    and @cuts.size <= 4
    and (every cut in @cuts { @box.corners().has(cut) })
    and (every cut in @cuts {
      every test in tests { test.setting != cut }
    })
    and (every i, cut in @cuts {
      every earlier in @cuts[..i] { earlier != cut }
    })
}

// Looks for a trial that would beat today's recommendation, within the machine's limits.
pub fn plan(mesh: Mesh, today: Recommendation, steps: Steps, limits: Setting) -> Plan {
  require today.setting.speed % steps.speed == 0
  claim result is :found(_) or result == :none_within(limits)
  claim if result is :found(trial) {
    trial.is_sound(mesh.tests, steps, limits)
      and trial.earns.speed > today.setting.speed
      and recommended_if_clean(mesh, trial.cuts, today.margin, steps) returns _
      and recommended_if_clean(mesh, trial.cuts, today.margin, steps)?.setting == trial.earns
  }

  for speed in reverse faster_speeds(today.setting.speed, steps, limits) {
    if trial_at(mesh, speed, today.margin, steps, limits) is some(trial) { return :found(trial) }
  }

  :none_within(limits)
}

// Today's speed plus 1, 2, 4, 8 and so on steps, up to the limit.
fn faster_speeds(today: Level, steps: Steps, limits: Setting) -> List<Level> {
  require today % steps.speed == 0
  claim every speed in result { speed > today and speed % steps.speed == 0 }

  var speeds = List<Level>(), gain: Int = steps.speed
  while today + gain <= limits.speed {
    speeds.push(today + gain)
    gain *= 2
  }

  speeds
}

// The trial at the middle promising power, if it would earn this speed or a faster one.
fn trial_at(mesh: Mesh, speed: Level, margin: Margin, steps: Steps, limits: Setting) -> Trial? {
  require speed % steps.speed == 0
  claim if result is some(trial) {
    trial.is_sound(mesh.tests, steps, limits)
      and trial.earns.speed >= speed
      and recommended_if_clean(mesh, trial.cuts, margin, steps) returns _
      and recommended_if_clean(mesh, trial.cuts, margin, steps)?.setting == trial.earns
  }

  reach = Margin {
    speed: margin.speed.round_up(steps.speed),
    power: margin.power.round_up(steps.power),
  }

  boxes = promising.boxes(mesh, speed, reach, steps, limits)
  if boxes.is_empty() { return none }
  box = boxes[(boxes.size - 1) / 2]
  cuts = untested_corners(mesh, box)
  earns = (try recommended_if_clean(mesh, cuts, margin, steps)).setting
  if earns.speed >= speed { Trial { box, cuts, earns } } else { none }
}

// They're ordered by speed, and then by power.
fn untested_corners(mesh: Mesh, box: Rect) -> List<Setting> {
  [low, fast, high, strong] = box.corners()
  [low, strong, fast, high].filter(corner => mesh.tests.all(test => test.setting != corner))
}

// New cuts can widen the tested ranges, which changes every distance, so all the triangles are made
// afresh, as a new run would make them.
pub fn recommended_if_clean(
  mesh: Mesh,
  cuts: [Setting],
  margin: Margin,
  steps: Steps,
) -> Recommendation? {
  later = meshes.triangulate(survey.with_clean(mesh.tests, cuts))
  recommend.fastest_with_most_room(regions.dependable(later), margin, steps)
}
