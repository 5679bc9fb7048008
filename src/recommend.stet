// Chooses the setting to recommend.
import ./cuts { Cut }
import ./mesh { Mesh }
import ./plane { Margin, Rect, Setting, Span, Steps }
import ./region { Region }
import ./safety

pub data Recommendation {
  setting: Setting,
  margin: Margin,
  power_room: Span,  // The widest power margin that the setting keeps, with the same speed margin.
}

pub fn Recommendation.box(self) -> Rect { Rect.at(@setting).grown(@margin) }

// The margin that the report promises when it says how much room the power has.
pub fn Recommendation.room(self) -> Margin { Margin { ..@margin, power: @power_room } }

// Both the margin that was asked for and the extra room in power are safe to rely on.
pub spec fn is_sound(chosen: Recommendation, log: [Cut], steps: Steps) -> Bool {
  room = Margin { speed: chosen.margin.speed, power: chosen.power_room }
  chosen.setting.speed % steps.speed == 0
    and chosen.setting.power % steps.power == 0
    and safety.avoids_failures(log, chosen.setting, chosen.margin)
    and safety.stays_in_tested_area(log, chosen.setting, chosen.margin)
    and safety.avoids_failures(log, chosen.setting, room)
    and safety.stays_in_tested_area(log, chosen.setting, room)
}

fn Recommendation.passes_check(self, log: [Cut], mesh: Mesh, steps: Steps) -> Bool {
  claim if result { is_sound(self, log, steps) }

  steps.allow(@setting)
    and safety.is_safe(log, mesh.triangles, @box())
    and safety.is_safe(log, mesh.triangles, Rect.at(@setting).grown(@room()))
}

// Returns the fastest setting that keeps the margin. Among equally fast ones, it's the one with the
// most room for error in power.
pub fn choose(
  log: [Cut],
  mesh: Mesh,
  region: Region,
  margin: Margin,
  steps: Steps,
) -> Recommendation? {
  claim if result is some(chosen) { chosen.margin == margin and is_sound(chosen, log, steps) }

  (setting, power_room) =
    try fastest_with_most_room(region, margin, steps, mesh.bounds.scale().power)
  chosen = Recommendation { setting, margin, power_room }
  if not chosen.passes_check(log, mesh, steps) {
    panic("the search chose a setting that isn't safe")
  }

  chosen
}

fn fastest_with_most_room(
  region: Region,
  margin: Margin,
  steps: Steps,
  power_span: Span,
) -> (Setting, Span)? {
  top_speed = (try region.fastest(margin, steps)).speed
  room = last_where(margin.power, power_span, power => {
    region.fit_at_speed(top_speed, Margin { ..margin, power }, steps) is not none
  })

  setting = region.fit_at_speed(top_speed, Margin { ..margin, power: room }, steps)
    else panic("that margin fits")
  (setting, room)
}

// Returns the widest margin that some setting keeps, among those no larger than `shape` and in its
// proportions, rounded up to whole numbers.
pub fn widest_margin(region: Region, shape: Margin, steps: Steps) -> Margin? {
  if region.fastest(shrunk(shape, 1), steps) is none { return none }
  size =
    last_where(1, shape.longer(), tried => region.fastest(shrunk(shape, tried), steps) is not none)
  shrunk(shape, size)
}

// Scales a margin so that its longer side has this size.
fn shrunk(shape: Margin, size: Span) -> Margin {
  Margin {
    speed: (shape.speed * size).ceil_div(shape.longer()),
    power: (shape.power * size).ceil_div(shape.longer()),
  }
}

// Bisects for the last number that passes a test. `low` passes, and none passes after one fails.
fn last_where(low: Span, high: Span, passes: fn(Span) -> Bool) -> Span {
  var good = low, bad: Int = high + 1
  while bad - good > 1 {
    middle = (good + bad) / 2
    if passes(middle) { good = middle } else { bad = middle }
  }

  good
}
