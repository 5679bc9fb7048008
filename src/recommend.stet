// Chooses the setting to recommend.
import ./cuts { Cut }
import ./fit
import ./mesh { Mesh }
import ./plane { Margin, Rect, Setting, Span, Steps, max_level }
import ./region { Region, Speeds }
import ./safety

pub data Recommendation {
  setting: Setting,
  margin: Margin,
  power_room: Span,  // The widest power margin that the setting keeps, with the same speed margin.
}

pub fn Recommendation.box(self) -> Rect { Rect.at(@setting).grown(@margin) }

// The margin that the report promises when it says how much room the power has.
pub fn Recommendation.room(self) -> Margin { Margin { ..@margin, power: @power_room } }

// Both the margin that was asked for and the extra room in power are safe to rely on.
pub spec fn is_sound(chosen: Recommendation, log: [Cut], steps: Steps) -> Bool {
  room = Margin { speed: chosen.margin.speed, power: chosen.power_room }
  chosen.setting.speed % steps.speed == 0
    and chosen.setting.power % steps.power == 0
    and safety.avoids_failures(log, chosen.setting, chosen.margin)
    and safety.stays_in_tested_area(log, chosen.setting, chosen.margin)
    and safety.avoids_failures(log, chosen.setting, room)
    and safety.stays_in_tested_area(log, chosen.setting, room)
}

// No faster setting keeps its margin, and it's the best of those that are as fast.
pub spec fn is_best(chosen: Recommendation, region: Region, steps: Steps) -> Bool {
  has_most_room(chosen, region, steps) and every other: Setting {
    if fit.keeps(region, steps, other, chosen.margin) { other.speed <= chosen.setting.speed }
  }
}

// It keeps its margin and its room in power. No setting at its speed has more room in power, or as
// much at a lower power.
pub spec fn has_most_room(chosen: Recommendation, region: Region, steps: Steps) -> Bool {
  Recommendation { setting, margin, power_room } = chosen
  fit.keeps(region, steps, setting, margin)
    and fit.keeps(region, steps, setting, Margin { ..margin, power: power_room })
    and every other: Setting {
      every power: Span {
        if other.speed == setting.speed
            and fit.keeps(region, steps, other, Margin { ..margin, power }) {
          power < power_room or (power == power_room and setting.power <= other.power)
        }
      }
    }
}

fn Recommendation.passes_check(self, log: [Cut], mesh: Mesh, steps: Steps) -> Bool {
  claim if result { is_sound(self, log, steps) }

  steps.allow(@setting)
    and safety.is_safe(log, mesh.triangles, @box())
    and safety.is_safe(log, mesh.triangles, Rect.at(@setting).grown(@room()))
}

// Stops the program unless the log itself shows that the setting is safe.
pub fn Recommendation.check(self, log: [Cut], mesh: Mesh, steps: Steps) {
  claim is_sound(self, log, steps)

  if not @passes_check(log, mesh, steps) { panic("the search chose a setting that isn't safe") }
}

// Returns the fastest setting that keeps the margin. Among equally fast ones, it's the one with the
// most room for error in power.
pub fn fastest_with_most_room(region: Region, margin: Margin, steps: Steps) -> Recommendation? {
  claim if result is some(chosen) {
    chosen.margin == margin and is_best(chosen, region, steps)
  } else {
    fit.none_keeps(region, steps, margin)
  }

  most_room_beside(try region.fastest(margin, steps), region, margin, steps)
}

// Of the settings at the same speed as one that keeps the margin, returns the one with the most
// room for error in power.
pub fn most_room_beside(
  found: Setting,
  region: Region,
  margin: Margin,
  steps: Steps,
) -> Recommendation {
  proved require fit.keeps(region, steps, found, margin)
  claim result.setting.speed == found.speed and result.margin == margin
  claim has_most_room(result, region, steps)

  same_speed = Speeds { low: found.speed, high: found.speed }
  spec var too_much = max_level + 1
  room = last_where(margin.power, max_level, power => {
    invariant every other: Setting {
      if too_much <= max_level and other.speed == found.speed {
        not fit.keeps(region, steps, other, Margin { ..margin, power: too_much })
      }
    }

    fits = region.fastest(Margin { ..margin, power }, steps, same_speed) is not none
    spec too_much = if fits { too_much } else { power }
    fits
  })

  setting = region.fastest(Margin { ..margin, power: room }, steps, same_speed)
    else panic("that margin fits")
  proof fit.smaller_margins_fit(region, steps, margin)

  // One more unit of room doesn't fit at this speed, so no larger amount does.
  proof fit.smaller_margins_fit(region, steps, Margin { ..margin, power: room + 1 })
  Recommendation { setting, margin, power_room: room }
}

// Returns the widest margin that some setting keeps, among those no larger than `shape` and in its
// proportions, rounded up to whole numbers.
pub fn widest_margin(region: Region, shape: Margin, steps: Steps) -> Margin? {
  claim (result is none) == fit.none_keeps(region, steps, Margin { speed: 1, power: 1 })
  claim if result is some(widest) { fit.is_widest(region, steps, widest, shape) }

  if not fits_somewhere(region, shrunk(shape, 1), steps) { return none }

  spec var enough = 1, too_much = shape.longer() + 1
  size = last_where(1, shape.longer(), tried => {
    // The bisection closes in between a size that fits and one that doesn't.
    invariant 1 <= enough <= shape.longer()
      and not fit.none_keeps(region, steps, shrunk(shape, enough))

    // At first, no size is known to be too much.
    invariant too_much > shape.longer()
      or (too_much >= 1 and fit.none_keeps(region, steps, shrunk(shape, too_much)))

    fits = fits_somewhere(region, shrunk(shape, tried), steps)
    spec enough = if fits { tried } else { enough }
    spec too_much = if fits { too_much } else { tried }
    fits
  })

  spec next = shrunk(shape, min(size + 1, shape.longer()))
  proof fit.last_to_fit_is_widest(region, steps, shape, size, shrunk(shape, size), next)
  shrunk(shape, size)
}

fn fits_somewhere(region: Region, margin: Margin, steps: Steps) -> Bool {
  claim result == not fit.none_keeps(region, steps, margin)

  region.fastest(margin, steps) is not none
}

// Scales a margin so that its longer side has this size.
fn shrunk(shape: Margin, size: Span) -> Margin {
  require size <= shape.longer()

  claim fit.is_scaled(result, shape, size)
  claim if size == 1 { result == Margin { speed: 1, power: 1 } }

  Margin {
    speed: (shape.speed * size).ceil_div(shape.longer()),
    power: (shape.power * size).ceil_div(shape.longer()),
  }
}

// Bisects for the last number that passes a test. `low` passes, and none passes after one fails.
pub fn last_where(low: Span, high: Span, passes: fn(Span) -> Bool) -> Span {
  var good = low, bad: Int = high + 1
  while bad - good > 1 {
    middle = (good + bad) / 2
    if passes(middle) { good = middle } else { bad = middle }
  }

  good
}
