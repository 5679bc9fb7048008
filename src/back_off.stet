// Backs off from the fastest setting by a percent of its speed.
import ./fit
import ./plane { Level, Margin, Setting, Span, Steps, max_level }
import ./recommend { Recommendation }
import ./region { Region, Speeds }

pub type Percent = Int where 1 <= it <= 50

// `fastest` is what would be recommended without backing off.
pub data BackOff { fastest: Recommendation, percent: Percent }

// Whether the speed has dropped by at least the percent.
pub spec fn BackOff.allows(self, setting: Setting) -> Bool {
  100 * (@fastest.setting.speed - setting.speed) >= @percent * @fastest.setting.speed
}

// It's slow enough, and no faster setting that's slow enough keeps the margin. The power only
// changes if the old one wouldn't keep the margin at that speed.
pub spec fn BackOff.leads_to(self, chosen: Recommendation, region: Region, steps: Steps) -> Bool {
  same_power = Setting { ..@fastest.setting, speed: chosen.setting.speed }
  chosen.margin == @fastest.margin
    and @allows(chosen.setting)
    and (every other: Setting {
      if @allows(other) and fit.keeps(region, steps, other, chosen.margin) {
        other.speed <= chosen.setting.speed
      }
    })
    and if fit.keeps(region, steps, same_power, chosen.margin) {
      chosen.setting == same_power and has_exact_room(chosen, region, steps)
    } else {
      recommend.has_most_room(chosen, region, steps)
    }
}

// No setting that's slow enough keeps the margin.
pub spec fn BackOff.leads_nowhere(self, region: Region, steps: Steps) -> Bool {
  every other: Setting {
    if @allows(other) { not fit.keeps(region, steps, other, @fastest.margin) }
  }
}

// It keeps its margin and its room in power, and no more.
spec fn has_exact_room(chosen: Recommendation, region: Region, steps: Steps) -> Bool {
  Recommendation { setting, margin, power_room } = chosen
  fit.keeps(region, steps, setting, margin)
    and fit.keeps(region, steps, setting, Margin { ..margin, power: power_room })
    and every power: Span {
      if fit.keeps(region, steps, setting, Margin { ..margin, power }) { power <= power_room }
    }
}

// Returns the setting to recommend instead. A slower cut isn't always a safer one, so the margin
// may call for another power, or for a speed that's slower still.
pub fn BackOff.choose(self, region: Region, steps: Steps) -> Recommendation? {
  claim if result is some(chosen) {
    @leads_to(chosen, region, steps)
  } else {
    @leads_nowhere(region, steps)
  }

  margin = @fastest.margin
  found = try region.fastest(margin, steps, Speeds { high: @aim(steps) })
  same_power = Setting { ..@fastest.setting, speed: found.speed }
  if region.fits(same_power, margin, steps) {
    with_its_room(same_power, region, margin, steps)
  } else {
    recommend.most_room_beside(found, region, margin, steps)
  }
}

// The speed to aim for: the fastest with the percent taken off, rounded down to a step.
pub fn BackOff.aim(self, steps: Steps) -> Level {
  claim result % steps.speed == 0
  claim every setting: Setting {
    if setting.speed % steps.speed == 0 { @allows(setting) == (setting.speed <= result) }
  }

  reduced = @fastest.setting.speed * (100 - @percent) / 100
  reduced / steps.speed * steps.speed
}

// How far the setting's speed really is below the fastest, as a whole percent, rounded down.
pub fn BackOff.drop_to(self, setting: Setting) -> Int {
  100 * (@fastest.setting.speed - setting.speed) / @fastest.setting.speed
}

fn with_its_room(setting: Setting, region: Region, margin: Margin, steps: Steps) -> Recommendation {
  proved require fit.keeps(region, steps, setting, margin)
  claim result.setting == setting and result.margin == margin
  claim has_exact_room(result, region, steps)

  power_room = recommend.last_where(margin.power, max_level, power => {
    region.fits(setting, Margin { ..margin, power }, steps)
  })

  // One more unit of room doesn't fit, so no larger amount does.
  proof fit.smaller_margins_fit(region, steps, Margin {
    ..margin,
    power: min(power_room + 1, max_level),
  })

  Recommendation { setting, margin, power_room }
}
