// What the search keeps true of the blocks in its queue.
part of region

// The search starts from settings that are within the outline's extent, and judges the rest.
spec fn Region.admits(self, setting: Setting, margin: Margin, steps: Steps) -> Bool {
  fit.is_on_steps(steps, setting)
    and fit.is_inside(self, setting)
    and fit.is_clear_of_outline(self, setting, margin)
}

spec fn is_aligned(settings: Rect, steps: Steps) -> Bool {
  settings.has(settings.low)
    and fit.is_on_steps(steps, settings.low)
    and fit.is_on_steps(steps, settings.high)
}

spec fn encloses(outer: Rect, inner: Rect) -> Bool {
  outer.has(inner.low) and outer.has(inner.high)
}

spec fn is_in_some(blocks: [Block], setting: Setting) -> Bool {
  any block in blocks { block.settings.has(setting) }
}

// The block has some of the settings, and all of the region that matters to them.
spec fn Block.is_part_of(
  self,
  region: Region,
  settings: Rect,
  margin: Margin,
  steps: Steps,
) -> Bool {
  is_aligned(@settings, steps) and encloses(settings, @settings) and @stands_for(region, margin)
}

spec fn Block.stands_for(self, region: Region, margin: Margin) -> Bool {
  is_single = @settings.low == @settings.high
  (if is_single and fit.is_clear_of_outline(region, @settings.low, margin) {
    @nearby.outline.is_empty()
  } else {
    true
  })
    and every setting: Setting {
      if @settings.has(setting) {
        fit.is_inside(@nearby, setting) == fit.is_inside(region, setting)
          and fit.is_clear_of_outline(@nearby, setting, margin)
            == fit.is_clear_of_outline(region, setting, margin)
      }
    }
}

proof fn splits_between_steps(low: Level, high: Level, step: Span, middle: Int) {
  require low < high, low % step == 0, high % step == 0
  require middle == low + (high - low) / step / 2 * step
  claim low <= middle
    and middle + step <= high
    and middle % step == 0
    and (middle + step) % step == 0
  claim every level: Level {
    if level % step == 0 { level <= middle or level >= middle + step }
  }
}
