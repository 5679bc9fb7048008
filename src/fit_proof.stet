// Shows that margins can be bisected, and that the search's tests of a whole block of settings are
// right about each one in it.
part of fit

pub spec fn is_grown(outer: Rect, inner: Rect, margin: Margin) -> Bool {
  outer.low.speed == inner.low.speed - margin.speed
    and outer.low.power == inner.low.power - margin.power
    and outer.high.speed == inner.high.speed + margin.speed
    and outer.high.power == inner.high.power + margin.power
}

// A setting that keeps a margin keeps any smaller one.
pub proof fn smaller_margins_fit(region: Region, steps: Steps, smaller: Margin) {
  claim every margin: Margin {
    every setting: Setting {
      if smaller.speed <= margin.speed
          and smaller.power <= margin.power
          and keeps(region, steps, setting, margin) {
        keeps(region, steps, setting, smaller)
      }
    }
  } by {
    smaller_margin_fits(region, steps, setting, margin, smaller)
  }
}

proof fn smaller_margin_fits(
  region: Region,
  steps: Steps,
  setting: Setting,
  margin: Margin,
  smaller: Margin,
) {
  require smaller.speed <= margin.speed,
    smaller.power <= margin.power,
    keeps(region, steps, setting, margin)
  claim keeps(region, steps, setting, smaller)

  prove every side in region.outline { not cuts_through(side, setting, smaller) } by {
    prove reach(side[0], side[1], smaller) <= reach(side[0], side[1], margin)
  }
}

// The margin is the shape, scaled so that its longer side has this size, and rounded up.
pub spec fn is_scaled(margin: Margin, shape: Margin, size: Int) -> Bool {
  opaque
  whole = max(shape.speed, shape.power)
  1 <= size <= whole
    and (margin.speed - 1) * whole < shape.speed * size <= margin.speed * whole
    and (margin.power - 1) * whole < shape.power * size <= margin.power * whole
}

pub proof fn last_to_fit_is_widest(
  region: Region,
  steps: Steps,
  shape: Margin,
  size: Int,
  last: Margin,
  next: Margin,
) {
  require is_scaled(last, shape, size), not none_keeps(region, steps, last)
  require size == shape.longer()
    or (is_scaled(next, shape, size + 1) and none_keeps(region, steps, next))
  claim is_widest(region, steps, last, shape)

  room_is_size(last, shape, size)
  if size != shape.longer() {
    room_is_size(next, shape, size + 1)
    smaller_margins_fit(region, steps, next)
  }
}

proof fn room_is_size(scaled: Margin, shape: Margin, size: Int) {
  require is_scaled(scaled, shape, size)
  claim room(scaled, shape) == size
  claim every margin: Margin {
    if room(margin, shape) >= size {
      margin.speed >= scaled.speed and margin.power >= scaled.power
    }
  } by {
    // Room is the smaller of two shares, so each of them is at least that size.
    share_is_at_least(margin.power, shape.power, shape.longer(), size)
    share_is_at_least(margin.speed, shape.speed, shape.longer(), size)
  }
}

proof fn share_is_at_least(length: Span, side: Span, whole: Span, size: Int) {
  claim (length * whole / side >= size) == (length * whole >= side * size)
}

// Only the triangles and the sides that overlap a margin around a block matter to its settings.
pub proof fn only_what_is_near_matters(region: Region, block: Rect, margin: Margin, grown: Rect) {
  require is_grown(grown, block, margin)
  claim every setting: Setting {
    every triangle in region.triangles {
      if block.has(setting) and holds(triangle, setting) { grown.meets(triangle) }
    }
  } by {
    holder_is_near(triangle, block, margin, grown, setting)
  }

  claim every setting: Setting {
    every side in region.outline {
      if block.has(setting) and cuts_through(side, setting, margin) { grown.meets(side) }
    }
  } by {
    cutter_is_near(side, block, margin, grown, setting)
  }

  // In a block of one setting, all of those sides matter.
  claim every side in region.outline {
    if block.low == block.high and grown.meets(side) { cuts_through(side, block.low, margin) }
  } by {
    overlap_cuts(side, block.low, margin, grown)
  }
}

// A side that cuts through the boxes of a block's corners cuts through those between them too.
pub proof fn corners_speak_for_block(region: Region, block: Rect, margin: Margin) {
  claim every setting: Setting {
    every side in region.outline {
      if block.has(setting)
          and every corner in block.corners() { cuts_through(side, corner, margin) } {
        cuts_through(side, setting, margin)
      }
    }
  } by {
    cuts_whole_block(side, block, margin, setting)
  }
}

// A triangle that holds one of a block's settings overlaps any margin around the block.
proof fn holder_is_near(
  triangle: [Setting; 3],
  block: Rect,
  margin: Margin,
  grown: Rect,
  setting: Setting,
) {
  require is_grown(grown, block, margin), block.has(setting), holds(triangle, setting)
  claim grown.meets(triangle)

  (a, b, c) = (triangle[0], triangle[1], triangle[2])
  is_amid_corners(a, b, c, setting)
  corner_is_left(a, b, grown, setting, margin)
  corner_is_left(b, c, grown, setting, margin)
  corner_is_left(c, a, grown, setting, margin)
  reach_is_positive(a, b, c, margin)
  reach_is_positive(b, c, a, margin)
  reach_is_positive(c, a, b, margin)
}

// So does a side that cuts through the margin box of one of them.
proof fn cutter_is_near(
  side: [Setting; 2],
  block: Rect,
  margin: Margin,
  grown: Rect,
  setting: Setting,
) {
  require is_grown(grown, block, margin), block.has(setting), cuts_through(side, setting, margin)
  claim grown.meets(side)

  corner_is_left(side[0], side[1], grown, setting, margin)
  corner_is_left(side[1], side[0], grown, setting, margin)
  reversed(side[0], side[1], setting, margin)
}

// A side that overlaps a single setting's margin box cuts through it.
proof fn overlap_cuts(side: [Setting; 2], setting: Setting, margin: Margin, box: Rect) {
  require is_grown(box, Rect.at(setting), margin)
  claim if box.meets(side) { cuts_through(side, setting, margin) }

  // The box has a corner on each side of the line.
  corners_are_in_reach(side[0], side[1], box, setting, margin)
  corners_are_in_reach(side[1], side[0], box, setting, margin)
}

proof fn cuts_whole_block(side: [Setting; 2], block: Rect, margin: Margin, setting: Setting) {
  require block.has(setting), every corner in block.corners() { cuts_through(side, corner, margin) }
  claim cuts_through(side, setting, margin)

  corners = block.corners()
  prove cuts_through(side, corners[0], margin) and cuts_through(side, corners[1], margin)
  prove cuts_through(side, corners[2], margin) and cuts_through(side, corners[3], margin)
  corner_is_farthest(side[0], side[1], block, setting)
  corner_is_farthest(side[1], side[0], block, setting)
}

// The corner that's farthest to the left of the line from a to b.
spec fn leftmost(a: Setting, b: Setting, rect: Rect) -> Setting {
  Setting {
    speed: if b.power >= a.power { rect.low.speed } else { rect.high.speed },
    power: if b.speed >= a.speed { rect.high.power } else { rect.low.power },
  }
}

proof fn corner_is_farthest(a: Setting, b: Setting, rect: Rect, setting: Setting) {
  require rect.has(setting)
  claim leftness(a, b, leftmost(a, b, rect)) >= leftness(a, b, setting)
}

proof fn corner_is_left(a: Setting, b: Setting, rect: Rect, setting: Setting, margin: Margin) {
  require rect.low.speed + margin.speed <= setting.speed <= rect.high.speed - margin.speed
  require rect.low.power + margin.power <= setting.power <= rect.high.power - margin.power
  claim if leftness(a, b, setting) + reach(a, b, margin) > 0 { rect.is_partly_left(a, b) }
}

proof fn corners_are_in_reach(a: Setting, b: Setting, box: Rect, setting: Setting, margin: Margin) {
  require is_grown(box, Rect.at(setting), margin)
  claim if box.is_partly_left(a, b) { leftness(a, b, setting) + reach(a, b, margin) > 0 }
}

proof fn reversed(a: Setting, b: Setting, setting: Setting, margin: Margin) {
  claim leftness(b, a, setting) == -leftness(a, b, setting)
  claim reach(b, a, margin) == reach(a, b, margin)
}

proof fn reach_is_positive(a: Setting, b: Setting, c: Setting, margin: Margin) {
  require leftness(a, b, c) > 0
  claim reach(a, b, margin) > 0
}

// A point in a triangle is a weighted mean of its corners, so it's no farther out than they are.
proof fn is_amid_corners(a: Setting, b: Setting, c: Setting, setting: Setting) {
  require holds([a, b, c], setting)
  claim min(a.speed, min(b.speed, c.speed)) <= setting.speed <= max(a.speed, max(b.speed, c.speed))
  claim min(a.power, min(b.power, c.power)) <= setting.power <= max(a.power, max(b.power, c.power))

  weights = [leftness(b, c, setting), leftness(c, a, setting), leftness(a, b, setting)]
  balances(weights, [a.speed - setting.speed, b.speed - setting.speed, c.speed - setting.speed])
  balances(weights, [a.power - setting.power, b.power - setting.power, c.power - setting.power])
}

proof fn balances(weights: [Int], offsets: [Int]) {
  require weights.size == 3, offsets.size == 3
  require weights[0] >= 0,
    weights[1] >= 0,
    weights[2] >= 0,
    weights[0] + weights[1] + weights[2] > 0
  require weights[0] * offsets[0] + weights[1] * offsets[1] + weights[2] * offsets[2] == 0
  claim offsets[0] <= 0 or offsets[1] <= 0 or offsets[2] <= 0
  claim offsets[0] >= 0 or offsets[1] >= 0 or offsets[2] >= 0
}
