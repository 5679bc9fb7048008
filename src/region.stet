// The dependable region, and the search for the fastest margin box that fits in it.
import ./fit
import ./mesh { Mesh, Triangle }
import ./plane { Level, Margin, Rect, Scale, Setting, Span, Steps, is_in_triangle, max_level }

part region_proof

// The triangles whose three corners are clean, and the sides that only one of them has. Failure may
// begin anywhere between a clean test and a failed one, so no other triangle is trusted.
pub data Region { triangles: List<[Setting; 3]>, outline: List<[Setting; 2]> }

// It has every clean triangle of the mesh and no other, and every side with none of them beyond it.
pub spec fn Region.is_clean_part_of(self, mesh: Mesh) -> Bool {
  are_the_clean_ones(@triangles, mesh.triangles) and every side: [Setting; 2] {
    @outline.has(side)
      == (is_side(@triangles, side[0], side[1]) and not is_side(@triangles, side[1], side[0]))
  }
}

spec fn are_the_clean_ones(triangles: [[Setting; 3]], all: [Triangle]) -> Bool {
  triangles == all
    .filter(corners => every test in corners { test.outcome == :clean })
    .map(corners => settings_of(corners))
}

spec fn settings_of(corners: Triangle) -> [Setting; 3] {
  [corners[0].setting, corners[1].setting, corners[2].setting]
}

spec fn is_side(triangles: [[Setting; 3]], from: Setting, to: Setting) -> Bool {
  any corners in triangles {
    (corners[0] == from and corners[1] == to)
      or (corners[1] == from and corners[2] == to)
      or (corners[2] == from and corners[0] == to)
  }
}

pub fn dependable(mesh: Mesh) -> Region {
  claim result.is_clean_part_of(mesh)

  var triangles = List<[Setting; 3]>(), sides = Set<(Setting, Setting)>()
  for done, corners in mesh.triangles {
    invariant are_the_clean_ones(triangles, mesh.triangles[..done])
    invariant every side: (Setting, Setting) {
      sides.has(side) == is_side(triangles, side.0, side.1)
    }

    if not corners.all(test => test.is_clean()) { continue }
    (a, b, c) = (corners[0].setting, corners[1].setting, corners[2].setting)
    triangles.push([a, b, c])
    sides.extend([(a, b), (b, c), (c, a)])
  }

  var outline = List<[Setting; 2]>()
  for (a, b) in sides {
    invariant every side: [Setting; 2] {
      outline.has(side)
        == (sides.has((side[0], side[1]))
          and not _rest.has((side[0], side[1]))
          and not sides.has((side[1], side[0])))
    }

    if not sides.has((b, a)) { outline.push([a, b]) }
  }

  Region { triangles, outline }
}

// The speeds that a search may choose from, including both ends. By default, that's all of them.
pub data Speeds { low: Level = 0, high: Level = max_level }

pub spec fn Speeds.allow(self, setting: Setting) -> Bool { @low <= setting.speed <= @high }

// Returns the fastest setting, at one of these speeds and on the machine's steps, whose margin box
// lies in the region. Among equally fast ones, it's the one with the lowest power.
pub fn Region.fastest(self, margin: Margin, steps: Steps, speeds: Speeds = Speeds {}) -> Setting? {
  claim if result is some(found) {
    speeds.allow(found) and fit.keeps(self, steps, found, margin)
  }

  claim every other: Setting {
    if speeds.allow(other) and fit.keeps(self, steps, other, margin) {
      result is some(found) and not beats(other, found)
    }
  }

  @search(try @candidates(margin, steps, speeds), margin, steps)
}

// Whether the setting is on the machine's steps, and its margin box lies in the region.
pub fn Region.fits(self, setting: Setting, margin: Margin, steps: Steps) -> Bool {
  claim result == fit.keeps(self, steps, setting, margin)

  steps.allow(setting)
    and @candidates(margin, steps, Speeds {}) is some(settings)
    and settings.has(setting)
    and @search(Rect.at(setting), margin, steps) is not none
}

spec fn beats(a: Setting, b: Setting) -> Bool {
  a.speed > b.speed or (a.speed == b.speed and a.power < b.power)
}

fn Region.search(self, settings: Rect, margin: Margin, steps: Steps) -> Setting? {
  proved require is_aligned(settings, steps)
  claim if result is some(found) { settings.has(found) and @admits(found, margin, steps) }
  claim every other: Setting {
    if settings.has(other) and @admits(other, margin, steps) {
      result is some(found) and not beats(other, found)
    }
  }

  var queue = Heap<Block>()
  queue.push(@block(settings, margin), is_more_promising)

  // There can be 10^12 settings, so they're judged a block at a time, and a block is only split if
  // the outline passes near it.
  while queue.pop(is_more_promising) is some(block) {
    invariant is_heap(queue.items(), is_more_promising)
    invariant every waiting in queue.items() { waiting.is_part_of(self, settings, margin, steps) }
    invariant every other: Setting {
      if settings.has(other) and @admits(other, margin, steps) { is_in_some(queue.items(), other) }
    }

    if block.nearby.triangles.is_empty() { continue }
    if block.nearby.outline.is_empty() and block.nearby.has(block.best()) { return block.best() }
    if block.settings.low == block.settings.high or block.is_ruled_out(margin) { continue }
    [first, second] = halves(block.settings, settings.scale(), steps)
    queue.push(block.nearby.block(first, margin), is_more_promising)
    queue.push(block.nearby.block(second, margin), is_more_promising)
  }

  none
}

fn Region.has(self, setting: Setting) -> Bool {
  claim result == fit.is_inside(self, setting)

  @triangles.any(corners => is_in_triangle(corners[0], corners[1], corners[2], setting))
}

// The settings at these speeds whose margin boxes lie in the rectangle around the region. The
// corners are on steps.
fn Region.candidates(self, margin: Margin, steps: Steps, speeds: Speeds) -> Rect? {
  claim if result is some(settings) { is_aligned(settings, steps) }
  claim every setting: Setting {
    if fit.is_on_steps(steps, setting) {
      (speeds.allow(setting) and fit.is_within_extent(self, setting, margin))
        == (result is some(settings) and settings.has(setting))
    }
  }

  if @outline.is_empty() { return none }
  Rect { low, high } = Rect.around(@outline.map(side => side[0]))
  (slowest, fastest) = try on_steps(
    max(low.speed + margin.speed, speeds.low),
    min(high.speed - margin.speed, speeds.high),
    steps.speed,
  )
  (weakest, strongest) =
    try on_steps(low.power + margin.power, high.power - margin.power, steps.power)
  Rect {
    low: Setting { speed: slowest, power: weakest },
    high: Setting { speed: fastest, power: strongest },
  }
}

// The first and last multiples of the step from low to high.
fn on_steps(low: Int, high: Int, step: Span) -> (Int, Int)? {
  claim if result is some((from, to)) {
    low <= from <= to <= high and from % step == 0 and to % step == 0
  }

  claim every level: Level {
    if level % step == 0 and low <= level <= high {
      result is some((from, to)) and from <= level <= to
    }
  }

  first = low.round_up(step)
  last = high.floor_div(step) * step
  if first <= last { (first, last) } else { none }
}

// Some settings, the triangles that they could lie in, and the sides that their margin boxes could
// cross. With no triangles they're all outside the region. With no sides, all their boxes fit.
type Block { settings: Rect, nearby: Region }

fn Region.block(self, settings: Rect, margin: Margin) -> Block {
  // What's left out makes no difference to any of the block's settings.
  claim result.settings == settings
  claim every setting: Setting {
    if settings.has(setting) {
      fit.is_inside(result.nearby, setting) == fit.is_inside(self, setting)
    }
  }

  claim every setting: Setting {
    if settings.has(setting) {
      fit.is_clear_of_outline(result.nearby, setting, margin)
        == fit.is_clear_of_outline(self, setting, margin)
    }
  }

  claim if settings.low == settings.high and fit.is_clear_of_outline(self, settings.low, margin) {
    result.nearby.outline.is_empty()
  }

  // Keeping every triangle in reach would be right too, but then the blocks just outside the region
  // would have to be split down to single settings.
  close = settings.grown(Margin { speed: 1, power: 1 })
  reach = settings.grown(margin)
  nearby = Region {
    triangles: @triangles.filter(triangle => close.overlaps(triangle)),
    outline: @outline.filter(side => reach.overlaps(side)),
  }

  proof fit.only_what_is_near_matters(self, settings, Margin { speed: 1, power: 1 }, close)
  proof fit.only_what_is_near_matters(self, settings, margin, reach)
  Block { settings, nearby }
}

fn Block.best(self) -> Setting { Setting { ..@settings.low, speed: @settings.high.speed } }

fn is_more_promising(a: Block, b: Block) -> Bool {
  (-a.best().speed, a.best().power) < (-b.best().speed, b.best().power)
}

// The settings whose boxes cross a given side form a convex set, so if a block's corners are in
// that set, the whole block is.
fn Block.is_ruled_out(self, margin: Margin) -> Bool {
  claim if result {
    every setting: Setting {
      if @settings.has(setting) { not fit.is_clear_of_outline(@nearby, setting, margin) }
    }
  }

  corners = @settings.corners()
  proof fit.corners_speak_for_block(@nearby, @settings, margin)
  @nearby.outline.any(side => corners.all(corner => crosses_box(side, corner, margin)))
}

fn crosses_box(side: [Setting; 2], center: Setting, margin: Margin) -> Bool {
  claim if result { fit.cuts_through(side, center, margin) }

  Rect.at(center).grown(margin).overlaps(side)
}

// Splits two or more settings across the axis that's longer on this scale. Going by the number of
// steps would slice a fine axis into strips as wide as a coarse one, which no single side rules
// out.
fn halves(settings: Rect, scale: Scale, steps: Steps) -> [Rect; 2] {
  proved require is_aligned(settings, steps) and settings.low != settings.high
  claim is_aligned(result[0], steps) and encloses(settings, result[0])
  claim is_aligned(result[1], steps) and encloses(settings, result[1])
  claim every setting: Setting {
    if settings.has(setting) and fit.is_on_steps(steps, setting) {
      result[0].has(setting) or result[1].has(setting)
    }
  }

  Rect { low, high } = settings
  across = (high.speed - low.speed) / steps.speed
  up = (high.power - low.power) / steps.power
  if (high.speed - low.speed) * scale.power >= (high.power - low.power) * scale.speed {
    speed = low.speed + across / 2 * steps.speed

    // No step falls between the halves.
    proof splits_between_steps(low.speed, high.speed, steps.speed, speed)
    [
      Rect { low, high: Setting { ..high, speed } },
      Rect { low: Setting { ..low, speed: speed + steps.speed }, high },
    ]
  } else {
    power = low.power + up / 2 * steps.power

    // As with speed, no step falls between the halves.
    proof splits_between_steps(low.power, high.power, steps.power, power)
    [
      Rect { low, high: Setting { ..high, power } },
      Rect { low: Setting { ..low, power: power + steps.power }, high },
    ]
  }
}
