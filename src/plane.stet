// Exact geometry on the plane of settings. Speed runs to the right, and power runs up.

// The limit keeps the triangulation's arithmetic exact in 128 bits.
pub const max_level = 1_000_000

// A speed or a power, in the machine's own units.
pub type Level = Int where 0 <= it <= max_level

pub data Setting { speed: Level, power: Level }

// Twice the triangle's signed area. It's positive if c lies to the left of the line from a to b,
// and 0 if it lies on it.
pub fn turn(a: Setting, b: Setting, c: Setting) -> Int {
  (b.speed - a.speed) * (c.power - a.power) - (b.power - a.power) * (c.speed - a.speed)
}

// Whether the setting is in a counterclockwise triangle, or on its edge.
pub fn is_in_triangle(a: Setting, b: Setting, c: Setting, setting: Setting) -> Bool {
  turn(a, b, c) > 0
    and turn(a, b, setting) >= 0
    and turn(b, c, setting) >= 0
    and turn(c, a, setting) >= 0
}

// The settings from one corner to the other, including the edges.
pub data Rect { low: Setting, high: Setting }

pub fn Rect.around(settings: [Setting]) -> Rect {
  require settings.size > 0

  // It holds them all, and each of its edges touches one.
  claim every setting in settings { result.has(setting) }
  claim any setting in settings { setting.speed == result.low.speed }
  claim any setting in settings { setting.speed == result.high.speed }
  claim any setting in settings { setting.power == result.low.power }
  claim any setting in settings { setting.power == result.high.power }

  var low = settings[0], high = settings[0]
  for setting in settings {
    low = Setting { speed: min(low.speed, setting.speed), power: min(low.power, setting.power) }
    high = Setting { speed: max(high.speed, setting.speed), power: max(high.power, setting.power) }
  }

  Rect { low, high }
}

// Speed and power have unrelated units, so lengths are measured with each axis stretched to the
// same size, as on the plot. These are the spans that count as equal.
pub data Scale { speed: Span, power: Span }
pub type Span = Int where 1 <= it <= max_level

pub fn Rect.scale(self) -> Scale {
  Scale { speed: max(@high.speed - @low.speed, 1), power: max(@high.power - @low.power, 1) }
}

pub fn Scale.distance_squared(self, a: Setting, b: Setting) -> i128 {
  across = i128((a.speed - b.speed) * @power)
  up = i128((a.power - b.power) * @speed)
  across * across + up * up
}

// Positive if d is inside the circle through a, b and c, which run counterclockwise, and 0 if it's
// on that circle.
pub fn Scale.circle_side(self, a: Setting, b: Setting, c: Setting, d: Setting) -> i128 {
  @distance_squared(a, d) * turn(b, c, d)
    + @distance_squared(b, d) * turn(c, a, d)
    + @distance_squared(c, d) * turn(a, b, d)
}

// How far a setting may drift each way. A margin of 0 would make a box with no inside.
pub data Margin { speed: Span, power: Span }

pub fn Margin.longer(self) -> Span { max(@speed, @power) }

// The machine can be set to any multiple of these.
pub data Steps { speed: Span = 1, power: Span = 1 }

pub fn Steps.allow(self, setting: Setting) -> Bool {
  setting.speed % @speed == 0 and setting.power % @power == 0
}

pub fn Rect.at(setting: Setting) -> Rect { Rect { low: setting, high: setting } }

pub fn Rect.has(self, setting: Setting) -> Bool {
  @low.speed <= setting.speed <= @high.speed and @low.power <= setting.power <= @high.power
}

pub fn Rect.corners(self) -> [Setting; 4] {
  [@low, Setting { ..@low, speed: @high.speed }, @high, Setting { ..@high, speed: @low.speed }]
}

pub fn Rect.grown(self, margin: Margin) -> Rect {
  Rect {
    low: Setting { speed: @low.speed - margin.speed, power: @low.power - margin.power },
    high: Setting { speed: @high.speed + margin.speed, power: @high.power + margin.power },
  }
}

// Whether the rectangle's inside meets a segment, or a triangle that runs counterclockwise. Just
// touching doesn't count. Convex shapes miss each other only if a side of one separates them.
// The search spends much of its time here, and is a third slower unless this is inline.
pub inline fn Rect.overlaps(self, shape: [Setting]) -> Bool {
  claim result == @meets(shape)

  extent = Rect.around(shape)
  if extent.high.speed <= @low.speed or extent.low.speed >= @high.speed { return false }
  if extent.high.power <= @low.power or extent.low.power >= @high.power { return false }

  corners = @corners()
  for i, from in shape {
    to = shape[(i + 1) % shape.size]
    if corners.all(corner => turn(from, to, corner) <= 0) { return false }
  }

  true
}

// Whether no side of the rectangle separates it from the shape, and no side of the shape does.
pub spec fn Rect.meets(self, shape: [Setting]) -> Bool {
  opaque
  shape.any(point => point.speed > @low.speed)
    and shape.any(point => point.speed < @high.speed)
    and shape.any(point => point.power > @low.power)
    and shape.any(point => point.power < @high.power)
    and every i in 0..shape.size { @is_partly_left(shape[i], shape[(i + 1) % shape.size]) }
}

// Whether some corner lies to the left of the line from a to b.
pub spec fn Rect.is_partly_left(self, a: Setting, b: Setting) -> Bool {
  opaque
  corners = @corners()
  turn(a, b, corners[0]) > 0
    or turn(a, b, corners[1]) > 0
    or turn(a, b, corners[2]) > 0
    or turn(a, b, corners[3]) > 0
}
