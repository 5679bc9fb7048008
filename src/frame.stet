// The plot's axes, and where each setting falls between them.
import markup
import ./plane { Rect, Setting }

// The plotting area, in pixels.
pub const left = 84
pub const top = 84
pub const right = 724
pub const bottom = 624

pub data Pixel { x: F64, y: F64 }

pub fn Pixel.text(self) -> Text { "{@x.to_fixed(1)} {@y.to_fixed(1)}" }

pub fn Pixel.plus(self, offset: Pixel) -> Pixel { Pixel { x: @x + offset.x, y: @y + offset.y } }

pub fn Pixel.distance(self, other: Pixel) -> F64 { (@x - other.x).hypot(@y - other.y) }

pub fn Pixel.is_in_plot(self) -> Bool {
  F64(left) <= @x <= F64(right) and F64(top) <= @y <= F64(bottom)
}

// The range of one axis, which leaves some space around the tests.
type Axis { low: F64, high: F64 }

fn Axis.around(low: Int, high: Int) -> Axis {
  space = if low == high { 1.0 } else { F64(high - low) * 0.05 }
  Axis { low: F64(low) - space, high: F64(high) + space }
}

fn Axis.share(self, level: Int) -> F64 { (F64(level) - @low) / (@high - @low) }

// Up to about ten round, whole numbers.
fn Axis.ticks(self) -> List<Int> {
  var step = 1, round = 0
  while (@high - @low) / F64(step) > 10.0 {
    round += 1
    step = [1, 2, 5][round % 3] * 10.pow(round / 3)
  }

  var ticks = List<Int>()
  var level = 0
  while F64(level) <= @high {
    if F64(level) >= @low { ticks.push(level) }
    level += step
  }

  ticks
}

pub type Frame { speed: Axis, power: Axis }

pub fn Frame.around(bounds: Rect) -> Frame {
  Frame {
    speed: Axis.around(bounds.low.speed, bounds.high.speed),
    power: Axis.around(bounds.low.power, bounds.high.power),
  }
}

fn Frame.x(self, speed: Int) -> F64 { F64(left) + @speed.share(speed) * F64(right - left) }
fn Frame.y(self, power: Int) -> F64 { F64(bottom) - @power.share(power) * F64(bottom - top) }

pub fn Frame.place(self, setting: Setting) -> Pixel {
  Pixel { x: @x(setting.speed), y: @y(setting.power) }
}

// Draws the background, the grid, the ticks and the axes' names.
pub fn Frame.draw(self, speed_label: Str, power_label: Str) -> Html {
  var grid = "", numbers = List<Html>()
  for speed in @speed.ticks() {
    x = @x(speed).to_fixed(1)
    grid += "M{x} {top}V{bottom + 5}"
    numbers.push("<text x='{x}' y='{bottom + 21}' text-anchor='middle'>{speed}</text>")
  }

  for power in @power.ticks() {
    y = @y(power).to_fixed(1)
    grid += "M{left - 5} {y}H{right}"
    numbers.push("<text x='{left - 9}' y='{y}' dy='4' text-anchor='end'>{power}</text>")
  }

  """
    <rect x="{left}" y="{top}" width="{right - left}" height="{bottom - top}" fill="#f6f6f4"/>
    <path d="{grid}" stroke="#dededa"/>
    <path d="M{left} {top}V{bottom}H{right}" fill="none" stroke="#777"/>
    <g font-size="12" fill="#555">{numbers}</g>
    <g font-size="14" text-anchor="middle">
    <text x="{(left + right) / 2}" y="{bottom + 46}">{speed_label}</text>
    <text transform="translate(24 {(top + bottom) / 2}) rotate(-90)">{power_label}</text>
    </g>
    """
}

expect Axis.around(1000, 5000).ticks() == [1000, 1500, 2000, 2500, 3000, 3500, 4000, 4500, 5000]
expect Axis.around(0, 3).ticks() == [0, 1, 2, 3]
expect Axis.around(0, 0).ticks() == [0, 1]
expect Axis.around(999_999, 1_000_000).ticks() == [999_999, 1_000_000]

test "faster is to the right, and more power is higher" {
  frame = Frame.around(Rect {
    low: Setting { speed: 0, power: 0 },
    high: Setting { speed: 100, power: 10 },
  })

  expect frame.place(Setting { speed: 0, power: 0 }).text() == "113.1 599.5"
  expect frame.place(Setting { speed: 100, power: 10 }).text() == "694.9 108.5"
}
