// Logs for the tests. Most use few speeds and powers, so that cuts often share a setting, a line or
// a circle.
import random
import ./analysis { Request }
import ./cuts { Cut, Outcome }
import ./mesh as meshes { Mesh }
import ./plane { Level, Margin, Setting, Span, Steps }
import ./ranges { tested_range, tested_spans }
import ./survey

pub type Small = Int where 0 <= it <= 5
pub data Row { speed: Small, power: Small, outcome: Outcome }

pub fn at(speed: Level, power: Level) -> Setting { Setting { speed, power } }

pub fn cut_at(speed: Level, power: Level, outcome: Outcome) -> Cut {
  Cut { setting: at(speed, power), outcome }
}

pub fn mesh_of(log: [Cut]) -> Mesh { meshes.triangulate(survey.merge(log)) }

pub fn small_log(rows: [Row]) -> List<Cut> {
  rows.map(row => cut_at(row.speed, row.power, row.outcome))
}

// Reads a grid drawn with the highest power on top, and its lower left cut at speed 0 and power 0.
// The letters are c for clean, r for burred, n for burned and u for unfinished. A dot has no cut.
pub fn grid(picture: [Str], spacing: Int = 10) -> List<Cut> {
  var log = List<Cut>()
  for row, line in picture {
    for column, letter in line.bytes {
      outcome: Outcome = match letter {
        'c' => :clean
        'r' => :burred
        'n' => :burned
        'u' => :unfinished
        else => continue
      }

      log.push(cut_at(column * spacing, (picture.size - 1 - row) * spacing, outcome))
    }
  }

  log
}

// Up to 40 cuts within 24 units, mostly clean, so that a margin box often fits. An even seed puts
// them on a grid.
pub fn random_log(seed: u64) -> List<Cut> {
  var rng = random.new(seed), log = List<Cut>()
  spacing = if seed % 2 == 0 { 4 } else { 1 }
  for _ in 0..rng.between(3, 40) {
    outcome = if rng.chance(0.85) { Outcome.clean } else { Outcome.all[rng.between(1, 3)] }
    speed = rng.between(0, 24 / spacing) * spacing
    log.push(cut_at(speed, rng.between(0, 24 / spacing) * spacing, outcome))
  }

  log
}

// One axis of a job. Its cuts are `spacing` apart, and needn't be on the machine's steps.
data Axis { low: Level, span: Span, spacing: Span, step: Span, margin: Span }

fn random_axis(edit rng: random.Rng, is_grid: Bool) -> Axis {
  span = [12, 60, 5000, 1_000_000][rng.below(4)]
  Axis {
    low: [0, rng.between(0, 1_000_000 - span), 1_000_000 - span][rng.below(3)],
    span,
    spacing: if is_grid { span / 4 } else { 1 },
    step: if rng.chance(0.3) { 1 } else { span.ceil_div(rng.between(2, 16)) },
    margin: rng.between(1, span / 4),
  }
}

fn Axis.random_level(self, edit rng: random.Rng) -> Level {
  @low + rng.between(0, @span / @spacing) * @spacing
}

// A log and a request. Each axis has its own range, from a dozen units at either limit to all
// 1,000,000, and its own step, which may be 1 or half of that range.
pub fn random_job(seed: u64) -> (List<Cut>, Request) {
  var rng = random.new(seed), log = List<Cut>()
  is_grid = rng.chance(0.5)
  speed = random_axis(edit rng, is_grid)
  power = random_axis(edit rng, is_grid)
  clean_share = [0.4, 0.8, 0.9][rng.below(3)]
  for _ in 0..rng.between(1, 30) {
    outcome = if rng.chance(clean_share) { Outcome.clean } else { Outcome.all[rng.between(1, 3)] }
    log.push(cut_at(speed.random_level(edit rng), power.random_level(edit rng), outcome))
  }

  request = Request {
    margin: if rng.chance(0.6) {
      Margin { speed: speed.margin, power: power.margin }
    } else {
      none
    },
    steps: Steps { speed: speed.step, power: power.step },
    suggestions: [0, 1, 5, 12, 1000][rng.below(5)],
  }

  (log, request)
}

// A job whose suggestions crowd each other on the plot. Its cuts are in a patch from under a pixel
// to a third of the plot across, at a corner, a side or the middle.
pub fn clustered_job(seed: u64) -> (List<Cut>, Request) {
  var rng = random.new(seed), log = grid(["nn", "nn"], 1_000_000)
  size = [500, 20_000, 100_000, 300_000][rng.below(4)]
  low = at(rng.below(3) * (1_000_000 - size) / 2, rng.below(3) * (1_000_000 - size) / 2)
  for _ in 0..rng.between(2, 60) {
    outcome = if rng.chance(0.5) { Outcome.clean } else { Outcome.burned }
    log.push(cut_at(low.speed + rng.below(size), low.power + rng.below(size), outcome))
  }

  // A ring of failures keeps the clean cuts from neighboring the range's corners.
  for corner in grid(["nnn", "n.n", "nnn"], size / 2) {
    log.push(cut_at(low.speed + corner.setting.speed, low.power + corner.setting.power, :burned))
  }

  (log, Request { margin: none, steps: Steps { speed: 10, power: 10 }, suggestions: 20 })
}

// A random job that asks to back off. Its margins are small, so that they often fit.
pub fn back_off_job(seed: u64) -> (List<Cut>, Request) {
  var rng = random.new(seed + 1)
  (log, usual) = random_job(seed)
  [across, up] = tested_spans(log)
  margin = Margin { speed: rng.between(1, across / 8 + 1), power: rng.between(1, up / 8 + 1) }
  (log, Request { ..usual, margin, back_off: rng.between(1, 50) })
}

// A job that backs off among crowded tests, which leave more gaps in the dependable region to
// cross. Its step in power is from 1 to `max_power_step`.
pub fn crowded_job(seed: u64, max_power_step: Span = 1) -> (List<Cut>, Request) {
  number = Int(seed)
  request = Request {
    margin: Margin { speed: 1 + number % 3, power: 1 + number / 3 % 2 },
    steps: Steps { speed: 1 + number / 6 % 3, power: 1 + number / 18 % max_power_step },
    back_off: 1 + number * 7 / 3 % 50,
  }

  (random_log(seed), request)
}

// A random job that asks for a faster trial. Its limits are the log's highest levels, or up to
// twice its ranges beyond. The model tries every power, so there are no more than about 200 of
// those.
pub fn faster_job(seed: u64) -> (List<Cut>, Request) {
  var rng = random.new(seed + 1)
  if seed % 4 == 0 { return faster_job_on_grid(seed, edit rng) }
  (log, usual) = random_job(seed)
  (speeds, powers) = (tested_range(log, 0), tested_range(log, 1))
  (across, up) = (speeds.1 - speeds.0, powers.1 - powers.0)
  limits = at(
    min(speeds.1 + across * rng.below(3), 1_000_000),
    min(powers.1 + up * rng.below(3), 1_000_000),
  )

  margin = Margin { speed: rng.between(1, across / 8 + 1), power: rng.between(1, up / 8 + 1) }
  steps = Steps { ..usual.steps, power: max(usual.steps.power, up / 64) }
  (log, Request { margin, steps, suggestions: rng.between(4, 6), faster_within: limits })
}

// The cuts are two steps apart, so that a trial box often has a corner on one, or a tie.
fn faster_job_on_grid(seed: u64, edit rng: random.Rng) -> (List<Cut>, Request) {
  request = Request {
    margin: Margin { speed: rng.between(1, 3), power: rng.between(1, 3) },
    steps: Steps { speed: 2, power: 2 },
    faster_within: at(rng.between(24, 30), rng.between(24, 30)),
  }

  (random_log(seed), request)
}
