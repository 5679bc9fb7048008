// Small logs for the tests. They use few speeds and powers, so that cuts often share a setting, a
// line or a circle.
import random
import ./cuts { Cut, Outcome }
import ./plane { Level, Setting }

pub type Small = Int where 0 <= it <= 5
pub data Row { speed: Small, power: Small, outcome: Outcome }

pub fn at(speed: Level, power: Level) -> Setting { Setting { speed, power } }

pub fn cut_at(speed: Level, power: Level, outcome: Outcome) -> Cut {
  Cut { setting: at(speed, power), outcome }
}

pub fn small_log(rows: [Row]) -> List<Cut> {
  rows.map(row => cut_at(row.speed, row.power, row.outcome))
}

// Reads a grid drawn with the highest power on top, and its lower left cut at speed 0 and power 0.
// The letters are c for clean, r for burred, n for burned and u for unfinished. A dot has no cut.
pub fn grid(picture: [Str], spacing: Int = 10) -> List<Cut> {
  var log = List<Cut>()
  for row, line in picture {
    for column, letter in line.bytes {
      outcome: Outcome = match letter {
        'c' => :clean
        'r' => :burred
        'n' => :burned
        'u' => :unfinished
        else => continue
      }

      log.push(cut_at(column * spacing, (picture.size - 1 - row) * spacing, outcome))
    }
  }

  log
}

// Up to 40 cuts within 24 units, mostly clean, so that a margin box often fits. An even seed puts
// them on a grid.
pub fn random_log(seed: u64) -> List<Cut> {
  var rng = random.new(seed), log = List<Cut>()
  spacing = if seed % 2 == 0 { 4 } else { 1 }
  for _ in 0..rng.between(3, 40) {
    outcome = if rng.chance(0.85) { Outcome.clean } else { Outcome.all[rng.between(1, 3)] }
    speed = rng.between(0, 24 / spacing) * spacing
    log.push(cut_at(speed, rng.between(0, 24 / spacing) * spacing, outcome))
  }

  log
}
