// Small logs for the tests. They use few speeds and powers, so that cuts often share a setting, a
// line or a circle.
import ./cuts { Cut, Outcome }
import ./plane { Level, Setting }

pub type Small = Int where 0 <= it <= 5
pub data Row { speed: Small, power: Small, outcome: Outcome }

pub fn at(speed: Level, power: Level) -> Setting { Setting { speed, power } }

pub fn cut_at(speed: Level, power: Level, outcome: Outcome) -> Cut {
  Cut { setting: at(speed, power), outcome }
}

pub fn small_log(rows: [Row]) -> List<Cut> {
  rows.map(row => cut_at(row.speed, row.power, row.outcome))
}
