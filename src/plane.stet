// Exact geometry on the plane of settings. Speed runs to the right, and power runs up.

// The limit keeps the triangulation's arithmetic exact in 128 bits.
pub const max_level = 1_000_000

// A speed or a power, in the machine's own units.
pub type Level = Int where 0 <= it <= max_level

pub data Setting { speed: Level, power: Level }
