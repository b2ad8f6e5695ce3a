// The units that tests measure in. They're worked out afresh here, so that they don't share a slip
// with the code.

// In ticks.
pub const second = 60

// The millimeters of rock that a grain adds, and that a pour gives in each tick.
pub const rock_per_grain = 2250
pub const rock_per_tick = 16 * rock_per_grain

// Millimeters of oil, as millions of barrels.
pub fn in_millions(oil: Int) -> F64 { F64(oil) * 50 / 1e6 }

// This is to within 5%, or 2 where that's more.
pub fn is_about(figure: F64, expected: F64) -> Bool {
  (figure - expected).abs() <= max(expected * 0.05, 2)
}

// Whether a column is within 200 meters of a place.
pub fn is_at(x: Int?, km: F64) -> Bool {
  x is some(column) and (F64(column) * 0.04 - km).abs() <= 0.2
}
