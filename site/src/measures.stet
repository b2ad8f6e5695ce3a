// The cross-section is a row of columns, and the rules measure everything in whole millimeters.

pub const columns = 320

// A column's number, counted from the left.
pub type X = Int where 0 <= it < columns

pub const meter = 1000
pub const column_width = 40 * meter
