// The cross-section is a row of columns, and the rules measure everything in whole millimeters.

pub const columns = 320

// A column's number, counted from the left.
pub type X = Int where 0 <= it < columns

pub const meter = 1000
pub const column_width = 40 * meter

// Volumes are for a slice of the world that's a kilometer thick. A millimeter of oil in one column
// is then 40 cubic meters of rock, a fifth of which is pores, and that's 50 barrels.
pub const million_barrels = 20 * meter
