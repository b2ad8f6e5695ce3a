// Names for the parts of the landscape that the page opens with.

// Its beds, from the bottom up. The last is the one that the rivers lay next.
pub const lowest_sand = 0
pub const lower_clay = 1
pub const limestone = 2
pub const red_sand = 3
pub const upper_clay = 4
pub const upper_sand = 5
pub const top_limestone = 6
pub const new_clay = 7

// Its columns, named for how far they are from the left edge. The deepest basin is at 8.1 km, and
// the others are domes.
pub const km_3_3 = 82
pub const km_6_3 = 157
pub const km_8_1 = 202
pub const km_10 = 250
