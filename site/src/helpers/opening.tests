// Names for the parts of the landscape that the page opens with.
import shading { vec2 }

// Its beds, from the bottom up. The last is the one that the rivers lay next.
pub const lowest_sand = 0
pub const lower_clay = 1
pub const limestone = 2
pub const red_sand = 3
pub const upper_clay = 4
pub const upper_sand = 5
pub const top_limestone = 6
pub const new_clay = 7

// Its columns, named for how far they are from the left edge. The deepest basin is at 8.1 km, and
// the others are domes.
pub const km_3_3 = 82
pub const km_6_3 = 157
pub const km_8_1 = 202
pub const km_10 = 250

// Pixels in a window of 1280 by 720. The first two are in the two traps of the dome at 3.3 km.
pub const in_lower_trap = vec2(330, 392)
pub const in_upper_trap = vec2(330, 332)
