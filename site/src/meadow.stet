// The plants, which take root wherever the ground is dry and isn't bare salt.
import shading { saturate }
import ./measures { X, columns, meter }
import ./section { Section }

const least_soil = 4 * meter

// `growth` runs from 0.0 for bare ground to 1.0 for a wood, in each column.
pub type Meadow { pub readonly growth: List<F32> }

pub fn Meadow.new() -> Meadow { Meadow { growth: List.filled(columns, 0) } }

pub fn Meadow.step(edit self, section: Section, sea_level: Int) {
  for x in 0..columns {
    can_grow = section.surface(x) > sea_level and section.strata.stacks[x].thickness >= least_soil
    @growth[x] = saturate(@growth[x] + (if can_grow { 0.006 } else { -0.03 }))
  }
}

// Pouring or digging kills the plants nearby.
pub fn Meadow.disturb(edit self, center: X) {
  for x in max(center - 14, 0)..min(center + 15, columns) {
    @growth[x] = saturate(@growth[x] - 0.08)
  }
}
