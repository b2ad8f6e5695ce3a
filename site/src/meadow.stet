// The plants, which take root wherever the ground is dry and isn't bare salt.
import shading { saturate }
import ./measures { columns, meter }
import ./section { Section }

const least_soil = 4 * meter

// `growth` runs from 0.0 for bare ground to 1.0 for a wood, in each column.
pub type Meadow { pub readonly growth: List<F32> }

pub fn Meadow.new() -> Meadow { Meadow { growth: List.filled(columns, 0) } }

pub fn Meadow.step(edit self, section: Section, sea_level: Int) {
  for x in 0..columns {
    can_grow = section.surface(x) > sea_level and section.strata.stacks[x].thickness >= least_soil
    @growth[x] = saturate(@growth[x] + (if can_grow { 0.006 } else { -0.03 }))
  }
}
