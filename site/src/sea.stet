// The sea, which rises and falls over the section. Its rivers wear down whatever stands above it,
// and sediment settles under it, most thickly where it's deepest.
import ./measures { columns, meter }
import ./rock { Rock }
import ./section { Section }

const steps_per_season = 920

// What the rivers bring in each step, for each column.
const supply = 78

// The section is full while the ground is this high on average.
pub const brim = 1660 * meter

// Each season lays one bed. Every sand has a clay somewhere above it, to make traps for oil.
const seasons: [Rock; _] = [
  :sand, :clay, :limestone, :red_sand, :clay, :sand, :limestone, :clay, :red_sand,
]

// `steps` only counts the time for which the rivers have run.
pub type Sea { pub readonly level: Int, steps: Size = 0, pub readonly is_settling: Bool = false }

pub fn Sea.new(section: Section) -> Sea { Sea { level: mean_surface(section) + 40 * meter } }

// The rock that's settling now.
pub fn Sea.rock(self) -> Rock { seasons[@steps / steps_per_season % seasons.size] }

fn mean_surface(section: Section) -> Int {
  var sum = 0
  for x in 0..columns { sum += section.surface(x) }
  sum / columns
}

// The rivers stop while this is so, whatever raised the ground.
pub fn is_full(section: Section) -> Bool { mean_surface(section) >= brim }

// How far above the mean ground the water stands. Clay settles in deep water, and so drapes the
// hills as well, while sand only reaches the basins.
table depth_for(rock: Rock) -> Int {
  :clay      => 100 * meter
  :limestone => 30 * meter
  else       => 20 * meter
}

// The level follows the ground even while the rivers are stopped.
pub fn Sea.step(edit self, edit section: Section, has_rivers: Bool = true) {
  claim section.strata.has_weathered_from(old section.strata)

  ground = mean_surface(section)
  was_full = is_full(section)

  // In the end the sea draws back, and leaves lakes between the hills.
  goal = ground + (if was_full { -8 * meter } else { depth_for(@rock()) })
  @level += (goal - @level) / 90
  @is_settling = has_rivers and not was_full
  if not @is_settling { return }

  section.strata.lay(@rock())
  @wear_down_hills(edit section)
  @settle(edit section)
  @steps += 1
}

fn Sea.wear_down_hills(self, edit section: Section) {
  for x in 0..columns {
    height = section.surface(x) - @level
    if height > 0 { _ = section.strata.erode(x, height / 1800) }
  }
}

// Waves sweep the shallows, so a column's share of the supply goes by the square of its depth. None
// is filled above the water.
fn Sea.settle(self, edit section: Section) {
  depths = List.filled_by(columns, x => max(@level - section.surface(x), 0))
  total = depths.sum(share_for)
  if total == 0 { return }
  for x, depth in depths {
    section.strata.deposit(x, min(supply * columns * share_for(depth) / total, depth))
  }
}

fn share_for(depth: Int) -> Int { depth * depth / (10 * meter) }
