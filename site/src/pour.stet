// The sediment that the student pours, on its way down.
import shading { Vec2, random, vec2 }
import ./measures { columns, meter }
import ./rock { Rock }
import ./section { Section }
import ./view { meters, nearest_column }

// A grain that lands on ground this high blows away.
pub const ceiling = 2600 * meter

const grains_per_step = 16

// The waves reach this many meters down.
const wave_base = 100

// What one grain adds to the columns around it, which keeps a heap smooth.
const footprint: [Size; _] = [50, 150, 300, 400, 450, 400, 300, 150, 50]

// A grain belongs to a bed of its rock from the moment that it's poured. Places are in columns and
// meters, and velocities are per step. `look` is a random number.
pub data Grain { rock: Rock, bed: Size, place: Vec2, velocity: Vec2, look: F32 }

pub type Pour { pub readonly grains: List<Grain>, poured: Int = 0 }

pub fn Pour.new() -> Pour { Pour { grains: [] } }

// Sediment falls from the pointer, or from above the ground if the pointer is under it.
pub fn spout_for(place: Vec2, section: Section) -> Vec2 {
  vec2(place.x, max(place.y, meters(section.surface(nearest_column(place.x))) + 220))
}

pub fn Pour.release(edit self, rock: Rock, spout: Vec2, edit section: Section) {
  section.strata.lay(rock)
  for _ in 0..grains_per_step {
    @poured += 1
    seed = 4 * @poured
    aside = random(seed) + random(seed + 1) - 1
    @grains.push(Grain {
      rock,
      bed: section.strata.youngest_bed(),
      place: spout + vec2(aside * 1.8, 0),
      velocity: vec2(aside * 0.2, -1 - 5 * random(seed + 2)),
      look: random(seed + 3),
    })
  }
}

pub fn Pour.step(edit self, edit section: Section, sea_level: Int) {
  claim section.strata.has_weathered_from(old section.strata)

  for k, edit grain in @grains {
    invariant every done in @grains[..k] { done.has_its_rock(section) }

    grain.keep_its_rock(edit section)
    grain.fall(meters(sea_level))
  }

  falling = replace(edit @grains, [])
  for grain in falling {
    if grain.has_landed(section) { grain.land(edit section) } else { @grains.push(grain) }
  }
}

spec fn Grain.has_its_rock(self, section: Section) -> Bool {
  @bed < section.strata.bed_count() and section.strata.stacks[0].layers[@bed].rock == @rock
}

// If a grain's bed has been changed under it, it goes to a new one.
fn Grain.keep_its_rock(edit self, edit section: Section) {
  claim @has_its_rock(section) and @rock == old @rock
  claim section.strata.has_weathered_from(old section.strata)

  if section.strata.rock_of(@bed) == @rock { return }
  section.strata.lay(@rock)
  @bed = section.strata.youngest_bed()
}

// Water slows a grain. The waves spread the stream out, and below them it sinks straight down.
fn Grain.fall(edit self, sea_level: F32) {
  @velocity.y -= 0.4
  if @place.y < sea_level {
    @velocity = @velocity * vec2(if @place.y > sea_level - wave_base { 1.02 } else { 0.86 }, 0.86)
  }

  @place += @velocity
}

fn Grain.has_landed(self, section: Section) -> Bool {
  @place.y <= meters(section.surface(nearest_column(@place.x)))
}

// A younger bed may have got here first, and then the grain goes underneath it.
fn Grain.land(self, edit section: Section) {
  // What's poured lands as the rock that was poured, even if its bed was changed as it fell.
  proved require @has_its_rock(section)
  claim section.strata.has_weathered_from(old section.strata)

  center = nearest_column(@place.x)
  if section.surface(center) >= ceiling { return }
  for k, amount in footprint {
    x = (center + k - footprint.size / 2).clamp(0, columns - 1)
    section.strata.deposit_in(x, @bed, amount)
  }
}
