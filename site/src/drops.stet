// Drops that show which way the oil is going. They hold none of it, but they keep to its paths.
import shading { Vec2, mix, random, sign, sin, vec2 }
import ./measures { columns }
import ./pocket { leads_up }
import ./section { Section, Site }
import ./view { meters, nearest_column }

// In meters for each step.
const speed = 1.7

// `depth` is in meters under the roof of the drop's bed. `life` runs down from 1.0.
pub type Drop {
  column: F32,
  bed: Size,
  depth: F32,
  pub readonly size: F32,
  pub readonly life: F32 = 1,
}

pub fn Drop.new(site: Site, section: Section, seed: Int) -> Drop {
  Drop {
    column: F32(site.x) + 2 * (random(2 * seed) - 0.5),
    bed: site.bed,
    depth: meters(section.strata.layer(site.x, site.bed).thickness) * 0.7,
    size: 0.5 + 0.5 * random(2 * seed + 1),
  }
}

pub fn Drop.place(self, section: Section) -> Vec2 {
  x = @column.to_int_clamped(0, columns - 2)
  (left, right) = (section.roof(x, @bed), section.roof(x + 1, @bed))
  vec2(@column, mix(meters(left), meters(right), @column - F32(x)) - @depth)
}

// A drop can lag behind the oil, and be left in a dry bed that she then changes on Pause.
pub fn Drop.is_in_clay(self, section: Section) -> Bool { section.strata.rock_of(@bed) == :clay }

pub fn Drop.step(edit self, section: Section) {
  // A drop only changes its bed by a way that oil could take.
  claim @bed == old @bed
    or (old @bed < @bed < section.strata.bed_count()
      and leads_up(section.strata.stacks[nearest_column(old @column)], old @bed, @bed))

  x = nearest_column(@column)
  layer = section.strata.layer(x, @bed)
  @life -= 0.001
  @depth = min(@depth, meters(layer.thickness))
  if not layer.holds_oil() {
    @life = 0
  } else if @depth > meters(layer.oil) + speed {
    @depth -= speed * @size
    @column += 0.05 * sin(@depth * 0.2 + @size * 40)
  } else {
    @meet_roof(section)
  }
}

fn Drop.meet_roof(edit self, section: Section) {
  x = nearest_column(@column)
  upper = section.strata.stacks[x].bed_above(@bed) else {
    @life = 0
    return
  }

  above = section.strata.layer(x, upper)
  if above.room() > 0 {
    (@bed, @depth) = (upper, meters(above.thickness))
  } else {
    @depth = meters(section.strata.layer(x, @bed).oil)
    @slide(section)
  }
}

// A drop runs up the underside of the oil, and melts into the pool where that's level.
fn Drop.slide(edit self, section: Section) {
  x = @column.to_int_clamped(0, columns - 2)
  slope = meters(section.underside(x + 1, @bed) - section.underside(x, @bed))
  if slope.abs() < 1.5 { @life -= 0.03 }
  @column += sign(slope) * @size * min(0.2, 2 * speed / max(slope.abs(), 1))
}
