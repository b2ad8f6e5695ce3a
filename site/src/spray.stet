// Flecks that are thrown into the air, just for show.
import shading { Vec2, random, vec2 }
import ./section { Section }
import ./view { meters, nearest_column }

// Places are in columns and meters, and velocities are per tick. `color` is as in CSS.
pub data Fleck { place: Vec2, velocity: Vec2, color: u32, size: F32 }

pub type Spray { pub readonly flecks: List<Fleck>, thrown: Int = 0 }

pub fn Spray.new() -> Spray { Spray { flecks: [] } }

// `reach` is the greatest speed to either side, and upward.
pub fn Spray.throw(edit self, from: Vec2, color: u32, reach: Vec2) {
  @thrown += 1
  seed = 3 * @thrown
  velocity = reach * vec2(2 * random(seed) - 1, 0.4 + 0.6 * random(seed + 1))
  @flecks.push(Fleck { place: from, velocity, color, size: 0.5 + 0.5 * random(seed + 2) })
}

pub fn Spray.tick(edit self, section: Section) {
  for edit fleck in @flecks {
    fleck.velocity.y -= 0.25
    fleck.place += fleck.velocity
  }

  @flecks.retain(fleck => {
    fleck.velocity.y > 0 or fleck.place.y > meters(section.surface(nearest_column(fleck.place.x)))
  })
}
