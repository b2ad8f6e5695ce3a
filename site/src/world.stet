// Everything that changes as time passes. None of it is kept on the GPU.
import shading { Vec2, mix }
import ./landscape { Landscape }
import ./meadow { Meadow }
import ./measures { columns, meter }
import ./sea { Sea }
import ./section { Section }
import ./view { View, meters }

// The window keeps this many meters of sky above the highest ground.
const headroom = 750

// `top` is the height in meters that the window reaches up to.
pub type World {
  pub readonly section: Section,
  pub readonly sea: Sea,
  pub readonly meadow: Meadow,
  top: F32,
}

pub fn World.new(landscape: Landscape, seed: Int) -> World {
  var section = landscape.first_bed(seed)
  var sea = Sea(section), meadow = Meadow()
  for _ in 0..landscape.head_start {
    sea.step(edit section)
    section.step()
    meadow.step(section, sea.level)
  }

  World { top: height_to_show(section), section, sea, meadow }
}

fn height_to_show(section: Section) -> F32 {
  var highest = 1300 * meter
  for x in 0..columns { highest = max(highest, section.surface(x)) }
  meters(highest) + headroom
}

// The page calls this 60 times for each second that passes.
pub fn World.step(edit self) {
  @sea.step(edit @section)
  @section.step()
  @meadow.step(@section, @sea.level)
  @top = mix(@top, height_to_show(@section), 0.01)
}

pub fn World.view(self, size: Vec2, pixel: F32 = 1) -> View { View(size, @top, pixel) }
