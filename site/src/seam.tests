import shading { saturate }
import ./measures { meter }
import ./rock { Rock }

// One column, with sand, clay and limestone from the bottom up. Two may differ by over 600 meters.
data Core { sand: u16, clay: Amount, cover: Amount }
type Amount = nothing | thin(u8) | thick(u16)

fn Amount.millimeters(self) -> Size {
  match self {
    :nothing => 0
    :thin(size) => Int(size) + 1
    :thick(size) => Int(size) + meter
  }
}

type Width = Int where 200 <= it <= 3000
type Height = Int where 200 <= it <= 2000
type Steepness = Int where 0 <= it <= 10

const first = 100
const clay = 1

fn section_of(cores: [Core], steepness: Int) -> Section {
  var section = Section(List.filled(columns, 0), :sand)
  for rock in [Rock.clay, :limestone] { section.strata.lay(rock) }
  for k, core in cores {
    for bed, amount in [core.sand * steepness, core.clay.millimeters(), core.cover.millimeters()] {
      section.strata.deposit_in(first + k, bed, amount)
    }
  }

  section
}

fn has_clay(section: Section, x: X) -> Bool { section.strata.layer(x, clay).thickness > 0 }

fn floor_in_picture(section: Section, x: X, view: View) -> Vec2 {
  view.to_picture(vec2(F32(x), meters(section.roof(x, clay - 1))))
}

// The clay fills its columns from floor to roof, and its floor runs from each to the next.
fn is_within_8_pixels(at: Vec2, section: Section, x: X, view: View) -> Bool {
  if not has_clay(section, x) { return false }
  floor = floor_in_picture(section, x, view)
  roof = view.to_picture(vec2(F32(x), meters(section.roof(x, clay))))
  aside = max((at.x - floor.x).abs() - view.scale.x / 2, 0)
  if vec2(aside, max(max(roof.y - at.y, at.y - floor.y), 0)).length() <= 8 { return true }
  along = floor_in_picture(section, x + 1, view) - floor
  nearest = floor + along * saturate((at - floor).dot(along) / along.dot(along))
  has_clay(section, x + 1) and (at - nearest).length() <= 8
}

test "however rough the ground, all clay can be pointed at, and only within 8 pixels of its bed" (
  cores: [Core; 6],
  steepness: Steepness,
  width: Width,
  height: Height,
) {
  check_clay(cores, steepness, width, height)
}

test "clay on top of a cliff leaves no speck in the sky over clay at its foot" {
  top = Core { sand: 58226, clay: :thick(0), cover: :nothing }
  check_clay([top, Core { ..top, sand: 0, clay: :nothing }, Core { ..top, sand: 0 }], 4, 1997, 1290)
}

fn check_clay(cores: [Core], steepness: Int, width: Int, height: Int) {
  section = section_of(cores, steepness)
  view = View(vec2(F32(width), F32(height)), 2000)
  filled = List.filled_by(cores.size, k => first + k)
  for x in filled.filter(it => has_clay(section, it)) {
    for up in [F32(0.1), 1, 2] {
      at = floor_in_picture(section, x, view) - vec2(0, up)
      expect body_seen_at(section, view.to_section(at), view) == :bed(clay)
    }
  }

  for quarter in -6..4 * cores.size + 2 {
    for height_there in 500..1500 by 7 {
      place = vec2(F32(first) + F32(quarter) / 4 + 0.1, F32(height_there))
      if body_seen_at(section, place, view) != :bed(clay) { continue }
      expect filled.any(x => is_within_8_pixels(view.to_picture(place), section, x, view))
    }
  }
}
