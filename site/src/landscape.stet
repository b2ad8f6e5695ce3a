// The ways that a world can begin.
import shading { noise, vec2 }
import ./measures { columns, meter }
import ./section { Section }

// `head_start` is how many steps the sea has already had, and `unevenness` is in meters.
pub table Landscape | label: Str             | head_start: Int | unevenness: F32 | has_rivers: Bool {
  bare              | "Bare salt, all yours" | 0               | 0               | false
  dawn              | "The first sands"      | 0               | 150             | true
  pillows           | "Young domes"          | 5700            | 150             | true
  walls             | "Old salt walls"       | 13000           | 190             | true
}

// The salt under its first bed of sand. The thicker patches of that are where basins will begin.
pub fn Landscape.first_bed(self, seed: Int) -> Section {
  bedrock = List.filled_by(columns, x => rolling(x, seed, @unevenness * 0.6))
  var section = Section(bedrock, :sand)
  for x in 0..columns { section.strata.deposit(x, rolling(x, seed + 9, @unevenness)) }
  section
}

// A smooth line of bumps that are up to `height` meters high.
fn rolling(x: Int, seed: Int, height: F32) -> Size {
  (noise(vec2(F32(x) / 27, F32(seed))) * height * F32(meter)).to_int_clamped(0, 1000 * meter)
}
