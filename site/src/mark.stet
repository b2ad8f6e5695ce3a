// The mark shows her where to drill for the oil that kept a bed from becoming clay.
import shading { Vec2 }
import ./measures { X, columns }
import ./section { Section, Site }
import ./strata { Strata }
import ./view { View }

// In pixels, out to the edge that style.css gives it.
const radius: F32 = 12.5

// The layer of a bed that has the most oil.
pub fn site_in(strata: Strata, bed: Size) -> Site? {
  require bed < strata.bed_count()

  // There's one just while the bed has any oil at all.
  claim (result is none) == (every stack in strata.stacks { stack.layers[bed].oil == 0 })

  // No column has more, and none to its left has as much.
  claim if result is some(site) {
    site.bed == bed and every x in 0..columns {
      (oil, most) = (strata.layer(x, bed).oil, strata.layer(site.x, bed).oil)
      if x < site.x { oil < most } else { oil <= most }
    }
  }

  var fullest: X = 0
  for x in 0..columns {
    if strata.layer(x, bed).oil > strata.layer(fullest, bed).oil { fullest = x }
  }

  if strata.layer(fullest, bed).oil == 0 { none } else { Site { x: fullest, bed } }
}

// A trace may only drain from the very column that's marked, which is too narrow to hit by hand. So
// a place anywhere on the mark counts as its middle.
pub fn aimed(place: Vec2, marked: Site?, section: Section, view: View) -> Vec2 {
  middle = section.middle_of(marked else return place)
  if ((place - middle) * view.scale).length() <= radius { middle } else { place }
}
