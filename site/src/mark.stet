// The mark shows her where to drill for the oil that kept a bed from becoming clay.
import ./measures { X, columns }
import ./section { Site }
import ./strata { Strata }

// The layer of a bed that has the most oil.
pub fn site_in(strata: Strata, bed: Size) -> Site? {
  require bed < strata.bed_count()

  // There's one just while the bed has any oil at all.
  claim (result is none) == (every stack in strata.stacks { stack.layers[bed].oil == 0 })

  // No column has more, and none to its left has as much.
  claim if result is some(site) {
    site.bed == bed and every x in 0..columns {
      (oil, most) = (strata.layer(x, bed).oil, strata.layer(site.x, bed).oil)
      if x < site.x { oil < most } else { oil <= most }
    }
  }

  var fullest: X = 0
  for x in 0..columns {
    if strata.layer(x, bed).oil > strata.layer(fullest, bed).oil { fullest = x }
  }

  if strata.layer(fullest, bed).oil == 0 { none } else { Site { x: fullest, bed } }
}
