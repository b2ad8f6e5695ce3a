// The mark shows her where to drill for the oil that kept a bed from becoming clay. It's shown
// when Change is refused for that, and follows the oil until the bed is dry or she presses again.
import shading { Vec2 }
import ./measures { X, columns }
import ./section { Section, Site }
import ./strata { Strata }
import ./view { View }

// In pixels, out to the edge that style.css gives it.
const radius: F32 = 12.5

// `site` is the layer that's marked now. `last_site` is the one that was when her latest press
// began, which that press may be aimed at. A Mark belongs to one world, since it names a bed.
pub type Mark { pub readonly site: Site? = none, last_site: Site? = none }

pub fn Mark.new() -> Mark { Mark {} }

pub fn Mark.show_in(edit self, bed: Size, strata: Strata) { @site = site_in(strata, bed) }

pub fn Mark.follow_oil(edit self, strata: Strata) {
  if @site is some(site) { @show_in(site.bed, strata) }
}

pub fn Mark.take_away(edit self) { @last_site = @site.take() }

// A trace may only drain from the very column that's marked, which is too narrow to hit by hand. So
// a place anywhere on the mark that her press took away counts as its middle.
pub fn Mark.aim(self, place: Vec2, section: Section, view: View) -> Vec2 {
  middle = section.middle_of(@last_site else return place)
  if ((place - middle) * view.scale).length() <= radius { middle } else { place }
}

// The layer of a bed that has the most oil.
fn site_in(strata: Strata, bed: Size) -> Site? {
  require bed < strata.bed_count()

  // There's one just while the bed has any oil at all.
  claim (result is none) == (every stack in strata.stacks { stack.layers[bed].oil == 0 })

  // No column has more, and none to its left has as much.
  claim if result is some(site) {
    site.bed == bed and every x in 0..columns {
      (oil, most) = (strata.layer(x, bed).oil, strata.layer(site.x, bed).oil)
      if x < site.x { oil < most } else { oil <= most }
    }
  }

  var fullest: X = 0
  for x in 0..columns {
    if strata.layer(x, bed).oil > strata.layer(fullest, bed).oil { fullest = x }
  }

  if strata.layer(fullest, bed).oil == 0 { none } else { Site { x: fullest, bed } }
}
