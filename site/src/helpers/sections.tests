// Helpers for the tests that build their own rock, and let oil seep through it.
import ../measures { X, columns }
import ../rock { Rock }
import ../section { Section, Site }

pub fn lay_bed(edit section: Section, rock: Rock, thickness: fn(X) -> Size) {
  section.strata.lay(rock)
  for x in 0..columns { section.strata.deposit(x, thickness(x)) }
}

pub fn seep_for(edit section: Section, steps: Int) {
  for _ in 0..steps { _ = section.seep() }
}

// The porous layers that touch one, and whose roofs are higher than `level`. The flood fills go by
// this, so it has to stay apart from `pool.touching`, which they check.
pub fn touching_above(section: Section, site: Site, level: Int) -> List<Site> {
  layers = section.strata.stacks[site.x].layers
  var sites = [site.x - 1, site.x + 1].filter_map(x => Site { x: try X.of(x), bed: site.bed })
  if layers[..site.bed].find_last_where(it => it.thickness > 0) is some(bed) {
    sites.push(Site { x: site.x, bed })
  }

  if layers[site.bed + 1..].find_where(it => it.thickness > 0) is some(gap) {
    sites.push(Site { x: site.x, bed: site.bed + 1 + gap })
  }

  sites.filter(it => {
    layer = section.strata.layer(it.x, it.bed)
    layer.thickness > 0 and layer.rock != :clay and section.roof(it.x, it.bed) > level
  })
}
