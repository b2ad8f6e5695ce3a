// Finds the pools of oil. Porous beds that touch are one reservoir, so a pool can be in many.
import ./layer { Layer }
import ./measures { X, columns, meter }
import ./pocket { are_joined, do_touch, is_open_at }
import ./section { Site }
import ./strata { Strata }

// Oil whose underside drops by more than this in a column is still on its way up to the pool.
const most_sag = meter / 2

// The porous layers that a porous one touches: those beside it in its own bed, and those directly
// under and over it.
pub fn touching(strata: Strata, site: Site) -> List<Site> {
  proved require is_open_at(strata, site)
  claim every other in result { do_touch(strata, site, other) }

  stack = strata.stacks[site.x]
  var sites = List<Site>()
  if X.of(site.x - 1) is some(x) { sites.push(Site { x, bed: site.bed }) }
  if X.of(site.x + 1) is some(x) { sites.push(Site { x, bed: site.bed }) }
  if stack.bed_below(site.bed) is some(bed) { sites.push(Site { x: site.x, bed }) }
  if stack.bed_above(site.bed) is some(bed) { sites.push(Site { x: site.x, bed }) }
  sites.retain(other => strata.layer(other.x, other.bed).holds_oil())
  sites
}

// One of a pool's layers, with the height of its roof.
pub data Part { site: Site, roof: Int }

pub fn Part.layer(self, strata: Strata) -> read Layer { strata.layer(@site.x, @site.bed) }

// The height at which a layer's oil meets the water below it.
pub fn Part.underside(self, strata: Strata) -> Int { @roof - @layer(strata).oil }

pub spec fn is_one_pool(parts: [Part], strata: Strata) -> Bool {
  every a in parts {
    is_open_at(strata, a.site) and every b in parts { are_joined(strata, a.site, b.site) }
  }
}

// Each body of layers that are about full of oil, with the layers at its edges. The full ones act
// as a pipe between the others, as over a crest. `floors` is the height of the salt's top.
pub fn find(strata: Strata, floors: [Int]) -> List<List<Part>> {
  claim every pool in result { is_one_pool(pool, strata) }

  roofs = List.filled_by(columns, x => {
    is_near_oil = strata.stacks[max(x - 1, 0)..min(x + 2, columns)].any(stack => stack.oil > 0)
    if is_near_oil { strata.stacks[x].roofs(floors[x]) } else { [] }
  })

  // A layer at an edge can be in more than one pool. This has the latest, counted from 1.
  var last_pool = List.filled(columns * strata.bed_count(), 0)
  var pools = List<List<Part>>()
  for x in 0..columns {
    if strata.stacks[x].oil == 0 { continue }
    for bed, layer in strata.stacks[x].layers {
      if layer.oil > 0 and layer.is_nearly_full() and last_pool[bed * columns + x] == 0 {
        pools.push(pool_from(Site { x, bed }, strata, roofs, pools.size + 1, edit last_pool))
      }
    }
  }

  pools
}

fn pool_from(
  start: Site,
  strata: Strata,
  roofs: [List<Int>],
  number: Int,
  edit last_pool: [Int],
) -> List<Part> {
  proved require is_open_at(strata, start)
  claim is_one_pool(result, strata)

  var pool = List<Part>(), waiting: List<Site> = [start]
  while waiting.pop() is some(site) {
    invariant every next in waiting { is_open_at(strata, next) and are_joined(strata, start, next) }
    invariant every part in pool {
      is_open_at(strata, part.site) and are_joined(strata, start, part.site)
    }

    if last_pool[site.bed * columns + site.x] == number { continue }
    last_pool[site.bed * columns + site.x] = number
    here = Part { site, roof: roofs[site.x][site.bed] }
    pool.push(here)
    if here.layer(strata).oil == 0 { continue }
    for other in touching(strata, site) {
      if last_pool[other.bed * columns + other.x] != number
          and goes_on(here, Part { site: other, roof: roofs[other.x][other.bed] }, strata) {
        waiting.push(other)
      }
    }
  }

  pool
}

// Whether a pool that has one layer also has another that touches it.
fn goes_on(from: Part, to: Part, strata: Strata) -> Bool {
  proved require do_touch(strata, from.site, to.site)
  claim if result { are_joined(strata, from.site, to.site) }

  (here, there) = (from.layer(strata), to.layer(strata))
  if to.site.bed < from.site.bed { return here.room() == 0 }
  if to.site.bed > from.site.bed { return here.is_nearly_full() and there.room() == 0 }
  if here.is_nearly_full() { return true }

  // Its rim thins out down the side of the trap, as far as the point where it would spill.
  there.oil > 0
    and not there.is_nearly_full()
    and to.roof < from.roof
    and to.underside(strata) > from.underside(strata) - most_sag
}
