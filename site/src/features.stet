// Finds the things that a geologist would label on the section, and gives the place of each. A pool
// is a body of oil, and isn't to be confused with a trap, which is rock that could hold one.
import shading { Vec2, vec2 }
import ./column { Column }
import ./measures { X, columns, meter }
import ./salt { starting_thickness }
import ./section { Section }
import ./strata { Strata }
import ./view { meters }
import ./well { Well }

// A dome is thicker than all the salt that's within this many columns of it.
const dome_reach = 15

const least_weld = 4
const least_film = 3 * meter
const least_pool = 150 * meter

// Oil whose underside tilts by more than this is still on its way somewhere.
const most_tilt = 12 * meter

// The columns from `from` up to but not including `to`.
data Stretch { from: X, to: Int }

// The part of a pool that's in one column, with the first and last of the beds that it's in.
data Portion { x: X, lowest: Size, highest: Size, oil: Int }

pub fn domes(section: Section) -> List<Vec2> {
  thickness = section.salt.thickness
  var found = List<Vec2>()
  for x, here in thickness {
    if here < starting_thickness * 3 / 2 { continue }
    (left, right) =
      (thickness[max(x - dome_reach, 0)..x], thickness[x..min(x + dome_reach, columns)])
    if left.any(other => other >= here) or right.any(other => other > here) { continue }
    found.push(vec2(F32(x), meters(section.salt.bedrock[x] + here / 2)))
  }

  found
}

// A weld is where the salt has run out.
pub fn welds(section: Section) -> List<Vec2> {
  stretches(x => section.salt.thickness[x] < meter)
    .filter(weld => weld.to - weld.from >= least_weld)
    .map(weld => weld.middle(section))
}

pub fn pools_at_rest(section: Section, wells: [Well]) -> List<Vec2> {
  pools(section.strata).filter_map(pool => top_if_at_rest(pool, section, wells))
}

// Each body of oil, whichever beds it's in.
fn pools(strata: Strata) -> List<List<Portion>> {
  var waiting = List.filled_by(columns, x => portions_in(strata.stacks[x], x))
  var found = List<List<Portion>>()
  for start in 0..columns {
    while waiting[start].pop() is some(first) {
      var pool = List<Portion>(), reached: List<Portion> = [first]
      while reached.pop() is some(portion) {
        pool.push(portion)
        for x in portion.beside() {
          reached.extend(waiting[x].filter(other => other.shares_a_bed(portion)))
          waiting[x].retain(other => not other.shares_a_bed(portion))
        }
      }

      found.push(pool)
    }
  }

  found
}

// A layer's oil joins that of the one under it once it's about full.
fn portions_in(stack: Column, x: X) -> List<Portion> {
  var portions = List<Portion>()
  for bed, layer in stack.layers {
    if layer.oil == 0 { continue }
    if layer.is_nearly_full()
        and portions.last() is some(under)
        and stack.bed_above(under.highest) == bed {
      portions[portions.size - 1] = Portion { ..under, highest: bed, oil: under.oil + layer.oil }
    } else {
      portions.push(Portion { x, lowest: bed, highest: bed, oil: layer.oil })
    }
  }

  portions.filter(portion => portion.oil > least_film)
}

fn Portion.shares_a_bed(self, other: Portion) -> Bool {
  @lowest <= other.highest and other.lowest <= @highest
}

// The top of a pool, if there's enough of it and it has come to rest under clay.
fn top_if_at_rest(pool: [Portion], section: Section, wells: [Well]) -> Vec2? {
  if pool.sum(portion => portion.oil) < least_pool { return none }
  crest = try pool.max_by(portion => section.roof(portion.x, portion.highest))
  lid = try section.strata.stacks[crest.x].bed_above(crest.highest)
  if section.strata.layer(crest.x, lid).holds_oil() { return none }

  // A pool that's being drained tilts toward its outlet, though it has nowhere higher to go.
  is_at_rest = tilt_of(pool, section) <= most_tilt
    or (crest.is_summit(section)
      and pool.any(portion => portion.is_by_an_outlet(section.strata, wells)))
  if not is_at_rest { return none }
  vec2(F32(crest.x), meters(section.roof(crest.x, crest.highest)))
}

fn Portion.beside(self) -> List<X> { [@x - 1, @x + 1].filter_map(near => X.of(near)) }

// Its bed doesn't climb on to either side.
fn Portion.is_summit(self, section: Section) -> Bool {
  @beside().all(x => {
    not section.strata.layer(x, @highest).holds_oil()
      or section.roof(x, @highest) <= section.roof(@x, @highest)
  })
}

// It's next to a well, or to rock with no clay over it. The outlet's own column may be all but dry.
fn Portion.is_by_an_outlet(self, strata: Strata, wells: [Well]) -> Bool {
  wells.any(well => (well.site.x - @x).abs() <= 1 and @lowest <= well.site.bed <= @highest)
    or @beside().any(x => {
      layers = strata.stacks[x].layers[@highest..]
      layers[0].holds_oil() and layers.all(layer => layer.holds_oil() or layer.thickness == 0)
    })
}

// This goes by the uppermost bed in which oil meets water, since what's under that may be rising.
fn tilt_of(pool: [Portion], section: Section) -> Int {
  afloat = pool.filter(portion => {
    layer = section.strata.layer(portion.x, portion.lowest)
    layer.oil > least_film and not layer.is_nearly_full()
  })

  bed = afloat.map(portion => portion.lowest).max() else return 0
  undersides = afloat.filter(it => it.lowest == bed).map(it => section.underside(it.x, bed))
  (undersides.max() else 0) - (undersides.min() else 0)
}

// The top of the bedrock, halfway along.
fn Stretch.middle(self, section: Section) -> Vec2 {
  x = (@from + @to) / 2
  vec2(F32(x), meters(section.salt.bedrock[x]))
}

// Each run of neighboring columns that pass a test.
fn stretches(passes: fn(X) -> Bool) -> List<Stretch> {
  var found = List<Stretch>()
  for x in 0..columns {
    if not passes(x) { continue }
    if found.last()?.to == x {
      found[found.size - 1].to += 1
    } else {
      found.push(Stretch { from: x, to: x + 1 })
    }
  }

  found
}
