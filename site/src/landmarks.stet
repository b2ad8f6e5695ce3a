// Finds the things that a geologist would label on the section.
import shading { Vec2, vec2 }
import ./measures { X, columns, meter }
import ./salt { starting_thickness }
import ./section { Section }
import ./view { meters }

pub table Kind | label: Str {
  dome         | "Salt dome"
  weld         | "Salt has run out"
  trap         | "Oil trap"
}

pub data Landmark { kind: Kind, place: Vec2 }

// A dome is thicker than all the salt that's within this many columns of it.
const dome_reach = 15

const least_weld = 4
const least_film = 3 * meter
const least_pool = 150 * meter

// Oil whose underside tilts by more than this is still on its way somewhere.
const most_tilt = 12 * meter

// The columns from `from` up to but not including `to`.
data Stretch { from: X, to: Int }

pub fn find(section: Section) -> List<Landmark> { domes(section) + welds(section) + traps(section) }

fn domes(section: Section) -> List<Landmark> {
  thickness = section.salt.thickness
  var found = List<Landmark>()
  for x, here in thickness {
    if here < starting_thickness * 3 / 2 { continue }
    (left, right) =
      (thickness[max(x - dome_reach, 0)..x], thickness[x..min(x + dome_reach, columns)])
    if left.any(other => other >= here) or right.any(other => other > here) { continue }
    found.push(Landmark {
      kind: :dome,
      place: vec2(F32(x), meters(section.salt.bedrock[x] + here / 2)),
    })
  }

  found
}

fn welds(section: Section) -> List<Landmark> {
  stretches(x => section.salt.thickness[x] < meter)
    .filter(weld => weld.to - weld.from >= least_weld)
    .map(weld => Landmark { kind: :weld, place: weld.middle(section) })
}

fn traps(section: Section) -> List<Landmark> {
  var found = List<Landmark>()
  for bed in 0..section.strata.bed_count() {
    for pool in stretches(x => section.strata.layer(x, bed).oil > least_film) {
      if trap_at(pool, bed, section) is some(place) { found.push(Landmark { kind: :trap, place }) }
    }
  }

  found
}

// The top of a stretch of oil, if there's enough of it and it has come to rest under clay.
fn trap_at(pool: Stretch, bed: Size, section: Section) -> Vec2? {
  xs = List.filled_by(pool.to - pool.from, k => pool.from + k)
  if xs.sum(x => section.strata.layer(x, bed).oil) < least_pool { return none }

  crest = try xs.max_by(x => section.roof(x, bed))
  if section.strata.layer(crest, try section.strata.stacks[crest].bed_above(bed)).holds_oil() {
    return none
  }

  undersides = xs
    .filter(x => not section.strata.layer(x, bed).is_nearly_full())
    .map(x => section.underside(x, bed))
  if (undersides.max() else 0) - (undersides.min() else 0) > most_tilt { return none }
  vec2(F32(crest), meters(section.roof(crest, bed)))
}

// The top of the bedrock, halfway along.
fn Stretch.middle(self, section: Section) -> Vec2 {
  x = (@from + @to) / 2
  vec2(F32(x), meters(section.salt.bedrock[x]))
}

// Each run of neighboring columns that pass a test.
fn stretches(passes: fn(X) -> Bool) -> List<Stretch> {
  var found = List<Stretch>()
  for x in 0..columns {
    if not passes(x) { continue }
    if found.last()?.to == x {
      found[found.size - 1].to += 1
    } else {
      found.push(Stretch { from: x, to: x + 1 })
    }
  }

  found
}
