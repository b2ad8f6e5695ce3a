// Finds every trap, by filling the whole section with imagined oil from the top down.
//
// Each column's porous rock begins as a hollow under each of its lids. As the level drops past a
// sill, the hollows on its two sides either become one, or stop there, which is their spill point.
import ./measures { X, columns, million_barrels }
import ./pool { Part }
import ./section { Section, Site }
import ./strata { Strata }

// A hollow with less room than this is only a wrinkle.
const least_room = 5 * million_barrels

const full_percent = 98

// A trap is what lies above `bottom` of the layers in `parts`. That's the height of its spill
// point, which is in the column `spill`, or else of its lowest rock.
pub data Trap { parts: List<Part>, crest: Part, bottom: Int, spill: X?, room: Int, oil: Int }

pub fn Trap.height(self) -> Int { @crest.roof - @bottom }

// Where a porous bed runs from one column into the next. Oil gets across once it reaches down to
// the lower of the two roofs.
data Sill { low: Part, other: Site }

// `hollows` has the layers of each hollow, and is empty for one that has stopped or is open to the
// sea or the air. `hollow_at` gives each porous layer's, by its column and its bed.
type Filling {
  hollows: List<List<Part>> = [],
  hollow_at: List<List<Size>> = [],
  traps: List<Trap> = [],
}

// The traps are in order of their crests, from left to right.
pub fn find(section: Section) -> List<Trap> {
  strata = section.strata
  roofs = List.filled_by(columns, x => strata.stacks[x].roofs(section.salt.top(x)))
  var filling = Filling {}
  for x in 0..columns { filling.add_column(x, roofs[x], strata) }
  for sill in sills(strata, roofs).sorted_by(it => -it.low.roof) { filling.reach(sill, strata) }
  for hollow in 0..filling.hollows.size {
    floors = filling.hollows[hollow].map(part => part.floor(strata))
    if floors.min() is some(lowest) { filling.stop(hollow, lowest, none, strata) }
  }

  filling.traps.sorted_by(trap => (trap.crest.site.x, trap.crest.roof))
}

fn sills(strata: Strata, roofs: [List<Int>]) -> List<Sill> {
  var found = List<Sill>()
  for x in 1..columns {
    for bed in 0..strata.bed_count() {
      if not (strata.layer(x - 1, bed).holds_oil() and strata.layer(x, bed).holds_oil()) {
        continue
      }

      (low, other) = if roofs[x][bed] < roofs[x - 1][bed] { (x, x - 1) } else { (x - 1, x) }
      found.push(Sill {
        low: Part { site: Site { x: low, bed }, roof: roofs[low][bed] },
        other: Site { x: other, bed },
      })
    }
  }

  found
}

fn Filling.add_column(edit self, x: X, roofs: [Int], strata: Strata) {
  var numbers = List<Size>(), parts = List<Part>()
  for bed, layer in strata.stacks[x].layers {
    numbers.push(@hollows.size)
    if layer.holds_oil() { parts.push(Part { site: Site { x, bed }, roof: roofs[bed] }) }
    if layer.is_seal() { @hollows.push(replace(edit parts, [])) }
  }

  // What's left has no clay over it.
  @hollows.push([])
  @hollow_at.push(numbers)
}

fn Filling.hollow_of(self, site: Site) -> Size { @hollow_at[site.x][site.bed] }

fn Filling.reach(edit self, sill: Sill, strata: Strata) {
  (a, b) = (@hollow_of(sill.low.site), @hollow_of(sill.other))
  if a == b { return }
  (small, large) = if @hollows[a].size <= @hollows[b].size { (a, b) } else { (b, a) }
  level = sill.low.roof
  if not @hollows[small].is_empty() and are_one(@hollows[small], @hollows[large], level, strata) {
    @join(small, large)
  } else {
    @stop(small, level, sill.low.site.x, strata)
    @stop(large, level, sill.low.site.x, strata)
  }
}

// Whether two hollows that spill into each other at this level are one trap.
fn are_one(a: [Part], b: [Part], level: Int, strata: Strata) -> Bool {
  room_in(a, level, strata) < least_room
    or room_in(b, level, strata) < least_room
    or (is_full(a, level, strata) and is_full(b, level, strata))
}

fn Filling.join(edit self, from: Size, into: Size) {
  parts = replace(edit @hollows[from], [])
  for part in parts { @hollow_at[part.site.x][part.site.bed] = into }
  @hollows[into].append(parts)
}

fn Filling.stop(edit self, hollow: Size, bottom: Int, spill: X?, strata: Strata) {
  if @hollows[hollow].is_empty() { return }
  parts = replace(edit @hollows[hollow], []).filter(part => part.roof > bottom)
  room = room_in(parts, bottom, strata)
  if room < least_room { return }
  crest =
    parts.max_by(part => (part.roof, -part.site.x)) else panic("there's rock where there's room")
  @traps.push(Trap { crest, bottom, spill, room, oil: oil_in(parts, bottom, strata), parts })
}

fn room_in(parts: [Part], level: Int, strata: Strata) -> Int {
  parts.sum(part => min(part.layer(strata).thickness, max(part.roof - level, 0)))
}

// Oil floats, so a layer's is at its top.
fn oil_in(parts: [Part], level: Int, strata: Strata) -> Int {
  parts.sum(part => min(part.layer(strata).oil, max(part.roof - level, 0)))
}

fn is_full(parts: [Part], level: Int, strata: Strata) -> Bool {
  100 * oil_in(parts, level, strata) >= full_percent * room_in(parts, level, strata)
}
