// Finds every trap, by filling the whole section with imagined oil from the top down.
//
// Each column's porous rock begins as a hollow under each of its lids. As the level drops past a
// sill, the hollows on its two sides either become one, or stop there, which is their spill point.
import ./enclosure { is_measured, is_true_to, times_among }
import ./measures { X, columns, million_barrels }
import ./section { Section, Site }

part proofs/traps

// A hollow with less room than this is only a wrinkle.
const least_room = 5 * million_barrels

const full_percent = 98

// A porous layer, with the height of its roof.
pub data Piece { site: Site, roof: Int, thickness: Size, oil: Size }

// A trap is what lies above `bottom` of the layers in `pieces`. That's the height of its spill
// point, which is in the column `spill`, or else of its lowest rock.
pub data Trap { pieces: List<Piece>, crest: Piece, bottom: Int, spill: X?, room: Int, oil: Int }

pub fn Piece.floor(self) -> Int { @roof - @thickness }

pub fn Trap.height(self) -> Int { @crest.roof - @bottom }

// Where a porous bed runs into column x from the one on its left. Oil gets across once it reaches
// down to the lower of the two roofs, which is at `height` in the column `low`.
data Sill { x: X, bed: Size, height: Int, low: X }

// `hollows` has the layers of each hollow, and is empty for one that has stopped or is open to the
// sea or the air. `hollow_at` gives each porous layer's, by its column and its bed.
type Filling {
  hollows: List<List<Piece>> = [],
  hollow_at: List<List<Size>> = [],
  traps: List<Trap> = [],
}

pub fn find(section: Section) -> List<Trap> {
  // A trap is all porous rock, and its figures are that rock's. No wrinkle is among them.
  claim every trap in result {
    is_measured(trap, section) and trap.room >= 5 * million_barrels
  }

  // No rock is in two traps, or twice in one.
  claim every site: Site { result.sum(trap => times_among(trap.pieces, site)) <= 1 }

  // None has more oil than room, and together they have no more than is in the rock.
  claim every trap in result { 0 <= trap.oil <= trap.room }
  claim result.sum(trap => trap.oil) <= section.strata.oil()

  var filling = Filling {}, sills = List<Sill>()
  for x in 0..columns {
    invariant filling.is_true_to(section)
    invariant filling.oil() <= section.strata.stacks[..x].sum(stack => stack.oil)
    invariant every site: Site {
      filling.times_it_has(site) <= (if site.x < x { 1 } else { 0 })
    }

    filling.add_column(x, section)
  }

  spec whole = filling
  for x in 1..columns { sills.append(filling.sills_left_of(x, section)) }
  for sill in sills.sorted_by(it => -it.height) {
    invariant filling.is_true_to(section) and filling.has_no_more_than(whole)

    filling.reach(sill)
  }

  for hollow in 0..filling.hollows.size {
    invariant filling.is_true_to(section) and filling.has_no_more_than(whole)

    lowest = filling.hollows[hollow].min_by(piece => piece.floor()) else continue
    filling.stop(hollow, lowest.floor(), none)
  }

  prove every site: Site {
    filling.hollows.sum(hollow => times_among(hollow, site)) >= 0
  }

  prove every hollow in filling.hollows { hollow.sum(piece => piece.oil) >= 0 }
  filling.traps
}

fn Filling.add_column(edit self, x: X, section: Section) {
  claim if (old self).is_true_to(section) { @is_true_to(section) }
  claim @oil() <= (old self).oil() + section.strata.stacks[x].oil
  claim every site: Site {
    @times_it_has(site) <= (old self).times_it_has(site) + (if site.x == x { 1 } else { 0 })
  }

  stack = section.strata.stacks[x]
  var numbers = List.filled(stack.layers.size, Size(0)), pieces = List<Piece>()
  var roof = section.salt.top(x)
  for bed, layer in stack.layers {
    invariant roof == section.salt.top(x) + stack.layers[..bed].sum(it => it.thickness)
    invariant every piece in pieces { is_true_to(piece, section) }
    invariant if (old self).is_true_to(section) { @is_true_to(section) }
    invariant @oil() + pieces.sum(it => it.oil)
      <= (old self).oil() + stack.layers[..bed].sum(it => it.oil)
    invariant every site: Site {
      @times_it_has(site) + times_among(pieces, site)
        <= (old self).times_it_has(site) + (if site.x == x and site.bed < bed { 1 } else { 0 })
    }

    roof += layer.thickness
    numbers[bed] = @hollows.size
    if layer.is_seal() { @hollows.push(replace(edit pieces, [])) }
    if layer.holds_oil() {
      pieces.push(Piece { site: Site { x, bed }, roof, thickness: layer.thickness, oil: layer.oil })
    }
  }

  // What's left has no clay over it.
  @hollows.push([])
  @hollow_at.push(numbers)
}

fn Filling.sides_of(self, sill: Sill) -> (Size, Size) {
  (@hollow_at[sill.x - 1][sill.bed], @hollow_at[sill.x][sill.bed])
}

// Of the sills between two hollows, only the highest matters.
fn Filling.sills_left_of(self, x: X, section: Section) -> List<Sill> {
  (lefts, rights) = (section.strata.stacks[x - 1].layers, section.strata.stacks[x].layers)
  var sills = List<Sill>(), left_roof = section.salt.top(x - 1), right_roof = section.salt.top(x)
  for bed in 0..rights.size {
    left_roof += lefts[bed].thickness
    right_roof += rights[bed].thickness
    if not (lefts[bed].holds_oil() and rights[bed].holds_oil()) { continue }
    low = if right_roof < left_roof { x } else { x - 1 }
    sill = Sill { x, bed, height: min(left_roof, right_roof), low }
    if sills.last() is some(under) and @sides_of(under) == @sides_of(sill) { _ = sills.pop() }
    sills.push(sill)
  }

  sills
}

fn Filling.reach(edit self, sill: Sill) {
  claim @has_no_more_than(old self)
  claim every section: Section {
    if (old self).is_true_to(section) { @is_true_to(section) }
  }

  (a, b) = @sides_of(sill)
  if a == b { return }
  (small, large) = if @hollows[a].size <= @hollows[b].size { (a, b) } else { (b, a) }
  if not @hollows[small].is_empty() and are_one(@hollows[small], @hollows[large], sill.height) {
    @join(small, large)
  } else {
    @stop(small, sill.height, sill.low)
    @stop(large, sill.height, sill.low)
  }
}

// Whether two hollows that spill into each other at this level are one trap.
fn are_one(a: [Piece], b: [Piece], level: Int) -> Bool {
  room_in(a, level) < least_room
    or room_in(b, level) < least_room
    or (is_full(a, level) and is_full(b, level))
}

fn Filling.join(edit self, from: Size, into: Size) {
  claim @has_no_more_than(old self)
  claim every section: Section {
    if (old self).is_true_to(section) { @is_true_to(section) }
  }

  pieces = replace(edit @hollows[from], [])
  for piece in pieces { @hollow_at[piece.site.x][piece.site.bed] = into }
  @hollows[into].append(pieces)
}

fn Filling.stop(edit self, hollow: Size, bottom: Int, spill: X?) {
  claim @has_no_more_than(old self)
  claim every section: Section {
    if (old self).is_true_to(section) { @is_true_to(section) }
  }

  if @hollows[hollow].is_empty() { return }
  pieces = replace(edit @hollows[hollow], []).filter(piece => piece.roof > bottom)
  room = room_in(pieces, bottom)
  if room < least_room { return }
  crest = pieces.max_by(it => (it.roof, -it.site.x)) else panic("there's rock where there's room")
  prove every section: Section {
    if (old self).is_true_to(section) {
      (every piece in pieces { piece.oil <= piece.thickness })
        and 0 <= oil_in(pieces, bottom) <= room
    }
  }

  @traps.push(Trap { crest, bottom, spill, room, oil: oil_in(pieces, bottom), pieces })
}

fn room_in(pieces: [Piece], level: Int) -> Int {
  pieces.sum(piece => min(piece.thickness, max(piece.roof - level, 0)))
}

// Oil floats, so a layer's is at its top.
fn oil_in(pieces: [Piece], level: Int) -> Int {
  pieces.sum(piece => min(piece.oil, max(piece.roof - level, 0)))
}

fn is_full(pieces: [Piece], level: Int) -> Bool {
  100 * oil_in(pieces, level) >= full_percent * room_in(pieces, level)
}
