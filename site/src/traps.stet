// Finds every trap, by filling the whole section with imagined oil from the top down.
//
// Each column's porous rock begins as a hollow under each of its lids. As the level drops past a
// sill, the hollows on its two sides either become one, or stop there, which is their spill point.
import ./enclosure {
  has_site, is_closed, is_in_one_reservoir, is_measured, is_true_to, roof_at, times_among,
}
import ./measures { X, columns, million_barrels }
import ./pocket { do_touch, is_open_at, leads_to_the_air }
import ./section { Section, Site }
import ./strata { Strata }

part proofs/traps

// A hollow with less room than this is only a wrinkle.
const least_room = 5 * million_barrels

const full_percent = 98

// A porous layer, with the height of its roof.
pub data Piece { site: Site, roof: Int, thickness: Size, oil: Size }

// A trap is what lies above `bottom` of the layers in `pieces`. That's the height of its spill
// point, which is in the column `spill`, or else of its lowest rock.
pub data Trap { pieces: List<Piece>, crest: Piece, bottom: Int, spill: X?, room: Int, oil: Int }

pub fn Piece.floor(self) -> Int { @roof - @thickness }

pub fn Trap.height(self) -> Int { @crest.roof - @bottom }

// Where a porous bed runs from one column into the next. Oil gets across once it reaches down to
// the lower of the two roofs, which is at `height` in the column `low`.
data Sill { left: Site, right: Site, height: Int, low: X }

// `hollows` has the layers of each hollow, and is empty for one that has stopped or is open to the
// sea or the air. `hollow_at` gives each porous layer's, by its column and its bed.
type Filling {
  hollows: List<List<Piece>> = [],
  hollow_at: List<List<Size>> = [],
  traps: List<Trap> = [],
}

pub fn find(section: Section) -> List<Trap> {
  // A trap is all porous rock, and its figures are that rock's. No wrinkle is among them.
  claim every trap in result {
    is_measured(trap, section) and trap.room >= 5 * million_barrels
  }

  // No rock is in two traps, or twice in one.
  claim every site: Site { result.sum(trap => times_among(trap.pieces, site)) <= 1 }

  // No trap reaches across clay or salt.
  claim every trap in result { is_in_one_reservoir(trap.pieces, section.strata) }

  // Oil has no way out of one that doesn't lead below its bottom.
  claim every trap in result { is_closed(trap, section) }

  // None has more oil than room, and together they have no more than is in the rock.
  claim every trap in result { 0 <= trap.oil <= trap.room }
  claim result.sum(trap => trap.oil) <= section.strata.oil()

  var filling = Filling {}, sills = List<Sill>()
  for x in 0..columns {
    invariant filling.hollow_at.size == x
      and filling.traps.is_empty()
      and filling.is_true_to(section)
    invariant filling.is_mapped(section.strata) and filling.has_whole_columns(section.strata)
    invariant filling.oil() <= section.strata.stacks[..x].sum(stack => stack.oil)
    invariant every site: Site {
      filling.times_it_has(site) <= (if site.x < x { 1 } else { 0 })
    }

    filling.add_column(x, section)
  }

  spec whole = filling
  for x in 1..columns {
    invariant whole.has_sills(sills, x, section)

    sills.append(filling.sills_left_of(x, section))
  }

  sills.sort_by(it => -it.height)
  prove whole.has_sills(sills, columns, section)
  for k, sill in sills {
    invariant filling.is_sound(section)
      and filling.has_no_more_than(whole)
      and filling.has_parted_nothing(whole)
    invariant every done in sills[..k] { filling.has_together(done.left, done.right) }

    proof filled_past_sills(whole, filling, sills, sill.height, section)
    filling.reach(sill)
  }

  for hollow in 0..filling.hollows.size {
    invariant filling.is_sound(section)
      and filling.has_no_more_than(whole)
      and filling.has_parted_nothing(whole)
    invariant every done in sills { filling.has_together(done.left, done.right) }

    lowest = filling.hollows[hollow].min_by(piece => piece.floor()) else continue
    proof filled_past_sills(whole, filling, sills, lowest.floor(), section)
    filling.stop(hollow, lowest.floor(), none)
  }

  prove every site: Site {
    filling.hollows.sum(hollow => times_among(hollow, site)) >= 0
  }

  prove every hollow in filling.hollows { hollow.sum(piece => piece.oil) >= 0 }
  filling.traps
}

fn Filling.add_column(edit self, x: X, section: Section) {
  proved require x == @hollow_at.size
    and @is_mapped(section.strata)
    and @has_whole_columns(section.strata)
  claim @hollow_at.size == x + 1 and @traps == old @traps
  claim @is_mapped(section.strata) and @has_whole_columns(section.strata)
  claim if (old self).is_true_to(section) { @is_true_to(section) }
  claim @oil() <= (old self).oil() + section.strata.stacks[x].oil
  claim every site: Site {
    @times_it_has(site) <= (old self).times_it_has(site) + (if site.x == x { 1 } else { 0 })
  }

  stack = section.strata.stacks[x]
  var numbers = List.filled(stack.layers.size, Size(0)), pieces = List<Piece>()
  var roof = section.salt.top(x)
  for bed, layer in stack.layers {
    invariant roof == section.salt.top(x) + stack.layers[..bed].sum(it => it.thickness)
    invariant @hollow_at == old @hollow_at and @traps == old @traps
    invariant @hollows.size >= old @hollows.size and @hollows[..old @hollows.size] == old @hollows
    invariant every k in old @hollows.size..@hollows.size {
      is_a_hollow(@hollows[k], section.strata) and every piece in @hollows[k] {
        piece.site.x == x and piece.site.bed < bed and numbers[piece.site.bed] == k
      }
    }

    invariant is_in_one_reservoir(pieces, section.strata)
    invariant every piece in pieces {
      is_true_to(piece, section)
        and piece.site.x == x
        and piece.site.bed < bed
        and numbers[piece.site.bed] == @hollows.size
    }

    invariant if pieces.last() is some(top) {
      every over in top.site.bed + 1..bed { stack.layers[over].thickness == 0 }
    }

    invariant every site: Site {
      if site.x == x and site.bed < bed and is_open_at(section.strata, site) {
        old @hollows.size <= numbers[site.bed] <= @hollows.size
          and has_site(
            if numbers[site.bed] == @hollows.size { pieces } else { @hollows[numbers[site.bed]] },
            site,
          )
      }
    }

    invariant every upper in 0..bed {
      every lower in 0..upper {
        if every between in lower..upper { not stack.layers[between].is_seal() } {
          numbers[lower] == numbers[upper]
        }
      }
    }

    invariant every lower in 0..bed {
      if every between in lower..bed { not stack.layers[between].is_seal() } {
        numbers[lower] == @hollows.size
      }
    }

    invariant if (old self).is_true_to(section) { @is_true_to(section) }
    invariant @oil() + pieces.sum(it => it.oil)
      <= (old self).oil() + stack.layers[..bed].sum(it => it.oil)
    invariant every site: Site {
      @times_it_has(site) + times_among(pieces, site)
        <= (old self).times_it_has(site) + (if site.x == x and site.bed < bed { 1 } else { 0 })
    }

    roof += layer.thickness
    numbers[bed] = @hollows.size
    if layer.is_seal() { @hollows.push(replace(edit pieces, [])) }
    if layer.holds_oil() {
      pieces.push(Piece { site: Site { x, bed }, roof, thickness: layer.thickness, oil: layer.oil })
    }
  }

  // What's left has no clay over it.
  @hollows.push([])
  @hollow_at.push(numbers)
}

fn Filling.sides_of(self, sill: Sill) -> (Size, Size) {
  (@hollow_at[sill.left.x][sill.left.bed], @hollow_at[sill.right.x][sill.right.bed])
}

// Of the sills between two hollows, only the highest matters.
fn Filling.sills_left_of(self, x: X, section: Section) -> List<Sill> {
  require x > 0
  claim every sill in result { sill.is_real(section.strata) }
  claim every left: Site {
    every right: Site {
      if left.x == x - 1 and right.x == x and do_touch(section.strata, left, right) {
        any sill in result { @stands_for(sill, left, right, section) }
      }
    }
  }

  (lefts, rights) = (section.strata.stacks[x - 1].layers, section.strata.stacks[x].layers)
  var sills = List<Sill>(), left_roof = section.salt.top(x - 1), right_roof = section.salt.top(x)
  for bed in 0..rights.size {
    invariant left_roof == section.salt.top(x - 1) + lefts[..bed].sum(it => it.thickness)
    invariant right_roof == section.salt.top(x) + rights[..bed].sum(it => it.thickness)
    invariant every sill in sills {
      sill.is_real(section.strata) and sill.height <= min(left_roof, right_roof)
    }

    invariant every left: Site {
      every right: Site {
        if left.x == x - 1
            and right.x == x
            and left.bed < bed
            and do_touch(section.strata, left, right) {
          any sill in sills { @stands_for(sill, left, right, section) }
        }
      }
    }

    left_roof += lefts[bed].thickness
    right_roof += rights[bed].thickness
    if not (lefts[bed].holds_oil() and rights[bed].holds_oil()) { continue }
    low = if right_roof < left_roof { x } else { x - 1 }
    (left, right) = (Site { x: x - 1, bed }, Site { x, bed })
    sill = Sill { left, right, height: min(left_roof, right_roof), low }
    if sills.last() is some(under) and @sides_of(under) == @sides_of(sill) { _ = sills.pop() }
    sills.push(sill)
  }

  sills
}

fn Filling.reach(edit self, sill: Sill) {
  claim @has_no_more_than(old self)
  claim @has_parted_nothing(old self)
  claim every section: Section {
    if (old self).is_sound(section)
        and (old self).is_filled_to(sill.height, section)
        and sill.is_real(section.strata) {
      @is_sound(section) and @has_together(sill.left, sill.right)
    }
  }

  (a, b) = @sides_of(sill)
  if a == b { return }
  (small, large) = if @hollows[a].size <= @hollows[b].size { (a, b) } else { (b, a) }
  if not @hollows[small].is_empty() and are_one(@hollows[small], @hollows[large], sill.height) {
    @join(small, large)
    prove every section: Section {
      if (old self).is_sound(section)
          and (old self).is_filled_to(sill.height, section)
          and sill.is_real(section.strata) {
        @has_together(sill.left, sill.right)
      }
    } by {
      prove @is_sound(section)
        and has_site(@hollows[large], sill.left)
        and has_site(@hollows[large], sill.right)
      same_number_is_together(self, section.strata, sill.left, sill.right)
    }
  } else {
    @stop(small, sill.height, sill.low)
    @stop(large, sill.height, sill.low)
  }
}

// Whether two hollows that spill into each other at this level are one trap.
fn are_one(a: [Piece], b: [Piece], level: Int) -> Bool {
  room_in(a, level) < least_room
    or room_in(b, level) < least_room
    or (is_full(a, level) and is_full(b, level))
}

fn Filling.join(edit self, from: Size, into: Size) {
  require from < @hollows.size and into < @hollows.size
  claim every a: Site {
    every b: Site {
      if from != into and has_site((old @hollows)[from], a) and has_site((old @hollows)[into], b) {
        has_site(@hollows[into], a) and has_site(@hollows[into], b)
      }
    }
  }

  claim @hollows.size == old @hollows.size
  claim @has_no_more_than(old self)
  claim @has_parted_nothing(old self)
  claim every section: Section {
    if (old self).is_sound(section)
        and from != into
        and not (old @hollows)[into].is_empty()
        and is_in_one_reservoir((old @hollows)[from] + (old @hollows)[into], section.strata) {
      @is_sound(section)
    }
  }

  pieces = replace(edit @hollows[from], [])
  for k, piece in pieces {
    invariant every site: Site {
      @number_at(site)
        == (if has_site(pieces[..k], site) { into } else { (old self).number_at(site) })
    }

    @hollow_at[piece.site.x][piece.site.bed] = into
  }

  @hollows[into].append(pieces)
}

fn Filling.stop(edit self, hollow: Size, bottom: Int, spill: X?) {
  claim @has_no_more_than(old self)
  claim @has_parted_nothing(old self)
  claim every section: Section {
    if (old self).is_sound(section) and (old self).is_filled_to(bottom, section) {
      @is_sound(section)
    }
  }

  if @hollows[hollow].is_empty() { return }
  pieces = replace(edit @hollows[hollow], []).filter(piece => piece.roof > bottom)
  room = room_in(pieces, bottom)
  if room < least_room { return }
  crest = pieces.max_by(it => (it.roof, -it.site.x)) else panic("there's rock where there's room")
  prove every section: Section {
    if (old self).is_true_to(section) {
      (every piece in pieces { piece.oil <= piece.thickness })
        and 0 <= oil_in(pieces, bottom) <= room
    }
  }

  trap = Trap { crest, bottom, spill, room, oil: oil_in(pieces, bottom), pieces }
  prove every section: Section {
    if (old self).is_sound(section) and (old self).is_filled_to(bottom, section) {
      is_in_one_reservoir(trap.pieces, section.strata) and is_closed(trap, section)
    }
  } by {
    stops_closed(old self, hollow, trap, section)
  }

  @traps.push(trap)
}

fn room_in(pieces: [Piece], level: Int) -> Int {
  pieces.sum(piece => min(piece.thickness, max(piece.roof - level, 0)))
}

// Oil floats, so a layer's is at its top.
fn oil_in(pieces: [Piece], level: Int) -> Int {
  pieces.sum(piece => min(piece.oil, max(piece.roof - level, 0)))
}

fn is_full(pieces: [Piece], level: Int) -> Bool {
  100 * oil_in(pieces, level) >= full_percent * room_in(pieces, level)
}
