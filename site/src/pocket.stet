// The words in which the oil's rules are stated. None of this runs, and it calls none of the code
// that moves the oil.
//
// Oil has two ways to go: along its own bed into the next column, and up into the layer that lies
// directly on its own. The rules say that it takes no other, by speaking of every pocket at once.
import ./column { Column }
import ./layer { Layer }
import ./measures { X, columns }
import ./strata { Strata }

part proofs/pocket

// Any choice of layers at all, of any shape, as the beds that are chosen in each column.
pub data Pocket { beds: List<Set<Int>> } where beds.size == columns

pub spec fn Pocket.has(self, x: Int, bed: Int) -> Bool {
  require 0 <= x < columns

  @beds[x].has(bed)
}

spec fn oil_if_among(beds: Set<Int>, stack: Column, bed: Int) -> Int {
  require 0 <= bed < stack.layers.size

  if beds.has(bed) { stack.layers[bed].oil } else { 0 }
}

pub spec fn oil_among(beds: Set<Int>, stack: Column) -> Int {
  range_list(0, stack.layers.size).sum(bed => oil_if_among(beds, stack, bed))
}

pub spec fn Pocket.oil(self, stacks: [Column]) -> Int {
  require stacks.size == columns

  range_list(0, columns).sum(x => oil_among(@beds[x], stacks[x]))
}

// Clay is shut to oil, and so is the place where a bed has pinched out or salt has cut through it.
pub spec fn is_open(layer: Layer) -> Bool { layer.rock != :clay and layer.thickness > 0 }

// Oil could go either way between column x and the one on its left.
pub spec fn leads_across(strata: Strata, x: Int, bed: Int) -> Bool {
  require 0 < x < columns and 0 <= bed < strata.bed_count()

  is_open(strata.stacks[x - 1].layers[bed]) and is_open(strata.stacks[x].layers[bed])
}

pub spec fn leads_up(stack: Column, lower: Int, upper: Int) -> Bool {
  require 0 <= lower < upper < stack.layers.size

  is_open(stack.layers[lower])
    and is_open(stack.layers[upper])
    and every between in lower + 1..upper { stack.layers[between].thickness == 0 }
}

pub spec fn leads_to_the_air(stack: Column, bed: Int) -> Bool {
  require 0 <= bed < stack.layers.size

  is_open(stack.layers[bed])
    and every over in bed + 1..stack.layers.size { stack.layers[over].thickness == 0 }
}

// Wherever the pocket ends to the left or the right, its bed is shut.
pub spec fn Pocket.has_walls(self, strata: Strata) -> Bool {
  every x in 1..columns {
    every bed in 0..strata.bed_count() {
      if leads_across(strata, x, bed) { @has(x - 1, bed) == @has(x, bed) }
    }
  }
}

// No way leads up into these beds from one that isn't among them.
pub spec fn has_floor(beds: Set<Int>, stack: Column) -> Bool {
  every upper in 0..stack.layers.size {
    every lower in 0..upper {
      if leads_up(stack, lower, upper) and beds.has(upper) { beds.has(lower) }
    }
  }
}

// No way leads up out of these beds, to another or to the air.
pub spec fn has_lid(beds: Set<Int>, stack: Column) -> Bool {
  (every bed in 0..stack.layers.size { not (beds.has(bed) and leads_to_the_air(stack, bed)) })
    and every upper in 0..stack.layers.size {
      every lower in 0..upper {
        if leads_up(stack, lower, upper) and beds.has(lower) { beds.has(upper) }
      }
    }
}

pub spec fn Pocket.has_floors(self, strata: Strata) -> Bool {
  every x in 0..columns { has_floor(@beds[x], strata.stacks[x]) }
}

pub spec fn Pocket.has_no_way_in(self, strata: Strata) -> Bool {
  @has_walls(strata) and @has_floors(strata)
}

pub spec fn Pocket.has_no_way_out(self, strata: Strata) -> Bool {
  @has_walls(strata) and every x in 0..columns { has_lid(@beds[x], strata.stacks[x]) }
}

// In one step, oil runs along its bed and then rises. So this pocket can only get oil that's
// already in `source`, even if there's a longer way in, such as round the end of a lid.
pub spec fn Pocket.draws_only_on(self, source: Pocket, strata: Strata) -> Bool {
  @is_within(source) and source.has_walls(strata) and @has_floors(strata)
}

pub spec fn Pocket.is_within(self, other: Pocket) -> Bool {
  every x in 0..columns {
    every bed in @beds[x] { other.has(x, bed) }
  }
}

// The ground wasn't worn down to any of the pocket's oil.
pub spec fn Pocket.stayed_buried(self, before: [Column], after: [Column]) -> Bool {
  require before.size == columns and after.size == columns

  every x in 0..columns {
    every bed, layer in before[x].layers {
      not (@has(x, bed) and layer.oil > 0 and after[x].is_worn_down_to(bed, before[x]))
    }
  }
}

// ## Some pockets that the rules cover
// A slip in the words above could leave the rules true of no pocket that matters. These show that
// it hasn't.

// A stretch of one bed that's shut at both ends, and has clay over it, however short the clay is.
pub proof fn trap_has_no_way_out(pocket: Pocket, strata: Strata, bed: Int, left: X, right: X) {
  require 0 <= bed < strata.bed_count() - 1
  require every x in 0..columns {
    every other in 0..strata.bed_count() {
      pocket.has(x, other) == (other == bed and left < x < right)
    }
  }

  require every x in [left, right] { strata.stacks[x].layers[bed].thickness == 0 }
  require every x in left + 1..right { strata.stacks[x].layers[bed + 1].is_seal() }
  claim pocket.has_no_way_out(strata)
}

// The part of a bed that's beyond a gap in it, with all the older beds, from which oil could rise.
// It makes no odds what lies over the gap.
pub proof fn beyond_a_gap_has_no_way_in(pocket: Pocket, strata: Strata, bed: Int, gap: X) {
  require 0 <= bed < strata.bed_count() and strata.stacks[gap].layers[bed].thickness == 0
  require every x in 0..columns {
    every other in 0..strata.bed_count() {
      pocket.has(x, other) == (other < bed or (other == bed and x > gap))
    }
  }

  claim pocket.has_no_way_in(strata)
}

// What lies over a lid of clay can't draw on the beds under it, even if the lid is open at both
// ends.
pub proof fn over_a_lid_draws_on_younger_beds(
  over: Pocket,
  younger: Pocket,
  strata: Strata,
  lid: Int,
) {
  require 0 <= lid < strata.bed_count()
  require every x in 0..columns {
    every bed: Int {
      younger.has(x, bed) == (lid < bed < strata.bed_count())
        and over.has(x, bed) == (younger.has(x, bed) and strata.stacks[x].layers[lid].is_seal())
    }
  }

  claim over.draws_only_on(younger, strata)
}
