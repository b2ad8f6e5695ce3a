// The words in which the oil's rules are stated. None of this runs, and it calls none of the code
// that moves the oil.
//
// Oil has three ways to go: along its own bed into the next column, up into the layer that lies
// directly on its own, and, once its own is full, down into the one that lies directly under it.
// The rules say that it takes no other, by speaking of every pocket at once.
//
// Where a word takes `before` and `after`, those are the two ends of a step, and the rock is as the
// step leaves it.
import ./column { Column }
import ./layer { Layer }
import ./measures { X, columns }
import ./section { Site }
import ./strata { Strata }

part proofs/pocket

// Any choice of layers at all, of any shape, as the beds that are chosen in each column.
pub data Pocket { beds: List<Set<Int>> } where beds.size == columns

pub spec fn Pocket.has(self, x: Int, bed: Int) -> Bool {
  require 0 <= x < columns

  @beds[x].has(bed)
}

spec fn oil_if_among(beds: Set<Int>, stack: Column, bed: Int) -> Int {
  require 0 <= bed < stack.layers.size

  if beds.has(bed) { stack.layers[bed].oil } else { 0 }
}

pub spec fn oil_among(beds: Set<Int>, stack: Column) -> Int {
  range_list(0, stack.layers.size).sum(bed => oil_if_among(beds, stack, bed))
}

pub spec fn Pocket.oil(self, stacks: [Column]) -> Int {
  require stacks.size == columns

  range_list(0, columns).sum(x => oil_among(@beds[x], stacks[x]))
}

// Clay is shut to oil, and so is the place where a bed has pinched out or salt has cut through it.
pub spec fn is_open(layer: Layer) -> Bool { layer.rock != :clay and layer.thickness > 0 }

pub spec fn is_open_at(strata: Strata, site: Site) -> Bool {
  site.bed < strata.bed_count() and is_open(strata.stacks[site.x].layers[site.bed])
}

// Oil could go either way between column x and the one on its left.
pub spec fn leads_across(strata: Strata, x: Int, bed: Int) -> Bool {
  require 0 < x < columns and 0 <= bed < strata.bed_count()

  is_open(strata.stacks[x - 1].layers[bed]) and is_open(strata.stacks[x].layers[bed])
}

pub spec fn leads_up(stack: Column, lower: Int, upper: Int) -> Bool {
  require 0 <= lower < upper < stack.layers.size

  is_open(stack.layers[lower])
    and is_open(stack.layers[upper])
    and every between in lower + 1..upper { stack.layers[between].thickness == 0 }
}

// Two porous layers are side by side in one bed, or one lies directly on the other.
pub spec fn do_touch(strata: Strata, a: Site, b: Site) -> Bool {
  is_open_at(strata, a)
    and is_open_at(strata, b)
    and if a.bed == b.bed {
      a.x == b.x + 1 or b.x == a.x + 1
    } else {
      a.x == b.x and leads_up(strata.stacks[a.x], min(a.bed, b.bed), max(a.bed, b.bed))
    }
}

// The layer is full of oil when the step begins, or when it ends.
pub spec fn brims(before: Column, after: Column, bed: Int) -> Bool {
  require 0 <= bed < after.layers.size

  after.layers[bed].oil >= after.layers[bed].thickness
    or (bed < before.layers.size and before.layers[bed].oil >= after.layers[bed].thickness)
}

// Oil never sinks through water, so the way down is only open from a layer that has none.
pub spec fn leads_down(before: Column, after: Column, upper: Int, lower: Int) -> Bool {
  require 0 <= lower < upper < after.layers.size

  leads_up(after, lower, upper) and brims(before, after, upper)
}

pub spec fn leads_to_the_air(stack: Column, bed: Int) -> Bool {
  require 0 <= bed < stack.layers.size

  is_open(stack.layers[bed])
    and every over in bed + 1..stack.layers.size { stack.layers[over].thickness == 0 }
}

// Wherever the pocket ends to the left or the right, its bed is shut.
pub spec fn Pocket.has_walls(self, strata: Strata) -> Bool {
  every x in 1..columns {
    every bed in 0..strata.bed_count() {
      if leads_across(strata, x, bed) { @has(x - 1, bed) == @has(x, bed) }
    }
  }
}

// No way leads up into these beds from one that isn't among them.
pub spec fn has_floor(beds: Set<Int>, stack: Column) -> Bool {
  every upper in 0..stack.layers.size {
    every lower in 0..upper {
      if leads_up(stack, lower, upper) and beds.has(upper) { beds.has(lower) }
    }
  }
}

// No way leads up out of these beds, to another or to the air.
pub spec fn has_lid(beds: Set<Int>, stack: Column) -> Bool {
  (every bed in 0..stack.layers.size { not (beds.has(bed) and leads_to_the_air(stack, bed)) })
    and every upper in 0..stack.layers.size {
      every lower in 0..upper {
        if leads_up(stack, lower, upper) and beds.has(lower) { beds.has(upper) }
      }
    }
}

pub spec fn Pocket.has_floors(self, strata: Strata) -> Bool {
  every x in 0..columns { has_floor(@beds[x], strata.stacks[x]) }
}

pub spec fn Pocket.has_lids(self, strata: Strata) -> Bool {
  every x in 0..columns { has_lid(@beds[x], strata.stacks[x]) }
}

// No way leads down into the pocket, or down out of it.
pub spec fn Pocket.splits_no_pool(self, before: Strata, after: Strata) -> Bool {
  every x in 0..columns {
    every upper in 0..after.bed_count() {
      every lower in 0..upper {
        if leads_down(before.stacks[x], after.stacks[x], upper, lower) {
          @has(x, upper) == @has(x, lower)
        }
      }
    }
  }
}

// Oil can't get in or out by running along its bed, or by passing through a pool.
pub spec fn Pocket.has_whole_pools(self, before: Strata, after: Strata) -> Bool {
  @has_walls(after) and @splits_no_pool(before, after)
}

pub spec fn Pocket.has_no_way_in(self, before: Strata, after: Strata) -> Bool {
  @has_whole_pools(before, after) and @has_floors(after)
}

pub spec fn Pocket.has_no_way_out(self, before: Strata, after: Strata) -> Bool {
  @has_whole_pools(before, after) and @has_lids(after)
}

// In one step, oil passes through its pool and along its bed, and then rises. So this pocket can
// only get oil that's already in `source`, even if there's a longer way in, such as round the end
// of a lid.
pub spec fn Pocket.draws_only_on(self, source: Pocket, before: Strata, after: Strata) -> Bool {
  @is_within(source) and source.has_whole_pools(before, after) and @has_floors(after)
}

pub spec fn Pocket.is_within(self, other: Pocket) -> Bool {
  every x in 0..columns {
    every bed in @beds[x] { other.has(x, bed) }
  }
}

// The ground wasn't worn down to any of the pocket's oil.
pub spec fn Pocket.stayed_buried(self, before: [Column], after: [Column]) -> Bool {
  require before.size == columns and after.size == columns

  every x in 0..columns {
    every bed, layer in before[x].layers {
      not (@has(x, bed) and layer.oil > 0 and after[x].is_worn_down_to(bed, before[x]))
    }
  }
}

// Oil could go either way between two layers, by ways that are open now. So there's no clay or wall
// between them.
pub spec fn are_joined(strata: Strata, a: Site, b: Site) -> Bool {
  (every pocket: Pocket {
    if pocket.has_whole_pools(strata, strata) { pocket.has(a.x, a.bed) == pocket.has(b.x, b.bed) }
  })
    and (every bed in 0..strata.bed_count() {
      if strata.is_unbroken_clay(bed) { (a.bed < bed) == (b.bed < bed) }
    })
    and (every x in 0..columns {
      if strata.is_wall(x) { (a.x < x) == (b.x < x) }
    })
}

// No layer has more oil in `less` than in `more`.
pub spec fn has_no_more_oil(less: Strata, more: Strata) -> Bool {
  less.bed_count() == more.bed_count() and every x in 0..columns {
    every bed in 0..less.bed_count() {
      less.stacks[x].layers[bed].oil <= more.stacks[x].layers[bed].oil
    }
  }
}

// ## Some pockets that the rules cover
// A slip in the words above could leave the rules true of no pocket that matters. These show that
// it hasn't.

// A stretch of one bed that's shut at both ends, and has clay over it, however short the clay is.
// It lies on salt or clay, or else it isn't full.
pub proof fn trap_has_no_way_out(
  pocket: Pocket,
  before: Strata,
  strata: Strata,
  bed: Int,
  left: X,
  right: X,
) {
  require 0 <= bed < strata.bed_count() - 1
  require every x in 0..columns {
    every other in 0..strata.bed_count() {
      pocket.has(x, other) == (other == bed and left < x < right)
    }
  }

  require every x in [left, right] { strata.stacks[x].layers[bed].thickness == 0 }
  require every x in left + 1..right { strata.stacks[x].layers[bed + 1].is_seal() }
  require every x in left + 1..right {
    bed == 0
      or strata.stacks[x].layers[bed - 1].is_seal()
      or not brims(before.stacks[x], strata.stacks[x], bed)
  }

  claim pocket.has_no_way_out(before, strata)
}

// The part of a bed that's beyond a gap in it, with all the older beds, from which oil could rise.
// It makes no odds what lies over the gap, so long as no pool fills down into them.
pub proof fn beyond_a_gap_has_no_way_in(
  pocket: Pocket,
  before: Strata,
  strata: Strata,
  bed: Int,
  gap: X,
) {
  require 0 <= bed < strata.bed_count() and strata.stacks[gap].layers[bed].thickness == 0
  require every x in 0..columns {
    every other in 0..strata.bed_count() {
      pocket.has(x, other) == (other < bed or (other == bed and x > gap))
    }
  }

  require every x in 0..columns {
    every upper in bed..strata.bed_count() {
      pocket.has(x, upper) or not fills_down_past(before, strata, x, upper, bed + 1)
    }
  }

  claim pocket.has_no_way_in(before, strata)
}

// What lies over a lid of clay can't draw on the beds under it, even if the lid is open at both
// ends, until a pool reaches from one side of it to the other.
pub proof fn over_a_lid_draws_on_younger_beds(
  over: Pocket,
  younger: Pocket,
  before: Strata,
  strata: Strata,
  lid: Int,
) {
  require 0 <= lid < strata.bed_count()
  require every x in 0..columns {
    every bed: Int {
      younger.has(x, bed) == (lid < bed < strata.bed_count())
        and over.has(x, bed) == (younger.has(x, bed) and strata.stacks[x].layers[lid].is_seal())
    }
  }

  require every x in 0..columns {
    every upper in lid + 1..strata.bed_count() {
      not fills_down_past(before, strata, x, upper, lid + 1)
    }
  }

  claim over.draws_only_on(younger, before, strata)
}

// A way leads down from this layer into a bed that's older than `bed`.
spec fn fills_down_past(before: Strata, after: Strata, x: Int, upper: Int, bed: Int) -> Bool {
  require 0 <= x < columns and 0 <= upper < after.bed_count()

  any lower in 0..min(upper, bed) { leads_down(before.stacks[x], after.stacks[x], upper, lower) }
}

// All that's under an unbroken bed of clay, however full the beds on either side of it are.
pub proof fn under_clay_has_no_way_in_or_out(
  pocket: Pocket,
  before: Strata,
  strata: Strata,
  lid: Int,
) {
  require 0 <= lid < strata.bed_count() and strata.is_unbroken_clay(lid)
  require every x in 0..columns {
    every bed in 0..strata.bed_count() { pocket.has(x, bed) == (bed < lid) }
  }

  claim pocket.has_no_way_in(before, strata) and pocket.has_no_way_out(before, strata)
}
