// Lemmas about pockets, which a reader of the rules can skip.
part of pocket

pub proof fn changed_in_one_column(pocket: Pocket, before: [Column], after: [Column], x: Int) {
  require before.size == columns and after.size == columns and 0 <= x < columns
  require every other in 0..columns { other == x or identical(after[other], before[other]) }
  claim pocket.oil(after) - pocket.oil(before)
    == oil_among(pocket.beds[x], after[x]) - oil_among(pocket.beds[x], before[x])

  sum_differs_at(
    range_list(0, columns),
    x,
    k => oil_among(pocket.beds[k], before[k]),
    k => oil_among(pocket.beds[k], after[k]),
  )
}

pub proof fn no_more_in_any_column(pocket: Pocket, less: [Column], more: [Column]) {
  require less.size == columns and more.size == columns
  require every x in 0..columns {
    oil_among(pocket.beds[x], less[x]) <= oil_among(pocket.beds[x], more[x])
  }

  claim pocket.oil(less) <= pocket.oil(more)
}

pub proof fn same_rock_same_ways(a: Strata, b: Strata) {
  require a.has_same_rock(b)
  claim every pocket: Pocket {
    pocket.has_no_way_in(a) == pocket.has_no_way_in(b)
      and pocket.has_no_way_out(a) == pocket.has_no_way_out(b)
  } by {
    same_ways_for(pocket, a, b)
  }

  claim every pocket: Pocket {
    every source: Pocket {
      pocket.draws_only_on(source, a) == pocket.draws_only_on(source, b)
    }
  }
}

proof fn same_ways_for(pocket: Pocket, a: Strata, b: Strata) {
  require a.has_same_rock(b)
  claim pocket.has_walls(a) == pocket.has_walls(b)
  claim pocket.has_floors(a) == pocket.has_floors(b)
  claim pocket.has_no_way_in(a) == pocket.has_no_way_in(b)
  claim pocket.has_no_way_out(a) == pocket.has_no_way_out(b)

  prove every x in 0..columns {
    has_floor(pocket.beds[x], a.stacks[x]) == has_floor(pocket.beds[x], b.stacks[x])
      and has_lid(pocket.beds[x], a.stacks[x]) == has_lid(pocket.beds[x], b.stacks[x])
  } by {
    same_rock_same_ways_up(pocket.beds[x], a.stacks[x], b.stacks[x])
  }
}

proof fn same_rock_same_ways_up(beds: Set<Int>, a: Column, b: Column) {
  require a.has_same_rock(b)
  claim has_floor(beds, a) == has_floor(beds, b) and has_lid(beds, a) == has_lid(beds, b)

  prove every bed in 0..a.layers.size { leads_to_the_air(a, bed) == leads_to_the_air(b, bed) }
}

// A pocket with walls has all of an unbroken stretch of a bed, or none of it.
pub proof fn whole_stretch(pocket: Pocket, strata: Strata, bed: Int, left: Int, right: Int) {
  require 0 <= left <= right < columns and 0 <= bed < strata.bed_count()
  require pocket.has_walls(strata)
  require every x in left..=right { is_open(strata.stacks[x].layers[bed]) }
  decreases right - left
  claim pocket.has(left, bed) == pocket.has(right, bed)

  if left < right { whole_stretch(pocket, strata, bed, left, right - 1) }
}

pub proof fn weathering_moves_no_oil(before: Strata, after: Strata) {
  require after.has_weathered_from(before)
  claim every pocket: Pocket {
    pocket.oil(after.stacks) <= pocket.oil(before.stacks)
      and if pocket.stayed_buried(before.stacks, after.stacks) {
        pocket.oil(after.stacks) == pocket.oil(before.stacks)
      }
  } by {
    weathered_pocket(pocket, before, after)
  }
}

proof fn weathered_pocket(pocket: Pocket, before: Strata, after: Strata) {
  require after.has_weathered_from(before)
  claim pocket.oil(after.stacks) <= pocket.oil(before.stacks)
  claim if pocket.stayed_buried(before.stacks, after.stacks) {
    pocket.oil(after.stacks) == pocket.oil(before.stacks)
  }

  prove every x in 0..columns {
    oil_among(pocket.beds[x], after.stacks[x]) <= oil_among(pocket.beds[x], before.stacks[x])
      and if pocket.stayed_buried(before.stacks, after.stacks) {
        oil_among(pocket.beds[x], after.stacks[x]) == oil_among(pocket.beds[x], before.stacks[x])
      }
  } by {
    weathered_column(pocket.beds[x], before.stacks[x], after.stacks[x])
  }
}

proof fn weathered_column(beds: Set<Int>, before: Column, after: Column) {
  require after.has_weathered_from(before)
  claim oil_among(beds, after) <= oil_among(beds, before)
  claim if every bed, layer in before.layers {
    not beds.has(bed) or after.layers[bed].oil == layer.oil
  } {
    oil_among(beds, after) == oil_among(beds, before)
  }

  was = before.layers.size
  prove every count in was..=after.layers.size {
    range_list(0, count).sum(bed => oil_if_among(beds, after, bed))
      == range_list(0, was).sum(bed => oil_if_among(beds, after, bed))
  }
}

pub proof fn a_part_has_no_more(stacks: [Column]) {
  require stacks.size == columns
  claim every part: Pocket {
    every whole: Pocket {
      if part.is_within(whole) { part.oil(stacks) <= whole.oil(stacks) }
    }
  } by {
    prove every x in 0..columns {
      oil_among(part.beds[x], stacks[x]) <= oil_among(whole.beds[x], stacks[x])
    }
  }
}
