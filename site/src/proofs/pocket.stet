// Lemmas about pockets, which a reader of the rules can skip. A word that a rule uses belongs in
// pocket.stet, and those here are only for the steps of a proof.
part of pocket

pub proof fn changed_in_one_column(pocket: Pocket, before: [Column], after: [Column], x: Int) {
  require before.size == columns and after.size == columns and 0 <= x < columns
  require every other in 0..columns { other == x or identical(after[other], before[other]) }
  claim pocket.oil(after) - pocket.oil(before)
    == oil_among(pocket.beds[x], after[x]) - oil_among(pocket.beds[x], before[x])

  sum_differs_at(
    range_list(0, columns),
    x,
    k => oil_among(pocket.beds[k], before[k]),
    k => oil_among(pocket.beds[k], after[k]),
  )
}

pub proof fn no_more_in_any_column(pocket: Pocket, less: [Column], more: [Column]) {
  require less.size == columns and more.size == columns
  require every x in 0..columns {
    oil_among(pocket.beds[x], less[x]) <= oil_among(pocket.beds[x], more[x])
  }

  claim pocket.oil(less) <= pocket.oil(more)
}

pub proof fn same_rock_same_ways(a: Strata, b: Strata) {
  require a.has_same_rock(b)
  claim every pocket: Pocket {
    pocket.has_walls(a) == pocket.has_walls(b)
      and pocket.has_floors(a) == pocket.has_floors(b)
      and pocket.has_lids(a) == pocket.has_lids(b)
  } by {
    same_ways_for(pocket, a, b)
  }
}

// A part of a step, from `start` to `end`, has no ways that the whole of it doesn't.
pub proof fn no_more_ways(start: Strata, end: Strata, before: Strata, after: Strata) {
  require end.has_same_rock(after)
  require every x in 0..columns {
    every bed in 0..after.bed_count() {
      if brims(start.stacks[x], end.stacks[x], bed) {
        brims(before.stacks[x], after.stacks[x], bed)
      }
    }
  }

  claim every pocket: Pocket {
    (if pocket.has_whole_pools(before, after) { pocket.has_whole_pools(start, end) })
      and pocket.has_floors(after) == pocket.has_floors(end)
      and pocket.has_lids(after) == pocket.has_lids(end)
  }

  same_rock_same_ways(end, after)
  prove every x in 0..columns {
    every upper in 0..after.bed_count() {
      every lower in 0..upper {
        if leads_down(start.stacks[x], end.stacks[x], upper, lower) {
          leads_down(before.stacks[x], after.stacks[x], upper, lower)
        }
      }
    }
  }

  prove every pocket: Pocket {
    if pocket.splits_no_pool(before, after) { pocket.splits_no_pool(start, end) }
  }
}

proof fn same_ways_for(pocket: Pocket, a: Strata, b: Strata) {
  require a.has_same_rock(b)
  claim pocket.has_walls(a) == pocket.has_walls(b)
  claim pocket.has_floors(a) == pocket.has_floors(b)
  claim pocket.has_lids(a) == pocket.has_lids(b)

  prove every x in 0..columns {
    has_floor(pocket.beds[x], a.stacks[x]) == has_floor(pocket.beds[x], b.stacks[x])
      and has_lid(pocket.beds[x], a.stacks[x]) == has_lid(pocket.beds[x], b.stacks[x])
  } by {
    same_rock_same_ways_up(pocket.beds[x], a.stacks[x], b.stacks[x])
  }
}

proof fn same_rock_same_ways_up(beds: Set<Int>, a: Column, b: Column) {
  require a.has_same_rock(b)
  claim has_floor(beds, a) == has_floor(beds, b) and has_lid(beds, a) == has_lid(beds, b)

  prove every bed in 0..a.layers.size { leads_to_the_air(a, bed) == leads_to_the_air(b, bed) }
}

// A pocket with walls has all of an unbroken stretch of a bed, or none of it.
pub proof fn whole_stretch(pocket: Pocket, strata: Strata, bed: Int, left: Int, right: Int) {
  require 0 <= left <= right < columns and 0 <= bed < strata.bed_count()
  require pocket.has_walls(strata)
  require every x in left..=right { is_open(strata.stacks[x].layers[bed]) }
  decreases right - left
  claim pocket.has(left, bed) == pocket.has(right, bed)

  if left < right { whole_stretch(pocket, strata, bed, left, right - 1) }
}

pub proof fn weathering_moves_no_oil(before: Strata, after: Strata) {
  require after.has_weathered_from(before)
  claim every pocket: Pocket {
    pocket.oil(after.stacks) <= pocket.oil(before.stacks)
      and if pocket.stayed_buried(before.stacks, after.stacks) {
        pocket.oil(after.stacks) == pocket.oil(before.stacks)
      }
  } by {
    weathered_pocket(pocket, before, after)
  }
}

proof fn weathered_pocket(pocket: Pocket, before: Strata, after: Strata) {
  require after.has_weathered_from(before)
  claim pocket.oil(after.stacks) <= pocket.oil(before.stacks)
  claim if pocket.stayed_buried(before.stacks, after.stacks) {
    pocket.oil(after.stacks) == pocket.oil(before.stacks)
  }

  prove every x in 0..columns {
    oil_among(pocket.beds[x], after.stacks[x]) <= oil_among(pocket.beds[x], before.stacks[x])
      and if pocket.stayed_buried(before.stacks, after.stacks) {
        oil_among(pocket.beds[x], after.stacks[x]) == oil_among(pocket.beds[x], before.stacks[x])
      }
  } by {
    weathered_column(pocket.beds[x], before.stacks[x], after.stacks[x])
  }
}

proof fn weathered_column(beds: Set<Int>, before: Column, after: Column) {
  require after.has_weathered_from(before)
  claim oil_among(beds, after) <= oil_among(beds, before)
  claim if every bed, layer in before.layers {
    not beds.has(bed) or after.layers[bed].oil == layer.oil
  } {
    oil_among(beds, after) == oil_among(beds, before)
  }

  was = before.layers.size
  prove every count in was..=after.layers.size {
    range_list(0, count).sum(bed => oil_if_among(beds, after, bed))
      == range_list(0, was).sum(bed => oil_if_among(beds, after, bed))
  }
}

pub proof fn a_part_has_no_more(stacks: [Column]) {
  require stacks.size == columns
  claim every part: Pocket {
    every whole: Pocket {
      if part.is_within(whole) { part.oil(stacks) <= whole.oil(stacks) }
    }
  } by {
    prove every x in 0..columns {
      oil_among(part.beds[x], stacks[x]) <= oil_among(whole.beds[x], stacks[x])
    }
  }
}

// ## Springs

spec fn is_or_lies_on_outside(pocket: Pocket, strata: Strata, site: Site) -> Bool {
  require site.bed < strata.bed_count()

  not pocket.has(site.x, site.bed) or any lower in 0..site.bed {
    leads_up(strata.stacks[site.x], lower, site.bed) and not pocket.has(site.x, lower)
  }
}

// A spring's oil could get to this layer through its pool, with at most one rise at the end.
pub spec fn is_fed_by(strata: Strata, spring: Site, site: Site) -> Bool {
  is_open_at(strata, site) and every pocket: Pocket {
    if pocket.has_whole_pools(strata, strata) and not pocket.has(spring.x, spring.bed) {
      is_or_lies_on_outside(pocket, strata, site)
    }
  }
}

pub proof fn stays_fed(earlier: Strata, later: Strata, spring: Site) {
  require later.has_same_rock(earlier) and has_no_more_oil(earlier, later)
  claim every site: Site {
    if is_fed_by(earlier, spring, site) { is_fed_by(later, spring, site) }
  }

  no_more_ways(earlier, earlier, later, later)
}

pub proof fn full_layer_feeds(strata: Strata, spring: Site, site: Site, other: Site) {
  require is_fed_by(strata, spring, site) and do_touch(strata, site, other)
  require strata.layer(site.x, site.bed).room() == 0
  claim is_fed_by(strata, spring, other)
}

pub proof fn floors_keep_out(strata: Strata, spring: Site, site: Site) {
  require is_fed_by(strata, spring, site)
  claim every pocket: Pocket {
    every source: Pocket {
      if pocket.draws_only_on(source, strata, strata) and not source.has(spring.x, spring.bed) {
        not pocket.has(site.x, site.bed)
      }
    }
  }
}
