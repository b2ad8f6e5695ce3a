// What holds partway through a filling, which a reader of the rules can skip.
part of traps

spec fn Filling.is_true_to(self, section: Section) -> Bool {
  (every hollow in @hollows {
    every piece in hollow { is_true_to(piece, section) }
  })
    and every trap in @traps {
      is_measured(trap, section) and trap.room >= least_room and 0 <= trap.oil <= trap.room
    }
}

spec fn Filling.times_it_has(self, site: Site) -> Int {
  @hollows.sum(hollow => times_among(hollow, site))
    + @traps.sum(trap => times_among(trap.pieces, site))
}

spec fn Filling.oil(self) -> Int {
  @hollows.sum(hollow => hollow.sum(piece => piece.oil)) + @traps.sum(trap => trap.oil)
}

spec fn Filling.has_no_more_than(self, before: Filling) -> Bool {
  @oil() <= before.oil() and every site: Site { @times_it_has(site) <= before.times_it_has(site) }
}

// ## Walls and ways out

spec fn Filling.number_at(self, site: Site) -> Int {
  numbers = @hollow_at.get(site.x) else return -1
  numbers.get(site.bed) else -1
}

// Each hollow is under clay, and in one reservoir.
spec fn is_a_hollow(pieces: [Piece], strata: Strata) -> Bool {
  is_in_one_reservoir(pieces, strata) and every piece in pieces {
    is_open_at(strata, piece.site)
      and not leads_to_the_air(strata.stacks[piece.site.x], piece.site.bed)
  }
}

// `hollow_at` is right about the columns that it has.
spec fn Filling.is_mapped(self, strata: Strata) -> Bool {
  (every k, hollow in @hollows {
    is_a_hollow(hollow, strata) and every piece in hollow { @number_at(piece.site) == k }
  })
    and every site: Site {
      if is_open_at(strata, site) and site.x < @hollow_at.size {
        0 <= @number_at(site) < @hollows.size
          and (@hollows[@number_at(site)].is_empty() or has_site(@hollows[@number_at(site)], site))
      }
    }
}

spec fn Filling.has_whole_columns(self, strata: Strata) -> Bool {
  every a: Site {
    every b: Site {
      if a.x == b.x and a.x < @hollow_at.size and do_touch(strata, a, b) {
        @number_at(a) == @number_at(b)
      }
    }
  }
}

// Any hollow that has one of these layers has the other.
spec fn Filling.has_together(self, a: Site, b: Site) -> Bool {
  every hollow in @hollows { has_site(hollow, a) == has_site(hollow, b) }
}

spec fn Filling.has_parted_nothing(self, before: Filling) -> Bool {
  every a: Site {
    every b: Site {
      if before.has_together(a, b) { @has_together(a, b) }
    }
  }
}

spec fn Filling.is_filled_to(self, level: Int, section: Section) -> Bool {
  every a: Site {
    every b: Site {
      if do_touch(section.strata, a, b) and min(roof_at(section, a), roof_at(section, b)) > level {
        @has_together(a, b)
      }
    }
  }
}

spec fn Filling.is_sound(self, section: Section) -> Bool {
  @hollow_at.size == columns
    and @is_true_to(section)
    and @is_mapped(section.strata)
    and every trap in @traps {
      is_in_one_reservoir(trap.pieces, section.strata) and is_closed(trap, section)
    }
}

spec fn Sill.is_real(self, strata: Strata) -> Bool { do_touch(strata, @left, @right) }

// This sill is between the same two hollows as these layers are, and is no lower.
spec fn Filling.stands_for(self, sill: Sill, left: Site, right: Site, section: Section) -> Bool {
  require do_touch(section.strata, left, right)

  @number_at(sill.left) == @number_at(left)
    and @number_at(sill.right) == @number_at(right)
    and sill.height >= min(roof_at(section, left), roof_at(section, right))
}

// Wherever oil could run along a bed into one of the first `to` columns, there's a sill for that.
spec fn Filling.has_sills(self, sills: [Sill], to: Int, section: Section) -> Bool {
  (every sill in sills { sill.is_real(section.strata) }) and every left: Site {
    every right: Site {
      if right.x == left.x + 1 and right.x < to and do_touch(section.strata, left, right) {
        any sill in sills { @stands_for(sill, left, right, section) }
      }
    }
  }
}

proof fn same_number_is_together(filling: Filling, strata: Strata, a: Site, b: Site) {
  require filling.hollow_at.size == columns and filling.is_mapped(strata)
  require is_open_at(strata, a) and is_open_at(strata, b)
  require filling.number_at(a) == filling.number_at(b)
  claim filling.has_together(a, b)
}

proof fn sill_is_passed(
  whole: Filling,
  filling: Filling,
  sill: Sill,
  left: Site,
  right: Site,
  section: Section,
) {
  require whole.hollow_at.size == columns and whole.is_mapped(section.strata)
  require filling.has_parted_nothing(whole) and sill.is_real(section.strata)
  require do_touch(section.strata, left, right) and whole.stands_for(sill, left, right, section)
  require filling.has_together(sill.left, sill.right)
  claim filling.has_together(left, right)
}

// Once every sill that's above a level has been reached, all that touches above it is together.
proof fn filled_past_sills(
  whole: Filling,
  filling: Filling,
  sills: [Sill],
  level: Int,
  section: Section,
) {
  require whole.hollow_at.size == columns and whole.is_mapped(section.strata)
  require whole.has_whole_columns(section.strata) and whole.has_sills(sills, columns, section)
  require filling.has_parted_nothing(whole)
  require every sill in sills {
    if sill.height > level { filling.has_together(sill.left, sill.right) }
  }

  claim filling.is_filled_to(level, section)

  prove every left: Site {
    every right: Site {
      every sill in sills {
        if do_touch(section.strata, left, right)
            and whole.stands_for(sill, left, right, section)
            and sill.height > level {
          filling.has_together(left, right)
        }
      }
    }
  } by {
    sill_is_passed(whole, filling, sill, left, right, section)
  }
}

proof fn stops_closed(filling: Filling, hollow: Int, trap: Trap, section: Section) {
  require filling.is_sound(section) and filling.is_filled_to(trap.bottom, section)
  require 0 <= hollow < filling.hollows.size
  require trap.pieces == filling.hollows[hollow].filter(piece => piece.roof > trap.bottom)
  claim is_in_one_reservoir(trap.pieces, section.strata) and is_closed(trap, section)

  prove every piece in trap.pieces {
    every other: Site {
      if do_touch(section.strata, piece.site, other) and roof_at(section, other) > trap.bottom {
        has_site(filling.hollows[hollow], other)
      }
    }
  }
}
