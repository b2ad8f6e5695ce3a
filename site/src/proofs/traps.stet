// What holds partway through a filling, which a reader of the rules can skip.
part of traps

spec fn Filling.is_true_to(self, section: Section) -> Bool {
  (every hollow in @hollows {
    every piece in hollow { is_true_to(piece, section) }
  })
    and every trap in @traps {
      is_measured(trap, section) and trap.room >= least_room and 0 <= trap.oil <= trap.room
    }
}

spec fn Filling.times_it_has(self, site: Site) -> Int {
  @hollows.sum(hollow => times_among(hollow, site))
    + @traps.sum(trap => times_among(trap.pieces, site))
}

spec fn Filling.oil(self) -> Int {
  @hollows.sum(hollow => hollow.sum(piece => piece.oil)) + @traps.sum(trap => trap.oil)
}

spec fn Filling.has_no_more_than(self, before: Filling) -> Bool {
  @oil() <= before.oil() and every site: Site { @times_it_has(site) <= before.times_it_has(site) }
}
