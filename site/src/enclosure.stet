// The words in which the traps' rules are stated. None of this runs, and it calls none of the code
// that finds them.
import ./pocket { do_touch, is_open_at, leads_to_the_air }
import ./section { Section, Site }
import ./strata { Strata }
import ./traps { Piece, Trap }

pub spec fn roof_at(section: Section, site: Site) -> Int {
  require site.bed < section.strata.bed_count()

  section.salt.bedrock[site.x]
    + section.salt.thickness[site.x]
    + section.strata.stacks[site.x].layers[..site.bed + 1].sum(layer => layer.thickness)
}

// It's one of the section's porous layers, as that is now.
pub spec fn is_true_to(piece: Piece, section: Section) -> Bool {
  is_open_at(section.strata, piece.site)
    and piece.roof == roof_at(section, piece.site)
    and piece.thickness == section.strata.stacks[piece.site.x].layers[piece.site.bed].thickness
    and piece.oil == section.strata.stacks[piece.site.x].layers[piece.site.bed].oil
}

// Its room is all of its rock that's above its bottom, and its oil is the oil that's there.
pub spec fn is_measured(trap: Trap, section: Section) -> Bool {
  (every piece in trap.pieces {
    is_true_to(piece, section) and trap.bottom < piece.roof <= trap.crest.roof
  })
    and trap.pieces.has(trap.crest)
    and trap.room == trap.pieces.sum(it => min(it.thickness, max(it.roof - trap.bottom, 0)))
    and trap.oil == trap.pieces.sum(it => min(it.oil, max(it.roof - trap.bottom, 0)))
}

pub spec fn times_among(pieces: [Piece], site: Site) -> Int { pieces.count(it => it.site == site) }

// Only clay, salt, the open and the section's edges lie around these layers.
pub spec fn is_walled_in(rock: Set<Site>, strata: Strata) -> Bool {
  every a: Site {
    every b: Site {
      if do_touch(strata, a, b) { rock.has(a) == rock.has(b) }
    }
  }
}

// No such wall lies between two layers, whatever its shape.
pub spec fn share_a_reservoir(strata: Strata, a: Site, b: Site) -> Bool {
  every rock: Set<Site> {
    if is_walled_in(rock, strata) { rock.has(a) == rock.has(b) }
  }
}

pub spec fn is_in_one_reservoir(pieces: [Piece], strata: Strata) -> Bool {
  every a in pieces {
    every b in pieces { share_a_reservoir(strata, a.site, b.site) }
  }
}

pub spec fn has_site(pieces: [Piece], site: Site) -> Bool {
  any piece in pieces { piece.site == site }
}

// None of it is in the open, and it has every porous layer that it touches above its bottom.
pub spec fn is_closed(trap: Trap, section: Section) -> Bool {
  every piece in trap.pieces {
    is_open_at(section.strata, piece.site)
      and not leads_to_the_air(section.strata.stacks[piece.site.x], piece.site.bed)
      and every other: Site {
        if do_touch(section.strata, piece.site, other) and roof_at(section, other) > trap.bottom {
          has_site(trap.pieces, other)
        }
      }
  }
}
