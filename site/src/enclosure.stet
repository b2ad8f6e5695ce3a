// The words in which the traps' rules are stated. None of this runs, and it calls none of the code
// that finds them.
import ./pocket { is_open_at }
import ./section { Section, Site }
import ./traps { Piece, Trap }

pub spec fn roof_at(section: Section, site: Site) -> Int {
  require site.bed < section.strata.bed_count()

  section.salt.bedrock[site.x]
    + section.salt.thickness[site.x]
    + section.strata.stacks[site.x].layers[..site.bed + 1].sum(layer => layer.thickness)
}

// It's one of the section's porous layers, as that is now.
pub spec fn is_true_to(piece: Piece, section: Section) -> Bool {
  is_open_at(section.strata, piece.site)
    and piece.roof == roof_at(section, piece.site)
    and piece.thickness == section.strata.stacks[piece.site.x].layers[piece.site.bed].thickness
    and piece.oil == section.strata.stacks[piece.site.x].layers[piece.site.bed].oil
}

// Its room is all of its rock that's above its bottom, and its oil is the oil that's there.
pub spec fn is_measured(trap: Trap, section: Section) -> Bool {
  (every piece in trap.pieces {
    is_true_to(piece, section) and trap.bottom < piece.roof <= trap.crest.roof
  })
    and trap.pieces.has(trap.crest)
    and trap.room == trap.pieces.sum(it => min(it.thickness, max(it.roof - trap.bottom, 0)))
    and trap.oil == trap.pieces.sum(it => min(it.oil, max(it.roof - trap.bottom, 0)))
}

pub spec fn times_among(pieces: [Piece], site: Site) -> Int { pieces.count(it => it.site == site) }
