// The figures and the words that the page shows about the world.
import shading { Vec2, vec2 }
import ./barrels { barrels, barrels_of }
import ./features
import ./labels { Caption, Kind }
import ./measures { column_width, meter, million_barrels }
import ./sea
import ./seam { body_seen_at }
import ./section { Body, Section, Site }
import ./traps { Trap }
import ./view { View, meters, nearest_column }
import ./world { World }

const years_per_step = 4000
const most_empty_labels = 5

// `at` is a place in the picture.
pub data Note { text: Text, at: Vec2, second_line: Text? = none }

// `pointed` is the number of the trap that she's pointing inside. `mark` is a place in the
// picture.
pub data Survey {
  figures: List<(Text, Text)> = [],
  captions: List<Caption> = [],
  note: Note? = none,
  pointed: Size? = none,
  mark: Vec2? = none,
  is_full: Bool = false,
  lacks_traps: Bool = false,
}

// `traps` is none unless they're being shown.
pub fn Survey.new(
  world: World,
  view: View,
  pointer: Vec2?,
  traps: List<Trap>? = none,
  marked: Site? = none,
) -> Survey {
  (note, pointed) = look_at(pointer, world.section, view, traps else [])
  Survey {
    figures: figures(world),
    captions: captions(world, view, traps),
    note,
    pointed,
    mark: marked.map(site => view.to_picture(world.section.middle_of(site))),
    is_full: sea.is_full(world.section),
    lacks_traps: traps is some(shown) and shown.is_empty(),
  }
}

// ## The labels

fn captions(world: World, view: View, traps: List<Trap>?) -> List<Caption> {
  section = world.section
  of_oil = match traps {
    some(shown) => trap_captions(shown, view)
    none =>
      features.pools_at_rest(section, world.oilfield.wells).map(it => caption_at(it, view, :pool))
  }

  features.domes(section).map(it => caption_at(it, view, :dome))
    + features.welds(section).map(it => caption_at(it, view, :weld))
    + of_oil
}

fn trap_captions(traps: [Trap], view: View) -> List<Caption> {
  var oily = List<Caption>(), empty = List<Caption>()
  for trap in traps {
    crest = vec2(F32(trap.crest.site.x), meters(trap.crest.roof))
    if trap.oil >= million_barrels {
      oily.push(caption_at(crest, view, :oily_trap, oil: trap.oil, room: trap.room))
    } else {
      empty.push(caption_at(crest, view, :empty_trap, room: trap.room))
    }
  }

  empty.sort_by(it => (-it.amount, it.x))
  empty.truncate(most_empty_labels)
  oily + empty
}

fn caption_at(place: Vec2, view: View, kind: Kind, oil: Int = 0, room: Int = 0) -> Caption {
  at = view.to_picture(place)
  Caption {
    kind,
    text: kind.wording(oil, room),
    x: at.x.round().to_int_clamped(),
    y: at.y.round().to_int_clamped(),
    amount: if kind == :empty_trap { room } else { oil },
  }
}

// ## The figures

// The salt is added up afresh each time, so that the student can see that it doesn't change.
fn figures(world: World) -> List<(Text, Text)> {
  strata = world.section.strata
  salt = F64(world.section.salt.thickness.sum() * column_width) / F64((1000 * meter).pow(2))
  var rows: List<(Text, Text)> = [
    ("Age", "{(F64(world.steps * years_per_step) / 1e6).to_fixed(1)} million years"),
    ("Salt", "{salt.to_fixed(3)} km³"),
  ]

  if strata.released > 0 { rows.push(("Oil in the rock", barrels(strata.oil()))) }
  if strata.escaped > 0 { rows.push(("Leaked", barrels(strata.escaped))) }
  if strata.pumped > 0 { rows.push(("Pumped", barrels(strata.pumped))) }
  rows
}

// ## What's under the pointer

// Returns the note, and the number of the trap that she's pointing inside.
fn look_at(pointer: Vec2?, section: Section, view: View, traps: [Trap]) -> (Note?, Size?) {
  at = pointer else return (none, none)
  place = view.to_section(at)
  body = body_seen_at(section, place, view)
  text = describe(body, place, section) else return (none, none)
  pointed = traps.find_where(trap => is_in_trap(body, place, trap))
  (Note { text, at, second_line: pointed.map(number => describe_trap(traps[number])) }, pointed)
}

fn is_in_trap(body: Body, place: Vec2, trap: Trap) -> Bool {
  :bed(bed) = body else return false
  site = Site { x: nearest_column(place.x), bed }
  place.y >= meters(trap.bottom) and trap.pieces.any(piece => piece.site == site)
}

// Only the salt and the sediment have a note.
fn describe(body: Body, place: Vec2, section: Section) -> Text? {
  x = nearest_column(place.x)
  match body {
    :bedrock | :open => none
    :salt => "Salt, {(section.salt.thickness[x] / meter).with_commas()} m thick"
    :bed(bed) => {
      // A seam is drawn thicker than it is, so this goes by the nearest of its real clay.
      height = min(place.y, meters(section.roof(x, bed)))
      depth = (meters(section.surface(x)) - height).to_int_clamped()
      soaked = if height > meters(section.underside(x, bed)) { " with oil" } else { "" }
      "{section.strata.rock_of(bed).label}{soaked}, {depth.with_commas()} m down"
    }
  }
}

fn describe_trap(trap: Trap) -> Text {
  height = (trap.height() + meter / 2) / meter
  ending = if trap.spill is none { ", sealed all round" } else { "" }
  "Trap: {barrels_of(trap.oil, trap.room)}, {height.with_commas()} m tall{ending}"
}
