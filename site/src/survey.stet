// The figures and the words that the page shows about the world.
import shading { Vec2, vec2 }
import ./barrels { barrels, barrels_of }
import ./features
import ./labels { Caption, Kind }
import ./measures { column_width, meter, million_barrels }
import ./sea
import ./seam
import ./section { Body, Section, Site }
import ./traps { Trap }
import ./view { View, meters, nearest_column }
import ./world { World }

const years_per_step = 4000
const most_empty_labels = 5

// `at` is a place in the picture.
pub data Note { text: Text, at: Vec2, second_line: Text? = none }

// `pointed` is the number of the trap that she's pointing inside. `mark` is a place in the
// picture.
pub data Survey {
  figures: List<(Text, Text)> = [],
  captions: List<Caption> = [],
  note: Note? = none,
  pointed: Size? = none,
  mark: Vec2? = none,
  is_full: Bool = false,
  lacks_traps: Bool = false,
}

// `traps` is none unless they're being shown.
pub fn Survey.new(
  world: World,
  view: View,
  pointer: Vec2?,
  traps: List<Trap>? = none,
  marked: Site? = none,
) -> Survey {
  var survey = Survey {
    figures: figures(world),
    captions: captions(world, view, traps),
    note: note_for(world.section, view, pointer),
    mark: marked.map(site => view.to_picture(world.section.middle_of(site))),
    is_full: sea.is_full(world.section),
  }

  if traps is some(shown) {
    survey.lacks_traps = shown.is_empty()
    survey.pointed = trap_under(pointer, shown, world.section, view)
    if survey.pointed is some(number) and edit survey.note is some(note) {
      note.second_line = describe_trap(shown[number])
    }
  }

  survey
}

fn captions(world: World, view: View, traps: List<Trap>?) -> List<Caption> {
  section = world.section
  of_oil = match traps {
    some(shown) => trap_captions(shown, view)
    none =>
      features.pools_at_rest(section, world.oilfield.wells).map(it => caption_at(it, view, :pool))
  }

  features.domes(section).map(it => caption_at(it, view, :dome))
    + features.welds(section).map(it => caption_at(it, view, :weld))
    + of_oil
}

fn trap_captions(traps: [Trap], view: View) -> List<Caption> {
  var oily = List<Caption>(), empty = List<Caption>()
  for trap in traps {
    crest = vec2(F32(trap.crest.site.x), meters(trap.crest.roof))
    if trap.oil >= million_barrels {
      oily.push(caption_at(crest, view, :oily_trap, oil: trap.oil, room: trap.room))
    } else {
      empty.push(caption_at(crest, view, :empty_trap, room: trap.room))
    }
  }

  empty.sort_by(it => (-it.amount, it.x))
  empty.truncate(most_empty_labels)
  oily + empty
}

fn caption_at(place: Vec2, view: View, kind: Kind, oil: Int = 0, room: Int = 0) -> Caption {
  at = view.to_picture(place)
  Caption {
    kind,
    text: kind.wording(oil, room),
    x: at.x.round().to_int_clamped(),
    y: at.y.round().to_int_clamped(),
    amount: if kind == :empty_trap { room } else { oil },
  }
}

// The salt is added up afresh each time, so that the student can see that it doesn't change.
fn figures(world: World) -> List<(Text, Text)> {
  strata = world.section.strata
  salt = F64(world.section.salt.thickness.sum() * column_width) / F64((1000 * meter).pow(2))
  var rows: List<(Text, Text)> = [
    ("Age", "{(F64(world.steps * years_per_step) / 1e6).to_fixed(1)} million years"),
    ("Salt", "{salt.to_fixed(3)} km³"),
  ]

  if strata.released > 0 { rows.push(("Oil in the rock", barrels(strata.oil()))) }
  if strata.escaped > 0 { rows.push(("Leaked", barrels(strata.escaped))) }
  if strata.pumped > 0 { rows.push(("Pumped", barrels(strata.pumped))) }
  rows
}

fn note_for(section: Section, view: View, pointer: Vec2?) -> Note? {
  at = try pointer
  place = view.to_section(at)
  Note { text: try (describe_seam(section, place, view) else describe(section, place)), at }
}

// What the note names at a place.
pub fn named_at(section: Section, place: Vec2, view: View) -> Body {
  if seam.bed_at(section, place, view) is some(bed) { :bed(bed) } else { section.body_at(place) }
}

// A seam of clay hides the rock behind it, and is never part of a trap.
fn trap_under(pointer: Vec2?, traps: [Trap], section: Section, view: View) -> Size? {
  place = view.to_section(try pointer)
  if seam.bed_at(section, place, view) is not none { return none }
  x = nearest_column(place.x)
  traps.find_where(trap => {
    place.y >= meters(trap.bottom) and trap.pieces.any(piece => {
      piece.site.x == x and meters(piece.floor()) <= place.y < meters(piece.roof)
    })
  })
}

fn describe_trap(trap: Trap) -> Text {
  height = (trap.height() + meter / 2) / meter
  ending = if trap.spill is none { ", sealed all round" } else { "" }
  "Trap: {barrels_of(trap.oil, trap.room)}, {height.with_commas()} m tall{ending}"
}

// A seam is drawn thicker than it is, so this gives the depth of the nearest of its real clay.
fn describe_seam(section: Section, place: Vec2, view: View) -> Text? {
  bed = try seam.bed_at(section, place, view)
  x = nearest_column(place.x)
  depth = meters(section.surface(x)) - min(place.y, meters(section.roof(x, bed)))
  "{section.strata.rock_of(bed).label}, {depth.to_int_clamped().with_commas()} m down"
}

// What's at a place, if it's in the salt or the sediment.
fn describe(section: Section, place: Vec2) -> Text? {
  x = nearest_column(place.x)
  match section.body_at(place) {
    :bedrock | :open => none
    :salt => "Salt, {(section.salt.thickness[x] / meter).with_commas()} m thick"
    :bed(bed) => {
      depth = (meters(section.surface(x)) - place.y).to_int_clamped()
      soaked = if place.y > meters(section.underside(x, bed)) { " with oil" } else { "" }
      "{section.strata.rock_of(bed).label}{soaked}, {depth.with_commas()} m down"
    }
  }
}
