// Judges the traps in drawn rock and in real landscapes, by plain flood fills and by the oil
// itself. The working shares nothing with the code that finds them.
import ./helpers/amounts { second }
import ./helpers/sections { lay_bed, seep_for, touching_above }
import ./helpers/worlds { run }
import ./landscape { Landscape }
import ./measures { X, columns, meter }
import ./oilfield { Oilfield }
import ./rock { Rock }
import ./section { Section, Site }
import ./spray { Spray }
import ./traps { Trap }
import ./world { World, soaked_world }

const million = 20 * meter

// ## Drawn rock

type Knot = Int where 0 <= it <= 12
type Scale = Int where 0 <= it <= 3

// A bed's thickness at every eighth column. It's missing wherever a knot is small.
data Bed { rock: Rock, knots: [Knot; 7], scale: Scale }

// Hills and hollows in the first 48 columns, under beds that come and go, and maybe under a lid.
data Sketch { hills: [Knot; 13], beds: [Bed; 5], has_lid: Bool }

fn between_knots(knots: [Knot], spacing: Int, x: X) -> Int {
  (left, right) = (knots.get(x / spacing) else 0, knots.get(x / spacing + 1) else 0)
  (left * (spacing - x % spacing) + right * (x % spacing)) * meter / spacing
}

// The few millimeters that are added to each hill keep two spill points from being of one height.
fn Sketch.section(self) -> Section {
  var section =
    Section(List.filled_by(columns, x => 12 * between_knots(@hills, 4, x) + x * x % 97), :clay)
  lay_bed(edit section, :sand, x => if x <= 48 { 15 * meter } else { 0 })
  for bed in @beds {
    lay_bed(edit section, bed.rock, x => {
      if x > 48 { return 0 }
      max(between_knots(bed.knots, 8, x) - 2 * meter, 0) * [40, 20, 5, 1][bed.scale] / 10
    })
  }

  lay_bed(edit section, :clay, x => if @has_lid or x % 24 != 12 { 1 } else { 0 })
  section
}

fn porous_sites(section: Section) -> List<Site> {
  List
    .filled_by(columns * section.strata.bed_count(), k => Site { x: k % columns, bed: k / columns })
    .filter(site => section.strata.layer(site.x, site.bed).holds_oil())
}

// ## Flood fills

// The rock that oil would fill from a layer, down to a level.
data Flood { sites: Set<Site>, room: Int = 0, oil: Int = 0, is_open: Bool = false }

fn flood(section: Section, start: Site, level: Int) -> Flood {
  var found = Flood { sites: Set() }, waiting: List<Site> = [start]
  while waiting.pop() is some(site) {
    if found.sites.has(site) { continue }
    found.sites.add(site)
    (layer, roof) = (section.strata.layer(site.x, site.bed), section.roof(site.x, site.bed))
    found.room += roof - max(roof - layer.thickness, level)
    found.oil += roof - max(roof - layer.oil, level)
    if roof == section.surface(site.x) { found.is_open = true }
    waiting.extend(touching_above(section, site, level))
  }

  found
}

// The separate bodies that some layers are in.
fn floods_from(section: Section, starts: [Site], level: Int) -> List<Flood> {
  var floods = List<Flood>()
  for start in starts {
    if not floods.any(it => it.sites.has(start)) { floods.push(flood(section, start, level)) }
  }

  floods
}

fn Flood.is_large(self) -> Bool { @room >= 5 * million }
fn Flood.is_full(self) -> Bool { @oil * 50 >= @room * 49 }

// The higher layers that touch this one, or the flat that it's part of.
fn slopes_up_from(section: Section, site: Site) -> List<Site> {
  level = section.roof(site.x, site.bed)
  var flat = Set<Site>(), higher = List<Site>(), waiting: List<Site> = [site]
  while waiting.pop() is some(next) {
    if section.roof(next.x, next.bed) > level {
      higher.push(next)
    } else if not flat.has(next) {
      flat.add(next)
      waiting.extend(touching_above(section, next, level - 1))
    }
  }

  higher
}

// Two large traps meet at this layer, and one of them isn't full.
fn is_a_divide(section: Section, site: Site) -> Bool {
  slopes = slopes_up_from(section, site)
  if slopes.size < 2 { return false }
  large = floods_from(section, slopes, section.roof(site.x, site.bed)).filter(it => it.is_large())
  large.size >= 2 and not large.all(it => it.is_full())
}

fn check_trap(section: Section, trap: Trap, found: [Trap]) {
  sites = trap.pieces.map(piece => piece.site)
  roofs = sites.map(site => section.roof(site.x, site.bed))
  expect roofs.max() == section.roof(trap.crest.site.x, trap.crest.site.bed)
  expect roofs.max() == trap.bottom + trap.height() and roofs.all(roof => roof > trap.bottom)

  // It's only in separate bodies if those meet at the very height of its spill point.
  bodies = floods_from(section, sites, trap.bottom)
  beyond = flood(section, trap.crest.site, trap.bottom - 1)
  expect sites.all(site => beyond.sites.has(site)) and sites.size == bodies.sum(it => it.sites.size)
  expect (trap.room, trap.oil) == (bodies.sum(it => it.room), bodies.sum(it => it.oil))
  expect trap.room >= 5 * million and not bodies.any(it => it.is_open)
  expect not sites.any(site => is_a_divide(section, site))

  x = trap.spill else {
    expect beyond.room == trap.room
    expect flood(section, trap.crest.site, trap.bottom + 1).room < trap.room
    return
  }

  // With another millimeter of oil, some would get out at the spill point, and not just to a
  // wrinkle.
  (rim, higher) = (
    beyond.sites.keys().filter(site => section.roof(site.x, site.bed) == trap.bottom),
    beyond.sites.keys().filter(site => section.roof(site.x, site.bed) > trap.bottom),
  )
  expect rim.any(site => site.x == x)
  if beyond.is_open { return }
  reached = found.count(it => beyond.sites.has(it.crest.site))
  expect reached >= 2

  // It only spills into a trap that spills back if there's no third. Nor do the rules say which two
  // are to be one where three bodies meet.
  if reached == 2 and floods_from(section, higher, trap.bottom).size == 2 {
    expect rim.any(site => is_a_divide(section, site))
  }
}

fn check_traps(section: Section) {
  found = traps.find(section)
  var taken = Set<Site>()
  for trap in found {
    check_trap(section, trap, found)
    for piece in trap.pieces {
      expect not taken.has(piece.site)
      taken.add(piece.site)
    }
  }

  // None is missed: any closed rock that has room enough has a trap in it.
  var tried = Set<Site>()
  for site in porous_sites(section).sorted_by(it => section.roof(it.x, it.bed)) {
    if tried.has(site) or taken.has(site) { continue }
    body = flood(section, site, section.roof(site.x, site.bed) - 1)
    if body.is_open or found.any(trap => body.sites.has(trap.crest.site)) { continue }
    whole = flood(section, site, -10_000 * meter)
    is_sealed = not whole.is_open and not found.any(trap => whole.sites.has(trap.crest.site))
    expect not body.is_large() and not (is_sealed and whole.is_large())
    for other in body.sites { tried.add(other) }
  }
}

// Fills all the porous rock that's in some columns and above a height.
fn soak(edit section: Section, from: Int, to: Int, level: Int) {
  for site in porous_sites(section) {
    depth = max(section.roof(site.x, site.bed) - level, 0)
    if from <= site.x <= to { _ = section.strata.release_oil(site.x, site.bed, depth) }
  }
}

test "in any rock, the traps are just those that flood fills find" (
  sketch: Sketch,
  soaked: (Knot, Knot, Knot),
) {
  set_time_limit(4m)
  var section = sketch.section()
  check_traps(section)
  soak(edit section, 2 * soaked.0, 48 - 2 * soaked.1, (540 + 8 * soaked.2) * meter)
  check_traps(section)
}

fn bed_of(rock: Rock, knots: [Knot; 7] = [0; 7]) -> Bed { Bed { rock, knots, scale: 0 } }

test "a wrinkle that lies over the hole where a trap spills is in just one trap" {
  beds = [
    bed_of(:sand),
    bed_of(:sand),
    bed_of(:red_sand, knots: [0, 7, 3, 4, 4, 3, 0]),
    bed_of(:clay, knots: [0, 3, 2, 3, 0, 0, 0]),
    bed_of(:limestone, knots: [0, 0, 3, 0, 0, 0, 0]),
  ]
  check_traps(Sketch { hills: [0; 13], beds, has_lid: false }.section())
}

test "in each landscape, the traps are just those that flood fills find" {
  set_time_limit(4m)
  var world = soaked_world(each(Landscape.dawn, Landscape.pillows, Landscape.walls))
  run(edit world, 5 * second, has_rivers: true, pace: 5)
  expect not traps.find(world.section).is_empty()
  check_traps(world.section)
}

// ## A trap holds what it says

fn Trap.slack(self) -> Int { max(@room / 20, million) }

fn oil_in(section: Section, trap: Trap) -> Int {
  floods_from(section, trap.pieces.map(piece => piece.site), trap.bottom).sum(it => it.oil)
}

// This also counts what hangs below its spill point.
fn oil_in_layers_of(section: Section, trap: Trap) -> Int {
  trap.pieces.sum(piece => section.strata.layer(piece.site.x, piece.site.bed).oil)
}

// The oil is put in from the bottom up, so that it has as far as it could to go.
fn check_that_it_keeps(take section: Section, trap: Trap, amount: Int) {
  var left = amount
  for piece in trap.pieces.sorted_by(it => it.roof) {
    left -= section.strata.release_oil(
      piece.site.x,
      piece.site.bed,
      min(left, piece.roof - trap.bottom),
    )
  }

  expect left == 0
  seep_for(edit section, 5 * second)
  expect oil_in(section, trap) >= amount - max(amount / 20, million)
}

// The trap is filled to well below its spill point, and whatever gets out of its layers is taken
// away.
fn check_that_it_spills(take section: Section, trap: Trap) {
  outside = porous_sites(section).filter(site => {
    not trap.pieces.any(piece => piece.site == site)
      and section.roof(site.x, site.bed) > trap.bottom
  })

  for piece in trap.pieces {
    _ = section.strata.release_oil(
      piece.site.x,
      piece.site.bed,
      piece.roof - trap.bottom + 30 * meter,
    )
  }

  // Where the rock is nearly flat, the last of it takes many minutes.
  for _ in 0..3600 * second {
    seep_for(edit section, 1)
    for site in outside { _ = section.strata.pump_oil(site.x, site.bed, 1000 * meter) }
    if oil_in_layers_of(section, trap) <= trap.room + trap.slack() / 4 { break }
  }

  seep_for(edit section, second)
  expect oil_in_layers_of(section, trap) <= trap.room + trap.slack()
  expect oil_in(section, trap) >= trap.room - trap.slack()
}

type Tenths = Int where 0 <= it <= 9

test "in any rock, a trap keeps any amount up to its room, and spills the rest" (
  sketch: Sketch,
  pick: u8,
  short: Tenths,
) {
  set_time_limit(4m)
  section = sketch.section()
  found = traps.find(section)
  trap = found.get(pick % max(found.size, 1)) else return
  check_that_it_keeps(section, trap, trap.room * (10 - short) / 10)
  if trap.spill is not none { check_that_it_spills(section, trap) }
}

test "in the opening landscape and at 70 million years, every trap holds what it says" {
  set_time_limit(4m)
  var world = World(:pillows, 1)
  run(edit world, each(0, 2360), has_rivers: true, pace: 5)
  for trap in traps.find(world.section) {
    check_that_it_keeps(world.section, trap, trap.room)
    check_that_it_spills(world.section, trap)
  }
}

test "a trap whose way out is long and flat spills the rest in the end" {
  set_time_limit(4m)
  beds = [
    bed_of(:sand),
    bed_of(:sand),
    bed_of(:sand),
    bed_of(:limestone, knots: [4, 2, 0, 0, 0, 0, 0]),
    bed_of(:red_sand, knots: [6, 2, 0, 0, 5, 3, 0]),
  ]
  section = Sketch { hills: [0; 13], beds, has_lid: true }.section()
  for trap in traps.find(section) { check_that_it_spills(section, trap) }
}

// Runs a spring at the crest until it has given what the trap lacks, at 5 meters in a step.
fn top_up(edit section: Section, trap: Trap) {
  var field = Oilfield(), spray = Spray()
  for _ in 0..(trap.room - oil_in(section, trap)) / (5 * meter) {
    field.open_spring(trap.crest.site, 1)
    field.step(edit section, edit spray)
  }

  seep_for(edit section, 30 * second)
}

// A spring heaps its oil up below the line of a wide, flat trap. If that's near the spill point,
// some runs over before the far side has filled. One of the traps at 70 million years is like that.
test "a spring at its crest fills a trap with just its room, unless it outruns the oil" {
  set_time_limit(4m)
  (ticks, outrun) = each((0, 0), (2360, 1))
  var world = World(:pillows, 1), short = 0
  run(edit world, ticks, has_rivers: true, pace: 5)
  for trap in traps.find(world.section) {
    var section = copy world.section
    top_up(edit section, trap)
    if oil_in(section, trap) >= trap.room - trap.slack() { continue }
    short += 1
    top_up(edit section, trap)
    expect oil_in(section, trap) >= trap.room - trap.slack()
  }

  expect short == outrun
}
