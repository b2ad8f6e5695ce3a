// Porous beds that touch are one reservoir. The working is plain, and shares nothing with the code
// that levels a pool.
import shading { vec2 }
import ./helpers/amounts { in_millions, second }
import ./helpers/opening { km_3_3, km_6_3, limestone, red_sand }
import ./helpers/sections { lay_bed, seep_for, touching_above }
import ./helpers/worlds { after_a_press, hold, run, use }
import ./measures { X, columns, meter }
import ./oilfield { Oilfield }
import ./rock { Rock }
import ./section { Section, Site }
import ./spray { Spray }
import ./survey { Survey }
import ./world { World }

// ## The opening landscape

fn millions_in_bed(world: World, bed: Size) -> F64 {
  in_millions(world.section.strata.stacks.sum(stack => stack.layers[bed].oil))
}

// The least and the greatest height at which oil meets water within a layer, at 6.3 km.
fn undersides(section: Section) -> (Int, Int) {
  var heights = List<Int>()
  for x in km_6_3 - 40..km_6_3 + 40 {
    for bed, layer in section.strata.stacks[x].layers {
      if 0 < layer.oil < layer.thickness { heights.push(section.underside(x, bed)) }
    }
  }

  (heights.min() else panic("there's a pool"), heights.max() else panic("there's a pool"))
}

fn pool_labels(world: World) -> Int {
  Survey(world, world.view(vec2(1280, 720)), none).captions.count(it => it.kind == :pool)
}

test "a pool fills the red sand and the limestone to one level, whichever it was released in" {
  world = after_a_press(km_6_3, each(red_sand, limestone))
  expect in_millions(world.section.strata.oil()) == 60
  expect 33 <= millions_in_bed(world, limestone) <= 39
  expect pool_labels(world) == 1

  (lowest, highest) = undersides(world.section)
  crest = List.filled_by(40, k => world.section.roof(140 + k, red_sand)).max() else 0
  expect highest - lowest <= 5 * meter and (crest - lowest - 59 * meter).abs() <= 2 * meter
}

test "a pool in two beds stays level while the rivers keep the dome rising" {
  world = after_a_press(km_6_3, red_sand, has_rivers: true)
  (lowest, highest) = undersides(world.section)
  expect highest - lowest <= 5 * meter and millions_in_bed(world, limestone) > 33
}

test "a well in the limestone pumps the oil that was released in the red sand" {
  var world = after_a_press(km_6_3, red_sand)
  use(edit world, :well, km_6_3, limestone, 1)
  run(edit world, 30 * second)
  expect in_millions(world.section.strata.pumped) > 50
}

test "a pool that only just reaches the limestone leaves it nearly dry" {
  expect millions_in_bed(after_a_press(km_3_3, red_sand), limestone) < 1
}

test "a trap fills in both of its beds before it spills" {
  var world = World(:pillows, 1)
  use(edit world, :oil, km_3_3, red_sand, 12 * second)
  run(edit world, 30 * second, pace: 5)
  strata = world.section.strata
  expect in_millions(strata.released).round() == 240 and strata.escaped == 0
  expect 140 <= in_millions(strata.stacks[km_3_3 - 35..=km_3_3 + 35].sum(it => it.oil)) <= 160
}

test "sand that stands far above a pool's underside stays dry, since there's clay between them" {
  var world = World(:pillows, 1)
  use(edit world, :oil, km_6_3, red_sand, 10 * second)
  run(edit world, 15 * second)
  (_, highest) = undersides(world.section)
  expect world.section.roof(km_6_3, 0) > highest + 70 * meter
  expect world.section.strata.stacks.all(stack => stack.layers[0].oil == 0)
}

// ## Drawn reservoirs

// A layer with dry rock that some oil could reach, while staying 5 meters above its own underside.
// There's none where every pool is level, and fills all that it should.
fn dry_rock_in_reach(section: Section) -> Site? {
  oily = List
    .filled_by(columns * section.strata.bed_count(), k => Site { x: k % columns, bed: k / columns })
    .filter(site => section.strata.layer(site.x, site.bed).oil > 0)

  // The lowest oil can reach the most, so no layer has to be tried twice.
  var tried = Set<Site>()
  for start in oily.sorted_by(site => section.underside(site.x, site.bed)) {
    level = section.underside(start.x, start.bed) + 5 * meter
    var waiting: List<Site> = [start]
    while waiting.pop() is some(site) {
      if tried.has(site) { continue }
      tried.add(site)
      has_room = section.strata.layer(site.x, site.bed).room() > 0
      if has_room and section.underside(site.x, site.bed) > level { return site }
      waiting.extend(touching_above(section, site, level))
    }
  }

  none
}

// Salt whose top has a crest at column 100, a trough 150 meters lower at column 115, and a higher
// crest at column 150. It slopes by 10 meters in each column.
fn two_arches() -> Section {
  Section(
    List.filled_by(columns, x => 10 * meter * max(-(x - 100).abs(), 20 - (x - 150).abs())),
    :clay,
  )
}

// Thicknesses of beds, from a millimeter to 60 meters.
const grades: [Size; _] = [1, 3, 10, 30, 100, 300, 1000, 2000, 4000, 8000, 15_000, 30_000, 60_000]
type Grade = Int where 0 <= it < 13
type Offset = Int where -15 <= it <= 15
type Reach = Int where 0 <= it <= 25

// A bed near the lower crest. It thins by 7 meters in each column toward its ends.
data Lens { rock: Rock, grade: Grade, middle: Offset, reach: Reach }

fn Lens.thickness(self, x: X) -> Size {
  min(grades[12 - @grade], 7 * meter * max(25 - @reach - (x - 100 - @middle).abs(), 0))
}

// This grows whenever any oil moves to a higher place.
fn lift_of(section: Section) -> Int {
  List
    .filled_by(columns, x => {
      List
        .filled_by(section.strata.bed_count(), bed => {
          section.strata.layer(x, bed).oil * (section.roof(x, bed) + section.underside(x, bed))
        })
        .sum()
    })
    .sum()
}

test "however its beds come and go, a pool never rests with dry rock in reach" (
  lenses: [Lens; 6],
  soaked: [(Offset, u8); 8],
) {
  set_time_limit(4m)
  var section = two_arches()
  for lens in lenses { lay_bed(edit section, lens.rock, x => lens.thickness(x)) }
  lay_bed(edit section, :clay, _ => meter)
  for k, (middle, pick) in soaked {
    bed = (k + pick) % section.strata.bed_count()
    for x in 97 + middle..=103 + middle { _ = section.strata.release_oil(x, bed, 100 * meter) }
  }

  // The last of a spill is a trickle, so it may not have ended when the time is up.
  for _ in 0..20 {
    before = lift_of(section)
    seep_for(edit section, second)
    if dry_rock_in_reach(section) is none { break }
    expect lift_of(section) > before
  }

  expect section.strata.escaped == 0
}

test "a pool finds one level through two beds that only overlap at the crest" (grade: Grade) {
  set_time_limit(4m)
  var section = two_arches()
  lay_bed(edit section, :sand, x => if x < 97 {
    40 * meter
  } else if x <= 100 {
    grades[grade]
  } else {
    0
  })

  lay_bed(edit section, :limestone, x => if x > 103 {
    40 * meter
  } else if x >= 100 {
    grades[grade]
  } else {
    0
  })

  lay_bed(edit section, :clay, _ => meter)
  for x in 84..=100 { _ = section.strata.release_oil(x, 1, 100 * meter) }
  seep_for(edit section, 5 * second)
  expect dry_rock_in_reach(section) is none
}

// Two arches under 80 meters of porous rock and a lid. The rock is split into a bed of each of
// these grades, as far as they fit, and the rest of it is one more bed, at the top or the bottom.
fn split_reservoir(splits: [Grade], is_rest_on_top: Bool = false) -> Section {
  var thicknesses = List<Size>()
  for grade in splits {
    if thicknesses.sum() + grades[grade] < 80 * meter { thicknesses.push(grades[grade]) }
  }

  thicknesses.insert(
    if is_rest_on_top { thicknesses.size } else { 0 },
    80 * meter - thicknesses.sum(),
  )
  var section = two_arches()
  for bed, thickness in thicknesses { lay_bed(edit section, Rock.all[bed % 4], _ => thickness) }
  lay_bed(edit section, :clay, _ => meter)
  section
}

// Fills a column's porous rock from the top.
fn soak(edit section: Section, x: X) {
  for bed in 0..section.strata.bed_count() { _ = section.strata.release_oil(x, bed, 80 * meter) }
}

// The oil that each column would hold if the lower arch had a pool this deep.
fn pool_of_depth(depth: Int) -> List<Int> {
  List.filled_by(columns, x => (depth - 10 * meter * (x - 100).abs()).clamp(0, 80 * meter))
}

fn is_within_5_meters(section: Section, oil: [Int], to: Int = columns) -> Bool {
  List.filled_by(to, x => section.strata.stacks[x].oil - oil[x]).all(it => it.abs() <= 5 * meter)
}

test "however a reservoir is split into beds, its pool is that of one bed, as soon" (
  splits: [Grade; 6],
  is_rest_on_top: Bool,
) {
  set_time_limit(4m)
  var split = split_reservoir(splits, is_rest_on_top), whole = split_reservoir([])
  for x in 85..97 {
    soak(edit split, x)
    soak(edit whole, x)
  }

  for _ in 0..10 * second {
    if is_within_5_meters(whole, pool_of_depth(100 * meter)) { break }
    seep_for(edit whole, 1)
    seep_for(edit split, 1)
  }

  seep_for(edit split, second)
  expect is_within_5_meters(whole, pool_of_depth(100 * meter))
  expect is_within_5_meters(split, pool_of_depth(100 * meter))
}

test "however a reservoir is split into beds, a trap spills no more than it can't hold" (
  splits: [Grade; 6],
  is_rest_on_top: Bool,
) {
  set_time_limit(4m)
  var section = split_reservoir(splits, is_rest_on_top)
  for x in 75..110 { soak(edit section, x) }
  seep_for(edit section, 30 * second)
  expect is_within_5_meters(section, pool_of_depth(150 * meter), to: 116)
  expect dry_rock_in_reach(section) is none
}

// ## Springs

test "a spring in the thin limestone that she poured under her clay gives all of its oil" {
  var world = World(:bare, 1)
  for (rock, ticks) in [(Rock.sand, 240), (:limestone, 1), (:clay, 240)] {
    hold(edit world, :pour(rock), vec2(160, 900), ticks)
    run(edit world, 400)
  }

  use(edit world, :oil, 160, 1, 1)
  run(edit world, 5 * second)
  expect in_millions(world.section.strata.oil()) == 60
}

fn run_field(edit field: Oilfield, edit section: Section, steps: Int) {
  var spray = Spray()
  for _ in 0..steps { field.step(edit section, edit spray) }
}

type Aside = Int where -10 <= it <= 10

test "however a reservoir is split into beds, a spring in any of them makes the same pool" (
  splits: [Grade; 6],
  is_rest_on_top: Bool,
  pick: u8,
  aside: Aside,
) {
  set_time_limit(4m)
  var section = split_reservoir(splits, is_rest_on_top), field = Oilfield()
  field.open_spring(Site { x: 100 + aside, bed: 1 + pick % (section.strata.bed_count() - 2) }, 1)
  run_field(edit field, edit section, 6 * second)
  expect section.strata.released == 1200 * meter
  expect section.strata.stacks[..115].sum(stack => stack.oil) == 1200 * meter
  expect is_within_5_meters(section, pool_of_depth(115 * meter))
}

test "a spring in a short bed fills the reservoir that it touches, though all around it is full" (
  grade: Grade,
  is_on_top: Bool,
) {
  set_time_limit(4m)
  var section = two_arches(), field = Oilfield()
  for is_short in [not is_on_top, is_on_top] {
    lay_bed(edit section, if is_short { :limestone } else { :sand }, x => {
      if not is_short { 10 * meter } else if x == 100 { grades[grade] } else { 0 }
    })
  }

  lay_bed(edit section, :clay, _ => meter)
  field.open_spring(Site { x: 100, bed: if is_on_top { 2 } else { 1 } }, 1)
  run_field(edit field, edit section, 4 * second)
  expect section.strata.oil() == 1200 * meter
}

// ## Draining

test "as a well drains a pool, the level rises in both of its beds together" {
  var world = after_a_press(km_6_3, red_sand)
  use(edit world, :well, km_6_3 + each(0, -7), each(limestone, red_sand), 1)
  while millions_in_bed(world, limestone) > 5 {
    run(edit world, 10)
    (lowest, highest) = undersides(world.section)
    expect highest - lowest <= 5 * meter and pool_labels(world) == 1
  }
}

type Flank = Int where 7 <= it <= 16

test "a pool keeps its one label while a well or a hole in its side drains it" (
  is_low_dome: Bool,
  flank: Flank,
  is_left: Bool,
  is_well: Bool,
) {
  set_time_limit(4m)
  crest = if is_low_dome { km_3_3 } else { km_6_3 }
  x = if is_left { crest - flank } else { crest + flank }
  var world = World(:pillows, 1)
  use(edit world, :oil, crest, red_sand, 3 * second)
  run(edit world, 6 * second)
  if is_well { use(edit world, :well, x, red_sand, 1) }
  while not is_well and world.section.strata.layer(x, red_sand + 1).thickness > 0 {
    use(edit world, :dig, x, red_sand, 1)
  }

  before = world.section.strata.oil()
  for _ in 0..100 {
    run(edit world, 12)
    if in_millions(world.section.strata.oil()) < 25 { break }

    // The salt rises under a hole, and the trap is broken if that brings its top into the open.
    top = List.filled_by(41, k => crest - 20 + k).max_by(it => world.section.roof(it, red_sand))
    has_lid = world.section.strata.layer(top else crest, red_sand + 1).thickness > 0
    expect pool_labels(world) == (if has_lid { 1 } else { 0 })
  }

  // An outlet only gets the oil that lies below it, which is little at the very edge.
  expect world.section.strata.oil() < before
}
