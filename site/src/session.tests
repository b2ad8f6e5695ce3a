// Plays whole sessions as the page does, and judges each press, tick and step. The working is
// plain, and uses none of the claims' words, so it doesn't share a slip in those.
import shading { vec2 }
import ./helpers/amounts { rock_per_grain }
import ./helpers/worlds { apply_held, next_press }
import ./landscape { Landscape }
import ./measures { columns, meter }
import ./rock { Rock }
import ./sea { is_full }
import ./section { Section, Site }
import ./strata { Strata }
import ./tool { Tool }
import ./world { World, soaked_world }

// ## Oil

fn is_porous(strata: Strata, x: Int, bed: Int) -> Bool {
  layer = strata.stacks[x].layers[bed]
  layer.thickness > 0 and layer.rock != :clay
}

// The first bed that's there, going up or down a column from this one.
fn next_bed(strata: Strata, site: Site, direction: Int) -> Size? {
  var bed = site.bed + direction
  while 0 <= bed < strata.bed_count() {
    if strata.stacks[site.x].layers[bed].thickness > 0 { return bed }
    bed += direction
  }

  none
}

// Each body of porous layers that touch one another.
fn reservoirs(strata: Strata) -> List<List<Site>> {
  var is_seen = List.filled(strata.bed_count() * columns, false), found = List<List<Site>>()
  for start in 0..is_seen.size {
    var body = List<Site>(), waiting: List<(Int, Int)> = [(start % columns, start / columns)]
    while waiting.pop() is some((x, bed)) {
      if not 0 <= x < columns or is_seen[bed * columns + x] or not is_porous(strata, x, bed) {
        continue
      }

      is_seen[bed * columns + x] = true
      body.push(Site { x, bed })
      for direction in [-1, 1] {
        waiting.push((x + direction, bed))
        if next_bed(strata, Site { x, bed }, direction) is some(other) { waiting.push((x, other)) }
      }
    }

    if not body.is_empty() { found.push(body) }
  }

  found
}

fn oil_at(strata: Strata, site: Site) -> Int {
  strata.stacks[site.x].layers.get(site.bed)?.oil else 0
}

fn was_uncovered(site: Site, before: Strata, after: Strata) -> Bool {
  var cover = 0
  for bed, layer in before.stacks[site.x].layers {
    if bed > site.bed { cover += layer.thickness }
  }

  after.stacks[site.x].worn - before.stacks[site.x].worn > cover
}

// A spring gives at most 5 meters in a step, and a well takes at most 1.5.
fn check_reservoirs(before: World, after: World) {
  (was, now) = (before.section.strata, after.section.strata)
  for body in reservoirs(now) {
    gain = body.sum(site => oil_at(now, site) - oil_at(was, site))
    expect gain <= 5000 * before.oilfield.springs.count(spring => body.has(spring.site))
    if gain < -1500 * before.oilfield.wells.count(well => body.has(well.site)) {
      expect body.any(site => next_bed(now, site, 1) is none or was_uncovered(site, was, now))
    }

    if not before.oilfield.springs.any(spring => body.has(spring.site)) {
      check_that_nothing_sank(body, was, now)
    }
  }
}

// Oil only gets into a reservoir's older beds from a full layer that lies on one of them.
fn check_that_nothing_sank(body: [Site], was: Strata, now: Strata) {
  var gains = List.filled(now.bed_count(), 0)
  for site in body { gains[site.bed] += oil_at(now, site) - oil_at(was, site) }
  for bed in 1..gains.size {
    expect gains[..bed].sum() <= 0 or body.any(site => {
      most_oil = max(oil_at(was, site), oil_at(now, site))
      site.bed >= bed
        and most_oil >= now.layer(site.x, site.bed).thickness
        and next_bed(now, site, -1) is some(lower)
        and lower < bed
        and is_porous(now, site.x, lower)
    })
  }
}

// ## Salt

// Each weight counts 13 times in its own column, and once less for each column that it's away.
fn plain_pressures(section: Section) -> List<Int> {
  weights = section.strata.stacks.map(stack => {
    stack.layers.sum(layer => layer.thickness * layer.rock.density)
  })

  mirrored = weights.reversed() + weights + weights.reversed()
  List.filled_by(columns, x => {
    var total = 0
    for away in -12..=12 { total += (13 - away.abs()) * mirrored[columns + x + away] }
    section.salt.bedrock[x] + section.salt.thickness[x] + total / (169 * 100)
  })
}

// `laid` is the section as the sea left it. The world rounds its loads down three times.
fn check_salt(laid: Section, after: Section) {
  pressures = laid.pressures()
  for x, plain in plain_pressures(laid) { expect plain - 2 <= pressures[x] <= plain }

  // Salt that runs from greater pressure toward less evens the pressures out.
  (was, now) = (laid.salt.thickness, after.salt.thickness)
  evened = List.filled_by(columns, x => pressures[x] + now[x] - was[x])
  expect now == was or evened.sum(it => it * it) < pressures.sum(it => it * it)
  (least, most) = (pressures.min() else 0, pressures.max() else 0)
  expect evened.all(it => least <= it <= most)
  for x in 1..columns {
    if (pressures[x - 1] - pressures[x]).abs() >= 40 and min(was[x - 1], was[x]) > 0 {
      expect now != was
    }
  }
}

// ## Sessions

fn rock_in(world: World) -> Int { world.section.strata.stacks.sum(stack => stack.thickness) }

// Pressing and ticking only move rock.
fn check_that_time_stood_still(before: World, after: World) {
  expect after.section.salt == before.section.salt
  (was, now) = (before.section.strata, after.section.strata)
  for x in 0..columns {
    if was.stacks[x].oil + now.stacks[x].oil == 0 { continue }
    for bed in 0..now.bed_count() {
      loss = oil_at(was, Site { x, bed }) - oil_at(now, Site { x, bed })
      expect loss == 0 or (loss > 0 and was_uncovered(Site { x, bed }, was, now))
    }
  }
}

fn checked_press(edit world: World, tool: Tool, x: Int, height: Int, number: Int) {
  before = copy world
  apply_held(edit world, tool, vec2(F32(x), F32(height)), number)
  check_that_time_stood_still(before, world)
  expect rock_in(world) == rock_in(before) or (tool == :dig and rock_in(world) < rock_in(before))
}

// Changes whatever is at a place, and tries changing it back.
fn checked_change(edit world: World, rock: Rock, x: Int, height: Int) {
  before = copy world
  body = world.section.body_at(vec2(F32(x), F32(height)))
  refusal = world.change(body, rock)
  :bed(bed) = body else {
    expect refusal is not none and world == before
    return
  }

  layers = before.section.strata.stacks.map(stack => stack.layers[bed])
  if layers[0].rock == rock or (rock == :clay and layers.sum(layer => layer.oil) > 0) {
    expect refusal is not none and world == before
    return
  }

  expect refusal is none and world.section.salt == before.section.salt
  for column, stack in before.section.strata.stacks {
    var expected = copy stack.layers
    expected[bed].rock = rock
    expect world.section.strata.stacks[column].layers == expected
  }

  var undone = copy world
  expect undone.change(body, layers[0].rock) is none and undone == before
}

// Each grain that lands adds 2.25 meters, and slumping loses none.
fn checked_tick(edit world: World) {
  before = copy world
  world.tick()
  check_that_time_stood_still(before, world)
  expect rock_in(world) - rock_in(before)
    == rock_per_grain * (before.pour.grains.size - world.pour.grains.size)
  expect world.pour.grains.all(grain => world.section.strata.rock_of(grain.bed) == grain.rock)
}

fn checked_step(edit world: World, has_rivers: Bool, should_wait: Bool) {
  before = copy world
  world.step(has_rivers: has_rivers)
  expect world.sea.is_settling == (has_rivers and not should_wait and not is_full(before.section))

  // The rivers bring at most 78 millimeters for each column, and nothing else adds or takes rock.
  var laid = copy before.section, rivers = copy before.sea
  rivers.step(edit laid, has_rivers: world.sea.is_settling)
  expect laid.salt == before.section.salt
  expect rock_in(world) == laid.strata.stacks.sum(stack => stack.thickness)
  expect if world.sea.is_settling {
    rock_in(world) - rock_in(before) <= 78 * columns
  } else {
    rock_in(world) == rock_in(before)
  }

  check_salt(laid, world.section)
  check_reservoirs(before, world)
}

// A tool that's held at a column, and then let go. The column may be out of bounds.
data Move {
  tool: Tool,
  x: Across,
  height: Height,
  held: Ticks,
  rest: Ticks,
  pace: Pace,
  has_rivers: Bool,
}

type Across = Int where -10 <= it <= columns + 10
type Height = Int where -200 <= it <= 2000
type Ticks = Int where 0 <= it <= 400
type Pace = Int where 0 <= it <= 5

// The rivers wait during a dig, and from a pour until 75 ticks after its last grain has landed.
fn play(edit world: World, moves: [Move]) {
  var since_grains = 75, chosen = Rock.red_sand
  for move in moves {
    if move.tool is :pour(rock) { chosen = rock }
    if move.tool == :change { checked_change(edit world, chosen, move.x, move.height) }
    number = next_press(world)
    for tick in 0..move.held + move.rest {
      is_held = tick < move.held
      if is_held {
        checked_press(edit world, move.tool, move.x, move.height, number)
      }

      since_grains = if world.pour.grains.is_empty() { since_grains + 1 } else { 0 }
      checked_tick(edit world)
      should_wait = since_grains < 75 or (is_held and move.tool == :dig)
      for _ in 0..move.pace { checked_step(edit world, move.has_rivers, should_wait) }
    }
  }
}

fn move(tool: Tool, x: Int, height: Int, held: Int, rest: Int) -> Move {
  Move { tool, x, height, held, rest, pace: 1, has_rivers: true }
}

test "with the rivers on, she fills a trap, pumps it, digs it open and caps it again" {
  set_time_limit(4m)
  var world = World(:pillows, 1)
  play(edit world, [move(:oil, 157, 900, 150, 100), move(:well, 157, 900, 1, 120)])
  expect world.section.strata.pumped > 0 and world.section.strata.escaped == 0
  play(edit world, [move(:dig, 157, 900, 100, 20)])
  expect world.section.strata.escaped > 100 * meter
  play(edit world, [move(:pour(:clay), 157, 1400, 60, 200)])
  expect world.sea.is_settling and world.section.strata.oil() > 100 * meter
}

test "with the rivers on, a spring beside a bare dome keeps its oil to its own side" {
  set_time_limit(4m)
  var world = World(:pillows, 1)
  play(edit world, [move(:dig, 157, 900, 200, 0)])
  play(edit world, [move(:oil, 170, 0, 400, 100)])
  expect world.section.strata.stacks[..150].all(stack => stack.oil == 0)
}

test "with the rivers on, she changes a heap as it falls, a pool's bed and then its lid" {
  set_time_limit(4m)
  var world = World(:pillows, 1)
  var moves: List<Move> = [move(:oil, 82, 750, 1, 120), move(:pour(:sand), 200, 2000, 180, 0)]
  for (rock, x, height) in [
    (Rock.clay, 200, 1100),
    (:clay, 82, 750),
    (:ironstone, 82, 750),
    (:limestone, 82, 815),
  ] {
    moves.extend([move(:pour(rock), 0, 0, 0, 0), move(:change, x, height, 1, 40)])
  }

  play(edit world, moves)
  strata = world.section.strata
  expect [0, 1, 7, 8].map(bed => strata.rock_of(bed)) == [:ironstone, :limestone, :clay, :sand]
  expect strata.stacks.sum(stack => stack.layers[3].oil) > 100 * meter
}

// The two ends, and the basins and domes of the opening landscape.
const places: [Int; _] = [157, 82, 200, 250, 0, columns - 1]
type Place = Int where 0 <= it < 6

// Her gestures are close together, so that they cut into one another's work.
data Gesture { tool: Tool, aside: i8, up: u8, held: Few, rest: Few, pace: Pace, stops_rivers: Bool }
type Few = Int where 0 <= it <= 6

test "whatever she does, the salt, the rock and the oil each keep to their rules" (
  landscape: Landscape,
  place: Place,
  gestures: [Gesture; 5],
) {
  set_time_limit(4m)
  var world = soaked_world(landscape)
  play(edit world, gestures.map(it => Move {
    tool: it.tool,
    x: places[place] + it.aside / 12,
    height: Int(it.up) * 8 - 200,
    held: it.held.pow(2),
    rest: it.rest * 3,
    pace: it.pace,
    has_rivers: not it.stops_rivers,
  }))
}
