import shading { vec2 }
import ./helpers/amounts { rock_per_tick }
import ./helpers/worlds { amount_of, apply_held, hold, next_press, run, world_with_pool }
import ./rock { Rock }
import ./section { Site }
import ./tool { Tool }

// A world whose porous beds are full of oil in patches, so that there's oil beside most barriers.
pub fn soaked_world(landscape: Landscape) -> World {
  var world = World(landscape, 1)
  for x in 0..columns {
    for bed in 0..world.section.strata.bed_count() {
      if (x / 30 + bed) % 3 != 0 { _ = world.section.strata.release_oil(x, bed, 1000 * meter) }
    }
  }

  world
}

// Level salt under beds of these rocks, from the bottom up, which are all as thick.
pub fn level_world(rocks: [Rock], thickness: Size = 100 * meter) -> World {
  var world = World(:bare, 1)
  for rock in rocks {
    world.section.strata.lay(rock)
    for x in 0..columns { world.section.strata.deposit(x, thickness) }
  }

  world
}

test "all that's poured lands, even at an end or from underground" {
  has_rivers = each(true, false)
  place = each(vec2(20, 1800), vec2(-5, 1800), vec2(330, 200))
  var world = World(:pillows, 1)
  hold(edit world, :pour(:ironstone), place, 10, has_rivers: has_rivers)

  // Once the rivers are running again, they may wear some of it away.
  for _ in 0..150 {
    run(edit world, 1, has_rivers: has_rivers)
    if world.sea.is_settling { break }
    if world.pour.grains.is_empty() { expect amount_of(world, :ironstone) == 10 * rock_per_tick }
  }

  expect world.pour.grains.is_empty() and world.sea.is_settling == has_rivers
}

test "sand that's still falling lands as sand, though she has begun to pour clay elsewhere" {
  var world = World(:bare, 1)
  hold(edit world, :pour(:sand), vec2(80, 1500), 60, pace: 0)
  run(edit world, 30, pace: 0)
  hold(edit world, :pour(:clay), vec2(240, 1500), 60, pace: 0)
  run(edit world, 300, pace: 0)
  expect [Rock.sand, :clay].map(rock => amount_of(world, rock, to: 160)) == [60 * rock_per_tick, 0]
  expect [Rock.sand, :clay].map(rock => amount_of(world, rock, from: 160))
    == [0, 60 * rock_per_tick]
}

test "changing the rock halfway through a pour lands as much of each, in one bed each" {
  var world = World(:bare, 1)
  hold(edit world, :pour(:sand), vec2(160, 1500), 60, pace: 0)
  hold(edit world, :pour(:clay), vec2(160, 1500), 60, pace: 0)
  run(edit world, 300, pace: 0)
  (sand, clay) = (amount_of(world, :sand), amount_of(world, :clay))
  expect sand + clay == 120 * rock_per_tick and (sand - clay).abs() <= clay / 20
  expect world.section.strata.bed_count() == 2
}

test "once her heaps have deepened the sea, what she pours into it still lands where she pours" {
  set_time_limit(4m)
  var world = World(:bare, 1)
  for k in 0..20 {
    hold(edit world, :pour(:sand), vec2(F32(20 + k % 4 * 25), 2000), 300)
  }

  run(edit world, 300)
  expect world.sea.level - world.section.surface(240) > 400 * meter

  hold(edit world, :pour(:ironstone), vec2(240, 1500), 20)
  run(edit world, 300)
  expect amount_of(world, :ironstone, from: 210, to: 271) == 20 * rock_per_tick
}

test "the salt leaves the columns that are poured on" {
  has_rivers = each(true, false)
  var poured = World(:pillows, 1)
  var untouched = copy poured
  hold(edit poured, :pour(:sand), vec2(82, 1800), 120, has_rivers: has_rivers)
  run(edit poured, 240, has_rivers: has_rivers)
  run(edit untouched, 360, has_rivers: has_rivers)
  expect poured.section.salt.thickness[82] < untouched.section.salt.thickness[82] - 80 * meter
  expect poured.section.salt.thickness[50] > untouched.section.salt.thickness[50] + 10 * meter
}

test "a pour makes one bed, and the rivers begin another after it" {
  var world = World(:pillows, 1)
  beds = world.section.strata.bed_count()
  hold(edit world, :pour(:ironstone), vec2(80, 1800), 200, has_rivers: true)
  expect world.section.strata.bed_count() == beds + 1
  run(edit world, 300, has_rivers: true)
  expect world.section.strata.bed_count() == beds + 2
}

test "however long she pours, the heap stays in the window" {
  has_rivers = each(true, false)
  var world = World(:pillows, 1)
  hold(edit world, :pour(:sand), vec2(200, 1800), 5000, has_rivers: has_rivers)
  for x in 0..columns { expect world.section.surface(x) < 2650 * meter }
  expect world.view(vec2(960, 600)).to_picture(vec2(200, 2650)).y > 50
}

test "oil that's released in the deepest basin ends up over a dome, in the same bed" {
  has_rivers = each(true, false)
  var world = World(:pillows, 1)
  hold(edit world, :oil, vec2(195, 200), 1, has_rivers: has_rivers)
  run(edit world, 900, has_rivers: has_rivers)
  strata = world.section.strata
  expect strata.released == 240 * 5 * meter and strata.escaped == 0
  expect strata.stacks[140..175].sum(stack => stack.layers[0].oil) > strata.released * 95 / 100
  expect world.oilfield.springs.is_empty()
}

test "oil under a few centimeters of new sand, and no clay, all gets away" {
  // She stops the rivers just as they've begun to lay red sand on the limestone.
  var world = World(:dawn, 1)
  run(edit world, 2761, has_rivers: true)
  cover = world.section.strata.layer(160, 3)
  expect cover.rock == :red_sand and 0 < cover.thickness < 100

  hold(edit world, :oil, world.section.middle_of(Site { x: 160, bed: 2 }), 1)
  run(edit world, 420)
  expect world.section.strata.escaped == world.section.strata.released == 240 * 5 * meter
}

test "a press on the salt, on clay or in the sky releases oil in the nearest porous layer" {
  // The lowest clay in this column runs from 777 to 846 meters.
  section = World(:pillows, 1).section
  bed_near = [-500, 300, 790, 830, 5000].map(
    height => section.porous_site_near(vec2(F32(82), F32(height)))?.bed
  )
  expect bed_near == [0, 0, 0, 2, 6]
}

test "a drop stays above the salt and below the uppermost clay" {
  has_rivers = each(true, false)
  var world = World(:pillows, 1)
  place = each(vec2(195, 200), vec2(205, 450), vec2(110, 680))
  hold(edit world, :oil, place, 1, has_rivers: has_rivers)
  for _ in 0..40 {
    run(edit world, 5, has_rivers: has_rivers)
    expect not world.oilfield.drops.is_empty()
    for drop in world.oilfield.drops {
      at = drop.place(world.section)
      x = at.x.to_int_clamped(0, columns - 2)
      (left, right) = (world.section.roof(x, 3), world.section.roof(x + 1, 3))
      expect at.y <= meters(max(left, right))
      expect at.y >= meters(min(world.section.salt.top(x), world.section.salt.top(x + 1)))
    }
  }
}

test "a well drains the pool that it ends in, and not one that it stops short of" {
  has_rivers = each(true, false)
  var world = world_with_pool(has_rivers: has_rivers)
  hold(
    edit world,
    :well,
    world.section.middle_of(Site { x: 157, bed: 2 }),
    5,
    has_rivers: has_rivers,
  )
  run(edit world, 300, has_rivers: has_rivers)
  expect world.section.strata.pumped == 0

  hold(edit world, :well, vec2(157, 900), 5, has_rivers: has_rivers)
  run(edit world, 2000, has_rivers: has_rivers)
  expect world.oilfield.wells.map(well => well.site.bed) == [2, 0]
  expect world.section.strata.pumped > world.section.strata.released * 9 / 10
}

test "digging lets the salt rise, lays it bare and drains the trap, but takes no salt" {
  has_rivers = each(true, false)
  var world = world_with_pool(has_rivers: has_rivers)
  top = world.section.salt.top(157)
  hold(edit world, :well, vec2(157, 900), 1, has_rivers: has_rivers)
  hold(edit world, :dig, vec2(157, 900), 400, has_rivers: has_rivers)
  expect world.oilfield.wells.is_empty()
  expect world.section.strata.stacks[157].thickness < 5 * meter
  expect world.section.salt.top(157) > top + 100 * meter
  expect world.section.strata.escaped > world.section.strata.released / 2
}

fn rock_at(world: World, x: X) -> Int { world.section.strata.stacks[x].thickness }

test "with the rivers on, digging gets through 400 meters of rock in a few seconds" {
  pace = each(1, 5)
  var world = World(:pillows, 1)
  expect rock_at(world, 82) > 400 * meter
  hold(edit world, :dig, vec2(82, 900), 120, has_rivers: true, pace: pace)
  expect rock_at(world, 82) < 140 * meter
  hold(edit world, :dig, vec2(82, 900), 240, has_rivers: true, pace: pace)
  expect rock_at(world, 82) < 5 * meter
  expect world.section.salt.thickness.sum() == columns * 540 * meter
}

test "with the rivers on, digging breaks a trap open" {
  var world = World(:pillows, 1)
  hold(edit world, :oil, world.section.middle_of(Site { x: 157, bed: 0 }), 1, has_rivers: true)
  run(edit world, 420, has_rivers: true)
  expect world.section.strata.released == 240 * 5 * meter and world.section.strata.escaped == 0
  hold(edit world, :dig, vec2(157, 900), 600, has_rivers: true)
  expect world.section.strata.escaped > world.section.strata.released / 2
}

test "as soon as she stops digging, the rivers begin to fill the hole" {
  var world = World(:pillows, 1)
  before = rock_at(world, 202)
  hold(edit world, :dig, vec2(202, 900), 120, has_rivers: true)
  dug = rock_at(world, 202)
  expect dug < before - 250 * meter
  run(edit world, 1, has_rivers: true)
  expect world.sea.is_settling
  run(edit world, 299, has_rivers: true)
  expect world.section.strata.stacks[202].surface_rock() == world.sea.rock()
  expect rock_at(world, 202) > dug + 100 * meter
}

// How much rock goes from a column while she digs at it.
fn cut(take world: World, x: X, ticks: Int, has_rivers: Bool, pace: Int) -> Int {
  before = rock_at(world, x)
  hold(edit world, :dig, vec2(F32(x), 900), ticks, has_rivers: has_rivers, pace: pace)
  before - rock_at(world, x)
}

test "wherever she digs, and for however long, the rivers make no odds to the depth" (
  digs: [(X, u8); 4],
  is_fast: Bool,
) {
  set_time_limit(4m)
  world = World(:pillows, 1)
  pace = if is_fast { 5 } else { 1 }
  for (x, ticks) in digs {
    (on, off) = (cut(world, x, ticks, true, pace), cut(world, x, ticks, false, pace))
    expect (on - off).abs() <= off / 10
  }
}

// Level salt under 300 meters of rock, in beds of equal thickness that have all set hard.
fn world_with_beds(count: Int) -> World {
  var world = World(:bare, 1)
  for bed in 0..count {
    world.section.strata.lay(if bed % 2 == 0 { :sand } else { :clay })
    for x in 0..columns { world.section.strata.deposit(x, 300 * meter / count) }
  }

  world.section.strata.lay(:limestone)
  world
}

test "many thin beds are dug as quickly as one thick one" {
  (count, ticks) = (each(10, 300), each(1, 30, 100))
  thick = cut(world_with_beds(1), 160, ticks, false, 1)
  thin = cut(world_with_beds(count), 160, ticks, false, 1)
  expect thick > ticks * 2 * meter and (thin - thick).abs() <= thick / 10
}

test "a spring that's held open fills its own side of a bare dome, and never the other" {
  has_rivers = each(true, false)
  var world = World(:pillows, 1)
  hold(edit world, :dig, vec2(157, 900), 400, has_rivers: has_rivers)
  for _ in 0..1500 {
    apply_held(edit world, :dig, vec2(157, 900), next_press(world))
    hold(edit world, :oil, vec2(175, 0), 1, has_rivers: has_rivers)
  }

  expect world.section.strata.released == 1500 * 5 * meter
  expect world.section.strata.stacks[..150].all(stack => stack.oil == 0)
}

test "a bed with even a trace of oil can be any rock but clay" {
  var world = World(:pillows, 1)
  _ = world.section.strata.release_oil(columns - 1, 2, 1)
  before = copy world
  expect world.change(:bed(2), :clay) == :has_oil and world == before
  expect world.change(:bed(2), :ironstone) is none
  expect world.section.strata.layer(columns - 1, 2).oil == 1
}

// Something that the student does: a tool, held for some ticks at a place that may be out of
// bounds.
data Gesture { tool: Tool, across: u8, up: u8, ticks: Ticks }
type Ticks = Int where 0 <= it <= 40

test "whatever she does, the salt is all there and the oil is all accounted for" (
  gestures: [Gesture; 6],
) {
  set_time_limit(4m)
  var world = World(:dawn, 1)
  for gesture in gestures {
    place = vec2(F32(gesture.across) * 1.4 - 20, F32(gesture.up) * 12 - 400)
    hold(edit world, gesture.tool, place, gesture.ticks, has_rivers: true)
  }

  strata = world.section.strata
  underground = strata.stacks.sum(stack => stack.layers.sum(layer => layer.oil))
  expect world.section.salt.thickness.sum() == columns * 540 * meter
  expect strata.released == underground + strata.escaped + strata.pumped
}

// One pour, and the wait before the next.
data Helping { rock: Rock, across: u8, up: u8, ticks: Ticks, gap: Ticks }

// Only the grains move here, since rock that slides may mix into a younger bed.
test "however her pours overlap, each rock lands in the amount that she poured" (
  helpings: [Helping; 5],
) {
  set_time_limit(4m)
  var world = World(:bare, 1)
  for helping in helpings {
    place = vec2(F32(helping.across) + 32, F32(helping.up) * 10)
    for tick in 0..helping.ticks + helping.gap {
      if tick < helping.ticks {
        apply_held(edit world, :pour(helping.rock), place, next_press(world))
      }

      world.pour.step(edit world.section, world.sea.level)
    }
  }

  while not world.pour.grains.is_empty() { world.pour.step(edit world.section, world.sea.level) }
  for rock in Rock.all {
    ticks = helpings.sum(helping => if helping.rock == rock { Int(helping.ticks) } else { 0 })
    expect amount_of(world, rock) == ticks * rock_per_tick
  }

  // Every bed costs time in every frame, so a pour mustn't make more than one.
  expect world.section.strata.bed_count() <= 1 + helpings.size
}

test "left alone, an old landscape has domes and welds, and comes to rest" {
  set_time_limit(4m)
  var world = World(:walls, each(0, 7, 999))
  run(edit world, 2500, has_rivers: true)
  thickness = world.section.salt.thickness
  expect sea.is_full(world.section) and not world.sea.is_settling
  expect world.section.strata.bed_count() < 20
  expect thickness.count(it => it == 0) > 20 and thickness.any(it => it > 2 * 540 * meter)
}
