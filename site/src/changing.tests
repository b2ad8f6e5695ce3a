// What changing a bed does to the world.
import shading { vec2 }
import ./helpers/amounts { in_millions, is_about, rock_per_grain, second }
import ./helpers/opening {
  km_10, km_3_3, km_8_1, lower_clay, lowest_sand, new_clay, red_sand, top_limestone, upper_clay,
  upper_sand,
}
import ./helpers/worlds {
  after_a_press, amount_of, apply_held, hold, next_press, run, the_trap_at, use,
  world_with_new_clay,
}
import ./measures { columns, meter }
import ./rock { Rock }
import ./section { Site }
import ./tool { Tool }
import ./traps
import ./world { World }

fn change(edit world: World, bed: Size, rock: Rock) { expect world.change(:bed(bed), rock) is none }

// The beds from the bottom up, which have to be the same in every column.
fn rocks_of(world: World) -> List<Rock> {
  cores = world.section.strata.stacks.map(stack => stack.layers.map(layer => layer.rock))
  expect cores.all(core => core == cores[0])
  cores[0]
}

fn has_trap(world: World, km: F64, bed: Size, oil: F64, room: F64) -> Bool {
  trap = the_trap_at(world, km, bed)
  is_about(in_millions(trap.oil), oil) and is_about(in_millions(trap.room), room)
}

test "a top bed of clay makes two more traps, and changing it back leaves the world as it was" {
  paused = World(:pillows, 1)
  var world = copy paused
  change(edit world, top_limestone, :clay)
  expect rocks_of(world) == [:sand, :clay, :limestone, :red_sand, :clay, :sand, :clay]
  found = traps.find(world.section)
  expect found.size == 12 and traps.find(paused.section).all(trap => found.has(trap))
  expect has_trap(world, 0, upper_sand, oil: 0, room: 26)
  expect has_trap(world, 3.2, upper_sand, oil: 0, room: 38)
  change(edit world, top_limestone, :limestone)
  expect world == paused
}

test "a lid that's turned to sand joins two reservoirs, and is still a bed of its own" {
  var world = World(:pillows, 1)
  change(edit world, lower_clay, :sand)
  expect traps.find(world.section).size == 5
  for (km, room) in [(0.0, 103.0), (3.2, 158.0), (6.2, 364.0), (9.9, 450.0), (12.8, 11.0)] {
    expect has_trap(world, km, red_sand, oil: 0, room: room)
  }

  change(edit world, lower_clay, :ironstone)
  expect rocks_of(world) == [:sand, :ironstone, :limestone, :red_sand, :clay, :sand, :limestone]
}

test "a pool leaks away once its lid is sand" {
  var world = after_a_press(km_3_3, red_sand)
  change(edit world, upper_clay, :sand)
  expect traps.find(world.section).map(it => it.crest.site.bed) == List.filled(5, lowest_sand)
  run(edit world, 15 * second)
  expect is_about(in_millions(world.section.strata.escaped), 60)
}

test "a pool rises to the next lid once its own is limestone" {
  var world = after_a_press(km_3_3, lowest_sand)
  change(edit world, lower_clay, :limestone)
  run(edit world, 15 * second)
  expect has_trap(world, 3.3, red_sand, oil: 60, room: 145) and world.section.strata.escaped == 0

  // None is left behind, so its old bed can now be clay.
  change(edit world, lowest_sand, :clay)
}

test "once a meter of new clay is sand, the only traps are under the two older clays" {
  var world = world_with_new_clay(0)
  before = traps.find(world.section)
  expect has_trap(world, 3.2, top_limestone, oil: 0, room: 20)
  change(edit world, new_clay, :sand)
  expect rocks_of(world)[top_limestone..] == [:limestone, :sand]
  expect traps.find(world.section) == before.filter(it => it.crest.site.bed < upper_clay)
}

test "a bed that's turned to ironstone drives out the last of the salt under it" {
  set_time_limit(4m)
  var heavy = World(:pillows, 1)
  var plain = copy heavy
  change(edit heavy, upper_sand, :ironstone)
  run(edit heavy, 20 * second, pace: 5)
  run(edit plain, 20 * second, pace: 5)
  (under_heavy, under_plain) = (heavy.section.salt.thickness, plain.section.salt.thickness)
  expect under_heavy[km_8_1] == 0 and 885 * meter <= under_heavy[km_10] <= 900 * meter
  expect 25 * meter <= under_plain[km_8_1] <= 35 * meter
  expect 868 * meter <= under_plain[km_10] <= 878 * meter
  expect under_heavy.sum() == under_plain.sum() == columns * 540 * meter
}

test "a spring and a well do nothing while their bed is clay, and go on once it's porous again" {
  var world = World(:pillows, 1)
  for tool in [Tool.oil, :well] {
    place = world.section.middle_of(Site { x: km_3_3, bed: red_sand })
    apply_held(edit world, tool, place, next_press(world))
  }

  change(edit world, red_sand, :clay)
  run(edit world, 2 * second)
  expect world.section.strata.released == 0
  change(edit world, red_sand, :red_sand)
  run(edit world, second)
  expect world.section.strata.released == 300 * meter and world.section.strata.pumped > 0
}

test "drops that are left behind in a bed that becomes clay aren't shown, and then go" {
  var world = World(:pillows, 1)
  use(edit world, :oil, km_8_1, upper_sand, 1)
  run(edit world, 5 * second)
  expect not world.oilfield.drops.any(drop => drop.is_in_clay(world.section))
  change(edit world, upper_sand, :clay)
  expect world.oilfield.drops.any(drop => drop.is_in_clay(world.section))
  run(edit world, 1)
  expect not world.oilfield.drops.any(drop => drop.is_in_clay(world.section))
}

// ## What comes afterward

test "the rivers go on with their own rock, in a new bed" {
  var world = World(:pillows, 1)
  change(edit world, top_limestone, :ironstone)
  run(edit world, 1, has_rivers: true)
  expect rocks_of(world)[top_limestone..] == [:ironstone, :limestone]
}

test "what she pours on a changed bed is another, even of the same rock" {
  rock = each(Rock.clay, :limestone)
  var world = World(:pillows, 1)
  change(edit world, top_limestone, :clay)
  hold(edit world, :pour(rock), vec2(80, 1500), 10, pace: 0)
  expect rocks_of(world)[top_limestone..] == [:clay, rock]
}

test "a bed that's been changed back goes on growing as it would have" {
  var world = World(:pillows, 1)
  var untouched = copy world
  for rock in [Rock.clay, :limestone] {
    change(edit world, top_limestone, rock)
    run(edit world, second, has_rivers: true, pace: 0)
  }

  run(edit untouched, 2 * second, has_rivers: true, pace: 0)
  run(edit world, second, has_rivers: true)
  run(edit untouched, second, has_rivers: true)
  expect world == untouched
}

test "sand that's still falling lands as sand, though its heap has been changed" {
  var world = World(:bare, 1)
  hold(edit world, :pour(:sand), vec2(80, 1500), 2 * second, pace: 0)
  (landed, falling) = (amount_of(world, :sand), world.pour.grains.size * rock_per_grain)
  expect landed > 0 and falling > 0
  change(edit world, 0, :ironstone)

  // Pouring another rock meanwhile mustn't make a bed for each tick.
  hold(edit world, :pour(:clay), vec2(240, 1500), second, pace: 0)
  expect world.section.strata.bed_count() <= 4
  while not world.pour.grains.is_empty() { run(edit world, 1, pace: 0) }

  // A little of the heap may slide onto the new sand, and mix into it.
  expect amount_of(world, :ironstone) + amount_of(world, :sand) == landed + falling
  expect (amount_of(world, :sand) - falling).abs() <= falling / 20
}
