// Porous beds that touch are one reservoir. The working is plain, and shares nothing with the code
// that levels a pool.
import ./landmarks
import ./measures { X, columns, meter }
import ./section { Section, Site }
import ./tool { Tool }
import ./world { World, hold, run }

// ## The opening landscape

// The first two are beds. The others are columns, named for how far they are from the left edge.
const limestone = 2
const red_sand = 3
const km_3_3 = 82
const km_6_3 = 157

const second = 60

fn use(edit world: World, tool: Tool, x: X, bed: Size, ticks: Int, has_rivers: Bool = false) {
  hold(edit world, tool, world.section.middle_of(Site { x, bed }), ticks, has_rivers: has_rivers)
}

// The world 15 seconds after one press of Oil.
fn after_a_press(x: X, bed: Size, has_rivers: Bool = false) -> World {
  var world = World(:pillows, 1)
  use(edit world, :oil, x, bed, 1, has_rivers: has_rivers)
  run(edit world, 15 * second, has_rivers: has_rivers)
  world
}

fn million_barrels(oil: Int) -> F64 { F64(oil) * 50 / 1e6 }

fn million_barrels_in(world: World, bed: Size) -> F64 {
  million_barrels(world.section.strata.stacks.sum(stack => stack.layers[bed].oil))
}

// The least and the greatest height at which oil meets water within a layer, at 6.3 km.
fn undersides(section: Section) -> (Int, Int) {
  var heights = List<Int>()
  for x in km_6_3 - 40..km_6_3 + 40 {
    for bed, layer in section.strata.stacks[x].layers {
      if 0 < layer.oil < layer.thickness { heights.push(section.underside(x, bed)) }
    }
  }

  (heights.min() else panic("there's a pool"), heights.max() else panic("there's a pool"))
}

fn trap_count(section: Section) -> Int { landmarks.find(section).count(it => it.kind == :trap) }

test "a pool fills the red sand and the limestone to one level, whichever it was released in" {
  world = after_a_press(km_6_3, each(red_sand, limestone))
  expect million_barrels(world.section.strata.oil()) == 60
  expect 33 <= million_barrels_in(world, limestone) <= 39
  expect trap_count(world.section) == 1

  (lowest, highest) = undersides(world.section)
  crest = List.filled_by(40, k => world.section.roof(140 + k, red_sand)).max() else 0
  expect highest - lowest <= 5 * meter and (crest - lowest - 59 * meter).abs() <= 2 * meter
}

test "a pool in two beds stays level while the rivers keep the dome rising" {
  world = after_a_press(km_6_3, red_sand, has_rivers: true)
  (lowest, highest) = undersides(world.section)
  expect highest - lowest <= 5 * meter and million_barrels_in(world, limestone) > 33
}

test "a well in the limestone pumps the oil that was released in the red sand" {
  var world = after_a_press(km_6_3, red_sand)
  use(edit world, :well, km_6_3, limestone, 1)
  run(edit world, 30 * second)
  expect million_barrels(world.section.strata.pumped) > 50
}

test "a pool that only just reaches the limestone leaves it nearly dry" {
  expect million_barrels_in(after_a_press(km_3_3, red_sand), limestone) < 1
}

test "a trap fills in both of its beds before it spills" {
  var world = World(:pillows, 1)
  use(edit world, :oil, km_3_3, red_sand, 12 * second)
  run(edit world, 30 * second, pace: 5)
  strata = world.section.strata
  expect million_barrels(strata.released).round() == 240 and strata.escaped == 0
  expect 140 <= million_barrels(strata.stacks[km_3_3 - 35..=km_3_3 + 35].sum(it => it.oil)) <= 160
}

test "sand that stands far above a pool's underside stays dry, since there's clay between them" {
  var world = World(:pillows, 1)
  use(edit world, :oil, km_6_3, red_sand, 10 * second)
  run(edit world, 15 * second)
  (_, highest) = undersides(world.section)
  expect world.section.roof(km_6_3, 0) > highest + 70 * meter
  expect world.section.strata.stacks.all(stack => stack.layers[0].oil == 0)
}
