// Helpers for the tests that play a world without the page. `level_world` and `soaked_world` are in
// world.tests, since only that may reach inside a World.
import shading { Vec2, vec2 }
import ../mark { Mark }
import ../measures { X, columns }
import ../rock { Rock }
import ../section { Site }
import ../tool { Press, Tool }
import ../traps { Trap }
import ../world { World }
import ./amounts { is_at, second }

// ## Playing

// `pace` is the steps to a tick, which is 0 at Pause, 1 at Play and 5 at Fast.
pub fn run(edit world: World, ticks: Int, has_rivers: Bool = false, pace: Int = 1) {
  for _ in 0..ticks {
    world.tick()
    for _ in 0..pace { world.step(has_rivers: has_rivers) }
  }
}

// A number for a new press, which no spring or well has.
pub fn next_press(world: World) -> Int {
  field = world.oilfield
  1 + ((field.springs.map(it => it.press) + field.wells.map(it => it.press)).max() else 0)
}

// One tick's use of a tool that's being held, in which Change does nothing.
pub fn apply_held(edit world: World, tool: Tool, place: Vec2, number: Int) {
  var mark = Mark()
  press = Press { number, is_new: false, place, tool, rock: :red_sand }
  _ = press.apply(edit world, edit mark, world.view(vec2(1280, 720)))
}

pub fn hold(
  edit world: World,
  tool: Tool,
  place: Vec2,
  ticks: Int,
  has_rivers: Bool = false,
  pace: Int = 1,
) {
  number = next_press(world)
  for _ in 0..ticks {
    apply_held(edit world, tool, place, number)
    run(edit world, 1, has_rivers: has_rivers, pace: pace)
  }
}

// Holds a tool at the middle of a layer.
pub fn use(edit world: World, tool: Tool, x: X, bed: Size, ticks: Int, has_rivers: Bool = false) {
  hold(edit world, tool, world.section.middle_of(Site { x, bed }), ticks, has_rivers: has_rivers)
}

// ## Worlds to begin from

// The world 15 seconds after one press of Oil.
pub fn after_a_press(x: X, bed: Size, has_rivers: Bool = false) -> World {
  var world = World(:pillows, 1)
  use(edit world, :oil, x, bed, 1, has_rivers: has_rivers)
  run(edit world, 15 * second, has_rivers: has_rivers)
  world
}

// A world with a pool in its lowest bed, over the dome at column 157.
pub fn world_with_pool(has_rivers: Bool = false) -> World {
  var world = World(:pillows, 1)
  hold(edit world, :oil, vec2(157, 900), 1, has_rivers: has_rivers)
  run(edit world, 400, has_rivers: has_rivers)
  world
}

// The world some seconds after `open_with_new_clay`, give or take a frame.
pub fn world_with_new_clay(seconds: Int) -> World {
  var world = World(:pillows, 1)
  run(edit world, 760, has_rivers: true)
  run(edit world, seconds * second)
  world
}

// ## Reading

pub fn amount_of(world: World, rock: Rock, from: Int = 0, to: Int = columns) -> Int {
  world.section.strata.stacks[from..to].sum(stack => {
    stack.layers.sum(layer => if layer.rock == rock { layer.thickness } else { 0 })
  })
}

// The trap whose crest is in this bed, about this far from the left edge.
pub fn the_trap_at(world: World, km: F64, bed: Size) -> Trap {
  traps.find(world.section)
      .first_where(it => is_at(it.crest.site.x, km) and it.crest.site.bed == bed)
    else panic("there's a trap there")
}
