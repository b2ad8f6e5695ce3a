// Any clay at all is a seal, so any clay at all has to be seen.
import shading { Vec2, vec2 }
import test_tabs { BrowserTab, css, open_blank_tab, wait }
import ./helpers/opening { km_3_3, new_clay, top_limestone }
import ./helpers/worlds { world_with_new_clay }
import ./looking { Stuff, hold_at, let_pass, open_world, stuff_of, visit_world }
import ./mapping { open_with_traps, use_at }
import ./measures { X, columns }
import ./section { Site }
import ./view { meters }
import ./world { World }

with test_tabs

// The page, with the rivers stopped a third of a second after the next clay has begun to settle.
pub fn open_with_new_clay(width: Int, height: Int) -> BrowserTab {
  tab = open_blank_tab()
  visit_world(tab)
  tab.resize(width, height)
  while not tab.texts(css("dd")).has("25.8 million years") { wait(67ms) }
  wait(333ms)
  tab.click("Rivers")
  tab
}

pub fn pixel_at(world: World, place: Vec2, width: Int, height: Int) -> (Int, Int) {
  at = world.view(vec2(F32(width), F32(height))).to_picture(place)
  (at.x.floor().to_int_clamped(), at.y.floor().to_int_clamped())
}

// What each pixel shows, from `reach` over one down to `reach` under it.
pub fn stuff_around(tab: BrowserTab, x: Int, y: Int, reach: Int) -> List<Stuff> {
  List.filled_by(
    2 * reach + 1,
    k => stuff_of(tab.color_at(css("canvas"), F64(x) + 0.5, F64(y - reach + k) + 0.5)),
  )
}

fn note_at(tab: BrowserTab, x: Int, y: Int) -> Text {
  tab.set_gpu_drawing(false)
  tab.point_at(css("canvas"), F64(x) + 0.5, F64(y) + 0.5)
  wait(140ms)
  tab.texts(css(".note")).first() else ""
}

test "a meter of clay shows as a line between the oil and the sea, until she digs through it" {
  set_time_limit(8m)
  (width, height) = each((1280, 720), (390, 800))
  tab = open_with_new_clay(width, height)
  early = world_with_new_clay(0)
  (x, in_limestone) =
    pixel_at(early, early.section.middle_of(Site { x: km_3_3, bed: top_limestone }), width, height)
  tab.click("Oil")
  hold_at(tab, x, in_limestone, 0s)
  tab.pointer_up()
  let_pass(tab, 15s)
  expect tab.texts(css("dt")) == ["Age", "Salt", "Oil in the rock"]

  world = world_with_new_clay(15)
  (_, ground) = pixel_at(world, world.section.ground(km_3_3), width, height)
  core = stuff_around(tab, x, ground, 5)
  expect core.count(it => it == :clay) >= 2
  line = core.find(:clay) else panic("there's clay")
  expect core[..line].has(:water) and core[line..].has(:oil)
  for k, stuff in core {
    if stuff == :clay { expect note_at(tab, x, ground - 5 + k).starts_with("Clay") }
  }

  tab.click("Dig")
  hold_at(tab, x, ground, 110ms)
  tab.pointer_up()
  let_pass(tab, 1s)
  floor = stuff_around(tab, x, ground + 4, 8).first_where(it => it != :water and it != :other)
  expect floor is some(:limestone | :sand | :oil)
  expect tab.texts(css("dt")).has("Leaked")
}

// The height of each bed of clay that's in this column and all those near it. It's none where clay
// begins or ends, since a frame more or less could move that place.
fn clay_floors(world: World, x: X) -> List<F32>? {
  strata = world.section.strata
  var floors = List<F32>()
  for bed, layer in strata.stacks[x].layers {
    if layer.rock != :clay { continue }
    near = strata.stacks[max(x - 3, 0)..min(x + 4, columns)].map(it => it.layers[bed].thickness > 0)
    if near.has(true) and near.has(false) { return none }
    if layer.thickness > 0 {
      floors.push(meters(world.section.roof(x, bed) - layer.thickness))
    }
  }

  floors
}

test "in any window, every bed of clay is two pixels thick or more, all across the section" {
  set_time_limit(8m)
  tab = open_with_new_clay(957, 600)
  tab.click("Pause")
  world = world_with_new_clay(0)
  expect world.section.strata.stacks.count(it => 0 < it.layers[new_clay].thickness < 2000) > 100
  for (width, height) in [(1280, 720), (390, 800), (280, 500)] {
    tab.resize(width, height)
    let_pass(tab, 0s)
    for x in 2..columns by 9 {
      for floor in clay_floors(world, x) else [] {
        (across, down) = pixel_at(world, vec2(F32(x), floor), width, height)
        expect stuff_around(tab, across, down - 3, 4).count(it => it == :clay) >= 2
      }
    }
  }
}

// Each thing that's at least two pixels thick there, from the top down.
fn bands(tab: BrowserTab, x: Int, y: Int, reach: Int) -> List<Stuff> {
  var found = List<Stuff>(), last = Stuff.other
  for stuff in stuff_around(tab, x, y, reach) {
    if stuff == last and stuff != :other and found.last() != stuff { found.push(stuff) }
    last = stuff
  }

  found
}

test "thin clay shows under a heap and under grass, and none shows on the heap's bare side" {
  set_time_limit(8m)
  tab = open_with_new_clay(957, 600)
  for (rock, time) in [("Sand", 4s), ("Clay", 0s)] {
    tab.click(rock)
    hold_at(tab, 120, 130, time)
    tab.pointer_up()
    tab.set_gpu_drawing(false)
    wait(3s)
  }

  let_pass(tab, 0s)
  expect bands(tab, 12, 186, 7) == [:plant, :clay, :limestone]
  expect bands(tab, 95, 236, 44) == [:water, :clay, :sand, :clay, :limestone]
  expect bands(tab, 162, 220, 18) == [:water, :sand, :clay, :limestone]
}

test "no needle of clay stands on the walls of a deep hole, to be seen, named or changed" {
  set_time_limit(8m)
  tab = open_with_traps()
  for button in ["Traps", "Pause"] { tab.click(button) }
  use_at(tab, "Dig", vec2(810, 100), 8s)
  wait(10s)
  expect note_at(tab, 847, 260) == "" and note_at(tab, 847, 290) == ""
  for button in ["Ironstone", "Change"] { tab.click(button) }
  use_at(tab, "Change", vec2(847, 260), 140ms)
  expect tab.has_text(css(".title"), "There's no rock to change in the sea or the sky.")
  expect note_at(tab, 170, 340).starts_with("Clay")

  // These rows cross the sea over the top of each wall, and clay has far more red in it than that.
  let_pass(tab, 0s)
  for x in 772..849 {
    for y in [305, 320, 335] {
      expect tab.color_at(css("canvas"), F64(x) + 0.5, F64(y) + 0.5).r < 45
    }
  }
}

test "on Pause, a meter of new clay can be seen and pointed at, bare and then under ironstone" {
  set_time_limit(8m)
  tab = open_with_new_clay(1280, 720)
  tab.click("Pause")
  world = world_with_new_clay(0)
  (x, ground) = pixel_at(world, world.section.ground(80), 1280, 720)
  for cover in [Stuff.water, :ironstone] {
    if cover == :ironstone { use_at(tab, "Ironstone", vec2(320, 240), 500ms) }
    let_pass(tab, 3s)
    core = stuff_around(tab, x, ground, 7)
    expect core[0] == cover and core.count(it => it == :clay) >= 2
    for k, stuff in core {
      if stuff == :clay { expect note_at(tab, x, ground - 7 + k).starts_with("Clay") }
    }
  }
}
