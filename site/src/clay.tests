// Any clay at all is a seal, so any clay at all has to be seen.
import shading { Vec2, floor, vec2 }
import test_tabs { BrowserTab, css, wait }
import ./helpers/opening { km_3_3, new_clay, top_limestone }
import ./helpers/page { change_bed, note_at, open_page, open_with_new_clay, press_at, two_frames }
import ./helpers/pixels { Stuff, let_pass, pixel_of, stuff_around }
import ./helpers/worlds { world_with_new_clay }
import ./measures { X, columns }
import ./world { World }

with test_tabs

// Wherever a core that was taken around a pixel shows clay, the note says so.
fn expect_clay_is_named(tab: BrowserTab, at: Vec2, core: [Stuff]) {
  for k, stuff in core {
    middle = at + vec2(0.5, F32(k - core.size / 2) + 0.5)
    if stuff == :clay { expect note_at(tab, middle).starts_with("Clay") }
  }
}

test "a meter of clay shows as a line between the oil and the sea, until she digs through it" {
  set_time_limit(8m)
  (width, height) = each((1280, 720), (390, 800))
  tab = open_with_new_clay(width, height)
  in_limestone = pixel_of(world_with_new_clay(0), :layer(km_3_3, top_limestone), width, height)
  press_at(tab, in_limestone.map(floor), tool: "Oil", held: two_frames)
  let_pass(tab, 15s)
  expect tab.texts(css("dt")) == ["Age", "Salt", "Oil in the rock"]

  ground = pixel_of(world_with_new_clay(15), :ground(km_3_3), width, height).map(floor)
  core = stuff_around(tab, ground, 5)
  expect core.count(it => it == :clay) >= 2
  line = core.find(:clay) else panic("there's clay")
  expect core[..line].has(:water) and core[line..].has(:oil)
  expect_clay_is_named(tab, ground, core)

  press_at(tab, ground, tool: "Dig", held: 250ms)
  let_pass(tab, 1s)
  dug = stuff_around(tab, ground + vec2(0, 4), 8).first_where(it => it != :water and it != :other)
  expect dug is some(:limestone | :sand | :oil)
  expect tab.texts(css("dt")).has("Leaked")
}

// The height of each bed of clay that's in this column and all those near it. It's none where clay
// begins or ends, since a frame more or less could move that place.
fn clay_floors(world: World, x: X) -> List<Int>? {
  strata = world.section.strata
  var floors = List<Int>()
  for bed, layer in strata.stacks[x].layers {
    if layer.rock != :clay { continue }
    near = strata.stacks[max(x - 3, 0)..min(x + 4, columns)].map(it => it.layers[bed].thickness > 0)
    if near.has(true) and near.has(false) { return none }
    if layer.thickness > 0 { floors.push(world.section.roof(x, bed) - layer.thickness) }
  }

  floors
}

test "in any window, every bed of clay is two pixels thick or more, all across the section" {
  set_time_limit(8m)
  tab = open_with_new_clay(957, 600)
  tab.click("Pause")
  world = world_with_new_clay(0)
  expect world.section.strata.stacks.count(it => 0 < it.layers[new_clay].thickness < 2000) > 100
  for (width, height) in [(1280, 720), (390, 800), (280, 500)] {
    tab.resize(width, height)
    let_pass(tab, 0s)
    for x in 2..columns by 9 {
      for up in clay_floors(world, x) else [] {
        at = pixel_of(world, :height(x, up), width, height)
        expect stuff_around(tab, at - vec2(0, 3), 4).count(it => it == :clay) >= 2
      }
    }
  }
}

// Each thing that's at least two pixels thick there, from the top down.
fn bands(tab: BrowserTab, at: Vec2, reach: Int) -> List<Stuff> {
  var found = List<Stuff>(), last = Stuff.other
  for stuff in stuff_around(tab, at, reach) {
    if stuff == last and stuff != :other and found.last() != stuff { found.push(stuff) }
    last = stuff
  }

  found
}

test "thin clay shows under a heap and under grass, and none shows on the heap's bare side" {
  set_time_limit(8m)
  tab = open_with_new_clay(957, 600)
  for (rock, time) in [("Sand", 4s), ("Clay", 0s)] {
    press_at(tab, vec2(120, 130), tool: rock, held: time + two_frames)
    wait(3s)
  }

  let_pass(tab, 0s)
  expect bands(tab, vec2(12, 186), 7) == [:plant, :clay, :limestone]
  expect bands(tab, vec2(95, 236), 44) == [:water, :clay, :sand, :clay, :limestone]
  expect bands(tab, vec2(162, 220), 18) == [:water, :sand, :clay, :limestone]
}

test "no needle of clay stands on the walls of a deep hole, to be seen, named or changed" {
  set_time_limit(8m)
  tab = open_page(["Rivers"])
  tab.click("Pause")
  press_at(tab, vec2(810, 100), tool: "Dig", held: 8s)
  wait(10s)
  expect note_at(tab, vec2(847.5, 260.5)) == "" and note_at(tab, vec2(847.5, 290.5)) == ""
  change_bed(tab, vec2(847, 260), into: "Ironstone")
  expect tab.has_text(css(".title"), "There's no rock to change in the sea or the sky.")
  expect note_at(tab, vec2(170.5, 340.5)).starts_with("Clay")

  // These rows cross the sea over the top of each wall, and clay has far more red in it than that.
  let_pass(tab, 0s)
  for x in 772..849 {
    for y in [305, 320, 335] {
      expect tab.color_at(css("canvas"), F64(x) + 0.5, F64(y) + 0.5).r < 45
    }
  }
}

test "on Pause, a meter of new clay can be seen and pointed at, bare and then under ironstone" {
  set_time_limit(8m)
  tab = open_with_new_clay(1280, 720)
  tab.click("Pause")
  ground = pixel_of(world_with_new_clay(0), :ground(80)).map(floor)
  for cover in [Stuff.water, :ironstone] {
    if cover == :ironstone {
      press_at(tab, vec2(320, 240), tool: "Ironstone", held: 500ms)
    }

    let_pass(tab, 3s)
    core = stuff_around(tab, ground, 7)
    expect core[0] == cover and core.count(it => it == :clay) >= 2
    expect_clay_is_named(tab, ground, core)
  }
}
