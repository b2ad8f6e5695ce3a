// The Traps switch, and what the page shows while it's on.
import shading { Vec2, floor, vec2 }
import test_tabs { BoundingBox, BrowserTab, TestColor, css, open_blank_tab, open_tab, wait }
import ./helpers/amounts { is_about, second }
import ./helpers/opening { km_3_3, km_6_3, limestone, red_sand }
import ./helpers/page {
  begin_landscape, buttons_on, expect_clear_advice, expect_readable_tools, figure,
  has_overlapping_labels, is_inside, numbers_in, open_page, open_with_new_clay, point_at, press_at,
  two_frames, visit_world,
}
import ./helpers/pixels { color_at, let_pass, pixel_of, stuff_around, stuff_of }
import ./helpers/worlds { after_a_press, run, the_trap_at, use, world_with_new_clay }
import ./measures { columns }
import ./tool { tools }
import ./traps { Trap }
import ./world { World }

with test_tabs

test "Traps starts off, has the key T, and leaves the other switches and the tool alone" {
  tab = open_tab("/")
  expect tab.attribute("Traps", "aria-pressed") == "false"
  tab.press("s")
  tab.press("t")
  expect buttons_on(tab) == ["Red sand", "Play", "Rivers", "Pressure", "Traps"]
  tab.click("Traps")
  expect buttons_on(tab) == ["Red sand", "Play", "Rivers", "Pressure"]
}

test "the help explains traps and spill points, and gives the key" {
  tab = open_tab("/")
  tab.click("Help")
  expect tab.has_text(css(".help"), "under one crest, down to its spill point")
  expect tab.has_text(css(".help dl"), "Traps")
}

test "every button fits a narrow window, and no switch's name runs over its button" {
  tab = open_tab("/")
  for width in [280, 390, 760, 900] {
    tab.resize(width, 600)
    expect is_inside(tab, "button", width, 600)
    expect tab.bounding_box("Pressure").width >= 42 and tab.bounding_box("Traps").width >= 28
  }
}

test "the nine tools can be read in any window, and no tool's advice overlaps the figures" {
  set_time_limit(8m)
  tab = open_page(["Rivers", "Traps"])
  for width in [280, 320, 419, 420, 759, 760, 899, 900, 1280] {
    tab.resize(width, 600)
    for key in 1..=9 {
      tab.press("{key}")
      expect_clear_advice(tab)
    }

    expect_readable_tools(tab, width, 600)
  }

  // This is the longest advice. The tools still lie over the bedrock, which is the last 180 pixels.
  tab.resize(280, 600)
  begin_landscape(tab, "Bare salt, all yours")
  wait(two_frames)
  expect tab.has_text(css(".title"), "no trap")
  expect_clear_advice(tab)
  expect tab.bounding_box(css(".tools")).y >= 440
}

test "the note tells of a trap under the mouse or the ring, and only while Traps is on" {
  set_time_limit(8m)
  tab = open_page(["Rivers", "Traps"])
  press_at(tab, pixel_of(World(:pillows, 1), :layer(km_3_3, red_sand)), tool: "Oil")
  wait(15s)
  expect tab.texts(css(".note span")) == ["Trap: 60 of 146 million barrels, 88 m tall"]

  // The ring begins in the middle of the window, which is in the salt.
  for key in ["right", "left"] { tab.press_in(css("canvas"), key) }
  wait(two_frames)
  expect tab.count(css(".note")) == 1 and tab.count(css(".note span")) == 0
  for _ in 0..5 { tab.press("up") }
  wait(two_frames)
  expect tab.texts(css(".note span")).any(line => line.starts_with("Trap: 0 of 20"))
  tab.press("t")
  wait(two_frames)
  expect tab.count(css(".note")) == 1 and tab.count(css(".note span")) == 0
}

test "on bare salt the advice says that there's no trap, until she seals some sand" {
  set_time_limit(8m)
  tab = open_page(["Rivers", "Traps"])
  expect not tab.has_text(css(".title"), "no trap")
  begin_landscape(tab, "Bare salt, all yours")
  tab.click("Pause")
  for (rock, time) in [("Sand", 2s), ("Clay", 6s)] {
    wait(two_frames)
    expect tab.has_text(css(".title"), "There's no trap here. A trap needs porous rock under clay.")
    press_at(tab, vec2(640, 300), tool: rock, held: time)
    wait(4s)
  }

  expect not tab.has_text(css(".title"), "no trap")
  point_at(tab, vec2(640, 435))
  line = tab.texts(css(".note span"))[0]
  expect line.starts_with("Trap: 0 of ") and line.ends_with(" m tall, sealed all round")

  // The pour may be a frame short of its two seconds.
  expect is_about(numbers_in(line)[1], 216)

  tab.resize(280, 500)
  point_at(tab, vec2(140, 293))
  expect tab.count(css(".note span")) == 1 and is_inside(tab, ".note", 280, 500)
}

// ## Labels

// The figures in each label of a kind, and then how many kilometers along its middle is.
fn labels_of(tab: BrowserTab, kind: Str) -> List<List<F64>> {
  boxes = tab.bounding_boxes(css(".label.{kind}"))
  List.filled_by(boxes.size, k => {
    numbers_in(tab.texts(css(".label.{kind}"))[k]) + [(boxes[k].x + boxes[k].width / 2) / 100]
  })
}

fn reads(label: [F64], figures: [F64], km: F64) -> Bool {
  label.size == figures.size + 1
    and (label[figures.size] - km).abs() <= 0.2
    and List.filled_by(figures.size, k => is_about(label[k], figures[k])).all(it => it)
}

test "of the ten empty traps that the page opens with, the five largest have labels" {
  set_time_limit(8m)
  tab = open_page(["Rivers", "Traps"])
  tab.click("Pause")
  shown = labels_of(tab, "empty_trap")
  expect shown.size == 5 and tab.count(css(".label")) == 7
  for (room, km) in [(282.0, 9.9), (240.0, 3.3), (236.0, 6.2), (228.0, 9.9), (200.0, 6.2)] {
    expect shown.any(label => reads(label, [room], km))
  }
}

test "a trap's figures take the place of its old label, until she presses T" {
  set_time_limit(8m)
  tab = open_page(["Rivers", "Traps"])
  press_at(tab, pixel_of(World(:pillows, 1), :layer(km_3_3, red_sand)), tool: "Oil")
  wait(15s)
  expect tab.texts(css(".label.oily_trap")) == ["60 of 146 million barrels"]
  expect reads(labels_of(tab, "oily_trap")[0], [60, 146], 3.3)
  expect not tab.texts(css(".label")).has("Oil trap")
  tab.press("t")
  wait(two_frames)
  expect tab.texts(css(".label")).sorted() == ["Oil trap", "Salt dome", "Salt dome"]
}

test "two full traps have one label, and two again once a well has drained one" {
  set_time_limit(8m)
  tab = open_page(["Rivers", "Traps"])
  press_at(tab, pixel_of(World(:pillows, 1), :layer(km_6_3, red_sand)), tool: "Oil", held: 22s)
  tab.click("Fast")
  wait(30s)
  expect labels_of(tab, "oily_trap") is [both] and reads(both, [390, 430], 6.2)
  press_at(tab, pixel_of(World(:pillows, 1), :layer(km_6_3, limestone)), tool: "Well")
  wait(20s)
  expect labels_of(tab, "oily_trap") is [full, drained]
    and reads(full, [145, 145], 3.3)
    and drained[0] < 15
    and reads(drained[1..], [200], 6.2)
}

test "an empty trap's label hangs under its crest, clear of the oil in the trap above" {
  set_time_limit(8m)
  var world = World(:pillows, 1)
  use(edit world, :oil, km_6_3, red_sand, 22 * second)
  run(edit world, 30 * second, pace: 5)
  (empty, full) = (the_trap_at(world, 6.2, 0), the_trap_at(world, 6.2, red_sand))
  crest = pixel_of(world, :height(empty.crest.site.x, empty.crest.roof))
  top = pixel_of(world, :height(full.crest.site.x, full.crest.roof))
  under_the_oil = pixel_of(world, :height(km_6_3, world.section.roof(km_6_3, limestone - 1)))

  tab = open_page(["Rivers", "Traps"])
  press_at(tab, pixel_of(World(:pillows, 1), :layer(km_6_3, red_sand)), tool: "Oil", held: 22s)
  tab.click("Fast")
  wait(30s)
  tab.click("Pause")
  expect tab.bounding_boxes(css(".label.empty_trap")).any(box => {
    (box.x + box.width / 2 - F64(crest.x)).abs() <= 20 and 0 <= box.y - F64(crest.y) <= 6
  })

  over = tab.bounding_box(css(".label.oily_trap"))
  expect 0 <= F64(top.y) - (over.y + over.height) <= 6
  oil = BoundingBox {
    x: F64(top.x) - 20,
    y: F64(top.y),
    width: 40,
    height: F64(under_the_oil.y - top.y),
  }

  expect not tab.bounding_boxes(css(".label")).any(box => box.overlaps(oil))

  tab.resize(280, 600)
  for tool in tools {
    tab.click(tool.label())
    expect_clear_advice(tab)
    expect_readable_tools(tab, 280, 600)
  }
}

test "in 70 million years, no labels overlap or leave the window" {
  set_time_limit(8m)
  (width, height) = each((1280, 720), (390, 800))
  tab = open_page(["Traps"], width: width, height: height)
  tab.click("Fast")
  while figure(tab, "Age") < 70 {
    wait(200ms)
    expect not has_overlapping_labels(tab) and is_inside(tab, ".label", width, height)
    expect tab.count(css(".label.empty_trap")) > 0
  }
}

test "the labels of traps with oil stay apart and inside any window, even at its edges" {
  set_time_limit(8m)
  tab = open_page(["Rivers", "Traps"])
  opening = World(:pillows, 1)
  for x in [1, km_3_3, km_6_3, columns - 2] {
    for bed in [0, red_sand] {
      press_at(tab, pixel_of(opening, :layer(x, bed)), tool: "Oil")
      wait(500ms)
    }
  }

  tab.click("Pause")
  expect tab.count(css(".label.oily_trap")) == 8
  for width in [200, 280, 759, 760, 2560] {
    for height in [100, 240, 800] {
      tab.resize(width, height)
      wait(two_frames)
      expect not has_overlapping_labels(tab) and is_inside(tab, ".label", width, height)
    }
  }
}

// ## The picture

fn diamond_of(world: World, trap: Trap) -> Vec2 {
  pixel_of(world, :height(trap.spill else panic("it spills"), trap.bottom))
}

// A row of eight pixels, which crosses one stripe of a tint.
fn row_at(tab: BrowserTab, at: Vec2) -> List<TestColor> {
  List.filled_by(8, k => tab.color_at(css("canvas"), F64(at.x) + F64(k - 4), F64(at.y)))
}

fn is_white(color: TestColor) -> Bool { min(color.r, min(color.g, color.b)) > 240 }
fn is_gold(color: TestColor) -> Bool { color.r > 240 and color.g > 225 and color.b < 110 }

fn blue_in(row: [TestColor]) -> Int { row.sum(color => Int(color.b)) / row.size }

test "every trap is tinted down to its line and has a diamond, and nothing else is tinted" {
  set_time_limit(8m)
  tab = open_page(["Rivers", "Traps"])
  tab.click("Pause")
  world = World(:pillows, 1)
  found = traps.find(world.section)
  inside =
    found.map(it => pixel_of(world, :height(it.crest.site.x.clamp(2, 317), it.crest.roof - 9000)))

  // These are below a line, in clay, and in rock that's open to the sea.
  outside = [(113, 0), (113, limestone), (113, red_sand), (km_3_3, 1), (km_3_3, 5)].map(
    ((x, bed)) => pixel_of(world, :layer(x, bed))
  )
  let_pass(tab, 0s)
  (tinted, untinted) = (inside.map(at => row_at(tab, at)), outside.map(at => row_at(tab, at)))
  for trap in found {
    expect row_at(tab, diamond_of(world, trap)).count(is_white) >= 3
  }

  // This is on the far side of a trap from its diamond.
  line = pixel_of(world, :height(60, the_trap_at(world, 3.3, 0).bottom))
  expect [F32(-1), 0, 1].any(down => blue_in(row_at(tab, line + vec2(0, down))) > 190)

  tab.press("t")
  let_pass(tab, 0s)
  for k, at in inside { expect blue_in(tinted[k]) > blue_in(row_at(tab, at)) + 10 }
  expect outside.map(at => row_at(tab, at)) == untinted
  for trap in found {
    expect not row_at(tab, diamond_of(world, trap)).any(is_white)
  }
}

test "the trap that she points at stands out with its diamond, and its oil is still dark" {
  set_time_limit(8m)
  tab = open_page(["Rivers", "Traps"])
  press_at(tab, pixel_of(World(:pillows, 1), :layer(km_3_3, red_sand)), tool: "Oil")
  wait(15s)
  world = after_a_press(km_3_3, red_sand)
  trap = the_trap_at(world, 3.3, red_sand)
  (oil, dry) = (
    pixel_of(world, :height(km_3_3, trap.crest.roof - 25_000)),
    pixel_of(world, :height(98, trap.bottom + 15_000)),
  )
  below = pixel_of(world, :height(km_3_3, the_trap_at(world, 3.3, 0).crest.roof - 30_000))
  for is_pointed in [false, true] {
    point_at(tab, if is_pointed { oil } else { vec2(640, 100) })
    let_pass(tab, 0s)
    expect row_at(tab, oil).count(color => stuff_of(color) == :oil) >= 4
    expect row_at(tab, dry).any(is_gold) == is_pointed
    expect row_at(tab, diamond_of(world, trap)).all(is_gold) == is_pointed
    expect not row_at(tab, below).any(is_gold)
  }
}

test "a tint keeps up with a dig on Pause" {
  set_time_limit(8m)
  tab = open_page(["Rivers", "Traps"])
  tab.click("Pause")
  flank = pixel_of(World(:pillows, 1), :layer(170, red_sand))
  let_pass(tab, 0s)
  tinted = blue_in(row_at(tab, flank))
  press_at(tab, pixel_of(World(:pillows, 1), :layer(km_6_3, red_sand)), tool: "Dig", held: 500ms)
  point_at(tab, vec2(640, 100))
  let_pass(tab, 0s)
  expect blue_in(row_at(tab, flank)) < tinted - 10
}

test "a meter of clay can still be seen over the trap that it makes" {
  set_time_limit(8m)
  tab = open_with_new_clay(1280, 720)
  tab.click("Traps")
  let_pass(tab, 15s)
  ground = pixel_of(world_with_new_clay(15), :ground(80)).map(floor)
  expect stuff_around(tab, ground, 5).count(it => it == :clay) >= 2
  point_at(tab, ground + vec2(0, 2))
  expect numbers_in(tab.texts(css(".note span"))[0]) is [_, room, _] and 10 <= room <= 20
}

// ## Looking changes nothing

test "the world goes the same with Traps on as off, for 70 million years" {
  set_time_limit(8m)
  tabs = [open_blank_tab(browser: "on"), open_blank_tab(browser: "off")]
  for tab in tabs {
    visit_world(tab)
    tab.click("Fast")
    tab.click("Oil")
    tab.point_at(css("canvas"), 470, 267)
  }

  tabs[0].press("t")
  for tab in tabs { tab.pointer_down() }
  wait(5s)
  for tab in tabs { tab.pointer_up() }
  while figure(tabs[0], "Age") < 70 { wait(1s) }
  for tab in tabs { tab.click("Pause") }
  tabs[0].press("t")
  for tab in tabs { tab.set_gpu_drawing(true) }
  wait(two_frames)
  expect tabs[0].texts(css("dd, .label, .note")) == tabs[1].texts(css("dd, .label, .note"))
  for y in 150..500 by 11 {
    for x in 5..950 by 105 { expect color_at(tabs[0], x, y) == color_at(tabs[1], x, y) }
  }
}
