// The title, the figures and the tools keep clear of the section.
import random
import shading { vec2 }
import test_tabs { BoundingBox, BrowserTab, css, wait }
import ./helpers/amounts { second }
import ./helpers/opening { km_3_3, km_8_1, lower_clay, red_sand, upper_clay, upper_sand }
import ./helpers/page { expect_clear_advice, expect_readable_tools, is_inside, open_page, press_at }
import ./helpers/pixels { Spot, pixel_of }
import ./helpers/worlds { run }
import ./measures { columns, meter }
import ./tool { tools }
import ./view { meters }
import ./world { World, level_world }

with test_tabs

fn panels(tab: BrowserTab) -> List<BoundingBox> { tab.bounding_boxes(css(".panel")) }

// What each column's salt and beds take up in the window.
fn columns_of(world: World, width: Int, height: Int) -> List<BoundingBox> {
  view = world.view(vec2(F32(width), F32(height)))
  List.filled_by(columns, x => {
    top = view.to_picture(world.section.ground(x))
    bottom = view.to_picture(vec2(F32(x), meters(world.section.salt.bedrock[x])))
    BoundingBox { x: F64(top.x), y: F64(top.y), width: 1, height: F64(bottom.y - top.y) }
  })
}

fn expect_clear(tab: BrowserTab, boxes: [BoundingBox]) {
  for panel in panels(tab) { expect not boxes.any(box => box.overlaps(panel)) }
}

test "on a phone held sideways, nothing covers the salt, the beds or the labels" {
  set_time_limit(8m)
  (width, height) = each((667, 375), (568, 320), (844, 390))
  tab = open_page(["Rivers", "Traps"], width: width, height: height)

  // This keeps up with the page's world, give or take a few frames.
  var world = World(:pillows, 1)
  pool = Spot.layer(km_3_3, red_sand)
  for spot in [pool, :layer(km_8_1, upper_sand)] {
    press_at(tab, pixel_of(world, spot, width, height), tool: "Oil", held: 70ms)
  }

  wait(15s)
  run(edit world, 15 * second)
  press_at(tab, pixel_of(world, pool, width, height), tool: "Well", held: 70ms)
  wait(5s)
  run(edit world, 5 * second)
  expect tab.count(css("dd")) == 5 and is_inside(tab, "dt, dd", width, height)

  tab.click("Pause")
  labels = tab.bounding_boxes(css(".label"))
  for tool in tools {
    tab.click(tool.label())
    wait(70ms)
    expect tab.bounding_boxes(css(".label")) == labels
    expect_clear(tab, labels + columns_of(world, width, height))
    expect_clear_advice(tab)
  }

  expect_readable_tools(tab, width, height)
  for button in ["Sand", "Rivers", "Fast"] { tab.click(button) }
  for _ in 0..30 {
    wait(1s)
    run(edit world, second, has_rivers: true, pace: 5)
    expect_clear(tab, tab.bounding_boxes(css(".label")) + columns_of(world, width, height))
  }
}

// The page with the longest advice and the widest five figures that it has.
fn open_crowded() -> BrowserTab {
  tab = open_page(["Rivers", "Traps"])
  world = World(:pillows, 1)
  for tool in ["Oil", "Well"] {
    press_at(tab, pixel_of(world, :layer(km_8_1, upper_sand)), tool: tool, held: 70ms)
  }

  while tab.count(css("dd")) < 5 { wait(70ms) }
  for button in ["Pause", "Limestone"] { tab.click(button) }
  for bed in [lower_clay, upper_clay] {
    press_at(tab, pixel_of(world, :layer(km_3_3, bed)), tool: "Change", held: 70ms)
  }

  wait(70ms)
  expect tab.has_text(css(".title"), "no trap") and tab.has_text(css(".figures"), "under 1 million")
  tab
}

test "in any window from 568 by 320 up, the panels keep clear of any ground and its labels" {
  set_time_limit(8m)
  var windows = List<(Int, Int)>(), rng = random.new(1)
  for width in [568, 759, 760, 900, 1280, 2560] {
    for height in [320, 499, 500, 719, 720, 1200] { windows.push((width, height)) }
  }

  for _ in 0..30 { windows.push((568 + rng.below(900), 320 + rng.below(600))) }

  // The last has risen faster than the window could follow.
  var full = World(:walls, 1)
  run(edit full, 10 * second, has_rivers: true, pace: 5)
  worlds = [World(:bare, 1), full, level_world([:sand], thickness: 2400 * meter)]
  tab = open_crowded()
  for (width, height) in windows {
    tab.resize(width, height)
    expect_clear_advice(tab)
    expect_readable_tools(tab, width, height)
    expect is_inside(tab, ".panel", width, height)
    expect not tab.overflows_horizontally(css(".figures"))

    // A label reaches up to 20 pixels over the ground, or under the salt. From 1280 by 720 up, the
    // window doesn't make way for ground that only a heap could have raised.
    for world in worlds[..if width >= 1280 and height >= 720 { 2 } else { 3 }] {
      expect_clear(tab, columns_of(world, width, height).map(box => {
        BoundingBox { ..box, y: box.y - 20, height: box.height + 40 }
      }))
    }
  }
}
