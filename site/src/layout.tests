// The title, the figures and the tools keep clear of the section.
import shading { vec2 }
import test_tabs { BoundingBox, BrowserTab, css, wait }
import ./changing { upper_sand }
import ./mapping { expect_clear_advice, expect_readable_tools, is_inside, open_with_traps, use_at }
import ./measures { columns }
import ./reservoir { km_3_3, red_sand, second }
import ./section { Site }
import ./tool { tools }
import ./view { meters }
import ./world { World, run }

with test_tabs

const km_8_1 = 202

fn panels(tab: BrowserTab) -> List<BoundingBox> { tab.bounding_boxes(css(".panel")) }

// What each column's salt and beds take up in the window.
fn columns_of(world: World, width: Int, height: Int) -> List<BoundingBox> {
  view = world.view(vec2(F32(width), F32(height)))
  List.filled_by(columns, x => {
    top = view.to_picture(world.section.ground(x))
    bottom = view.to_picture(vec2(F32(x), meters(world.section.salt.bedrock[x])))
    BoundingBox { x: F64(top.x), y: F64(top.y), width: 1, height: F64(bottom.y - top.y) }
  })
}

fn expect_clear(tab: BrowserTab, boxes: [BoundingBox]) {
  for panel in panels(tab) { expect not boxes.any(box => box.overlaps(panel)) }
}

fn press_layer(tab: BrowserTab, tool: Str, world: World, site: Site, width: Int, height: Int) {
  at = world.view(vec2(F32(width), F32(height))).to_picture(world.section.middle_of(site))
  use_at(tab, tool, at, 70ms)
}

test "on a phone held sideways, nothing covers the salt, the beds or the labels" {
  set_time_limit(8m)
  (width, height) = each((667, 375), (568, 320), (844, 390))
  tab = open_with_traps(width: width, height: height)

  // This keeps up with the page's world, give or take a few frames.
  var world = World(:pillows, 1)
  pool = Site { x: km_3_3, bed: red_sand }
  for site in [pool, Site { x: km_8_1, bed: upper_sand }] {
    press_layer(tab, "Oil", world, site, width, height)
  }

  wait(15s)
  run(edit world, 15 * second)
  press_layer(tab, "Well", world, pool, width, height)
  wait(5s)
  run(edit world, 5 * second)
  expect tab.count(css("dd")) == 5 and is_inside(tab, "dt, dd", width, height)

  tab.click("Pause")
  labels = tab.bounding_boxes(css(".label"))
  for tool in tools {
    tab.click(tool.label())
    wait(70ms)
    expect tab.bounding_boxes(css(".label")) == labels
    expect_clear(tab, labels + columns_of(world, width, height))
    expect_clear_advice(tab)
  }

  expect_readable_tools(tab, width, height)
  for button in ["Sand", "Rivers", "Fast"] { tab.click(button) }
  for _ in 0..30 {
    wait(1s)
    run(edit world, second, has_rivers: true, pace: 5)
    expect_clear(tab, tab.bounding_boxes(css(".label")) + columns_of(world, width, height))
  }
}
