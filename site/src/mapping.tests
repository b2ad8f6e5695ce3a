// The Traps switch, and what the page shows while it's on.
import shading { Vec2, vec2 }
import test_tabs { BrowserTab, css, open_blank_tab, open_tab, wait }
import ./looking { visit_world }
import ./reservoir { km_3_3, red_sand }
import ./section { Site }
import ./traps { is_about }
import ./world { World }

with test_tabs

// A new page, with Rivers turned off and Traps turned on at once.
fn open_with_traps(width: Int = 1280, height: Int = 720) -> BrowserTab {
  tab = open_blank_tab()
  visit_world(tab)
  tab.resize(width, height)
  tab.click("Rivers")
  tab.click("Traps")
  wait(140ms)
  tab
}

fn point_at(tab: BrowserTab, at: Vec2) {
  tab.point_at(css("canvas"), F64(at.x), F64(at.y))
  wait(140ms)
}

fn use_at(tab: BrowserTab, tool: Str, at: Vec2, time: Duration) {
  tab.click(tool)
  tab.point_at(css("canvas"), F64(at.x), F64(at.y))
  tab.pointer_down()
  wait(time)
  tab.pointer_up()
}

// Where the middle of a layer is in the opening picture.
fn place_of(x: Int, bed: Size) -> Vec2 {
  world = World(:pillows, 1)
  world.view(vec2(1280, 720)).to_picture(world.section.middle_of(Site { x, bed }))
}

fn figures_in(text: Str) -> List<F64> { text.words().list().filter_map(word => word.to_float()) }

fn is_inside(tab: BrowserTab, selector: Str, width: Int, height: Int) -> Bool {
  tab.bounding_boxes(css(selector)).all(box => {
    box.x >= 0
      and box.y >= 0
      and box.x + box.width <= F64(width)
      and box.y + box.height <= F64(height)
  })
}

test "Traps starts off, has the key T, and leaves the other switches and the tool alone" {
  tab = open_tab("/")
  expect tab.attribute("Traps", "aria-pressed") == "false"
  tab.press("s")
  tab.press("t")
  expect tab.texts(css("[aria-pressed=true]"))
    == ["Red sand", "Play", "Rivers", "Pressure", "Traps"]
  tab.click("Traps")
  expect tab.texts(css("[aria-pressed=true]")) == ["Red sand", "Play", "Rivers", "Pressure"]
}

test "every button fits a narrow window, and no switch's name runs over its button" {
  tab = open_tab("/")
  for width in [280, 390, 760, 900] {
    tab.resize(width, 600)
    expect is_inside(tab, "button", width, 600)
    expect tab.bounding_box("Pressure").width >= 42 and tab.bounding_box("Traps").width >= 28
  }
}

test "the note tells of a trap under the mouse or the ring, and only while Traps is on" {
  set_time_limit(8m)
  tab = open_with_traps()
  use_at(tab, "Oil", place_of(km_3_3, red_sand), 0s)
  wait(15s)
  expect tab.texts(css(".note span")) == ["Trap: 60 of 146 million barrels, 88 m tall"]

  // The ring begins in the middle of the window, which is in the salt.
  for key in ["right", "left"] { tab.press_in(css("canvas"), key) }
  wait(140ms)
  expect tab.count(css(".note")) == 1 and tab.count(css(".note span")) == 0
  for _ in 0..5 { tab.press("up") }
  wait(140ms)
  expect tab.texts(css(".note span")).any(line => line.starts_with("Trap: 0 of 20"))
  tab.press("t")
  wait(140ms)
  expect tab.count(css(".note")) == 1 and tab.count(css(".note span")) == 0
}

test "on bare salt the advice says that there's no trap, until she seals some sand" {
  set_time_limit(8m)
  tab = open_with_traps()
  expect not tab.has_text(css(".title"), "no trap")
  tab.click("New landscape")
  tab.click("Bare salt, all yours")
  tab.click("Pause")
  for (rock, time) in [("Sand", 2s), ("Clay", 6s)] {
    wait(140ms)
    expect tab.has_text(css(".title"), "There's no trap here. A trap needs porous rock under clay.")
    use_at(tab, rock, vec2(640, 300), time)
    wait(4s)
  }

  expect not tab.has_text(css(".title"), "no trap")
  point_at(tab, vec2(640, 435))
  line = tab.texts(css(".note span"))[0]
  expect line.starts_with("Trap: 0 of ") and line.ends_with(" m tall, sealed all round")

  // The pour may be a frame short of its two seconds.
  expect is_about(figures_in(line)[1], 216)

  tab.resize(280, 500)
  point_at(tab, vec2(140, 293))
  expect tab.count(css(".note span")) == 1 and is_inside(tab, ".note", 280, 500)
}
