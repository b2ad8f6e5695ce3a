import shading { vec2 }
import test_tabs { BrowserTab, css, open_blank_tab, open_tab, wait }
import ./helpers/amounts { is_about }
import ./helpers/page {
  begin_landscape, begin_press, buttons_on, figure, has_overlapping_labels, numbers_in, open_page,
  press_at, two_frames, visit_world,
}
import ./helpers/pixels { color_at, core_sample, count_in, let_pass, open_drawn, stuff_at }
import ./tool

with test_tabs

test "a basin shows its beds in the order they were laid, over salt and bedrock" {
  set_time_limit(8m)
  tab = open_drawn()
  expect core_sample(tab, 345, 520, 238)
    == [:bedrock, :salt, :sand, :clay, :limestone, :red_sand, :clay, :sand]
}

test "the sea fills the deepest basin, and woods grow on the hill over a dome" {
  set_time_limit(8m)
  tab = open_drawn()
  expect stuff_at(tab, 605, 233) == :water
  expect count_in(tab, :plant, 715, 216, 775, 217) > 4
  expect count_in(tab, :plant, 575, 216, 635, 217) == 0
  expect count_in(tab, :plant, 730, 223, 760, 224) == 10  // This is the turf, under the trunks.
  sky = color_at(tab, 400, 40)
  expect sky.b > 180 and sky.r < 130
}

test "a dome rises and a basin sinks as the viewer watches" {
  set_time_limit(8m)
  tab = open_drawn()
  expect stuff_at(tab, 740, 262) != :salt and stuff_at(tab, 605, 477) == :salt
  tab.click("Fast")
  let_pass(tab, 4s)
  expect stuff_at(tab, 740, 262) == :salt and stuff_at(tab, 605, 477) != :salt
}

test "the picture comes back after the GPU has been lost" {
  set_time_limit(8m)
  tab = open_drawn()
  tab.lose_gpu(missing_for: 3s)
  wait(2500ms)
  expect tab.is_visible("This page needs WebGPU.")
  let_pass(tab, 4s)
  expect not tab.is_visible("This page needs WebGPU.")
  expect stuff_at(tab, 735, 400) == :salt
}

test "poured rock falls from the pointer, and makes a heap even while time is stopped" {
  set_time_limit(8m)
  tab = open_drawn()
  tab.click("Pause")
  tab.click("Ironstone")
  begin_press(tab, vec2(250, 130))
  let_pass(tab, 1500ms)
  expect stuff_at(tab, 250, 145) == :ironstone and stuff_at(tab, 290, 145) != :ironstone
  tab.pointer_up()
  let_pass(tab, 1s)
  expect stuff_at(tab, 250, 145) != :ironstone and stuff_at(tab, 250, 215) == :ironstone

  // The dome under the heap only gives way once time runs again.
  expect stuff_at(tab, 250, 342) == :salt
  tab.click("Fast")
  let_pass(tab, 1s)
  expect stuff_at(tab, 250, 342) == :sand
}

test "falling sand keeps its color, and makes a heap of sand, while she pours clay" {
  set_time_limit(8m)
  tab = open_drawn()
  begin_landscape(tab, "Bare salt, all yours")
  tab.click("Pause")
  press_at(tab, vec2(240, 140), tool: "Sand", held: 1s)
  tab.press("5")
  let_pass(tab, 360ms)
  begin_press(tab, vec2(720, 140))
  let_pass(tab, 0s)
  expect count_in(tab, :sand, 225, 200, 255, 290) > 10
  expect count_in(tab, :clay, 225, 200, 255, 290) == 0
  expect count_in(tab, :clay, 714, 141, 727, 150) > 0
  let_pass(tab, 720ms)
  tab.pointer_up()
  let_pass(tab, 3s)
  expect core_sample(tab, 240, 400, 280) == [:salt, :sand]
  expect core_sample(tab, 720, 400, 280) == [:salt, :clay]
}

test "the sea lays nothing while the rivers are off" {
  set_time_limit(8m)
  tab = open_drawn()
  tab.click("Fast")
  tab.click("Rivers")
  let_pass(tab, 2s)
  expect stuff_at(tab, 60, 231) == :water
  tab.click("Rivers")
  let_pass(tab, 2s)
  expect stuff_at(tab, 60, 231) == :limestone
}

test "oil rises in drops from a deep layer, and pools over the dome beside it" {
  set_time_limit(8m)
  tab = open_drawn()
  tab.click("Rivers")
  tab.click("Oil")
  expect stuff_at(tab, 470, 267) == :sand
  begin_press(tab, vec2(590, 440))
  let_pass(tab, 1s)
  tab.pointer_up()
  expect count_in(tab, :oil, 585, 420, 597, 430) > 0
  expect count_in(tab, :spring, 591, 425, 592, 450) > 0
  tab.click("Fast")
  let_pass(tab, 2s)
  expect core_sample(tab, 470, 300, 244) == [:salt, :oil, :clay]
  expect count_in(tab, :oil, 585, 420, 597, 430) == 0
  expect count_in(tab, :spring, 591, 425, 592, 450) == 0
}

test "oil that has no clay over it spurts out of the ground" {
  set_time_limit(8m)
  tab = open_drawn()
  tab.click("Oil")
  expect count_in(tab, :oil, 121, 208, 140, 222) == 0
  begin_press(tab, vec2(130, 255))
  let_pass(tab, 1500ms)
  expect count_in(tab, :oil, 121, 208, 140, 222) > 2
}

test "a well has a pipe and a derrick, and its flare only burns once it finds oil" {
  set_time_limit(8m)
  tab = open_drawn()
  tab.click("Rivers")
  tab.click("Well")
  begin_press(tab, vec2(252, 318))
  let_pass(tab, 2s)
  tab.pointer_up()
  expect color_at(tab, 252, 292).g > 215 and stuff_at(tab, 258, 292) != :other
  expect color_at(tab, 259, 222).r > 190 and color_at(tab, 259, 222).g < 90
  expect color_at(tab, 252, 187).r < 200
  tab.click("Oil")
  begin_press(tab, vec2(252, 318))
  let_pass(tab, 2s)
  expect color_at(tab, 252, 187).r > 235
}

test "digging throws up spoil, and uncovers the salt" {
  set_time_limit(8m)
  tab = open_drawn()
  tab.click("Pause")
  tab.click("Dig")
  expect count_in(tab, :clay, 720, 190, 770, 205) == 0
  begin_press(tab, vec2(745, 200))
  let_pass(tab, 150ms)
  expect count_in(tab, :clay, 720, 190, 770, 205) > 0
  let_pass(tab, 3s)
  tab.pointer_up()
  let_pass(tab, 1500ms)
  expect core_sample(tab, 745, 300, 230) == [:salt, :water]
}

test "digging bares the salt under the sea, and the rivers stay on and fill the hole" {
  set_time_limit(8m)
  tab = open_drawn()
  tab.click("Dig")
  begin_press(tab, vec2(246, 300))
  let_pass(tab, 6s)
  expect core_sample(tab, 246, 400, 235) == [:salt, :water]
  expect tab.texts(css("dd"))[1] == "6.912 km³"
  tab.pointer_up()
  let_pass(tab, 5s)
  expect buttons_on(tab) == ["Dig", "Play", "Rivers"]
  expect core_sample(tab, 246, 400, 235)[..2] == [:salt, :limestone]
}

// How far along the upper arm of the arrow at (x, y) its ink is, which is toward its tail.
fn tail_side(tab: BrowserTab, x: Int, y: Int) -> Int {
  darkest = [-3, -2, -1, 0, 1, 2, 3].min_by(dx => color_at(tab, x + dx, y - 3).g) else 0
  tip = [-3, -2, -1, 0, 1, 2, 3].min_by(dx => color_at(tab, x + dx, y).g) else 0
  (darkest - tip).clamp(-1, 1)
}

test "the pressure shows warm under a heap and cool in a dome, with arrows that lead away" {
  set_time_limit(8m)
  tab = open_drawn()
  tab.click("Pause")
  press_at(tab, vec2(250, 130), held: 1640ms)
  tab.click("Pressure")
  let_pass(tab, 1s)
  (under_heap, in_dome) = (color_at(tab, 250, 425), color_at(tab, 745, 365))
  expect under_heap.r > under_heap.b + 100 and in_dome.b > in_dome.r + 40
  expect tail_side(tab, 204, 454) == 1 and tail_side(tab, 300, 442) == -1
}

test "the figures, the labels and the note under the pointer can be read" {
  set_time_limit(8m)
  tab = open_drawn()
  expect tab.texts(css("dt")) == ["Age", "Salt"]
  expect tab.texts(css("dd")) == ["22.9 million years", "6.912 km³"]
  expect tab.texts(css(".label")) == ["Salt dome", "Salt dome"]
  for box in tab.bounding_boxes(css(".label")) {
    expect stuff_at(tab, (box.x + box.width / 2).to_int_clamped(), box.y.to_int_clamped() - 60)
      == :salt
  }

  tab.point_at(css("canvas"), 605, 345)
  let_pass(tab, 0s)
  expect tab.texts(css(".note"))[0].starts_with("Red sand, 45")

  press_at(tab, vec2(470, 267), tool: "Oil", held: two_frames)
  tab.click("Fast")
  let_pass(tab, 4s)
  expect tab.texts(css("dd"))[1..] == ["6.912 km³", "62 million barrels"]
  expect tab.texts(css(".label")).sorted()
    == ["Oil trap", "Salt dome", "Salt dome", "Salt has run out"]
}

test "no labels overlap in 60 million years, and the basin at the right edge keeps one" {
  set_time_limit(8m)
  (width, height) = each((1280, 720), (390, 800))
  tab = open_drawn()
  tab.set_gpu_drawing(false)
  tab.resize(width, height)
  tab.click("Fast")
  while figure(tab, "Age") < 60 {
    wait(200ms)
    expect not has_overlapping_labels(tab)
    if 54.5 < figure(tab, "Age") < 55.5 {
      welds = tab.bounding_boxes(css(".label", text: "Salt has run out"))
      expect welds.count(box => box.x + box.width > F64(width) * 0.95) == 1
    }
  }
}

test "no labels of any kinds overlap in any window, even while the GPU is away" {
  set_time_limit(8m)
  tab = open_drawn()
  tab.click("Oil")
  for at in [vec2(470, 267), vec2(470, 240), vec2(745, 262), vec2(246, 330)] {
    press_at(tab, at, held: two_frames)
  }

  tab.click("Fast")
  while figure(tab, "Age") < 54 { wait(500ms) }
  tab.click("Pause")
  for kind in [".pool", ".dome", ".weld"] { expect tab.count(css(".label{kind}")) >= 2 }

  // On a phone these labels come close, but none is in another's way.
  with_room = tab.texts(css(".label"))
  tab.resize(390, 800)
  wait(two_frames)
  expect tab.texts(css(".label")) == with_room

  for width in [200, 320, 390, 759, 760, 1280, 2560] {
    for height in [90, 150, 240, 400, 800] {
      tab.resize(width, height)
      wait(two_frames)
      expect not has_overlapping_labels(tab)
    }
  }

  tab.lose_gpu(missing_for: 1m)
  tab.resize(800, 800)
  wait(two_frames)
  expect not has_overlapping_labels(tab)
}

test "on bare salt, nothing happens until the student pours" {
  set_time_limit(8m)
  tab = open_drawn()
  begin_landscape(tab, "Bare salt, all yours")
  let_pass(tab, 1s)
  expect core_sample(tab, 605, 520, 350) == [:bedrock, :salt] and stuff_at(tab, 605, 359) == :water
  expect tab.texts(css("dd")) == ["0.3 million years", "6.912 km³"]
  expect tab.count(css(".label")) == 0
  begin_press(tab, vec2(605, 200))
  let_pass(tab, 3s)
  expect stuff_at(tab, 605, 385) == :red_sand
}

test "README.md's first try goes as it says" {
  set_time_limit(8m)
  tab = open_page([])
  begin_landscape(tab, "Bare salt, all yours")
  for (rock, time) in [("Sand", 3s), ("Clay", 8s)] {
    press_at(tab, vec2(640, 300), tool: rock, held: time)
    wait(5s)
    expect tab.texts(css("dd"))[1] == "6.912 km³"
  }

  expect tab.texts(css(".label")) == ["Salt has run out"]
  tab.click("Traps")
  press_at(tab, vec2(640, 590), tool: "Oil")
  wait(15s)

  // The room depends on the very frame in which each pour ends.
  expect tab.texts(css(".label")) is ["Salt has run out", trap]
    and numbers_in(trap) is [oil, room]
    and oil == 60
    and is_about(room, 320)
}

test "the keys choose tools and open the help" {
  tab = open_tab("/")
  tab.press("7")
  tab.press("p")
  tab.press("r")
  expect buttons_on(tab) == ["Oil", "Pause"]
  tab.resize(800, 400)
  tab.press("?")
  expect tab.is_visible("How it works") and tab.bounding_box(css("h2")).y > 0
  tab.click("Close")
  expect not tab.is_visible("How it works")
}

test "the help says what has weight, how it's spread, and what seals" {
  tab = open_tab("/")
  tab.click("Help")
  for words in [
    "sea's weight is left out",
    "spreads its load to each side",
    "thinnest clay seals",
  ] {
    expect tab.has_text(css(".help"), words)
  }
}

test "the help says which wells are replaced, when the rivers stop, and what the mark is" {
  tab = open_tab("/")
  tab.click("Help")
  for words in ["within 400 m in the same bed", "averages 1,660 m or more", "A red mark"] {
    expect tab.has_text(css(".help"), words)
  }
}

test "the world stays paused if she's slow to let go of P" {
  tab = open_tab("/")
  tab.key_down("p")
  tab.key_repeat("p")
  tab.key_up("p")
  expect buttons_on(tab) == ["Red sand", "Pause", "Rivers"]
}

test "every shortcut acts once, however long its key is held" {
  set_time_limit(4m)
  tab = open_tab("/")
  for command in commands.all {
    before = tab.screen()
    tab.key_down(command.keys)
    pressed = tab.screen()
    expect pressed != before
    for _ in 0..3 {
      tab.key_repeat(command.keys)
      expect tab.screen() == pressed
    }

    tab.key_up(command.keys)
  }
}

test "with only a keyboard, she can find out what a rock is, and release oil into it" {
  set_time_limit(8m)
  tab = open_drawn()
  tab.set_gpu_drawing(false)
  tab.press("7")
  tab.press("tab")
  for key in ["up", "shift+down"] {
    for _ in 0..3 { tab.press(key) }
  }

  wait(two_frames)
  expect tab.texts(css(".note")).any(note => note.starts_with("Sand, "))
  tab.press("space")
  wait(5s)
  expect figure(tab, "Oil in the rock") == 60
}

test "every tool does the same from the keys as from the mouse" {
  set_time_limit(8m)
  (mouse, keys) = (open_blank_tab(browser: "mouse"), open_blank_tab(browser: "keys"))
  for tab in [mouse, keys] { visit_world(tab) }
  wait(200ms)

  // The keys begin in the middle of the window, and go 12 pixels at a time, or 2 with Shift.
  keys.press("tab")
  for key in ["up", "up", "up", "left", "shift+right", "shift+down"] { keys.press(key) }
  mouse.point_at(css("canvas"), 468.5, 266)
  for k in 1..=tool.tools.size {
    for tab in [mouse, keys] { tab.press("{k}") }
    key = if k % 2 == 0 { "space" } else { "enter" }
    mouse.pointer_down()
    keys.key_down(key)
    wait(200ms)
    mouse.pointer_up()
    keys.key_up(key)
    wait(2s)
    expect keys.count(css(".note")) == 1
    expect keys.texts(css(".note, dd")) == mouse.texts(css(".note, dd"))
  }

  expect keys.texts(css("dt")).has("Pumped")
}

test "a tool that's held by a key is let go when the focus leaves the section" {
  set_time_limit(8m)
  tab = open_drawn()
  tab.set_gpu_drawing(false)
  for key in ["7", "tab", "up", "up", "up"] { tab.press(key) }
  tab.key_down("space")
  wait(1s)
  tab.press("tab")
  wait(6s)
  expect 73 <= figure(tab, "Oil in the rock") <= 77
}

test "after the mouse has been used, a key first shows the ring, which stays in the window" {
  set_time_limit(8m)
  tab = open_drawn()
  tab.set_gpu_drawing(false)
  tab.click("Oil")
  tab.focus(css("canvas"))
  tab.point_at(css("canvas"), 100, 100)
  expect tab.count(css(".crosshair")) == 0
  tab.press("space")
  wait(200ms)
  expect tab.texts(css("dt")) == ["Age", "Salt"]
  for _ in 0..27 { tab.press("up") }
  ring = tab.bounding_box(css(".crosshair"))
  expect (ring.x + ring.width / 2, ring.y + ring.height / 2) == (478.5, 0.0)
}

test "on a phone, the tools fit and a finger pours" {
  set_time_limit(8m)
  tab = open_blank_tab()
  tab.add_gpu()
  tab.add_touch_screen()
  tab.resize(390, 800)
  tab.set_frame_rate(15)
  tab.visit("/")
  for box in tab.bounding_boxes(css("button")) {
    expect box.x >= 0 and box.x + box.width <= 390 and box.y + box.height <= 800
  }

  expect not tab.bounding_box(css(".title")).overlaps(tab.bounding_box(css(".figures")))
  tab.finger_down(css("canvas"), 100, 380)
  let_pass(tab, 1s)
  expect count_in(tab, :red_sand, 97, 384, 104, 400) > 3
}

// Oil is chosen, and (590, 440) is in the lowest sand. A spring there gives 15 million barrels a
// second while it's held, and for four seconds afterward.
fn open_touch_screen() -> BrowserTab {
  tab = open_blank_tab()
  tab.add_touch_screen()
  visit_world(tab)
  wait(200ms)
  tab.click("Oil")
  tab
}

test "a finger goes on using its tool when another brushes the screen" {
  set_time_limit(8m)
  tab = open_touch_screen()
  tab.finger_down(css("canvas"), 590, 440)
  tab.finger_down(css("canvas"), 595, 440, finger: 2)
  tab.finger_up(finger: 2)
  wait(6s)
  expect 88 <= figure(tab, "Oil in the rock") <= 92
}

test "the tool follows the first finger alone, whether a second rests, moves or lifts" {
  set_time_limit(8m)
  (moves, lifts) = (each(false, true), each(false, true))
  tab = open_touch_screen()
  tab.finger_down(css("canvas"), 590, 440)

  // Any oil that was released here would leak.
  tab.finger_down(css("canvas"), 130, 255, finger: 2)
  if moves { tab.finger_move(css("canvas"), 60, 250, finger: 2) }
  if lifts { tab.finger_up(finger: 2) }
  wait(1s)
  tab.finger_up()
  wait(5s)
  expect tab.texts(css("dt")) == ["Age", "Salt", "Oil in the rock"]
  expect 73 <= figure(tab, "Oil in the rock") <= 77
}

test "once the basins are full, the page suggests releasing oil" {
  set_time_limit(8m)
  tab = open_drawn()
  expect tab.has_text(css(".title"), "Press and hold to pour.")
  begin_landscape(tab, "Old salt walls")
  tab.click("Fast")
  let_pass(tab, 2s)
  expect tab.has_text(css(".title"), "Try releasing oil")
  tab.click("Oil")
  expect tab.has_text(css(".title"), "Press on a deep layer")
}
