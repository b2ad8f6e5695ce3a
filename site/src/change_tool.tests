// The Change tool, as she uses it on the page.
import shading { Vec2, floor, vec2 }
import test_tabs { BrowserTab, css, open_blank_tab, open_tab, wait }
import ./helpers/amounts { is_about }
import ./helpers/opening {
  limestone, lower_clay, lowest_sand, red_sand, top_limestone, upper_clay, upper_sand,
}
import ./helpers/page {
  advice_in, buttons_on, change_bed, note_at, numbers_in, open_page, open_with_new_clay, point_at,
  press_at, two_frames, visit_world,
}
import ./helpers/pixels { let_pass, pixel_of, stuff_around, stuff_of }
import ./helpers/worlds { world_with_new_clay }

with test_tabs

// The middle of each bed in the opening picture, from the bottom up.
const at_8_1_km = [F32(549), 504, 473, 429, 386, 338, 301].map(y => vec2(810, y))
const in_the_salt = vec2(1000, 480)

fn rock_at(tab: BrowserTab, at: Vec2) -> Text { note_at(tab, at).cut(',').0 }

// What the note calls each bed at 8.1 km, from the bottom up.
fn beds(tab: BrowserTab) -> Text {
  var names = List<Text>()
  for at in at_8_1_km { names.push(rock_at(tab, at)) }
  names.join(", ")
}

const opening_beds = "Sand, Clay, Limestone, Red sand, Clay, Sand, Limestone"

test "Change comes after Well, has the key 9, and shows the rock that she last chose to pour" {
  tab = open_tab("/")
  expect tab.texts(css(".tools button"))[7..] == ["Well", "Change"]
  swatch = css(".tools [aria-pressed=true] path:first-child")
  tab.press("9")
  expect buttons_on(tab) == ["Change", "Play", "Rivers"]
  expect tab.attribute(swatch, "fill") == "rgb(212 128 92)"
  for key in ["5", "6", "9"] { tab.press(key) }
  expect tab.attribute(swatch, "fill") == "rgb(93 115 151)"
}

test "the help explains Change, and gives its key" {
  tab = open_tab("/")
  tab.click("Help")
  expect tab.has_text(css(".help"), "Choose a rock, then Change, and press on a bed.")
  expect tab.has_text(css(".help dl"), "Change") and tab.has_text(css(".help dl"), "9")
}

test "a bed is clay all across at once, and the page is as it was once she changes it back" {
  set_time_limit(8m)
  tab = open_page(["Rivers", "Traps", "Pause"])
  (near, far) = (at_8_1_km[top_limestone], vec2(170, 295))
  point_at(tab, near)
  paused = tab.texts(css("dd, .label, .note"))
  change_bed(tab, near, into: "Clay")
  expect advice_in(tab) == "Press on a bed to change all of it into clay, the rock you last chose."
  expect beds(tab) == "Sand, Clay, Limestone, Red sand, Clay, Sand, Clay"
  expect rock_at(tab, far) == "Clay"
  let_pass(tab, 0s)
  expect stuff_of(tab.color_at(css("canvas"), F64(near.x), F64(near.y))) == :clay
  tab.set_gpu_drawing(false)
  point_at(tab, vec2(321, 298))
  expect is_about(numbers_in(tab.texts(css(".note span"))[0])[1], 38)

  change_bed(tab, near, into: "Limestone")
  expect tab.texts(css("dd, .label, .note")) == paused and beds(tab) == opening_beds
}

test "a bed that she has changed to match its neighbor can be changed again by itself" {
  set_time_limit(8m)
  tab = open_page(["Rivers", "Traps", "Pause"])
  for key in ["1", "9"] { tab.press(key) }
  press_at(tab, at_8_1_km[lower_clay])
  wait(two_frames)
  expect beds(tab) == "Sand, Sand, Limestone, Red sand, Clay, Sand, Limestone"
  change_bed(tab, at_8_1_km[lower_clay], into: "Ironstone")
  expect beds(tab) == "Sand, Ironstone, Limestone, Red sand, Clay, Sand, Limestone"
}

test "a press that can't change anything says why, until her next press or choice of tool" {
  set_time_limit(8m)
  tab = open_page(["Rivers", "Traps", "Pause"])
  tab.click("Change")
  usual = advice_in(tab)
  expect usual.contains("into red sand")
  for (at, reason) in [
    (in_the_salt, "The salt can't be changed."),
    (vec2(40, 680), "The bedrock can't be changed."),
    (vec2(640, 100), "There's no rock to change in the sea or the sky."),
    (at_8_1_km[red_sand], "That bed is red sand already."),
  ] {
    press_at(tab, at)
    wait(two_frames)
    expect beds(tab) == opening_beds and advice_in(tab).starts_with(reason)
  }

  tab.click("Change")
  expect advice_in(tab) == usual
  press_at(tab, in_the_salt)
  wait(two_frames)
  press_at(tab, at_8_1_km[lowest_sand])
  wait(two_frames)
  expect advice_in(tab) == usual
}

test "a bed with oil in it isn't turned to clay, and the advice says why" {
  set_time_limit(8m)
  tab = open_page(["Rivers", "Traps"])
  press_at(tab, vec2(329, 332), tool: "Oil")
  wait(5s)
  tab.click("Pause")

  // This is a dry part of the same bed.
  change_bed(tab, vec2(209, 362), into: "Clay")
  expect advice_in(tab).starts_with("That bed has oil in it, so it can't become clay.")
  expect rock_at(tab, vec2(209, 362)) == "Red sand"
  expect tab.texts(css("dd"))[2..] == ["60 million barrels"]
}

test "where there's no trap, the advice still names the rock, and still says why not" {
  set_time_limit(8m)
  tab = open_page(["Rivers", "Traps", "Pause"])
  for bed in [lower_clay, upper_clay] { change_bed(tab, at_8_1_km[bed], into: "Sand") }
  expect advice_in(tab).starts_with("There's no trap here.")
    and advice_in(tab).contains("into sand")
  press_at(tab, in_the_salt)
  wait(two_frames)
  expect advice_in(tab).starts_with("The salt can't be changed.")
}

test "a press that's held and dragged changes one bed, by mouse or by ring" {
  set_time_limit(8m)
  tab = open_page(["Rivers", "Traps", "Pause"])
  tab.click("Change")
  point_at(tab, at_8_1_km[upper_sand])
  tab.pointer_down()
  for bed in reverse 0..=upper_sand { point_at(tab, at_8_1_km[bed]) }
  point_at(tab, in_the_salt)
  tab.pointer_up()
  expect advice_in(tab).starts_with("Press on a bed")
  expect beds(tab) == "Sand, Clay, Limestone, Red sand, Clay, Red sand, Limestone"

  // The ring begins in the middle of the window, and goes 12 pixels at a time.
  steps = (at_8_1_km[limestone] - vec2(640, 360)) / 12
  for _ in 0..steps.x.round().to_int_clamped() { tab.press_in(css("canvas"), "right") }
  for _ in 0..steps.y.round().to_int_clamped() { tab.press("down") }
  tab.key_down("enter")
  for _ in 0..6 {
    wait(two_frames)
    tab.key_repeat("enter")
    tab.press("down")
  }

  tab.key_up("enter")
  expect beds(tab) == "Sand, Clay, Red sand, Red sand, Clay, Red sand, Limestone"
}

test "a finger changes one bed at any pace" {
  set_time_limit(8m)
  tab = open_blank_tab()
  tab.add_touch_screen()
  visit_world(tab)
  tab.resize(1280, 720)
  for button in ["Rivers", "Ironstone", "Change", each("Pause", "Play", "Fast")] {
    tab.click(button)
  }

  (from, to) = (at_8_1_km[red_sand], at_8_1_km[limestone])
  tab.finger_down(css("canvas"), F64(from.x), F64(from.y))
  wait(70ms)
  tab.finger_move(css("canvas"), F64(to.x), F64(to.y))
  wait(70ms)
  tab.finger_up()
  tab.click("Pause")
  expect rock_at(tab, from) == "Ironstone" and rock_at(tab, to) == "Limestone"
}

test "a press on the line of a meter of clay changes that, and not the rock under it" {
  set_time_limit(8m)
  tab = open_with_new_clay(1280, 720)
  for button in ["Pause", "Traps"] { tab.click(button) }
  ground = pixel_of(world_with_new_clay(0), :ground(80)).map(floor)
  (on_line, under) = (ground - vec2(0, 2), ground + vec2(0, 2))
  expect rock_at(tab, on_line) == "Clay" and rock_at(tab, under) == "Limestone"
  expect tab.count(css(".note span")) == 1
  change_bed(tab, on_line, into: "Sand")
  expect rock_at(tab, under) == "Limestone" and tab.count(css(".note span")) == 0
  let_pass(tab, 0s)
  expect not stuff_around(tab, ground, 5).has(:clay)
}
