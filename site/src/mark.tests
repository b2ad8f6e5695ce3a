import shading { vec2 }
import test_tabs { BrowserTab, css, wait }
import ./helpers/opening { in_lower_trap, in_upper_trap }
import ./helpers/page {
  advice_in, begin_landscape, change_bed, figure, note_at, open_page, open_with_pool, press_at,
  two_frames,
}
import ./measures { meter }
import ./rock { Rock }

test "the mark is where its own bed has the most oil, and the leftmost of two alike" {
  var strata = Strata(:sand)
  for rock in [Rock.sand, :limestone] {
    strata.lay(rock)
    for x in 0..columns { strata.deposit(x, meter) }
  }

  _ = strata.release_oil(50, 1, 900)
  expect site_in(strata, 0) is none
  for (x, oil) in [(10, 1), (319, 2), (200, 2)] { _ = strata.release_oil(x, 0, oil) }
  expect site_in(strata, 0) == Site { x: 200, bed: 0 }
}

type Off = Int where -30 <= it <= 30

test "a well that's aimed anywhere on the mark ends in the marked layer, however thin that is" (
  thicknesses: [u16; 3],
  right: Off,
  down: Off,
) {
  var section = Section(List.filled(columns, 1500 * meter), :sand)
  for bed, rock in [Rock.sand, :limestone, :red_sand] {
    section.strata.lay(rock)
    for x in 0..columns { section.strata.deposit(x, Int(thicknesses[bed]) + 1) }
  }

  (site, view) = (Site { x: 100, bed: 1 }, View(vec2(667, 375), 3000))
  pressed = Mark { last_site: site }
  off = vec2(F32(right), F32(down)) / 2.1
  place = view.to_section(view.to_picture(section.middle_of(site)) + off)
  if off.length() < 12.4 {
    expect section.porous_site_near(pressed.aim(place, section, view)) == site
  }

  if off.length() > 12.6 { expect pressed.aim(place, section, view) == place }
  expect Mark().aim(place, section, view) == place
}

const in_lowest_sand = vec2(810, 560)

fn mark_in(tab: BrowserTab) -> Vec2? {
  if tab.count(css(".mark")) == 0 { return none }
  box = tab.bounding_box(css(".mark"))
  vec2(F32(box.x + box.width / 2), F32(box.y + box.height / 2))
}

test "a mark shows where to drill for the trace that keeps a bed from becoming clay"
    with test_tabs {
  set_time_limit(8m)
  tab = open_page(["Rivers"])
  press_at(tab, vec2(628, 334), tool: "Oil")
  wait(15s)
  press_at(tab, vec2(628, 334), tool: "Well")
  wait(1m)
  expect tab.texts(css("dd"))[2] == "under 1 million barrels" and mark_in(tab) is none

  change_bed(tab, in_lowest_sand, into: "Clay")
  expect tab.has_text(css(".title"), "can't become clay")
    and tab.has_text(css(".title"), "the mark")
  tab.click("Well")
  mark = mark_in(tab) else panic("it stays")
  expect (mark.x - 620).abs() <= 4 and note_at(tab, mark).starts_with("Sand")

  // Two columns from the mark's middle, a well would get none of it.
  press_at(tab, mark + vec2(-8, 4), tool: "Well", held: two_frames)
  expect mark_in(tab) is none
  wait(10s)
  expect tab.texts(css("dd"))[2] == "0 million barrels"
  press_at(tab, in_lowest_sand, tool: "Change", held: two_frames)
  expect note_at(tab, in_lowest_sand).starts_with("Clay") and mark_in(tab) is none
}

test "the mark follows the oil, until any press or a new landscape" with test_tabs {
  set_time_limit(8m)
  tab = open_page(["Rivers", "Traps"])
  press_at(tab, vec2(780, 540), tool: "Oil", held: 500ms)
  change_bed(tab, in_lowest_sand, into: "Clay")
  expect (mark_in(tab) else panic("it's refused")).x > 720
  wait(10s)
  expect (mark_in(tab) else panic("it stays")).x < 660

  // Another refusal is a press too.
  press_at(tab, vec2(640, 100), tool: "Change", held: two_frames)
  expect mark_in(tab) is none

  change_bed(tab, in_lowest_sand, into: "Clay")
  expect mark_in(tab) is not none
  tab.click("Traps")
  begin_landscape(tab, "The first sands")
  wait(two_frames)
  expect mark_in(tab) is none and not tab.has_text(css(".title"), "mark")
}

test "the mark goes once its bed is dry, and the advice stops speaking of it" with test_tabs {
  set_time_limit(8m)
  tab = open_page(["Rivers", "Traps"])

  // The upper sand has no clay over it, so its oil soon leaks.
  in_upper_sand = vec2(810, 338)
  press_at(tab, in_upper_sand, tool: "Oil", held: 500ms)
  change_bed(tab, in_upper_sand, into: "Clay")
  expect mark_in(tab) is not none
  wait(8s)
  expect mark_in(tab) is none
  expect advice_in(tab).starts_with("That bed had oil in it")
  expect not tab.has_text(css(".title"), "mark")
}

const in_dry_red_sand = vec2(810, 440)

fn has_mark_near(tab: BrowserTab, at: Vec2) -> Bool {
  mark_in(tab) is some(mark) and (mark - at).max_abs_component() <= 4
}

test "the mark keeps its place through a new window or tool, and goes when its bed is changed"
    with test_tabs {
  set_time_limit(8m)
  tab = open_with_pool()
  tab.click("Pause")
  change_bed(tab, in_dry_red_sand, into: "Clay")
  expect has_mark_near(tab, vec2(329, 331))
  tab.resize(667, 375)
  wait(two_frames)
  expect has_mark_near(tab, vec2(171, 166))
  tab.resize(1280, 720)
  tab.click("Ironstone")
  wait(two_frames)
  expect has_mark_near(tab, vec2(329, 331))
  expect advice_in(tab)
    == "Hold to pour ironstone. It's the heaviest, and drives the salt out fastest."

  press_at(tab, in_dry_red_sand, tool: "Change", held: two_frames)
  expect mark_in(tab) is none and 58 <= figure(tab, "Oil in the rock") <= 62
  expect note_at(tab, in_upper_trap).starts_with("Ironstone with oil")
}

test "a press of Well that's off the mark takes it away, and drills where she pressed"
    with test_tabs {
  set_time_limit(8m)
  tab = open_with_pool()
  change_bed(tab, in_dry_red_sand, into: "Clay")
  expect has_mark_near(tab, vec2(329, 331))
  press_at(tab, in_lower_trap, tool: "Well", held: two_frames)
  expect mark_in(tab) is none
  wait(10s)
  expect tab.texts(css("dt")) == ["Age", "Salt", "Oil in the rock"]
}
