// What the advice says about the rivers.
import shading { vec2 }
import test_tabs { BrowserTab, wait }
import ./helpers/page { advice_in, note_at, numbers_in, open_page, press_at, two_frames }
import ./helpers/worlds { hold, run }
import ./measures { X, columns, meter }
import ./survey { Survey }
import ./tool { tools }
import ./world { level_world }

const says_full = "The section is full, so the rivers have stopped."
const pour_advice = "Press and hold to pour. The salt creeps out from under the load."

fn run_fast(tab: BrowserTab, time: Duration) {
  tab.click("Fast")
  wait(time)
  tab.click("Play")
}

fn open_full() -> BrowserTab {
  tab = open_page([])
  run_fast(tab, 30s)
  tab
}

// How far down the window the ground is, which is where the note begins.
fn ground_at(tab: BrowserTab, x: F32) -> F32 {
  var sky: F32 = 100, rock: F32 = 500
  while rock - sky > 1 {
    middle = ((sky + rock) / 2).round()
    if note_at(tab, vec2(x, middle)) == "" { sky = middle } else { rock = middle }
  }

  rock
}

// The hole is at 8.1 km. Its rim is 600 meters away, where the note gives the depth of its floor.
fn depth_of_hole(tab: BrowserTab) -> F64 {
  note = note_at(tab, vec2(750, ground_at(tab, 810)))
  if note == "" { 0 } else { numbers_in(note)[0] }
}

test "a hole in a full section stays open, and the advice says why while Rivers is on"
    with test_tabs {
  set_time_limit(8m)
  tab = open_full()
  press_at(tab, vec2(300, 100), tool: "Red sand", held: 3s)
  wait(3s)
  press_at(tab, vec2(810, 100), tool: "Dig", held: 2s)
  expect advice_in(tab).starts_with(says_full)
  tab.click("Sand")
  run_fast(tab, 1m)
  expect 250 <= depth_of_hole(tab) <= 330 and advice_in(tab).starts_with(says_full)
  tab.click("Rivers")
  expect advice_in(tab) == pour_advice
}

test "a dig that makes room starts the rivers again, until the section is full" with test_tabs {
  set_time_limit(8m)
  tab = open_full()
  press_at(tab, vec2(810, 100), tool: "Dig", held: 2s)
  expect advice_in(tab).starts_with("Hold to dig.")
  tab.click("Sand")
  run_fast(tab, 1m)
  expect depth_of_hole(tab) < 100 and advice_in(tab).starts_with(says_full)
}

test "on Pause, the advice follows a dig that makes room and a pour that fills it" with test_tabs {
  set_time_limit(8m)
  tab = open_full()
  for button in ["Pause", "Dig"] { tab.click(button) }
  expect advice_in(tab) == "{says_full} Hold to dig. They'll run again once you've made room."
  press_at(tab, vec2(810, 100), held: 2s)
  tab.click("Clay")
  expect advice_in(tab)
    == "Hold to pour clay. Oil can't get through it, so it makes the lid of a trap."
  press_at(tab, vec2(300, 100), tool: "Ironstone", held: 3s)
  wait(3s)
  expect advice_in(tab) == "{says_full} Try releasing oil into a deep layer, or go on pouring."
}

test "only pouring and Dig say that it's full, with Rivers on and nothing else to say"
    with test_tabs {
  set_time_limit(8m)
  tab = open_full()
  for has_rivers in [true, false] {
    for tool in tools {
      tab.click(tool.label())
      if has_rivers and tool is :pour(_) | :dig {
        expect advice_in(tab).starts_with(says_full)
      } else {
        expect advice_in(tab) == how_to_use(tool, :clay)
      }
    }

    tab.click("Rivers")
  }

  // She changes every bed in the deepest basin into sand, which leaves no trap.
  for button in ["Traps", "Sand"] { tab.click(button) }
  for y in 200..600 by 8 { press_at(tab, vec2(810, F32(y)), tool: "Change", held: 70ms) }
  press_at(tab, vec2(810, 100), tool: "Change", held: two_frames)
  expect advice_in(tab).starts_with("There's no rock to change")
  tab.click("Dig")
  expect advice_in(tab).starts_with("There's no trap here.")
}

data Gesture { digs: Bool, x: X, held: Few, rest: Few, is_paused: Bool, has_rivers: Bool }
type Few = Int where 0 <= it <= 8

test "the section is called full just while its ground averages 1,660 m, even on Pause" (
  gestures: [Gesture; 4],
  extra: i8,
) {
  // The salt is 540 meters thick.
  var world = level_world([:sand], thickness: 1120 * meter + Int(extra) * 4)
  for it in gestures {
    pace = if it.is_paused { 0 } else { 1 }
    tool = if it.digs { Tool.dig } else { :pour(:sand) }
    hold(edit world, tool, vec2(F32(it.x), 0), it.held, has_rivers: it.has_rivers, pace: pace)
    run(edit world, it.rest * 8, has_rivers: it.has_rivers, pace: pace)
    is_full = List.filled_by(columns, x => world.section.surface(x)).sum() >= 1660 * meter * columns
    expect Survey(world, world.view(vec2(1280, 720)), none).is_full == is_full

    // And that's just when the rivers would stop.
    var sea = copy world.sea, section = copy world.section
    sea.step(edit section)
    expect sea.is_settling == not is_full
  }
}
