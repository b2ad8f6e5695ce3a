// What the advice says about the rivers.
import shading { vec2 }
import test_tabs { BrowserTab, css, wait }
import ./mapping { figures_in, open_with_traps, point_at, use_at }

const full = "The section is full, so the rivers have stopped."
const pour_advice = "Press and hold to pour. The salt creeps out from under the load."

fn advice(tab: BrowserTab) -> Text { tab.texts(css(".title p"))[0] }

fn run_fast(tab: BrowserTab, time: Duration) {
  tab.click("Fast")
  wait(time)
  tab.click("Play")
}

fn open_full() -> BrowserTab {
  tab = open_with_traps()
  for button in ["Rivers", "Traps"] { tab.click(button) }
  run_fast(tab, 30s)
  tab
}

// How far down the window the ground is, which is where the note begins.
fn ground_at(tab: BrowserTab, x: F32) -> F32 {
  var sky: F32 = 100, rock: F32 = 500
  while rock - sky > 1 {
    middle = ((sky + rock) / 2).round()
    point_at(tab, vec2(x, middle))
    if tab.count(css(".note")) == 0 { sky = middle } else { rock = middle }
  }

  rock
}

// The hole is at 8.1 km. Its rim is 600 meters away, where the note gives the depth of its floor.
fn depth_of_hole(tab: BrowserTab) -> F64 {
  point_at(tab, vec2(750, ground_at(tab, 810)))
  figures_in(tab.texts(css(".note")).first() else "0")[0]
}

test "a hole in a full section stays open, and the advice says why while Rivers is on"
    with test_tabs {
  set_time_limit(8m)
  tab = open_full()
  use_at(tab, "Red sand", vec2(300, 100), 3s)
  wait(3s)
  use_at(tab, "Dig", vec2(810, 100), 2s)
  expect advice(tab).starts_with(full)
  tab.click("Sand")
  run_fast(tab, 1m)
  expect 250 <= depth_of_hole(tab) <= 330 and advice(tab).starts_with(full)
  tab.click("Rivers")
  expect advice(tab) == pour_advice
}

test "a dig that makes room starts the rivers again, until the section is full" with test_tabs {
  set_time_limit(8m)
  tab = open_full()
  use_at(tab, "Dig", vec2(810, 100), 2s)
  expect advice(tab).starts_with("Hold to dig.")
  tab.click("Sand")
  run_fast(tab, 1m)
  expect depth_of_hole(tab) < 100 and advice(tab).starts_with(full)
}
