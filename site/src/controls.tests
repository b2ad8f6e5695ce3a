// What the keys and the buttons leave chosen.
import test_tabs { open_tab, wait }
import ./helpers/page { advice_in, begin_landscape, buttons_on, open_page, two_frames }

with test_tabs

test "F and P each go to their own pace, or from there back to Play" {
  tab = open_tab("/")
  for (key, chosen) in [
    ("f", "Fast"), ("p", "Pause"), ("p", "Play"), ("p", "Pause"), ("f", "Fast"), ("f", "Play"),
  ] {
    tab.press(key)
    expect buttons_on(tab) == ["Red sand", chosen, "Rivers"]
  }
}

test "a new landscape sets the pace and the rivers, and keeps her tool, her rock and the rest" {
  set_time_limit(8m)
  tab = open_page(["Ironstone", "Change", "Pause", "Pressure", "Traps"])
  begin_landscape(tab, "Bare salt, all yours")
  wait(two_frames)
  expect buttons_on(tab) == ["Change", "Play", "Pressure", "Traps"]
  tab.click("Fast")
  begin_landscape(tab, "Young domes")
  wait(two_frames)
  expect buttons_on(tab) == ["Change", "Play", "Rivers", "Pressure", "Traps"]
  expect advice_in(tab)
    == "Press on a bed to change all of it into ironstone, the rock you last chose."
}
