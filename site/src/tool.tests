// What a press does as it's held, repeated or given another tool.
import shading { vec2 }
import test_tabs { css, open_blank_tab, wait }
import ./helpers/opening { in_lower_trap, in_upper_trap }
import ./helpers/page {
  begin_landscape, begin_press, figure, note_at, open_page, open_with_pool, point_at, press_at,
  two_frames, visit_world,
}
import ./helpers/pixels { color_at, let_pass }

with test_tabs

test "on bare salt, Oil and Well leave nothing, even for sand that's poured there later" {
  set_time_limit(8m)
  (tab, untouched) = (open_blank_tab(browser: "pressed"), open_blank_tab(browser: "untouched"))
  for page in [tab, untouched] {
    visit_world(page)
    page.resize(1280, 720)
    begin_landscape(page, "Bare salt, all yours")
  }

  for name in ["Oil", "Well"] { press_at(tab, vec2(640, 500), tool: name, held: 1s) }
  wait(3s)
  untouched.set_gpu_drawing(true)
  let_pass(tab, 0s)
  untouched.set_gpu_drawing(false)
  for y in 400..510 by 2 {
    for x in [636, 640] { expect color_at(tab, x, y) == color_at(untouched, x, y) }
  }

  press_at(tab, vec2(640, 300), tool: "Sand", held: 2s)
  wait(5s)
  expect tab.texts(css("dt")) == ["Age", "Salt"]
}

test "a press of Oil that becomes Change changes no bed, and leaves its spring" {
  set_time_limit(8m)
  tab = open_page(["Rivers", "Pause", "Ironstone", "Oil"])
  begin_press(tab, in_upper_trap)
  wait(two_frames)
  tab.press("9")
  for step in 0..=4 {
    point_at(tab, in_upper_trap.mix(in_lower_trap, F32(step) / 4))
  }

  tab.pointer_up()
  expect note_at(tab, in_upper_trap).starts_with("Red sand,")
  expect note_at(tab, in_lower_trap).starts_with("Sand,")
  tab.click("Play")
  wait(15s)
  expect 58 <= figure(tab, "Oil in the rock") <= 62
}

test "a press of Change that becomes Oil changes the bed, and then releases oil in it" {
  set_time_limit(8m)
  tab = open_page(["Rivers", "Pause", "Ironstone", "Change"])
  begin_press(tab, in_upper_trap)
  wait(two_frames)
  tab.press("7")
  wait(two_frames)
  tab.pointer_up()
  tab.click("Play")
  wait(15s)
  expect 58 <= figure(tab, "Oil in the rock") <= 62
  expect note_at(tab, in_upper_trap).starts_with("Ironstone with oil")
}

test "a well that's pressed again goes on, but one that's replaced begins all over" {
  set_time_limit(8m)
  aside = each<F32>(0, 16)
  tab = open_with_pool()
  for k in 0..10 {
    press_at(tab, in_upper_trap + vec2(aside * F32(k % 2), 0), tool: "Well")
    wait(1s)
  }

  if aside == 0 {
    expect 35 <= figure(tab, "Pumped") <= 39
  } else {
    expect tab.texts(css("dt")) == ["Age", "Salt", "Oil in the rock"]
  }
}
