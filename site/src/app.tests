import test_tabs { css, open_tab, wait }
import ./looking { color_at, core_sample, hold_at, let_pass, open_world, stuff_at }

with test_tabs

test "a basin shows its beds in the order they were laid, over salt and bedrock" {
  set_time_limit(2m)
  tab = open_world()
  expect core_sample(tab, 345, 520, 238)
    == [:bedrock, :salt, :sand, :clay, :limestone, :red_sand, :clay, :sand]
}

test "the sea fills the deepest basin, and woods grow on the hill over a dome" {
  set_time_limit(2m)
  tab = open_world()
  expect stuff_at(tab, 605, 233) == :water
  expect List.filled_by(30, k => stuff_at(tab, 715 + 2 * k, 216)).count(it => it == :plant) > 5
  expect List.filled_by(30, k => stuff_at(tab, 575 + 2 * k, 216)).count(it => it == :plant) == 0
  sky = color_at(tab, 400, 40)
  expect sky.b > 180 and sky.r < 130
}

test "a dome rises and a basin sinks as the viewer watches" {
  set_time_limit(2m)
  tab = open_world()
  expect stuff_at(tab, 740, 262) != :salt and stuff_at(tab, 605, 477) == :salt
  tab.click("Fast")
  let_pass(tab, 4s)
  expect stuff_at(tab, 740, 262) == :salt and stuff_at(tab, 605, 477) != :salt
}

test "the picture comes back after the GPU has been lost" {
  set_time_limit(2m)
  tab = open_world()
  tab.lose_gpu(missing_for: 3s)
  wait(2500ms)
  expect tab.is_visible("This page needs WebGPU.")
  let_pass(tab, 4s)
  expect not tab.is_visible("This page needs WebGPU.")
  expect stuff_at(tab, 735, 400) == :salt
}

test "poured rock falls from the pointer, and makes a heap even while time is stopped" {
  set_time_limit(2m)
  tab = open_world()
  tab.click("Pause")
  tab.click("Ironstone")
  hold_at(tab, 250, 130, 1500ms)
  expect stuff_at(tab, 250, 145) == :ironstone and stuff_at(tab, 290, 145) != :ironstone
  tab.pointer_up()
  let_pass(tab, 1s)
  expect stuff_at(tab, 250, 145) != :ironstone and stuff_at(tab, 250, 215) == :ironstone

  // The dome under the heap only gives way once time runs again.
  expect stuff_at(tab, 250, 342) == :salt
  tab.click("Fast")
  let_pass(tab, 1s)
  expect stuff_at(tab, 250, 342) == :sand
}

test "the sea lays nothing while the rivers are off" {
  set_time_limit(2m)
  tab = open_world()
  tab.click("Fast")
  tab.click("Rivers")
  let_pass(tab, 2s)
  expect stuff_at(tab, 60, 231) == :water
  tab.click("Rivers")
  let_pass(tab, 2s)
  expect stuff_at(tab, 60, 231) == :limestone
}
