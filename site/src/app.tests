import test_tabs { css, open_tab, wait }
import ./looking { core_sample, let_pass, open_world, stuff_at }

with test_tabs

test "a basin shows its beds in the order they were laid, over salt and bedrock" {
  set_time_limit(2m)
  tab = open_world()
  expect core_sample(tab, 345, 520, 215)
    == [:bedrock, :salt, :sand, :clay, :limestone, :red_sand, :clay, :sand, :limestone]
}

test "a dome rises and a basin sinks as the viewer watches" {
  set_time_limit(2m)
  tab = open_world()
  expect stuff_at(tab, 740, 245) != :salt and stuff_at(tab, 345, 395) == :salt
  let_pass(tab, 40s)
  expect stuff_at(tab, 740, 245) == :salt and stuff_at(tab, 345, 395) != :salt
}

test "the picture comes back after the GPU has been lost" {
  set_time_limit(2m)
  tab = open_world()
  tab.lose_gpu(missing_for: 3s)
  wait(2500ms)
  expect tab.is_visible("This page needs WebGPU.")
  let_pass(tab, 4s)
  expect not tab.is_visible("This page needs WebGPU.")
  expect stuff_at(tab, 735, 400) == :salt
}
