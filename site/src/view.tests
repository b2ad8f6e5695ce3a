test "the section fills the window's width, and its heights run upward" {
  view = View(vec2(1276, 710), 3000)
  expect view.to_picture(vec2(0, 0)) == vec2(0, 600)
  expect (view.to_picture(vec2(319, 1500)) - vec2(1276, 300)).length() < 0.01
  expect (view.to_section(vec2(400, 500)) - vec2(100, 500)).length() < 0.01
}

test "a tall window gets more sky, and not taller domes" {
  expect View(vec2(390, 800), 2500).scale == View(vec2(390, 1600), 2500).scale
}
