fn brightness_at(time: F32) -> F32 {
  color = color_at(vec2(200, 150), 300, View(vec2(960, 600), 2500), Daylight(time))
  color.r + color.g + color.b
}

test "the sky darkens at night without going black, and the day comes round again" {
  expect 0.02 < brightness_at(145) < brightness_at(0) / 4
  expect brightness_at(300) > brightness_at(145) * 4
}
