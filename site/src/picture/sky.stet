// The sky, and the far mountains that the rivers come from.
import shading {
  Rgb, Vec2, abs, exp, floor, fract, noise, random, rgb, saturate, sin, smoothstep, srgb, vec2,
  white,
}
import ../view { View }
import ./daylight { Daylight }

// `horizon` is how far down the window the sea's surface is.
pub fn color_at(at: Vec2, horizon: F32, view: View, day: Daylight) -> Rgb {
  up = saturate((horizon - at.y) / max(horizon, 1))
  sun_at = vec2(view.size.x * (0.5 + 0.36 * day.sun.x), horizon * (1 - 0.62 * day.sun.y))
  from_sun = (at - sun_at).length() / view.zoom()
  glow = day.light * ((exp(-from_sun / 45) * 0.55 + exp(-from_sun / 260) * 0.2) * (1 - day.night))
  air = day.zenith.mix(day.horizon, exp(-up * 3.4))
    + glow
    + white * (smoothstep(21, 19, from_sun) + stars(at, day.time) * day.night * up)

  scaled = vec2(at.x, horizon - at.y) / view.zoom()
  behind_mountains(behind_clouds(air, scaled, up, day, glow), scaled, view, day)
}

fn stars(at: Vec2, time: F32) -> F32 {
  cell = (at / 19).map(floor)
  seed = (cell.x + cell.y * 811).to_int_clamped(0, 999_999)
  center = (cell + vec2(0.1 + 0.8 * random(seed), 0.1 + 0.8 * random(seed + 400))) * 19
  size = random(seed + 200).powi(7)
  smoothstep(1.5, 0.2, (at - center).length()) * size * (1.5 + 0.5 * sin(time * 2 + F32(seed % 50)))
}

// Here and below, `at` is measured up from the horizon.
fn behind_clouds(air: Rgb, at: Vec2, up: F32, day: Daylight, glow: Rgb) -> Rgb {
  drifted = vec2(at.x / 230 - day.time * 0.02, at.y / 52)
  thickness = billows(drifted) - 0.3 * abs(up - 0.6)
  if thickness < 0.5 { return air }

  // A cloud is in shadow wherever there's more of it just above.
  lit = saturate(0.65 + (billows(drifted) - billows(drifted + vec2(0.03, 0.2))) * 4)
  cloud =
    day.zenith.mix(day.horizon, 0.55).mix(day.light * (1 - 0.55 * day.night), lit) + glow * 0.5
  air.mix(cloud, smoothstep(0.5, 0.64, thickness) * 0.85)
}

fn billows(at: Vec2) -> F32 {
  noise(at) * 0.58
    + noise(at * vec2(2.9, 2.1)) * 0.26
    + noise(at * vec2(8.3, 4.3)) * 0.11
    + noise(at * vec2(21, 9)) * 0.05
}

// There are three ranges, and each is less hazy than the one behind it.
fn behind_mountains(air: Rgb, at: Vec2, view: View, day: Daylight) -> Rgb {
  if at.y > 85 { return air }
  var color = air
  for range in 0..3 {
    near = F32(range)
    along = vec2(at.x / (170 - 35 * near), near * 7 + 3)
    peaks = (1 - abs(2 * noise(along) - 1)) * 0.5
      + noise(along * 0.4) * 0.35
      + noise(along * 4.7) * 0.13
      + noise(along * 14) * 0.03
    ridge = peaks * (80 - 26 * near)
    slope =
      (srgb(0x4a8fa8) * day.light).mix(day.horizon, 0.55 - 0.14 * near + 0.16 * exp(-at.y / 14))
    color = color.mix(slope, view.coverage((ridge - at.y) * view.zoom()))
  }

  color
}
