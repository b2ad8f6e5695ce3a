// The time of day. It colors the sky and the things that stand in it, but never the rock, whose
// colors have to be read.
import math { tau }
import shading { Rgb, Vec2, direction, rgb, smoothstep, srgb, white }

const day_seconds: F32 = 300

// `sun` runs from -1.0 to 1.0 across the window, and is above the horizon where y is positive.
pub data Daylight { time: F32, sun: Vec2, night: F32, zenith: Rgb, horizon: Rgb, light: Rgb }

// The page opens in the afternoon. The sun's path is raised, which makes the nights short.
pub fn Daylight.new(time: F32) -> Daylight {
  turn = direction(time / day_seconds * tau + 1.75)
  sun = Vec2 { x: -turn.x, y: (turn.y + 0.6) / 1.6 }
  (day, night) = (smoothstep(0.05, 0.95, sun.y), smoothstep(0.08, -0.25, sun.y))
  Daylight {
    time,
    sun,
    night,
    zenith: srgb(0x474f93).mix(srgb(0x3583c4), day).mix(srgb(0x0b1233), night),
    horizon: srgb(0xffa268).mix(srgb(0xe4eef0), day).mix(srgb(0x35406f), night),
    light: rgb(1, 0.66, 0.52).mix(white, day).mix(rgb(0.2, 0.27, 0.5), night),
  }
}
