// Where things are in the window. Places in the section are columns across and meters up, and
// places in the picture are CSS pixels from the top left.
import shading { Camera2d, Vec2, clamp, saturate, vec2 }
import ./measures { X, columns, meter }

// `base` is how far down the window height 0 is. `scale` is the pixels to a column and to a meter,
// and `pixel` is the size of one of the screen's own.
pub data View { size: Vec2, base: F32, scale: Vec2, pixel: F32 }

// Heights are stretched to fill the window, but on a tall one no more than this, in pixels to a
// meter for each pixel to a column.
const most_stretch = 0.11

// Shows every column, from the bedrock up to a height of `top` meters.
pub fn View.new(size: Vec2, top: F32, pixel: F32 = 1) -> View {
  across = size.x / F32(columns - 1)

  // The tools lie over the bedrock, and need two rows in a narrow window.
  base = size.y - min(if size.x < 760 { 190 } else { 110 }, size.y * 0.3)
  View { size, base, scale: vec2(across, min(base / top, across * most_stretch)), pixel }
}

pub fn View.camera(self) -> Camera2d { Camera2d { top_left: Vec2.zero(), size: @size } }

pub fn View.to_picture(self, place: Vec2) -> Vec2 {
  vec2(place.x * @scale.x, @base - place.y * @scale.y)
}

pub fn View.to_section(self, at: Vec2) -> Vec2 { vec2(at.x / @scale.x, (@base - at.y) / @scale.y) }

// How much of a pixel a shape covers, when the pixel's center is this far inside its edge.
pub fn View.coverage(self, inside: F32) -> F32 { saturate(inside / @pixel + 0.5) }

// Trees, drops and the like are drawn smaller in a small window.
pub fn View.zoom(self) -> F32 { clamp(@scale.x / 4, 0.55, 1.6) }

pub fn meters(length: Int) -> F32 { F32(length) / F32(meter) }

pub fn nearest_column(column: F32) -> X { column.round().to_int_clamped(0, columns - 1) }
