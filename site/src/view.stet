// Where things are in the window. Places in the section are columns across and meters up, and
// places in the picture are CSS pixels from the top left.
import shading { Camera2d, Vec2, clamp, saturate, vec2 }
import ./measures { X, columns, meter }

// `base` is how far down the window height 0 is. `scale` is the pixels to a column and to a meter,
// and `pixel` is the size of one of the screen's own.
pub data View { size: Vec2, base: F32, scale: Vec2, pixel: F32 }

// Heights are stretched to fill the window, but on a tall one no more than this, in pixels to a
// meter for each pixel to a column.
const most_stretch = 0.11

// Shows every column, from the bedrock up to a height of `top` meters. It shows more sky than that
// if it has to, to keep ground that's `peak` meters high clear of the title and the figures.
pub fn View.new(size: Vec2, top: F32, peak: F32 = 0, pixel: F32 = 1) -> View {
  across = size.x / F32(columns - 1)
  (over, under) = margins(size)
  base = size.y - min(under, size.y * 0.3)
  shown = max(top, peak * base / max(base - over, base / 2))
  View { size, base, scale: vec2(across, min(base / shown, across * most_stretch)), pixel }
}

// The pixels to keep over the ground and under the salt, for the panels of style.css and a label.
// They allow for the longest advice and all five figures, so that those never shift the section.
fn margins(size: Vec2) -> (F32, F32) {
  if size.x < 568 {
    (0, 190)
  } else if size.y < 500 or (size.x < 760 and size.y < 720) {
    (102, 68)  // The panels are small.
  } else if size.x < 760 {
    (255, 190)  // The figures are under the title, and the tools take two rows.
  } else if size.x < 1280 or size.y < 720 {
    (160, 110)
  } else {
    (0, 110)  // The sky is deep enough already.
  }
}

pub fn View.camera(self) -> Camera2d { Camera2d { top_left: Vec2.zero(), size: @size } }

pub fn View.to_picture(self, place: Vec2) -> Vec2 {
  vec2(place.x * @scale.x, @base - place.y * @scale.y)
}

pub fn View.to_section(self, at: Vec2) -> Vec2 { vec2(at.x / @scale.x, (@base - at.y) / @scale.y) }

// How much of a pixel a shape covers, when the pixel's center is this far inside its edge.
pub fn View.coverage(self, inside: F32) -> F32 { saturate(inside / @pixel + 0.5) }

// Trees, drops and the like are drawn smaller in a small window.
pub fn View.zoom(self) -> F32 { clamp(@scale.x / 4, 0.55, 1.6) }

pub fn meters(length: Int) -> F32 { F32(length) / F32(meter) }

pub fn nearest_column(column: F32) -> X { column.round().to_int_clamped(0, columns - 1) }
