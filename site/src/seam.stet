// Any clay at all is a seal, so clay that's too thin to see is shown as a seam: a line that stands
// on the clay's floor, and hides a little of what's over it. The picture and the note both go by
// this, and the rules don't.
import shading { Vec2, abs, mix, sqrt }
import ./measures { X, columns }
import ./section { Section }
import ./view { View, meters, nearest_column }

// A seam's soft edges take up one pixel and its rim another, which leaves two of plain clay.
pub fn pixels(view: View) -> F32 { 4 * max(view.pixel, 1) }

// A seam's height in meters, given its floor's in three columns. It's more on a slope, so that the
// line is no thinner there.
pub fn height(left: F32, floor: F32, right: F32, view: View) -> F32 {
  slope = max(abs(floor - left), abs(right - floor)) * view.scale.y / view.scale.x
  pixels(view) * sqrt(1 + slope * slope) / view.scale.y
}

// The first and the last column whose clay shows at a place. They only differ where columns are
// narrower than pixels, so that none can fall between two.
pub fn columns_at(column: F32, view: View) -> (X, X) {
  reach = max(view.pixel / view.scale.x - 1, 0) / 2
  (nearest_column(column - reach), nearest_column(column + reach))
}

fn floor_of(section: Section, x: Int, bed: Size) -> F32 {
  near = x.clamp(0, columns - 1)
  meters(section.roof(near, bed) - section.strata.layer(near, bed).thickness)
}

pub fn roof_of(section: Section, x: X, bed: Size, view: View) -> F32 {
  floor = floor_of(section, x, bed)
  floor + height(floor_of(section, x - 1, bed), floor, floor_of(section, x + 1, bed), view)
}

// The bed whose seam is drawn at a place.
pub fn bed_at(section: Section, place: Vec2, view: View) -> Size? {
  (first, last) = columns_at(place.x, view)
  x = place.x.to_int_clamped(0, columns - 2)
  along = place.x - F32(x)
  for bed in reverse 0..section.strata.bed_count() {
    if not section.strata.stacks[first..=last].any(stack => stack.layers[bed].is_seal()) {
      continue
    }

    floor = mix(floor_of(section, x, bed), floor_of(section, x + 1, bed), along)
    roof = mix(roof_of(section, x, bed, view), roof_of(section, x + 1, bed, view), along)
    if floor <= place.y <= roof { return bed }
  }

  none
}
