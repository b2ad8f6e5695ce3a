// Any clay at all is a seal, so clay that's too thin to see is shown as a seam: a line that stands
// on the clay's floor, and hides a little of what's over it. The picture and the note both go by
// this, and the rules don't.
import shading { Vec2, clamp, floor, vec2 }
import ./measures { X, columns }
import ./section { Body, Section }
import ./view { View, meters, nearest_column }

// Where the clay ends, its seam rises or falls by no more than this many pixels toward the next
// column. So it doesn't run on down a cliff.
const most_drop: F32 = 3

// A bed of clay in one column, in meters.
pub data Clay { floor: F32, thickness: F32 }

// How far a place is over the nearest of a seam's floor, in pixels, which is negative under it.
// `squash` is the pixels to a meter across the bed there, which are fewer where it's steep.
pub data Offset { over_floor: F32, squash: F32 }

// A seam's soft edges take up one pixel and its rim another, which leaves two of plain clay.
pub fn pixels(view: View) -> F32 { 4 * max(view.pixel, 1) }

// How many columns to each side a seam may show from its floor, with its soft edge.
pub fn reach(view: View) -> F32 { (pixels(view) + view.pixel) / view.scale.x }

// The first and the last column whose clay shows at a place. They only differ where columns are
// narrower than pixels, so that none can fall between two.
pub fn columns_at(column: F32, view: View) -> (X, X) {
  spread = max(view.pixel / view.scale.x - 1, 0) / 2
  (nearest_column(column - spread), nearest_column(column + spread))
}

// This is measured square to the floor, so a seam is as thick on any slope as on the level.
pub fn offset_of(place: Vec2, view: View, clay_in: fn(X) -> Clay) -> Offset {
  first = floor(place.x - reach(view)).to_int_clamped(0, columns - 2)
  last = floor(place.x + reach(view)).to_int_clamped(0, columns - 2)
  var distance = 2 * pixels(view), squash = view.scale.y, is_under = false
  for x in first..=last {
    (left, right) = (clay_in(x), clay_in(x + 1))
    if left.thickness == 0 and right.thickness == 0 { continue }

    // The floor from this column to the next, in pixels to the right of the place and up from it.
    var from = (vec2(F32(x), left.floor) - place) * view.scale
    var to = (vec2(F32(x + 1), right.floor) - place) * view.scale
    if left.thickness == 0 { from.y = clamp(from.y, to.y - most_drop, to.y + most_drop) }
    if right.thickness == 0 { to.y = clamp(to.y, from.y - most_drop, from.y + most_drop) }
    along = to - from
    if from.x <= 0 <= to.x { is_under = from.y * to.x > to.y * from.x }

    // Clay that's only in one of the two ends halfway.
    start: F32 = if left.thickness == 0 { 0.5 } else { 0 }
    end: F32 = if right.thickness == 0 { 0.5 } else { 1 }
    away = (from + along * clamp(-from.dot(along) / along.dot(along), start, end)).length()
    if away < distance {
      (distance, squash) = (away, view.scale.y * along.x / along.length())
    }
  }

  Offset { over_floor: if is_under { -distance } else { distance }, squash }
}

// How many meters a seam stands out of the ground. Each round climbs by what's left of its
// thickness, which on a slope falls a little short.
pub fn height_over(ground: Vec2, view: View, clay_in: fn(X) -> Clay) -> F32 {
  var height: F32 = 0
  for _ in 0..4 {
    left = pixels(view) - offset_of(ground + vec2(0, height), view, x => clay_in(x)).over_floor
    if left <= 0 { break }
    height += left / view.scale.y
  }

  height
}

// What she sees at a place, where a seam hides whatever is really there. The note names this, and
// Change takes it.
pub fn body_seen_at(section: Section, place: Vec2, view: View) -> Body {
  if bed_at(section, place, view) is some(bed) { :bed(bed) } else { section.body_at(place) }
}

// The bed whose seam is drawn at a place.
fn bed_at(section: Section, place: Vec2, view: View) -> Size? {
  (first, last) = columns_at(place.x, view)
  for bed in reverse 0..section.strata.bed_count() {
    if not section.strata.stacks[first..=last].any(stack => stack.layers[bed].is_seal()) {
      continue
    }

    offset = offset_of(place, view, x => {
      thickness = section.strata.layer(x, bed).thickness
      Clay { floor: meters(section.roof(x, bed) - thickness), thickness: meters(thickness) }
    })

    if 0 <= offset.over_floor <= pixels(view) { return bed }
  }

  none
}
