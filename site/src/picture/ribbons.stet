// The bedrock, the salt, each bed and the turf are ribbons that run across the section, each
// between two lines. The roof of one is the floor of the next.
import gpu
import shading { Rgb, Rgba, Vec2, Vec4, saturate, sqrt, vec2 }
import ../meadow { Meadow }
import ../measures { X, columns }
import ../seam { Clay }
import ../section { Section }
import ../view { View, meters }

pub const bedrock = 0
pub const salt = 1
pub const first_bed = 2

// A ribbon is a strip of triangles, with a corner at its floor and at its roof in each column.
pub const corner_count = 2 * columns

const turf_pixels = 3.5

// `heights` has one line after another, in meters. `turf` is the number of the uppermost ribbon.
pub type Ribbons { heights: gpu.Buffer<F32>, pub readonly turf: Int, view: View }

// What a shader knows of its pixel. `place`, `floor` and `roof` are in the section's units.
// `squash` is the pixels to a meter across the ribbon, which are fewer where it's steep.
pub data Spot { at: Vec2, place: Vec2, floor: F32, roof: F32, squash: F32 }

pub fn Ribbons.new(section: Section, meadow: Meadow, view: View) -> Ribbons {
  var heights = List.filled(columns, view.to_section(view.size).y)
  for height in section.salt.bedrock { heights.push(meters(height)) }
  for x in 0..columns { heights.push(meters(section.salt.top(x))) }
  for bed in 0..section.strata.bed_count() {
    for stack in section.strata.stacks {
      heights.push(heights[heights.size - columns] + meters(stack.layers[bed].thickness))
    }
  }

  for x in 0..columns {
    // The turf has to show over any seam that stands above the ground.
    ground = heights[heights.size - columns]
    clay = section.strata.stacks[x].layers.find_last_where(layer => layer.is_seal())
    hidden = clay.map(bed => {
      seam.height_over(vec2(F32(x), ground), view, near => clay_of(heights, first_bed + bed, near))
    }) else 0

    heights.push(ground + saturate(meadow.growth[x] * 3) * (hidden + turf_pixels / view.scale.y))
  }

  Ribbons { heights: gpu.Buffer.of(heights), turf: first_bed + section.strata.bed_count(), view }
}

fn Ribbons.height(self, line: Int, x: Int) -> F32 {
  @heights.items()[line * columns + x.clamp(0, columns - 1)]
}

// In meters.
pub fn Ribbons.ground(self, column: F32) -> F32 { value_at(@heights, column, row: @turf) }

pub fn Ribbons.clay(self, ribbon: Int, x: X) -> Clay { clay_of(@heights.items(), ribbon, x) }

fn clay_of(heights: [F32], ribbon: Int, x: X) -> Clay {
  floor = heights[ribbon * columns + x]
  Clay { floor, thickness: heights[(ribbon + 1) * columns + x] - floor }
}

// Each ribbon reaches a little past its lines, to leave room for a smooth edge. So draw them from
// the top down, and each covers the fringe of the one before.
pub fn Ribbons.corner(self, ribbon: Int, corner: Size) -> (Vec4, Spot) {
  x = corner / 2
  (floor, roof) = (@height(ribbon, x), @height(ribbon + 1, x))
  rise = (@height(ribbon + 1, x + 1) - @height(ribbon + 1, x - 1)) / 2
  slope = rise * @view.scale.y / @view.scale.x
  @corner_between(floor, roof, @view.scale.y / sqrt(1 + slope * slope), corner)
}

// The same for a strip that has room for the seam on a ribbon's floor, however steep that is.
pub fn Ribbons.seam_corner(self, ribbon: Int, corner: Size) -> (Vec4, Spot) {
  x = corner / 2
  reach = seam.reach(@view).to_int_clamped(0, columns) + 2
  var low = @height(ribbon, x), high = low
  for near in x - reach..=x + reach {
    (low, high) = (min(low, @height(ribbon, near)), max(high, @height(ribbon, near)))
  }

  @corner_between(low, high + seam.pixels(@view) / @view.scale.y, @view.scale.y, corner)
}

fn Ribbons.corner_between(self, floor: F32, roof: F32, squash: F32, corner: Size) -> (Vec4, Spot) {
  fringe = 1.5 * @view.pixel / squash
  place = vec2(F32(corner / 2), if corner % 2 == 0 { floor - fringe } else { roof + fringe })
  at = @view.to_picture(place)
  (@view.camera().project(at), Spot { at, place, floor, roof, squash })
}

// These three are in pixels.
pub fn Spot.under_roof(self) -> F32 { (@roof - @place.y) * @squash }
pub fn Spot.over_floor(self) -> F32 { (@place.y - @floor) * @squash }
pub fn Spot.width(self) -> F32 { (@roof - @floor) * @squash }

// From 0.0 at the floor to 1.0 at the roof.
pub fn Spot.fraction(self) -> F32 { saturate((@place.y - @floor) / max(@roof - @floor, 0.001)) }

// Fades a ribbon out at its roof, and where it thins to nothing.
pub fn Spot.paint(self, color: Rgb, view: View) -> Rgba {
  color.with_alpha(view.coverage(@under_roof()) * saturate(@width() * 2 / view.pixel))
}

// The value between two columns, from a list that has a row of `columns` values for each `row`.
pub fn value_at(values: gpu.Buffer<F32>, column: F32, row: Int = 0) -> F32 {
  x = column.to_int_clamped(0, columns - 2)
  (left, right) = (values.items()[row * columns + x], values.items()[row * columns + x + 1])
  left + (right - left) * (column - F32(x))
}
