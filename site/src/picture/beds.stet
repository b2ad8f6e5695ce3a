// The beds of sediment, each in the pattern that geologists use for its rock.
import gpu
import graphics { RenderPass }
import shading { Rgb, Vec2, abs, floor, fract, noise, random, smoothstep, srgb, vec2 }
import ../rock { Rock }
import ../seam
import ../strata { Strata }
import ../view { View, meters }
import ./oil
import ./ribbons { Ribbons, Spot, value_at }
import ./trap_map { Tints }

const seam_color = srgb(Rock.clay.color)
const rim_color = srgb(0xb4c1d8)

data Bed { color: Rgb, rock: Rock }

pub fn draw(
  edit pass: RenderPass,
  strata: Strata,
  lines: Ribbons,
  tints: Tints,
  view: View,
  time: F32,
) {
  count = strata.bed_count()
  beds = gpu.Buffer.of(List.filled_by(count, bed => {
    rock = strata.stacks[0].layers[bed].rock
    Bed { color: srgb(rock.color) * (0.82 + 0.28 * random(bed)), rock }
  }))

  oils = gpu.Buffer.of(oil_by_bed(strata))
  pass.draw(
    :triangle_strip,
    ribbons.corner_count,
    count,
    :alpha,
    (corner, from_top) => lines.corner(ribbons.first_bed + count - 1 - from_top, corner),
    (_, spot, from_top) => {
      if spot.width() <= 0 { return none }
      bed = count - 1 - from_top
      rock = beds.items()[bed].color_at(spot, view)
      soaked = oil.soak(rock, value_at(oils, spot.place.x, row: bed), spot, view, time)
      spot.paint(tints.over(soaked, bed, spot, view), view)
    },
  )
}

// Draws the clay that's too thin to be seen as a bed. It goes over all the rock, salt and oil.
pub fn draw_seams(edit pass: RenderPass, strata: Strata, lines: Ribbons, view: View) {
  clays = List.filled_by(strata.bed_count(), bed => bed).filter(bed => strata.rock_of(bed) == :clay)
  numbers = gpu.Buffer.of(clays.map(bed => ribbons.first_bed + bed))
  pass.draw(
    :triangle_strip,
    ribbons.corner_count,
    clays.size,
    :alpha,
    (corner, k) => lines.seam_corner(numbers.items()[k], corner),
    (_, spot, k) => {
      ribbon = numbers.items()[k]
      (first, last) = seam.columns_at(spot.place.x, view)
      var thickness: F32 = 0
      for x in first..=last { thickness = max(thickness, lines.clay(ribbon, x).thickness) }
      if thickness == 0 { return none }

      // The seam gives way to the bed itself, once that's thick enough to show its own color.
      offset = seam.offset_of(spot.place, view, x => lines.clay(ribbon, x))
      width = seam.pixels(view)
      need = smoothstep(2, 1.3, thickness * offset.squash / width)

      // Clay is about as dark as the sea, so it has a pale rim where it stands out of the ground.
      under_roof = width - offset.over_floor
      in_rim = view.coverage(width / 4 - under_roof)
      is_buried = spot.place.y < lines.ground(spot.place.x)
      edges = view.coverage(min(under_roof, offset.over_floor))
      if is_buried { return seam_color.with_alpha(need * edges * (1 - in_rim)) }
      seam_color.mix(rim_color, in_rim).with_alpha(need * edges)
    },
  )
}

fn oil_by_bed(strata: Strata) -> List<F32> {
  var oils = List<F32>()
  for bed in 0..strata.bed_count() {
    for stack in strata.stacks { oils.push(meters(stack.layers[bed].oil)) }
  }

  oils
}

fn Bed.color_at(self, spot: Spot, view: View) -> Rgb {
  // The pattern is measured from the middle of the bed, so it bends and sinks with the bed.
  on_bed = vec2(spot.at.x, (spot.place.y - (spot.floor + spot.roof) / 2) * view.scale.y)
  streaks = noise(vec2(on_bed.x * 0.012, spot.fraction() * 7 + @color.g * 90))
  texture = pattern(@rock, on_bed / view.zoom()) * smoothstep(0.25, 0.6, spot.squash / view.scale.y)

  // Each bed is paler toward its roof, and a dark line parts it from the one below.
  grading = 0.8 + 0.26 * spot.fraction()
  parting = smoothstep(1.4, 0.2, spot.over_floor())
  @color * (grading * (0.9 + 0.2 * streaks) * (1 - 0.3 * texture) * (1 - 0.45 * parting))
}

// How much ink there is at a point, from 0.0 to 1.0.
fn pattern(rock: Rock, at: Vec2) -> F32 {
  match rock {
    :sand | :red_sand => dots(at / 5, 0.2)
    :ironstone => dots(at / 8, 0.26) * 1.5
    :limestone => bricks(at / vec2(17, 7))
    :clay => dashes(at / vec2(15, 4.5))
  }
}

fn dots(at: Vec2, radius: F32) -> F32 {
  cell = at.map(floor)
  seed = (cell.x + cell.y * 997).to_int_clamped(-999_999, 999_999)
  center = vec2(random(seed), random(seed + 500)) * 0.5 + vec2(0.25, 0.25)
  smoothstep(radius + 0.06, radius - 0.1, (at - cell - center).length())
}

fn bricks(at: Vec2) -> F32 {
  joint = abs(fract(at.x + floor(at.y) * 0.5) - 0.5)
  max(smoothstep(0.06, 0.01, joint), smoothstep(0.35, 0.48, abs(fract(at.y) - 0.5))) * 0.8
}

fn dashes(at: Vec2) -> F32 {
  along = abs(fract(at.x + floor(at.y) * 0.38) - 0.5)
  smoothstep(0.32, 0.26, along) * smoothstep(0.24, 0.06, abs(fract(at.y) - 0.5))
}
