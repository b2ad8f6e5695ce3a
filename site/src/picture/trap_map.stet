// What Traps shows: a tint on each trap's rock, a line at the height where it spills, and a diamond
// at that point.
import gpu
import graphics { RenderPass }
import shading { Quad, Rgb, Rgba, Vec2, abs, fract, mix, smoothstep, srgb, vec2, white }
import ../measures { columns }
import ../strata { Strata }
import ../traps { Trap }
import ../view { View, meters }
import ./ribbons { Spot }

const frost = srgb(0xe6ffff)
const gold = srgb(0xfff23c)
const ink = srgb(0x06302e)

// `bottom` is in meters.
data Tint { bottom: F32, spills: Bool, is_pointed: Bool }

// `owners` has a row for each bed, with the number of each layer's tint, counted from 1.
pub type Tints { owners: gpu.Buffer<u32>, tints: gpu.Buffer<Tint>, is_empty: Bool }

pub fn Tints.new(traps: [Trap], pointed: Size?, strata: Strata) -> Tints {
  var owners = List.filled(if traps.is_empty() { 0 } else { strata.bed_count() * columns }, u32(0))
  var tints = List<Tint>()
  for number, trap in traps {
    tints.push(Tint {
      bottom: meters(trap.bottom),
      spills: trap.spill is not none,
      is_pointed: pointed == number,
    })

    for piece in trap.pieces {
      owners[piece.site.bed * columns + piece.site.x] = u32(number + 1)
    }
  }

  Tints { owners: gpu.Buffer.of(owners), tints: gpu.Buffer.of(tints), is_empty: traps.is_empty() }
}

// A bed's color, with the tint and the line of any trap that's there.
pub fn Tints.over(self, color: Rgb, bed: Int, spot: Spot, view: View) -> Rgb {
  if @is_empty { return color }

  // Two traps never have layers that are side by side, so at most one is here.
  left = bed * columns + spot.place.x.to_int_clamped(0, columns - 2)
  owner = max(@owners.items()[left], @owners.items()[left + 1])
  if owner == 0 { return color }
  tint = @tints.items()[Int(owner) - 1]
  over_bottom = (spot.place.y - tint.bottom) * view.scale.y

  // The tint is pale and mostly in stripes, so each rock keeps its hue. It's faint on oil, which
  // has to stay dark.
  stripe = smoothstep(0.2, 0.08, abs(fract((spot.at.x + spot.at.y) / 8) - 0.5))
  strength = view.coverage(over_bottom) * mix(0.03, 1, smoothstep(0.02, 0.1, color.g))
  tinted = if tint.is_pointed {
    (color * (1 + 0.35 * strength)).mix(
      gold,
      stripe * max(strength, 0.12 * view.coverage(over_bottom)),
    )
  } else {
    color.mix(frost, (0.1 + 0.55 * stripe) * strength)
  }

  if not tint.spills { return tinted }
  line = edged(tint.is_pointed, (if tint.is_pointed { 1.2 } else { 0.7 }) - abs(over_bottom), view)
  tinted.mix(line.rgb(), line.a)
}

// These are places in the picture. The line runs from `left` to `right`, level with `at`.
pub data Spill { at: Vec2, left: F32, right: F32, is_pointed: Bool }

// The one that's pointed at comes last, since two traps may share a spill point.
pub fn spills(traps: [Trap], pointed: Size?, view: View) -> gpu.Buffer<Spill> {
  var found = List<Spill>()
  for number, trap in traps {
    x = trap.spill else continue
    var left = x, right = x
    for piece in trap.pieces {
      (left, right) = (min(left, piece.site.x), max(right, piece.site.x))
    }

    found.push(Spill {
      at: view.to_picture(vec2(F32(x), meters(trap.bottom))),
      left: F32(left) * view.scale.x,
      right: F32(right) * view.scale.x,
      is_pointed: pointed == number,
    })
  }

  gpu.Buffer.of(found.sorted_by(it => it.is_pointed))
}

// The line is solid in a trap's own rock. These dashes carry it over whatever lies between.
pub fn draw_dashes(edit pass: RenderPass, spills: gpu.Buffer<Spill>, view: View) {
  pass.draw_quads(
    spills,
    :alpha,
    spill => Quad.stroke(vec2(spill.left, spill.at.y), vec2(spill.right, spill.at.y), 3),
    (pixel, spill) => {
      at = pixel.position_2d()
      if not spill.left <= at.x <= spill.right { return none }
      dash = smoothstep(0.36, 0.24, abs(fract(at.x / 7) - 0.5))
      half: F32 = if spill.is_pointed { 0.9 } else { 0.5 }
      ink.with_alpha(view.coverage(half - abs(at.y - spill.at.y)) * dash * (half + 0.1))
    },
  )
}

pub fn draw_diamonds(edit pass: RenderPass, spills: gpu.Buffer<Spill>, view: View) {
  pass.draw_quads(
    spills,
    :alpha,
    spill => Quad.square(spill.at, 12 * view.zoom() + 2),
    (pixel, spill) => {
      offset = pixel.position_2d() - spill.at
      size = view.zoom() * (if spill.is_pointed { 8 } else { 4.5 })
      edged(spill.is_pointed, (size - abs(offset.x) - abs(offset.y)) * 0.7, view)
    },
  )
}

// A pale shape has a dark edge, so that it shows on salt and on oil alike. `inside` is in pixels.
fn edged(is_pointed: Bool, inside: F32, view: View) -> Rgba {
  ink.mix(if is_pointed { gold } else { white }, view.coverage(inside))
    .with_alpha(view.coverage(inside + 1))
}
