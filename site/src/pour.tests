import ./helpers/amounts { rock_per_tick }
import ./measures { X }

type Meters = Int where 0 <= it <= 2000

test "from any height, and through any depth of water, a pour lands within 1.2 km of the pointer" (
  x: X,
  height: Meters,
  depth: Meters,
) {
  var section = Section(List.filled(columns, 0), :sand)
  ground = section.surface(x)
  var pour = Pour()
  spout = spout_for(vec2(F32(x), meters(ground) + F32(height)), section)
  for _ in 0..5 { pour.release(:sand, spout, edit section) }
  while not pour.grains.is_empty() { pour.step(edit section, ground + depth * meter) }

  nearby = section.strata.stacks[max(x - 30, 0)..min(x + 31, columns)]
  expect nearby.sum(stack => stack.thickness) == 5 * rock_per_tick
}
