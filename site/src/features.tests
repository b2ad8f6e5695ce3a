import ./helpers/worlds { hold, run }
import ./rock { Rock }
import ./section { Site }
import ./world { World }

// To the nearest ten.
fn columns_of(places: [Vec2]) -> List<Int> {
  places.map(place => (place.x / 10).round().to_int_clamped() * 10)
}

test "the two tall domes are labeled, and the basin between them once it has grounded" {
  var world = World(:pillows, 1)
  expect columns_of(domes(world.section)) == [160, 250] and columns_of(welds(world.section)) == []
  run(edit world, 1200, has_rivers: true)
  expect columns_of(welds(world.section)) == [200]
}

test "a pool is only labeled once it has come to rest" {
  var world = World(:pillows, 1)
  hold(edit world, :oil, vec2(195, 200), 100)
  expect world.section.strata.oil() > 400 * meter
    and columns_of(pools_at_rest(world.section, [])) == []
  run(edit world, 2000)
  expect columns_of(pools_at_rest(world.section, [])) == [160]
}

test "a pool is labeled though she poured a little limestone between its sand and its clay" {
  var world = World(:bare, 1)
  for (rock, ticks) in [(Rock.sand, 240), (:limestone, 2), (:clay, 240)] {
    hold(edit world, :pour(rock), vec2(160, 900), ticks)
    run(edit world, 400)
  }

  hold(edit world, :oil, world.section.middle_of(Site { x: 160, bed: 0 }), 1)
  run(edit world, 1500)
  expect world.section.strata.oil() == 1200 * meter
    and columns_of(pools_at_rest(world.section, [])) == [160]
}

// Porous beds of these thicknesses, from the bottom up, under a lid. They arch over column 100 and
// drop by 10 meters in each column, and hold a level pool that's `depth` deep there.
fn arch_with_pool(thicknesses: [Size], lid: Rock, depth: Int) -> Section {
  var section = Section(List.filled_by(columns, x => -10 * meter * (x - 100).abs()), :sand)
  for bed, thickness in thicknesses {
    section.strata.lay(if bed % 2 == 0 { :sand } else { :limestone })
    for x in 0..columns { section.strata.deposit(x, thickness) }
  }

  section.strata.lay(lid)
  for x in 0..columns {
    section.strata.deposit(x, 20 * meter)
    var left = max(depth - 10 * meter * (x - 100).abs(), 0)
    for bed in reverse 0..thicknesses.size { left -= section.strata.release_oil(x, bed, left) }
  }

  section
}

type Depth = Int where 45 * meter <= it <= 300 * meter

test "a pool under clay has one label, at its top, however its rock is divided into beds" (
  upper_beds: [u16; 6],
  depth: Depth,
  is_sealed: Bool,
) {
  thicknesses = [Size(50 * meter)] + upper_beds.map(thickness => Size(thickness))
  section = arch_with_pool(thicknesses, if is_sealed { :clay } else { :ironstone }, depth)
  top = vec2(100, meters(starting_thickness + thicknesses.sum()))
  expect pools_at_rest(section, []) == (if is_sealed { [top] } else { [] })
}

test "stretches are found at both ends" {
  expect stretches(x => x < 2 or x == 5 or x > 317).map(it => (it.from, it.to))
    == [(0, 2), (5, 6), (318, 320)]
}
