import shading { vec2 }
import ./helpers/amounts { in_millions, is_about, is_at, second }
import ./helpers/opening { km_3_3, km_6_3, limestone, lowest_sand, red_sand, top_limestone }
import ./helpers/sections { lay_bed }
import ./helpers/worlds { after_a_press, hold, run, the_trap_at, use }
import ./measures { meter }
import ./rock { Rock }
import ./world { World }

// ## The opening landscape

fn Trap.has(self, oil: F64, of: F64) -> Bool {
  is_about(in_millions(@oil), oil) and is_about(in_millions(@room), of)
}

test "the opening landscape has ten empty traps, under five crests" {
  world = World(:pillows, 1)
  expect find(world.section).size == 10
  for k, km in [0, 3.3, 6.2, 9.9, 12.8] {
    expect the_trap_at(world, km, lowest_sand).has(0, of: [160.0, 240, 236, 282, 23][k])
    expect the_trap_at(world, km, red_sand).has(0, of: [103.0, 158, 200, 228, 11][k])
  }
}

test "one press of oil fills part of a trap" {
  trap = the_trap_at(after_a_press(km_3_3, red_sand), 3.3, red_sand)
  expect trap.has(60, of: 146) and is_about(F64(trap.height() / meter), 88)
  expect is_at(trap.spill, 4.5)
}

test "a full trap and the one that it spills into are two, while that one has room" {
  var world = World(:pillows, 1)
  use(edit world, :oil, km_3_3, red_sand, 12 * second)
  run(edit world, 30 * second, pace: 5)
  (full, next) = (the_trap_at(world, 3.3, red_sand), the_trap_at(world, 6.2, red_sand))
  expect full.has(145, of: 145) and is_at(full.spill, 4.5) and next.spill == full.spill
  expect 80 <= in_millions(next.oil) <= 95 and is_about(in_millions(next.room), 200)
}

test "two full traps are one, until a well drains one of them" {
  set_time_limit(4m)
  var world = World(:pillows, 1)
  use(edit world, :oil, km_6_3, red_sand, 22 * second)
  run(edit world, 30 * second, pace: 5)
  both = the_trap_at(world, 6.2, red_sand)
  across = both.pieces.map(piece => piece.site.x)
  expect find(world.section).size == 9 and is_at(across.min(), 1.7) and is_at(across.max(), 7.2)
  expect both.has(390, of: 430) and is_about(F64(both.height() / meter), 215)
  expect is_at(both.spill, 1.7)

  use(edit world, :well, km_6_3, limestone, 1)
  run(edit world, 20 * second, pace: 5)
  drained = the_trap_at(world, 6.2, red_sand)
  expect find(world.section).size == 10 and the_trap_at(world, 3.3, red_sand).has(145, of: 145)
  expect in_millions(drained.oil) < 15 and is_about(in_millions(drained.room), 200)
}

test "a trap that's dug open is gone, and those under it and beside it aren't" {
  var world = after_a_press(km_6_3, red_sand)
  use(edit world, :dig, km_6_3, red_sand, second / 2)
  run(edit world, 15 * second)
  expect find(world.section).count(it => is_at(it.crest.site.x, 6.2)) == 1
  expect in_millions(world.section.strata.escaped) > 55
  expect the_trap_at(world, 6.2, lowest_sand).has(0, of: 233)
  expect the_trap_at(world, 3.3, red_sand).has(0, of: 153)
}

test "a heap of sand is no trap until clay covers it, and then it's sealed all round" {
  var world = World(:bare, 1)
  for (rock, ticks) in [(Rock.sand, 2 * second), (:clay, 6 * second)] {
    expect find(world.section).is_empty()
    hold(edit world, :pour(rock), vec2(160, 900), ticks, pace: 0)
    run(edit world, 5 * second, pace: 0)
  }

  expect find(world.section).map(it => (it.room, it.spill)) == [(216 * million_barrels, none)]
}

test "a meter of new clay makes a trap of the top limestone" {
  var world = World(:pillows, 1)
  run(edit world, 760, has_rivers: true)
  run(edit world, 15 * second)
  trap = the_trap_at(world, 3.2, top_limestone)
  expect 10 <= in_millions(trap.room) <= 20 and is_at(trap.spill, 4.4)
}

test "at 70 million years there are traps over a weld, and where a bed thins out" {
  set_time_limit(4m)
  var world = World(:pillows, 1)
  run(edit world, 2360, has_rivers: true, pace: 5)
  traps = find(world.section)
  largest = traps.max_by(it => it.room) else panic("there are traps")
  expect 28 <= traps.size <= 38 and largest.has(0, of: 635) and is_at(largest.crest.site.x, 8)
  expect traps.any(it => {
    it.has(0, of: 81)
      and is_at(it.crest.site.x, 5.5)
      and world.section.strata.rock_of(it.crest.site.bed) == :red_sand
  })
}

// ## Shapes that are worked out by hand

// From column 100 on, 100 meters of sand have their roof at these heights in meters, over the
// salt's usual top. There's clay over it all. A million barrels fill 20 meters of one column.
fn sand_with_roofs(heights: [Int]) -> Section {
  var section = Section(
    List.filled_by(columns, x => (heights.get(x - 100) else 0) * meter - 100 * meter),
    :clay,
  )
  lay_bed(edit section, :sand, x => if 100 <= x < 100 + heights.size { 100 * meter } else { 0 })
  lay_bed(edit section, :clay, _ => 1)
  section
}

fn fill(edit section: Section, x: X, meters: Int) {
  _ = section.strata.release_oil(x, 1, meters * meter)
}

// Each trap's crest and spill point, and then its oil, its room and its height in meters.
fn outlines(section: Section) -> List<(Int, Int?, Int, Int, Int)> {
  find(section)
    .sorted_by(it => it.crest.site.x)
    .map(
      it => (
        Int(it.crest.site.x),
        it.spill.map(x => Int(x)),
        it.oil / meter,
        it.room / meter,
        it.height() / meter,
      )
    )
}

test "a wrinkle with room for under 5 million barrels is part of its neighbor" {
  expect outlines(sand_with_roofs([80, 90, 0, 50, 50]))
    == [(101, 102, 0, 170, 90), (103, 102, 0, 100, 50)]
  expect outlines(sand_with_roofs([80, 90, 0, 50, 49])) == [(101, none, 0, 500, 190)]
}

test "a wrinkle isn't shown if it spills into a pair of traps, or is all that there is" {
  expect outlines(sand_with_roofs([200, 50, 190, 0, 99]))
    == [(100, 101, 0, 100, 150), (102, 101, 0, 100, 140)]
  var section = sand_with_roofs([0])
  expect outlines(section).size == 1
  section.strata.dig(100, 2)
  lay_bed(edit section, :clay, _ => 1)
  expect outlines(section) == []
}

test "two traps are one while both are 98% full" {
  (left, right) = (each(97, 98), each(97, 98))
  var section = sand_with_roofs([100, 0, 110])
  fill(edit section, 100, left)
  fill(edit section, 102, right)
  expect outlines(section)
    == if left + right == 196 {
      [(102, none, 196, 300, 210)]
    } else {
      [(100, 101, left, 100, 100), (102, 101, right, 100, 110)]
    }
}

test "a trap spills where its rock comes into the open, and has no oil that's below that" {
  var section = sand_with_roofs([90, 60, 30, 10, 20, 40])
  section.strata.dig(105, 1)
  for x in 100..=104 { fill(edit section, x, 40) }
  expect outlines(section) == [(100, 103, 100, 150, 80)]
}
