import shading { vec2 }
import ./measures { columns }
import ./world { hold, run, world_with_pool }

test "the figures give the age, the salt, and where the oil has gone" {
  expect figures(World(:pillows, 1)) == [("Age", "22.8 million years"), ("Salt", "6.912 km³")]

  // One press releases 240 steps of 5 meters, and a well pumps 1.5 meters in a step after its 90th.
  var world = world_with_pool()
  hold(edit world, :well, vec2(157, 900), 290)
  expect figures(world)[1..] == [
    ("Salt", "6.912 km³"),
    ("Oil in the rock", "45 million barrels"),
    ("Pumped", "15 million barrels"),
  ]
}

test "a place is described by what's there" {
  var section = Section(List.filled(columns, 100 * meter), :sand)
  section.strata.deposit(7, 200 * meter)
  section.strata.lay(:clay)
  section.strata.deposit(7, 1000 * meter)
  _ = section.strata.release_oil(7, 0, 50 * meter)
  expect [90, 630, 780, 800, 850, 1850].map(
    height => describe(section, vec2(7, F32(height))) else ""
  )
    == [
      "",
      "Salt, 540 m thick",
      "Sand, 1,060 m down",
      "Sand with oil, 1,040 m down",
      "Clay, 990 m down",
      "",
    ]
}
