import shading { vec2 }
import ./measures { columns }
import ./world { hold, run, world_with_pool }

test "the figures give the age, the salt, and where the oil has gone" {
  expect figures(World(:pillows, 1)) == [("Age", "22.8 million years"), ("Salt", "6.912 km³")]

  // One press releases 240 steps of 5 meters, and a well pumps 1.5 meters in a step after its 90th.
  var world = world_with_pool()
  hold(edit world, :well, vec2(157, 900), 290)
  expect figures(world)[1..] == [
    ("Salt", "6.912 km³"),
    ("Oil in the rock", "45 million barrels"),
    ("Pumped", "15 million barrels"),
  ]
}

// A millimeter is 50 barrels.
test barrels {
  0      => "0 million barrels"
  1      => "under 1 million barrels"
  9999   => "under 1 million barrels"
  10_000 => "1 million barrels"
  29_999 => "1 million barrels"
  50_000 => "3 million barrels"
}

test "the first trace of a leak isn't given as 0" {
  var world = World(:pillows, 1)
  while world.section.strata.escaped == 0 { hold(edit world, :oil, vec2(43, 1500), 1) }
  expect figures(world).has(("Leaked", "under 1 million barrels"))
}

test "a place is described by what's there" {
  var section = Section(List.filled(columns, 100 * meter), :sand)
  section.strata.deposit(7, 200 * meter)
  section.strata.lay(:clay)
  section.strata.deposit(7, 1000 * meter)
  _ = section.strata.release_oil(7, 0, 50 * meter)
  expect [90, 630, 780, 800, 850, 1850].map(
    height => describe(section, vec2(7, F32(height))) else ""
  )
    == [
      "",
      "Salt, 540 m thick",
      "Sand, 1,060 m down",
      "Sand with oil, 1,040 m down",
      "Clay, 990 m down",
      "",
    ]
}

type Width = Int where 200 <= it <= 3000
type Height = Int where 200 <= it <= 2000
type Slope = Int where -60 <= it <= 60

test "in any window and on any slope, the two pixels over the floor of any clay are called clay" (
  width: Width,
  height: Height,
  slope: Slope,
  thickness: u16,
  cover: u16,
) {
  // The clay is in columns 100 to 119, and has the sea or limestone over it.
  var section = Section(List.filled_by(columns, x => slope * meter * (x - 110)), :sand)
  for x in 0..columns { section.strata.deposit(x, 100 * meter) }
  section.strata.lay(:clay)
  for x in 100..120 { section.strata.deposit(x, Int(thickness) + 1) }
  section.strata.lay(:limestone)
  for x in 0..columns { section.strata.deposit(x, cover) }

  view = View(vec2(F32(width), F32(height)), 2000)
  left = view.to_picture(vec2(100, meters(section.roof(100, 0))))
  along = view.to_picture(vec2(101, meters(section.roof(101, 0)))) - left
  up = vec2(along.y, -along.x).normalize_or_zero()
  for step in -40..120 {
    for pixels in [F32(0.1), 1, 2] {
      at = left + along * (F32(step) / 4 + 0.1) + up * pixels
      is_clay = note_for(section, view, at)?.text.starts_with("Clay") == true
      column = view.to_section(at).x
      if 99.6 < column < 119.4 { expect is_clay }
      if not 99 < column < 120 { expect not is_clay }
    }
  }
}
