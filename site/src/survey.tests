import shading { vec2 }
import ./helpers/opening { km_3_3, limestone, red_sand }
import ./helpers/worlds { after_a_press, hold, run, the_trap_at, world_with_pool }
import ./measures { columns }

test "the figures give the age, the salt, and where the oil has gone" {
  expect figures(World(:pillows, 1)) == [("Age", "22.8 million years"), ("Salt", "6.912 km³")]

  // One press releases 240 steps of 5 meters, and a well pumps 1.5 meters in a step after its 90th.
  var world = world_with_pool()
  hold(edit world, :well, vec2(157, 900), 290)
  expect figures(world)[1..] == [
    ("Salt", "6.912 km³"),
    ("Oil in the rock", "45 million barrels"),
    ("Pumped", "15 million barrels"),
  ]
}

test "the first trace of a leak isn't given as 0" {
  var world = World(:pillows, 1)
  while world.section.strata.escaped == 0 { hold(edit world, :oil, vec2(43, 1500), 1) }
  expect figures(world).has(("Leaked", "under 1 million barrels"))
}

test "a place is described by what's there" {
  var section = Section(List.filled(columns, 100 * meter), :sand)
  section.strata.deposit(7, 200 * meter)
  section.strata.lay(:clay)
  section.strata.deposit(7, 1000 * meter)
  _ = section.strata.release_oil(7, 0, 50 * meter)
  places = [F32(90), 630, 780, 800, 850, 1850].map(height => vec2(7, height))
  expect places.map(place => describe(section.body_at(place), place, section) else "") == [
    "",
    "Salt, 540 m thick",
    "Sand, 1,060 m down",
    "Sand with oil, 1,040 m down",
    "Clay, 990 m down",
    "",
  ]
}

type Width = Int where 200 <= it <= 3000
type Height = Int where 200 <= it <= 2000
type Slope = Int where -60 <= it <= 60

test "in any window and on any slope, the two pixels over the floor of any clay are called clay" (
  width: Width,
  height: Height,
  slope: Slope,
  thickness: u16,
  cover: u16,
) {
  // The clay is in columns 100 to 119, and has the sea or limestone over it.
  var section = Section(List.filled_by(columns, x => slope * meter * (x - 110)), :sand)
  for x in 0..columns { section.strata.deposit(x, 100 * meter) }
  section.strata.lay(:clay)
  for x in 100..120 { section.strata.deposit(x, Int(thickness) + 1) }
  section.strata.lay(:limestone)
  for x in 0..columns { section.strata.deposit(x, cover) }

  view = View(vec2(F32(width), F32(height)), 2000)
  left = view.to_picture(vec2(100, meters(section.roof(100, 0))))
  along = view.to_picture(vec2(101, meters(section.roof(101, 0)))) - left
  up = vec2(along.y, -along.x).normalize_or_zero()

  // On a steep slope, the line doesn't follow the ground on past the clay's first and last columns.
  (start, end) = if along.y.abs() <= 3 { (-4, 80) } else { (0, 76) }
  for step in -40..120 {
    for pixels in [F32(0.1), 1, 2] {
      at = left + along * (F32(step) / 4 + 0.1) + up * pixels
      is_clay = look_at(at, section, view, []).0?.text.starts_with("Clay") == true
      column = view.to_section(at).x
      if 99.6 < column < 119.4 and start <= step < end { expect is_clay }
      if not 99 < column < 120 { expect not is_clay }
    }
  }
}

// ## Traps

fn survey_at(world: World, x: Int, height: Int) -> Survey {
  view = world.view(vec2(1280, 720))
  pointer = view.to_picture(vec2(F32(x), meters(height)))
  Survey(world, view, pointer, traps: traps.find(world.section))
}

test "pointing inside a trap adds a line to the note, whether at its oil or at dry rock" {
  world = after_a_press(km_3_3, red_sand)
  for (bed, start) in [(red_sand, "Red sand with oil,"), (limestone, "Limestone,")] {
    survey = survey_at(world, km_3_3, world.section.roof(km_3_3, bed) - 10 * meter)
    note = survey.note else panic("there's rock there")
    expect note.text.starts_with(start)
    expect note.second_line == "Trap: 60 of 146 million barrels, 88 m tall"
    expect traps.find(world.section)[survey.pointed else 0] == the_trap_at(world, 3.3, red_sand)
  }
}

test "pointing at the clay over a trap, or just below its line, adds nothing" {
  world = after_a_press(km_3_3, red_sand)
  trap = the_trap_at(world, 3.3, red_sand)
  for (x, height, start) in [
    (km_3_3, trap.crest.roof + meter, "Clay"),
    (km_3_3, world.section.roof(km_3_3, limestone - 1) - meter, "Clay"),
    (112, trap.bottom - meter, "Red sand"),
    (100, trap.bottom - meter, "Red sand"),
  ] {
    survey = survey_at(world, x, height)
    expect survey.note?.text.starts_with(start) == true
    expect survey.note?.second_line is none and survey.pointed is none
  }

  expect survey_at(world, 100, trap.bottom + meter).pointed is not none
}

test "a trap is never named with clay or salt, even where a seam is drawn over it" {
  var world = World(:pillows, 1)
  run(edit world, 2360, has_rivers: true, pace: 5)
  (view, found) = (world.view(vec2(390, 800)), traps.find(world.section))
  var named = 0
  for x in 0..390 by 13 {
    for y in 350..610 by 2 {
      note = Survey(world, view, vec2(F32(x), F32(y)), traps: found).note else continue
      if note.second_line is none { continue }
      named += 1
      expect not note.text.starts_with("Clay") and not note.text.starts_with("Salt")
    }
  }

  expect named > 100
}

test "traps with a million barrels have labels, and so do the five others with the most room" {
  model = traps.find(World(:pillows, 1).section)[0]
  found = [
    (19_999, 9), (20_000, 5), (0, 8), (0, 7), (0, 12), (0, 7), (0, 10), (1_190_000, 146),
  ].map(((oil, room)) => Trap { ..model, oil, room: room * million_barrels - 1 })
  expect trap_captions(found, View(vec2(1280, 720), 2000)).map(it => it.text) == [
    "1 of 5 million barrels",
    "60 of 146 million barrels",
    "Room for 12 million barrels",
    "Room for 10 million barrels",
    "Room for 9 million barrels",
    "Room for 8 million barrels",
    "Room for 7 million barrels",
  ]
}
