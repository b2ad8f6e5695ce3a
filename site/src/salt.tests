fn level_salt() -> Salt { Salt(List.filled(columns, 0)) }

// A cone that's heaviest on column 110, and reaches ten columns to each side.
fn pile(weight: Int) -> List<Int> {
  List.filled_by(columns, x => weight * max(10 - (x - 110).abs(), 0) / 10)
}

test "level salt under an even load stays where it is" {
  var salt = level_salt()
  salt.creep(List.filled(columns, 900 * meter))
  expect salt.thickness == level_salt().thickness
}

test "salt leaves a loaded column, and swells up on both sides" {
  var salt = level_salt()
  for _ in 0..200 { salt.creep(pile(200 * meter)) }
  expect salt.thickness[110] < starting_thickness - 50 * meter
  expect salt.thickness[97] > starting_thickness + 20 * meter
  expect (salt.thickness[97] - salt.thickness[123]).abs() < meter
}

test "a heavy load squeezes out the very last of the salt" {
  var salt = level_salt()
  for _ in 0..2000 { salt.creep(pile(3000 * meter)) }
  expect salt.thickness[105..=115].all(thickness => thickness == 0)
  expect salt.thickness.sum() == supply
}

test "salt runs off a step in the bedrock" {
  var salt = Salt(List.filled_by(columns, x => if x < 100 { 100 * meter } else { 0 }))
  salt.creep(pile(0))
  expect salt.thickness[99] == starting_thickness - 42_500
  expect salt.thickness[100] == starting_thickness + 42_500
}
