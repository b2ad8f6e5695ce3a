// A millimeter is 50 barrels.
test barrels {
  0      => "0 million barrels"
  1      => "under 1 million barrels"
  9999   => "under 1 million barrels"
  10_000 => "1 million barrels"
  29_999 => "1 million barrels"
  50_000 => "3 million barrels"
}
