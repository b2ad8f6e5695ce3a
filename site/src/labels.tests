// Each label is 60 pixels wide and 16 high, in a window that's 400 wide.
fn shown_of(places: [(Kind, Int, Int)]) -> List<(Kind, Int, Int)> {
  shape = Shape { half_width: 30, top: -8, bottom: 8, margin: 40, window_width: 400 }
  to_show(places.map(((kind, x, y)) => Label(kind, x, y, shape))).map(it => (it.kind, it.x, it.y))
}

test "a trap is shown before a dome, and a dome before a weld, even from the right" {
  expect shown_of([(:weld, 100, 50), (:dome, 110, 50), (:trap, 120, 50)]) == [(:trap, 120, 50)]
  expect shown_of([(:weld, 100, 50), (:dome, 110, 50)]) == [(:dome, 110, 50)]
}

test "of two alike that the window's side pushes together, the one on the left is shown" {
  expect shown_of([(:weld, 400, 50), (:weld, 330, 50)]) == [(:weld, 330, 50)]
  expect shown_of([(:weld, 70, 50), (:weld, 0, 50)]) == [(:weld, 0, 50)]
}

test "a label that's left out hides no other" {
  expect shown_of([(:dome, 100, 50), (:dome, 150, 50), (:dome, 200, 50)])
    == [(:dome, 100, 50), (:dome, 200, 50)]
}

test "labels that only touch are all shown, and one of two in the same place is" {
  expect shown_of([(:trap, 100, 50), (:trap, 160, 50), (:trap, 100, 66)]).size == 3
  expect shown_of([(:trap, 100, 50), (:trap, 100, 50)]) == [(:trap, 100, 50)]
}
