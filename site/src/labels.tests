// Each label is 60 pixels wide and 16 high, in a window that's 400 by 300.
const plain = Shape {
  half_width: 30,
  top: -8,
  bottom: 8,
  margin: 40,
  window_width: 400,
  window_height: 300,
}

fn label_at(kind: Kind, x: Int, y: Int, amount: Int = 0) -> Label {
  Label(Caption { kind, text: kind.wording(), x, y, amount }, plain)
}

fn shown_of(places: [(Kind, Int, Int)]) -> List<(Kind, Int, Int)> {
  to_show(places.map(((kind, x, y)) => label_at(kind, x, y)))
    .map(it => (it.caption.kind, it.caption.x, it.caption.y))
}

test "a pool is shown before a dome, and a dome before a weld, even from the right" {
  expect shown_of([(:weld, 100, 50), (:dome, 110, 50), (:pool, 120, 50)]) == [(:pool, 120, 50)]
  expect shown_of([(:weld, 100, 50), (:dome, 110, 50)]) == [(:dome, 110, 50)]
}

test "of two alike that the window's side pushes together, the one on the left is shown" {
  expect shown_of([(:weld, 400, 50), (:weld, 330, 50)]) == [(:weld, 330, 50)]
  expect shown_of([(:weld, 70, 50), (:weld, 0, 50)]) == [(:weld, 0, 50)]
}

test "a label that's left out hides no other" {
  expect shown_of([(:dome, 100, 50), (:dome, 150, 50), (:dome, 200, 50)])
    == [(:dome, 100, 50), (:dome, 200, 50)]
}

test "labels that only touch are all shown, and one of two in the same place is" {
  expect shown_of([(:pool, 100, 50), (:pool, 160, 50), (:pool, 100, 66)]).size == 3
  expect shown_of([(:pool, 100, 50), (:pool, 100, 50)]) == [(:pool, 100, 50)]
}

test "traps go by their oil before domes, and by their room after welds, with ties to the left" {
  in_order = [
    label_at(:oily_trap, 110, 50, amount: 61),
    label_at(:oily_trap, 106, 50, amount: 60),
    label_at(:oily_trap, 108, 50, amount: 60),
    label_at(:dome, 104, 50),
    label_at(:weld, 102, 50),
    label_at(:empty_trap, 100, 50, amount: 300),
    label_at(:empty_trap, 96, 50, amount: 200),
    label_at(:empty_trap, 98, 50, amount: 200),
  ]
  for k, first in in_order { expect to_show(in_order[k..].reversed()) == [first] }
}

test "a label grows with its figures, and stays inside the window" {
  caption = Caption { kind: :oily_trap, text: "390 of 1430 million barrels", x: 0, y: 0 }
  expect Label(caption, plain, digit_width: 8).frame
    == Frame { left: 0, top: 0, right: 100, bottom: 16 }
  expect Label(Caption { ..caption, x: 400, y: 300 }, plain, digit_width: 8).frame
    == Frame { left: 300, top: 284, right: 400, bottom: 300 }
}
