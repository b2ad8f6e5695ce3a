// Chooses which labels to show, so that none covers another. Everything here is in CSS pixels.
import ./landmarks { Kind }

// The right and the bottom are just outside it.
pub data Frame { left: Int, top: Int, right: Int, bottom: Int }

// (`x`, `y`) is the place that a label points out. `amount` is a trap's oil, or an empty one's
// room.
pub data Marker { kind: Kind, text: Text, x: Int, y: Int, amount: Int = 0 }

// `y` is its marker's, unless that would put it out of the window. `frame` is the room it takes up.
pub data Label { marker: Marker, y: Int, frame: Frame }

// How the page draws one kind of label. Its middle is kept `margin` from the window's sides, and
// its `top` and `bottom` are measured down from its place.
pub data Shape {
  half_width: Int,
  top: Int,
  bottom: Int,
  margin: Int,
  window_width: Int,
  window_height: Int,
}

// A label is wider than its kind's shape by `digit_width` for each digit more that its figures
// have.
pub fn Label.new(marker: Marker, shape: Shape, digit_width: Int = 0) -> Label {
  // It's inside any window that it could fit in.
  claim if fits(result.frame, shape) { is_in_window(result.frame, shape) }

  digits = max(marker.text.size - marker.kind.label.size, 0)
  half_width = shape.half_width + (digits * digit_width).ceil_div(2)
  margin = max(shape.margin, half_width)
  middle = max(margin, min(marker.x, shape.window_width - margin))
  y = max(-shape.top, min(marker.y, shape.window_height - shape.bottom))
  (left, right) = (middle - half_width, middle + half_width)
  Label { marker, y, frame: Frame { left, top: y + shape.top, right, bottom: y + shape.bottom } }
}

spec fn fits(frame: Frame, shape: Shape) -> Bool {
  max(frame.right - frame.left, 2 * shape.margin) <= shape.window_width
    and frame.bottom - frame.top <= shape.window_height
}

spec fn is_in_window(frame: Frame, shape: Shape) -> Bool {
  0 <= frame.left
    and frame.right <= shape.window_width
    and 0 <= frame.top
    and frame.bottom <= shape.window_height
}

spec fn are_apart(a: Frame, b: Frame) -> Bool {
  a.right <= b.left or b.right <= a.left or a.bottom <= b.top or b.bottom <= a.top
}

// A trap with oil comes before a dome, a dome before a weld, and a weld before an empty trap. Of
// two alike, the greater amount comes first, and then the one on the left.
spec fn may_hide(a: Marker, b: Marker) -> Bool {
  if a.kind == b.kind {
    a.amount > b.amount or (a.amount == b.amount and a.x <= b.x)
  } else {
    a.kind is :trap | :oily_trap or b.kind == :empty_trap or (a.kind == :dome and b.kind == :weld)
  }
}

spec fn is_hidden_by(shown: [Label], label: Label) -> Bool {
  any other in shown {
    not are_apart(other.frame, label.frame) and may_hide(other.marker, label.marker)
  }
}

pub fn to_show(labels: [Label]) -> List<Label> {
  // No label covers another.
  claim every later in 0..result.size {
    every earlier in 0..later { are_apart(result[earlier].frame, result[later].frame) }
  }

  // None is made up, and one is only left out for a label that's shown, is in its way and comes
  // before it.
  claim every label in result { labels.has(label) }
  claim every label in labels { result.has(label) or is_hidden_by(result, label) }

  ranked = labels.sorted_by(it => (rank(it.marker.kind), -it.marker.amount, it.marker.x))
  var shown = List<Label>()
  for k, label in ranked {
    invariant every other in shown { ranked[..k].has(other) }
    invariant every done in ranked[..k] { shown.has(done) or is_hidden_by(shown, done) }

    if not shown.any(it => it.frame.overlaps(label.frame)) { shown.push(label) }
  }

  shown
}

table rank(kind: Kind) -> Int {
  :trap       => 1
  :oily_trap  => 2
  :dome       => 3
  :weld       => 4
  :empty_trap => 5
}

fn Frame.overlaps(self, other: Frame) -> Bool {
  @left < other.right and other.left < @right and @top < other.bottom and other.top < @bottom
}
