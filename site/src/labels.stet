// Chooses which labels to show, so that none covers another. Everything here is in CSS pixels.
import ./landmarks { Kind }

// The right and the bottom are just outside it.
pub data Frame { left: Int, top: Int, right: Int, bottom: Int }

// (`x`, `y`) is the place that a label points out, and `frame` is the room that it takes up.
pub data Label { kind: Kind, x: Int, y: Int, frame: Frame }

// How the page draws one kind of label. Its middle is kept `margin` from the window's sides, and
// its `top` and `bottom` are measured down from its place.
pub data Shape { half_width: Int, top: Int, bottom: Int, margin: Int, window_width: Int }

pub fn Label.new(kind: Kind, x: Int, y: Int, shape: Shape) -> Label {
  middle = max(shape.margin, min(x, shape.window_width - shape.margin))
  (left, right) = (middle - shape.half_width, middle + shape.half_width)
  Label { kind, x, y, frame: Frame { left, top: y + shape.top, right, bottom: y + shape.bottom } }
}

spec fn are_apart(a: Frame, b: Frame) -> Bool {
  a.right <= b.left or b.right <= a.left or a.bottom <= b.top or b.bottom <= a.top
}

// A trap comes before a dome, a dome before a weld, and of two alike, the one on the left.
spec fn may_hide(a: Label, b: Label) -> Bool {
  if a.kind == b.kind { a.x <= b.x } else { a.kind == :trap or b.kind == :weld }
}

spec fn is_hidden_by(shown: [Label], label: Label) -> Bool {
  any other in shown {
    not are_apart(other.frame, label.frame) and may_hide(other, label)
  }
}

pub fn to_show(labels: [Label]) -> List<Label> {
  // No label covers another.
  claim every later in 0..result.size {
    every earlier in 0..later { are_apart(result[earlier].frame, result[later].frame) }
  }

  // None is made up, and one is only left out for a label that's shown, is in its way and comes
  // before it.
  claim every label in result { labels.has(label) }
  claim every label in labels { result.has(label) or is_hidden_by(result, label) }

  ranked = labels.sorted_by(it => (rank(it.kind), it.x))
  var shown = List<Label>()
  for k, label in ranked {
    invariant every other in shown { ranked[..k].has(other) }
    invariant every done in ranked[..k] { shown.has(done) or is_hidden_by(shown, done) }

    if not shown.any(it => it.frame.overlaps(label.frame)) { shown.push(label) }
  }

  shown
}

table rank(kind: Kind) -> Int {
  :trap => 1
  :dome => 2
  :weld => 3
}

fn Frame.overlaps(self, other: Frame) -> Bool {
  @left < other.right and other.left < @right and @top < other.bottom and other.top < @bottom
}
