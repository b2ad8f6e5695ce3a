// What each label says, and which to show so that none covers another. Places and sizes are in CSS
// pixels.
import ./barrels { barrels, barrels_of }

// The last two take the place of `pool` while Traps is on.
pub type Kind = dome | weld | pool | oily_trap | empty_trap

// With no oil and no room, this is the specimen that the page measures for each kind.
pub fn Kind.wording(self, oil: Int = 0, room: Int = 0) -> Text {
  match self {
    :dome => "Salt dome"
    :weld => "Salt has run out"
    :pool => "Oil trap"
    :oily_trap => barrels_of(oil, room)
    :empty_trap => "Room for {barrels(room)}"
  }
}

// The right and the bottom are just outside it.
pub data Frame { left: Int, top: Int, right: Int, bottom: Int }

// A label before it has been fitted into the window. (`x`, `y`) is the place that it points out.
// `amount` is a trap's oil, or an empty one's room.
pub data Caption { kind: Kind, text: Text, x: Int, y: Int, amount: Int = 0 }

// `y` is its caption's, unless that would put it out of the window. `frame` is the room it takes
// up.
pub data Label { caption: Caption, y: Int, frame: Frame }

// How the page draws one kind of label. Its middle is kept `margin` from the window's sides, and
// its `top` and `bottom` are measured down from its place.
pub data Shape {
  half_width: Int,
  top: Int,
  bottom: Int,
  margin: Int,
  window_width: Int,
  window_height: Int,
}

// `shape` is a specimen's, whose numbers have one digit each. So a label is wider than that by
// `digit_width` for each digit that follows another.
pub fn Label.new(caption: Caption, shape: Shape, digit_width: Int = 0) -> Label {
  // It's inside any window that it could fit in.
  claim if fits(result.frame, shape) { is_in_window(result.frame, shape) }

  half_width = shape.half_width + (further_digits(caption.text) * digit_width).ceil_div(2)
  margin = max(shape.margin, half_width)
  middle = max(margin, min(caption.x, shape.window_width - margin))
  y = max(-shape.top, min(caption.y, shape.window_height - shape.bottom))
  (left, right) = (middle - half_width, middle + half_width)
  Label { caption, y, frame: Frame { left, top: y + shape.top, right, bottom: y + shape.bottom } }
}

fn further_digits(text: Str) -> Size {
  var count: Size = 0
  for k in 1..text.size {
    if text[k - 1].is_digit() and text[k].is_digit() { count += 1 }
  }

  count
}

spec fn fits(frame: Frame, shape: Shape) -> Bool {
  max(frame.right - frame.left, 2 * shape.margin) <= shape.window_width
    and frame.bottom - frame.top <= shape.window_height
}

spec fn is_in_window(frame: Frame, shape: Shape) -> Bool {
  0 <= frame.left
    and frame.right <= shape.window_width
    and 0 <= frame.top
    and frame.bottom <= shape.window_height
}

spec fn are_apart(a: Frame, b: Frame) -> Bool {
  a.right <= b.left or b.right <= a.left or a.bottom <= b.top or b.bottom <= a.top
}

// A pool or an oily trap comes before a dome, a dome before a weld, and a weld before an empty
// trap. Of two alike, the greater amount comes first, and then the one on the left.
spec fn may_hide(a: Caption, b: Caption) -> Bool {
  if a.kind == b.kind {
    a.amount > b.amount or (a.amount == b.amount and a.x <= b.x)
  } else {
    a.kind is :pool | :oily_trap or b.kind == :empty_trap or (a.kind == :dome and b.kind == :weld)
  }
}

spec fn is_hidden_by(shown: [Label], label: Label) -> Bool {
  any other in shown {
    not are_apart(other.frame, label.frame) and may_hide(other.caption, label.caption)
  }
}

pub fn to_show(labels: [Label]) -> List<Label> {
  // No label covers another.
  claim every later in 0..result.size {
    every earlier in 0..later { are_apart(result[earlier].frame, result[later].frame) }
  }

  // None is made up, and one is only left out for a label that's shown, is in its way and comes
  // before it.
  claim every label in result { labels.has(label) }
  claim every label in labels { result.has(label) or is_hidden_by(result, label) }

  ranked = labels.sorted_by(it => (rank(it.caption.kind), -it.caption.amount, it.caption.x))
  var shown = List<Label>()
  for k, label in ranked {
    invariant every other in shown { ranked[..k].has(other) }
    invariant every done in ranked[..k] { shown.has(done) or is_hidden_by(shown, done) }

    if not shown.any(it => it.frame.overlaps(label.frame)) { shown.push(label) }
  }

  shown
}

table rank(kind: Kind) -> Int {
  :pool       => 1
  :oily_trap  => 2
  :dome       => 3
  :weld       => 4
  :empty_trap => 5
}

fn Frame.overlaps(self, other: Frame) -> Bool {
  @left < other.right and other.left < @right and @top < other.bottom and other.top < @bottom
}
