// How amounts of oil are written, in the figures, the labels and the note.
import ./measures { million_barrels }

pub fn barrels(oil: Int) -> Text {
  if oil > 0 and millions(oil) == 0 { return "under 1 million barrels" }
  "{millions(oil)} million barrels"
}

// What a trap holds, out of what it could.
pub fn barrels_of(oil: Int, room: Int) -> Text {
  "{millions(oil)} of {millions(room)} million barrels"
}

// The nearest whole number of millions of barrels.
fn millions(oil: Int) -> Int { (oil + million_barrels / 2) / million_barrels }
