// The part of one bed that's in one column.
import ./rock { Rock }

// Where the bed is missing, its thickness is 0. Oil floats on the water in the rock's pores, so
// `oil` is how far down from the layer's roof it reaches.
pub data Layer { rock: Rock, thickness: Size = 0, oil: Size = 0 }

pub fn Layer.holds_oil(self) -> Bool { @rock.is_porous and @thickness > 0 }

// How much more oil would fit.
pub fn Layer.room(self) -> Size {
  if @rock.is_porous { @thickness - @oil } else { 0 }
}

pub fn Layer.is_nearly_full(self) -> Bool { @room() <= @thickness / 8 }

// Any clay at all is a seal, however thin it is.
pub fn Layer.is_seal(self) -> Bool { @rock == :clay and @thickness > 0 }
