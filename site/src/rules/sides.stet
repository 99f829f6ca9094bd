// The two parents are known to the rules only by the side of the page that they're on.
import json { Json }

pub type Side = left | right
pub Side is Json

pub fn Side.other(self) -> Side {
  if self == :left { :right } else { :left }
}

// One value for each parent.
pub data Pair<T> { left: T, right: T }
pub Pair<T: Json> is Json

pub fn Pair.on<T: Copy>(self, side: Side) -> read T {
  if side == :left { @left } else { @right }
}

pub fn Pair.swapped<T: Copy>(self) -> Pair<T> { Pair { left: @right, right: @left } }
