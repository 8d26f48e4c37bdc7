import json { Json }

pub type Side = west | east
pub Side is Json

pub fn Side.other(self) -> Side {
  claim result != self

  if self == :west { :east } else { :west }
}

// One value for each tower.
pub data Both<T> { west: T, east: T }
pub Both<T: Json> is Json

pub fn Both.at(self, side: Side) -> edit T {
  if side == :west { @west } else { @east }
}
