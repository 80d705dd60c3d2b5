// The two language trees. Neither is the original, so they're only called left and right.
import json { Json }

pub type Side = left | right
pub Side is Json

pub fn Side.other(self) -> Side {
  match self {
    :left => :right
    :right => :left
  }
}

// One value for each tree.
pub data Both<T> { left: T, right: T }
pub Both<T: Json> is Json

pub fn Both.on(self, side: Side) -> edit T {
  match side {
    :left => @left
    :right => @right
  }
}

// Puts `own` on `side`, and `other` opposite it.
pub fn facing<T>(side: Side, take own: T, take other: T) -> Both<T> {
  match side {
    :left => Both { left: own, right: other }
    :right => Both { left: other, right: own }
  }
}

pub fn both<T, E>(make: fn(Side) -> T fails E) -> Both<T> {
  Both { left: make(:left), right: make(:right) }
}

test "each side has its own value" (side: Side) {
  var numbers = facing(side, 1, 2)
  numbers.on(side) += 10
  expect numbers.on(side) == 11 and numbers.on(side.other()) == 2
}
