// Converts between a solution's distance from some start, and the number that a grid holds for it.

part proofs/spacing

import big { Nat }
import ../arithmetic/naturals { divide, one }
import ../proofs/divisibility { divides }
import ./classes { Class }

// The distances at which there may be a solution. A grid holds positions among these, counting from
// 0. With `every_integer`, a position is the distance itself. With a class, it's shorter by the
// length of the modulus, and turning it back takes a multiplication.
pub type Spacing = every_integer | members_of(Class)

pub spec fn Spacing.first(self) -> Int {
  if self is :members_of(class) { class.residue.value() } else { 0 }
}

pub spec fn Spacing.stride(self) -> Int {
  if self is :members_of(class) { class.modulus.value() } else { 1 }
}

pub spec fn Spacing.has(self, distance: Int) -> Bool { divides(@stride(), distance - @first()) }

pub spec fn Spacing.member_at(self, position: Int) -> Int {
  opaque

  claim @members_below(result) == position and (position < 0 or result >= 0)

  @first() + position * @stride()
}

// How many members there are in 0..end.
pub spec fn Spacing.members_below(self, end: Int) -> Int {
  opaque

  claim (end < 0 or result >= 0) and (end != 0 or result == 0)

  (end + @stride() - 1 - @first()).floor_div(@stride())
}

pub fn Spacing.distance_at(self, take position: Nat) -> Nat {
  claim result.value() == @member_at(position.value())

  match self {
    :every_integer => position
    :members_of(class) => class.residue.add(position.mul(class.modulus))
  }
}

// A distance that's between two members gets the position of the higher.
pub fn Spacing.position_of(self, take distance: Nat) -> Nat {
  claim result.value() == @members_below(distance.value())

  match self {
    :every_integer => distance
    :members_of(class) => {
      strides = divide(distance, class.modulus)
      is_past_member = strides.remainder.compare(class.residue) > 0
      if is_past_member { strides.quotient.add(one()) } else { strides.quotient }
    }
  }
}
