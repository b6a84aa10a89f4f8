// A choice of exact distances by which a pointer can be made to move, modulo an access's width.
//
// Remainders says what might happen, so a larger set is worse. Here any one member can be chosen,
// so a larger set is better, and an empty one means that there's no way to do it.
import ../remainders { Width }

// Bit n stands for n sixteenths of the width. So sums wrap around at 16 bits whatever the width is.
pub type Shifts { bits: u16 }

pub const empty = Shifts { bits: 0 }
pub const zero = Shifts { bits: 1 }
pub const all = Shifts { bits: 0xffff }

pub fn exactly(bytes: Int, width: Width) -> Shifts {
  require 0 <= bytes < width

  Shifts { bits: u16(1) << (bytes * (16 / width)) }
}

// Whether the pointer can be made to move by a multiple of the width.
pub fn Shifts.has_zero(self) -> Bool { @bits & zero.bits != 0 }

pub fn Shifts.union(self, other: Shifts) -> Shifts { Shifts { bits: @bits | other.bits } }
pub fn Shifts.intersection(self, other: Shifts) -> Shifts { Shifts { bits: @bits & other.bits } }

// Any one of these, followed by any one of the others.
pub fn Shifts.plus(self, others: Shifts) -> Shifts {
  var sums = u16(0), left = others.bits
  while left != 0 {
    sums |= @bits.rotate_left(left.trailing_zeros())
    left &= left - 1
  }

  Shifts { bits: sums }
}
