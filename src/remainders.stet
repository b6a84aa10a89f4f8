// What is known about an address: the remainders that it may leave when it's divided by 16.
//
// No access is wider than 16 bytes, so that remainder decides whether any access is aligned.
// Keeping every possible remainder, one bit for each, means that nothing is lost where two paths
// meet.

pub const modulus = 16

// The size of an access in bytes, which is also the alignment that it needs.
pub type Width = Int where it is 1 | 2 | 4 | 8 | 16

// Bit r is set if the remainder r is possible.
pub data Remainders { bits: u16 }

pub const empty = Remainders { bits: 0 }
pub const all = Remainders { bits: 0xffff }

spec fn Remainders.has(self, remainder: Int) -> Bool {
  0 <= remainder < modulus and (@bits >> remainder) & 1 == 1
}

// Whether an address, or a distance between two addresses, is one that the set stands for.
pub spec fn Remainders.allows(self, address: Int) -> Bool { @has(address.floor_mod(modulus)) }

pub spec fn Remainders.includes(self, other: Remainders) -> Bool {
  every r in 0..modulus {
    if other.has(r) { @has(r) }
  }
}

pub spec fn Remainders.allows_sums(self, left: Remainders, right: Remainders) -> Bool {
  every a in 0..modulus {
    every b in 0..modulus {
      if left.has(a) and right.has(b) { @has((a + b) % modulus) }
    }
  }
}

pub spec fn Remainders.has_only_sums(self, left: Remainders, right: Remainders) -> Bool {
  every r in 0..modulus {
    if @has(r) {
      any d in 0..modulus { right.has(d) and left.allows(r - d) }
    }
  }
}

pub proof fn sums_are_included(
  sums: Remainders,
  left: Remainders,
  right: Remainders,
  bound: Remainders,
  larger_left: Remainders,
  larger_right: Remainders,
) {
  require sums.has_only_sums(left, right), bound.allows_sums(larger_left, larger_right)
  require larger_left.includes(left), larger_right.includes(right)
  claim bound.includes(sums)

  prove every r in 0..16 {
    if sums.has(r) { bound.has(r) }
  } by {
    prove every d in 0..16 {
      if right.has(d) and left.allows(r - d) { bound.has(r) }
    } by {
      spec a = (r - d).floor_mod(16)
      prove larger_left.has(a) and larger_right.has(d) and (a + d) % 16 == r
    }
  }
}

pub fn Remainders.is_empty(self) -> Bool {
  claim result == every r in 0..16 { not @has(r) } by bits

  @bits == 0
}

pub fn exactly(number: Int) -> Remainders {
  claim every other: Int {
    result.allows(other) == (other.floor_mod(modulus) == number.floor_mod(modulus))
  }

  Remainders { bits: u16(1) << number.floor_mod(modulus) }
}

pub fn Remainders.union(self, other: Remainders) -> Remainders {
  claim every r in 0..16 { result.has(r) == (@has(r) or other.has(r)) } by bits
  claim result.bits >= @bits by bits

  Remainders { bits: @bits | other.bits }
}

// Adding to an address rotates its remainders.
fn Remainders.rotated(self, distance: Int) -> Remainders {
  require 0 <= distance < modulus
  claim every r in 0..16 { result.has((r + distance) % 16) == @has(r) } by bits

  Remainders { bits: @bits.rotate_left(distance) }
}

// Where an address can be after it moves by any one of the distances.
pub fn Remainders.plus(self, distances: Remainders) -> Remainders {
  claim result.allows_sums(self, distances)
  claim result.has_only_sums(self, distances)
  claim every address: Int {
    every distance: Int {
      if @allows(address) and distances.allows(distance) { result.allows(address + distance) }
    }
  }

  var sums = empty, left = distances.bits
  while left != 0 {
    invariant every r in 0..16 {
      every d in 0..16 {
        if @has(r) and distances.has(d) and (left >> d) & 1 == 0 { sums.has((r + d) % 16) }
      }
    }

    invariant sums.has_only_sums(self, distances)

    lowest = left.trailing_zeros()
    prove distances.has(lowest) by bits
    prove every d in 0..16 {
      if ((left & (left - 1)) >> d) & 1 == 0 { d == lowest or (left >> d) & 1 == 0 }
    } by bits

    sums = sums.union(@rotated(lowest))
    left &= left - 1
  }

  sums
}

// The offsets of the elements of an array. With no count, any index is possible, even a negative
// one.
pub fn strides(stride: Int, count: Int?) -> Remainders {
  claim every index: Int {
    if count is none or count is some(n) and 0 <= index < n { result.allows(index * stride) }
  }

  claim every r in 0..16 {
    if result.allows(r) {
      any index in 0..min(count else 16, 16) { (index * stride).floor_mod(16) == r }
    }
  }

  // The remainders repeat after 16 elements.
  var offsets = empty
  for index in 0..min(count else modulus, modulus) {
    invariant every done in 0..index { offsets.allows(done * stride) }

    proof product_remainder(index, stride)
    offsets = offsets.union(exactly(index * stride.floor_mod(modulus)))
  }

  prove every index: Int {
    (index * stride).floor_mod(16) == (index.floor_mod(16) * stride).floor_mod(16)
  }

  offsets
}

proof fn product_remainder(a: Int, b: Int) {
  claim (a * b).floor_mod(16) == (a * b.floor_mod(16)).floor_mod(16)
}

table multiples_of(width: Width) -> u16 {
  1    => 0xffff
  2    => 0x5555
  4    => 0x1111
  8    => 0x0101
  else => 0x0001
}

pub fn Remainders.is_always_aligned(self, width: Width) -> Bool {
  claim if result {
    every address: Int {
      if @allows(address) { address.floor_mod(width) == 0 }
    }
  }

  @bits & ~multiples_of(width) == 0
}

pub fn Remainders.is_never_aligned(self, width: Width) -> Bool {
  claim if result {
    every address: Int {
      if @allows(address) { address.floor_mod(width) != 0 }
    }
  }

  @bits & multiples_of(width) == 0
}

// The remainder of a division by `width`, if just one is possible.
pub fn Remainders.only(self, width: Width) -> Int? {
  if @is_empty() { return none }
  lowest = @bits.trailing_zeros() % width
  if @bits & ~(multiples_of(width) <<% lowest) == 0 { lowest } else { none }
}

// The possible remainders of a division by `width`, in order.
pub fn Remainders.modulo(self, width: Width) -> List<Int> {
  var found = List<Int>()
  for remainder in 0..width {
    if @bits & (multiples_of(width) <<% remainder) != 0 { found.push(remainder) }
  }

  found
}
