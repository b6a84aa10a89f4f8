fn members(set: Remainders) -> List<Int> { set.modulo(16) }

// The claims say that no possible remainder is missed. These tests add that none is made up.
test "plus gives exactly the sums" (addresses: Remainders, distances: Remainders) {
  var expected = Set<Int>()
  for address in members(addresses) {
    for distance in members(distances) { expected.add((address + distance) % 16) }
  }

  expect members(addresses.plus(distances)) == expected.keys().sorted()
}

test "strides gives exactly the elements' offsets" {
  stride = each(0..40)
  count = each(1..20)
  offsets = List.filled_by(count, index => index * stride % 16)
  expect members(strides(stride, count)) == Set.of(offsets).keys().sorted()
}

test "an array with no count has every index" {
  expect members(strides(6, none)) == [0, 2, 4, 6, 8, 10, 12, 14]
  expect members(strides(Int.max_value(), none)).size == 16
}

test "a step backward wraps around" { expect members(exactly(1).plus(exactly(-3))) == [14] }

test "every set is judged and listed by its members" {
  width: Width = each(1, 2, 4, 8, 16)
  for bits in 0..=0xffff {
    set = Remainders { bits: u16(bits) }
    var remainders = List<Int>()
    for r in 0..16 {
      if (bits >> r) & 1 == 1 { remainders.push_unique(r % width) }
    }

    expect set.modulo(width) == remainders.sorted()
    expect set.only(width) == if remainders.size == 1 { remainders[0] } else { none }
    expect set.is_always_aligned(width) == remainders.all(r => r == 0)
    expect set.is_never_aligned(width) == remainders.all(r => r != 0)
  }
}
