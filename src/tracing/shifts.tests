fn choice_of(distances: [Int], width: Width) -> Shifts {
  var choice = empty
  for bytes in distances { choice = choice.union(exactly(bytes % width, width)) }
  choice
}

test "shifts add up modulo the width" (firsts: List<u8>, seconds: List<u8>) {
  width: Width = each(1, 2, 4, 8, 16)
  (first, second) = (firsts.map(bytes => Int(bytes)), seconds.map(bytes => Int(bytes)))
  sums = first.flat_map(a => second.map(b => a + b))
  found = choice_of(first, width).plus(choice_of(second, width))
  expect found == choice_of(sums, width)
  expect found.has_zero() == sums.any(sum => sum % width == 0)
}
