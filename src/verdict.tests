fn at(numbers: [Int]) -> Remainders {
  var set = remainders.empty
  for number in numbers { set = set.union(remainders.exactly(number)) }
  set
}

fn widths(addresses: Remainders, width: Width) -> List<Int> {
  split(addresses, width).map(piece => Int(piece.width))
}

test "the three verdicts" {
  expect judge(at([4, 12]), 4) == :safe
  expect judge(at([4, 12]), 8) == :misaligned
  expect judge(at([1, 2]), 4) == :misaligned
  expect judge(at([0, 6]), 4) == :uncertain
  expect judge(at([0, 1, 7]), 1) == :safe
}

test "splits, worked by hand" {
  expect widths(at([1]), 4) == [1, 2, 1]
  expect widths(at([0, 2]), 4) == [2, 2]
  expect widths(at([1, 2]), 4) == [1, 1, 1, 1]
  expect widths(at([3]), 8) == [1, 4, 2, 1]
  expect widths(at([8]), 8) == [8]
}

// Tries every way to cut the bytes from `offset` on.
fn fewest_pieces(addresses: [Int], offset: Int, width: Int) -> Int {
  if offset == width { return 0 }
  var fewest = width
  for size in [1, 2, 4, 8, 16] {
    if offset + size <= width and addresses.all(address => (address + offset) % size == 0) {
      fewest = min(fewest, 1 + fewest_pieces(addresses, offset + size, width))
    }
  }

  fewest
}

test "no split has fewer pieces" {
  width: Width = each(2, 4, 8, 16)
  addresses = [each(0..16), each(0..16)]
  expect split(at(addresses), width).size == fewest_pieces(addresses, 0, width)
}
