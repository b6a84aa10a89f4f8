type SmallCell = u32 where it < 6

// A set of remainders is just a list of numbers here, and every rule is tried in every round.
fn plain_solution(rules: [Rule], take cells: List<List<Int>>) -> List<List<Int>> {
  loop {
    before = copy cells
    for rule in rules {
      for a in before[rule.left] {
        for b in before[rule.right] { cells[rule.target].push_unique((a + b) % 16) }
      }
    }

    if cells == before { return cells.map(cell => cell.sorted()) }
  }
}

test "the solution is the smallest one" (
  sums: List<(SmallCell, SmallCell, SmallCell)>,
  starts: List<(SmallCell, u8)>,
) {
  rules = sums.map(((target, left, right)) => Rule { target, left, right })
  var seeds = List.filled(6, remainders.empty), plain = List.filled(6, List<Int>())
  for (cell, number) in starts {
    seeds[cell] = seeds[cell].union(remainders.exactly(number))
    plain[cell].push_unique(Int(number) % 16)
  }

  expect System.new(rules, 6).solve(seeds).map(cell => cell.modulo(16))
    == plain_solution(rules, plain)
}

test "a long chain in the worst order doesn't take a sweep for each link" {
  length = 100_000
  rules = List.filled_by(length, i => Rule { target: u32(i + 1), left: u32(i + 2), right: 0 })
  var seeds = List.filled(length + 2, remainders.empty)
  seeds[0] = remainders.exactly(3)
  seeds[length + 1] = remainders.exactly(1)
  expect System.new(rules, seeds.size).solve(seeds)[1] == remainders.exactly(1 + 3 * length)
}
