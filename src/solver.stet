// Repeats a system of rules about remainders until nothing changes. It knows nothing of routines
// or records: a cell stands for some number, and a rule says that it can be the sum of two others.
import graph
import ./graphs
import ./remainders { Remainders }

pub type Cell = u32

// Any number that `left` allows, plus any that `right` allows, is possible in `target`.
pub data Rule { target: Cell, left: Cell, right: Cell }

pub type System {
  pub readonly rules: List<Rule>,
  readers: graph.Graph,  // This leads from a cell's number to those of the rules that read it.
}

pub fn System.new(take rules: List<Rule>, cell_count: Size) -> System {
  claim result.rules == old rules

  var reads = List<(Int, Int)>()
  for number, rule in rules {
    reads.push((rule.left, number))
    reads.push((rule.right, number))
  }

  readers = graphs.of_edges(max(cell_count, rules.size), reads)
  System { rules, readers }
}

pub fn System.rules_reading(self, cell: Cell) -> [u32] { @readers.successors(cell) }

// Returns the smallest sets that include the seeds and satisfy every rule.
pub fn System.solve(self, seeds: [Remainders]) -> List<Remainders> {
  claim includes(result, seeds)
  claim every rule in @rules { is_satisfied(rule, result) }
  claim is_within_every_solution(result, @rules, seeds)
  claim terminates

  var cells = copy seeds, changed = List<Cell>()
  loop {
    invariant includes(cells, seeds) and changed.is_empty()
    invariant is_within_every_solution(cells, @rules, seeds)
    decreases room(cells)

    // The first sweep starts the work, and the second finds that none is left. So the answer
    // doesn't depend on `readers` being right, though the speed does.
    spec room_before = room(cells)
    for number, rule in @rules {
      invariant room(cells) + changed.size <= room_before
      invariant is_within_every_solution(cells, @rules, seeds)
      invariant if changed.is_empty() {
        every done in @rules[..number] { is_satisfied(done, cells) }
      }

      if apply(rule, edit cells) { changed.push(rule.target) }
    }

    if changed.is_empty() { return cells }

    while changed.pop() is some(cell) {
      decreases room(cells) + changed.size

      @revisit_readers(cell, edit cells, edit changed)
    }
  }
}

fn System.revisit_readers(
  self,
  cell: Cell,
  edit cells: List<Remainders>,
  edit changed: List<Cell>,
) {
  claim includes(cells, old cells)
  claim room(cells) + changed.size <= room(old cells) + old changed.size
  claim changed.size >= old changed.size
  claim every bound: List<Remainders> {
    if satisfies_all(bound, @rules) and includes(bound, old cells) { includes(bound, cells) }
  }

  for number in @rules_reading(cell) {
    rule = @rules[number]
    if apply(rule, edit cells) { changed.push(rule.target) }
  }
}

// Returns whether the rule added to its target.
fn apply(rule: Rule, edit cells: List<Remainders>) -> Bool {
  claim includes(cells, old cells)
  claim if result {
    room(cells) < room(old cells)
  } else {
    cells == old cells and is_satisfied(rule, cells)
  }

  claim every bound: List<Remainders> {
    if is_satisfied(rule, bound) and includes(bound, old cells) { includes(bound, cells) }
  }

  sums = cells[rule.left].plus(cells[rule.right])
  prove every bound: List<Remainders> {
    if is_satisfied(rule, bound) and includes(bound, cells) { bound[rule.target].includes(sums) }
  } by {
    remainders.sums_are_included(
      sums,
      cells[rule.left],
      cells[rule.right],
      bound[rule.target],
      bound[rule.left],
      bound[rule.right],
    )
  }

  grown = cells[rule.target].union(sums)
  if grown == cells[rule.target] { return false }
  cells[rule.target] = grown
  true
}

spec fn includes(cells: [Remainders], others: [Remainders]) -> Bool {
  cells.size == others.size and every cell in 0..cells.size { cells[cell].includes(others[cell]) }
}

pub spec fn is_satisfied(rule: Rule, cells: [Remainders]) -> Bool {
  rule.target < cells.size
    and rule.left < cells.size
    and rule.right < cells.size
    and cells[rule.target].allows_sums(cells[rule.left], cells[rule.right])
}

spec fn satisfies_all(cells: [Remainders], rules: [Rule]) -> Bool {
  every rule in rules { is_satisfied(rule, cells) }
}

// Whether the cells hold only remainders that the seeds and the rules force on them.
spec fn is_within_every_solution(cells: [Remainders], rules: [Rule], seeds: [Remainders]) -> Bool {
  every bound: List<Remainders> {
    if satisfies_all(bound, rules) and includes(bound, seeds) { includes(bound, cells) }
  }
}

// This shrinks whenever a cell gains a remainder.
spec fn room(cells: [Remainders]) -> Int {
  claim result >= 0

  cells.sum(cell => 0xffff - Int(cell.bits))
}
