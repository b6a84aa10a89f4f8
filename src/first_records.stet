// Finds where a pointer would be if it stayed on one array's first record, and took all of its
// other steps. An array is known by the type of its elements.
import graph
import ./equations { Equations }
import ./flow { Flow }
import ./layout { TypeId, Types }
import ./remainders { Remainders }
import ./solver { Cell, Rule, System }

// Stands in for a solution, so that the blame for each step over records goes as far as the step
// could be the only cause. It never cancels, and stops where other steps have lost the alignment.
pub fn reach(program: Flow, types: Types, rules: Equations) -> List<Remainders> {
  anywhere = remainders.strides(1, none)
  zero = remainders.exactly(0)
  is_over_records = program.steps.map(step => step.record_type(types) is not none)
  var cells = rules.solve(List.filled_by(program.steps.size, step => if is_over_records[step] {
    zero
  } else {
    program.steps[step].distances()
  }))

  for edit cell in cells {
    cell = if cell.only(2) is none { remainders.empty } else { anywhere }
  }

  for number, step in program.steps {
    if not is_over_records[number] or step.distances() == zero {
      cells[rules.step_cell(u32(number))] = zero
    }
  }

  cells
}

// The program's own cells come first in `cells`, and then a variant for each edge of `arrays`.
pub type FirstRecords {
  arrays: graph.Graph,  // This leads from a cell to the types whose steps reach it.
  own_count: Int,
  cells: List<Remainders> = [],
}

// `reached` pairs each cell with the types to try there. It begins at the cells of their steps.
pub fn FirstRecords.solve(
  rules: Equations,
  solution: [Remainders],
  reached: [(Int, Int)],
  type_count: Int,
) -> FirstRecords {
  arrays = graph.Graph.from_edges(max(solution.size, type_count), reached)
    else panic("the cells and types exist, and there are fewer than 2^29 of them")
  var firsts = FirstRecords { arrays, own_count: solution.size }
  var variant_rules = List<Rule>()
  for rule in rules.system.rules {
    for array in firsts.arrays.successors(rule.target) {
      variant_rules.push(Rule {
        target: firsts.variant(rule.target, array),
        left: firsts.variant(rule.left, array),
        right: firsts.variant(rule.right, array),
      })
    }
  }

  // The steps' cells come last, and so do their variants.
  var seeds = copy solution
  seeds.grow_by(firsts.arrays.first_edge(rules.step_cell(0)), remainders.empty)
  seeds.grow_to(solution.size + reached.size, remainders.exactly(0))
  firsts.cells = System.new(variant_rules, seeds.size).solve(seeds)
  firsts
}

// A cell that none of the array's steps reach is its own variant.
fn FirstRecords.variant(self, cell: Cell, array: u32) -> Cell {
  position = @arrays.successors(cell).find(array) else return cell
  u32(@own_count + @arrays.first_edge(cell) + position)
}

pub fn FirstRecords.addresses(self, cell: Cell, array: TypeId) -> Remainders {
  @cells[@variant(cell, u32(array))]
}
