// Finds where a pointer would be if it stayed on one array's first record, and took all of its
// other steps. An array is known by a number, which is that of its type or of its one step.
import graph
import ../remainders { Remainders }
import ../solver { Cell, Rule, System }
import ./ways { Ways }

// The ways' own cases come first in `cells`, and then a variant for each edge of `arrays`.
pub type FirstRecords {
  arrays: graph.Graph,  // This leads from a cell to the arrays whose steps reach it.
  own_count: Int,
  cells: List<Remainders> = [],
}

// `arrays` leads from each cell to those to try there. They begin at the cells of their steps.
pub fn FirstRecords.solve(split: Ways, take arrays: graph.Graph) -> FirstRecords {
  solution = split.own_totals()
  var firsts = FirstRecords { arrays, own_count: solution.size }
  var variant_rules = List<Rule>()
  for rule in split.system.rules {
    for array in firsts.arrays.successors(rule.target) {
      variant_rules.push(Rule {
        target: firsts.variant(rule.target, array),
        left: firsts.variant(rule.left, array),
        right: firsts.variant(rule.right, array),
      })
    }
  }

  // The steps' cells come first, and so do their variants.
  var seeds = copy solution
  seeds.grow_by(firsts.arrays.first_edge(split.step_count), remainders.exactly(0))
  seeds.grow_to(solution.size + firsts.arrays.first_edge(solution.size), remainders.empty)
  firsts.cells = System.new(variant_rules, seeds.size).solve(seeds)
  firsts
}

// A cell that none of the array's steps reach is its own variant.
fn FirstRecords.variant(self, cell: Cell, array: u32) -> Cell {
  position = @arrays.successors(cell).find(array) else return cell
  u32(@own_count + @arrays.first_edge(cell) + position)
}

pub fn FirstRecords.addresses(self, cell: Cell, array: u32) -> Remainders {
  @cells[@variant(cell, array)]
}
