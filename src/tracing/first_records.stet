// Finds where a pointer would be if it left out all of one candidate's steps, and so stayed on a
// first record, but took all of its other steps.
import ../remainders { Remainders, Width }
import ../solver { Cell, Rule, System }
import ./candidates { Candidates }
import ./ways { Ways }

// The ways' own cases come first in `cells`, and then a variant for each of the candidates' slots.
pub type FirstRecords<C: Plain + Key> {
  tried: read Candidates<C>,
  width: Width,
  own_count: Int,
  cells: List<Remainders> = [],
}

pub fn solve<C: Plain + Key>(split: Ways, tried: Candidates<C>) -> FirstRecords<C> {
  from tried

  solution = split.own_totals()
  var firsts = FirstRecords<C> { tried, width: split.width, own_count: solution.size }
  var variant_rules = List<Rule>()
  for rule in split.system.rules {
    for candidate in tried.at(rule.target) {
      variant_rules.push(Rule {
        target: firsts.variant(rule.target, candidate),
        left: firsts.variant(rule.left, candidate),
        right: firsts.variant(rule.right, candidate),
      })
    }
  }

  // The steps' cells come first, and so do their variants.
  var seeds = copy solution
  seeds.grow_by(tried.first_slot(split.step_count), remainders.exactly(0))
  seeds.grow_to(solution.size + tried.slot_count(), remainders.empty)
  firsts.cells = System.new(variant_rules, seeds.size).solve(seeds)
  firsts
}

// A cell that none of the candidate's steps reach is its own variant.
fn FirstRecords.variant(self, cell: Cell, candidate: C) -> Cell {
  slot = @tried.slot(cell, candidate) else return cell
  u32(@own_count + slot)
}

// Whether an access would be aligned in all of these cases, without the candidate's steps.
pub fn FirstRecords.aligns(self, cases: [Cell], candidate: C) -> Bool {
  cases.all(case => @cells[@variant(case, candidate)].is_always_aligned(@width))
}
