// States a flow graph as rules for the solver. There are three kinds of cell:
// - where a node can point
// - how far a step can move a pointer
// - a summary: how far a node's pointer can move before its routine returns it. For a parameter,
//   that serves all of the routine's callers, so a routine is never analyzed once for each call.
part proofs/equations

import graph
import ./flow { Entry, Flow, Link, Node }
import ./graphs
import ./paths { Path, Visit }
import ./remainders { Remainders }
import ./solver { Cell, Rule, System }

pub type Equations {
  pub readonly system: System,
  pub readonly link_numbers: List<u32>,  // This says which link each rule came from.
  first_step_cell: Cell,
  makers: graph.Graph,  // This leads from a cell's number to those of the rules that make it.
  zero_cells: List<Bool>,
}

pub fn address_cell(node: Node) -> Cell { 2 * node }
fn to_exit_cell(node: Node) -> Cell { 2 * node + 1 }
pub fn Equations.step_cell(self, step: u32) -> Cell { @first_step_cell + step }
pub fn Equations.is_summary(self, cell: Cell) -> Bool { cell < @first_step_cell and cell % 2 == 1 }

pub fn Equations.rules_making(self, cell: Cell) -> [u32] { @makers.successors(cell) }

// Whether it's the root's address or an exit's summary, which always hold just 0.
pub fn Equations.is_zero(self, cell: Cell) -> Bool { @zero_cells[cell] }

// Whether, in a solution, the node's routine can return that pointer, moved or not.
pub fn can_return(cells: [Remainders], node: Node) -> Bool {
  not cells[to_exit_cell(node)].is_empty()
}

// Nothing leads to the root, so its cell always holds just 0.
const zero = address_cell(flow.root)

// The cell that says how far a link moves a pointer.
fn moved_by(link: Link, first_step_cell: Cell) -> Cell {
  match link.passage {
    :join | :argument(_) | :store => zero
    :load(_, contents) => address_cell(contents)
    :move(step) => first_step_cell + step
    :through(_, parameter) => to_exit_cell(parameter)
  }
}

// The same, as the proofs know it.
spec fn distance_cell(program: Flow, link: Link) -> Int {
  match link.passage {
    :join | :argument(_) | :store => 0
    :load(_, contents) => 2 * contents
    :move(step) => 2 * program.node_count + step
    :through(_, parameter) => 2 * parameter + 1
  }
}

spec fn has_rule(rules: [Rule], target: Int, left: Int, right: Int) -> Bool {
  any rule in rules {
    rule.target == target and rule.left == left and rule.right == right
  }
}

spec fn has_rules_for(rules: [Rule], program: Flow, link: Link) -> Bool {
  distance = distance_cell(program, link)
  has_rule(rules, 2 * link.to, 2 * link.from, distance)
    and (link.passage is :argument(_) | :store
      or has_rule(rules, 2 * link.from + 1, 2 * link.to + 1, distance))
}

// Whether these are the equations of the graph, with none left out.
pub spec fn Equations.cover(self, program: Flow) -> Bool {
  @first_step_cell == 2 * program.node_count
    and @zero_cells.size == @first_step_cell
    and @zero_cells.get(0) == true
    and (every routine in program.routines {
      if routine.exit is some(exit) { @zero_cells.get(2 * exit + 1) == true }
    })
    and every link in program.links { has_rules_for(@system.rules, program, link) }
}

// Whether an address can come only from the root, and only along the graph's links.
pub spec fn Equations.add_no_address(self, program: Flow) -> Bool {
  (every cell, is_zero in @zero_cells {
    if is_zero { cell == 0 or cell % 2 == 1 }
  }) and every rule in @system.rules { is_summary_or_link(rule, program) }
}

spec fn is_summary_or_link(rule: Rule, program: Flow) -> Bool {
  rule.target % 2 == 1
    or any link in program.links { rule.target == 2 * link.to and rule.left == 2 * link.from }
}

pub fn Equations.new(program: Flow) -> Equations {
  claim result.cover(program)
  claim result.add_no_address(program)

  first_step_cell = address_cell(program.node_count)
  var rules = List<Rule>(), link_numbers = List<u32>()
  for number, link in program.links {
    distance = moved_by(link, first_step_cell)
    rules.push(Rule {
      target: address_cell(link.to),
      left: address_cell(link.from),
      right: distance,
    })

    // An argument or a store takes the pointer out of the routine, and not toward its exit.
    if link.passage is not :argument(_) | :store {
      rules.push(Rule {
        target: to_exit_cell(link.from),
        left: to_exit_cell(link.to),
        right: distance,
      })
    }

    link_numbers.grow_to(rules.size, u32(number))
  }

  makers = graphs.of_edges(
    max(first_step_cell, rules.size),
    List.filled_by(rules.size, number => (Int(rules[number].target), number)),
  )
  var zero_cells = List.filled(first_step_cell, false)
  zero_cells[zero] = true
  for routine in program.routines {
    if routine.exit is some(exit) { zero_cells[to_exit_cell(exit)] = true }
  }

  system = System.new(rules, Int(first_step_cell) + program.steps.size)
  Equations { system, link_numbers, first_step_cell, makers, zero_cells }
}

pub spec fn Equations.are_met(self, distances: [Remainders], cells: [Remainders]) -> Bool {
  cells.size == @zero_cells.size + distances.size
    and (every cell, is_zero in @zero_cells {
      if is_zero { cells[cell].allows(0) }
    })
    and (every step, distance in distances { cells[@zero_cells.size + step].includes(distance) })
    and every rule in @system.rules { solver.is_satisfied(rule, cells) }
}

// Whether the cells hold only what the rules force on them, even if each step could go any
// distance.
pub spec fn Equations.force(self, cells: [Remainders]) -> Bool {
  every bound: List<Remainders> {
    if bound.size == cells.size
        and (every cell in 0..bound.size {
          @zero_cells.get(cell) == false or bound[cell] == remainders.all
        })
        and (every rule in @system.rules { solver.is_satisfied(rule, bound) }) {
      every cell in 0..cells.size { bound[cell].includes(cells[cell]) }
    }
  }
}

// Solves them, given the distances by which each step can move a pointer.
pub fn Equations.solve(self, distances: [Remainders]) -> List<Remainders> {
  claim @are_met(distances, result)
  claim @force(result)

  var seeds =
    @zero_cells.map(is_zero => if is_zero { remainders.exactly(0) } else { remainders.empty })
  seeds.extend(distances)
  @system.solve(seeds)
}

// Finds where each node can point, and each summary.
pub fn solve(program: Flow) -> List<Remainders> {
  claim allow_every_path(result, program)
  claim is_closed(program, result) and result.size >= 2 * program.node_count
  claim every node: Node {
    if result.get(2 * node) is some(addresses) and not addresses.is_empty() {
      paths.is_reached(node, program)
    }
  }

  distances = program.steps.map(step => step.distances())
  rules = Equations.new(program)
  cells = rules.solve(distances)

  // Each link has its rules, so the solution follows each link, and so each path.
  prove is_closed(program, cells) by { solution_is_closed(program, rules, distances, cells) }
  prove every path: Path {
    if path.is_in(program) {
      every visit in path.visits { is_allowed(visit, cells) }
    }
  } by {
    no_path_escapes(program, cells, path.visits, path.visits.size)
  }

  prove every nodes: Set<Node> {
    if paths.are_cut_off(nodes, program) {
      every node in nodes { cells[2 * node].is_empty() }
    }
  } by {
    no_address_gets_in(program, rules, distances, cells, nodes)
  }

  cells
}

// Finds where each node can point during a call to the entry from outside. `solution` is the whole
// program's, and still says how far each link moves a pointer. So a load gets what any entry
// stores.
pub fn solve_under(entry: Entry, program: Flow, solution: [Remainders]) -> List<Remainders> {
  proved require is_closed(program, solution), solution.size >= 2 * program.node_count
  claim allow_every_path_under(entry, result, program)
  claim every node, addresses in result { solution[2 * node].includes(addresses) }
  claim result.size == program.node_count

  // Each node gets a second cell, which only the entry's own links lead into.
  first_cell = Cell(solution.size)
  first_step_cell = address_cell(program.node_count)
  var rules = List<Rule>()
  for number, link in program.links {
    invariant rules.size == number and are_rules_under(entry, program, rules, first_cell)

    rules.push(Rule {
      target: first_cell + link.to,
      left: if entry.has_link(number) { address_cell(link.from) } else { first_cell + link.from },
      right: moved_by(link, first_step_cell),
    })
  }

  var seeds = copy solution
  seeds.grow_by(program.node_count, remainders.empty)
  system = System.new(rules, seeds.size)
  cells = system.solve(seeds)
  proof follows_paths_under(entry, program, solution, system.rules, cells)
  spec bound = solution + range_list(0, program.node_count).map(node => solution[2 * node])
  prove every rule in system.rules { solver.is_satisfied(rule, bound) }
  prove every cell in 0..cells.size { bound[cell].includes(cells[cell]) }
  copy cells[first_cell..]
}

pub spec fn allow_every_path(cells: [Remainders], program: Flow) -> Bool {
  every path: Path {
    if path.is_in(program) {
      every visit in path.visits { is_allowed(visit, cells) }
    }
  }
}

// `addresses` has a set for each node.
pub spec fn allow_every_path_under(entry: Entry, addresses: [Remainders], program: Flow) -> Bool {
  every path: Path {
    if path.is_in(program) {
      every at, visit in path.visits {
        if paths.is_under(entry, program, path.visits, at) {
          addresses.get(visit.node) is some(found) and found.allows(visit.address)
        }
      }
    }
  }
}

spec fn is_allowed(visit: Visit, cells: [Remainders]) -> Bool {
  cells.get(2 * visit.node) is some(addresses) and addresses.allows(visit.address)
}
