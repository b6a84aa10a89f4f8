// States a flow graph as rules for the solver. There are three kinds of cell:
// - where a node can point
// - how far a step can move a pointer
// - a summary: how far a node's pointer can move before its routine returns it. For a parameter,
//   that serves all of the routine's callers, so a routine is never analyzed once for each call.
import ./flow { Flow, Node }
import ./remainders { Remainders }
import ./solver { Cell, Rule, System }

pub type Equations {
  pub readonly system: System,
  pub readonly link_numbers: List<u32>,  // This says which link each rule came from.
  first_step_cell: Cell,
  pub readonly exit_cells: List<Cell>,
}

pub fn address_cell(node: Node) -> Cell { 2 * node }
fn to_exit_cell(node: Node) -> Cell { 2 * node + 1 }
pub fn Equations.step_cell(self, step: u32) -> Cell { @first_step_cell + step }
pub fn node_of(cell: Cell) -> Node { cell / 2 }
pub fn Equations.node_count(self) -> Int { node_of(@first_step_cell) }
pub fn Equations.is_summary(self, cell: Cell) -> Bool { cell < @first_step_cell and cell % 2 == 1 }

// The rules whose target is this summary. Each comes right after one that reads the node's address.
pub fn Equations.rules_making(self, summary: Cell) -> List<Rule> {
  @system.rules_reading(address_cell(node_of(summary))).filter_map(number => {
    next = try @system.rules.get(number + 1)
    if next.target == summary { next } else { none }
  })
}

// Whether, in a solution, the node's routine can return that pointer, moved or not.
pub fn can_return(cells: [Remainders], node: Node) -> Bool {
  not cells[to_exit_cell(node)].is_empty()
}

// Nothing leads to the root, so its cell always holds just 0.
const zero = address_cell(flow.root)

pub fn Equations.new(graph: Flow) -> Equations {
  first_step_cell = address_cell(graph.node_count)
  var rules = List<Rule>(), link_numbers = List<u32>()
  for number, link in graph.links {
    distance = match link.passage {
      :join | :argument(_) => zero
      :move(step) => first_step_cell + step
      :through(_, parameter) => to_exit_cell(parameter)
    }

    rules.push(Rule {
      target: address_cell(link.to),
      left: address_cell(link.from),
      right: distance,
    })

    // An argument's link ends in another routine, whose exit isn't this one's.
    if link.passage is not :argument(_) {
      rules.push(Rule {
        target: to_exit_cell(link.from),
        left: to_exit_cell(link.to),
        right: distance,
      })
    }

    link_numbers.grow_to(rules.size, u32(number))
  }

  system = System.new(rules, Int(first_step_cell) + graph.steps.size)
  exit_cells = graph.routines.filter_map(routine => routine.exit.map(to_exit_cell))
  Equations { system, link_numbers, first_step_cell, exit_cells }
}

// Solves them, given the distances by which each step can move a pointer.
pub fn Equations.solve(self, distances: [Remainders]) -> List<Remainders> {
  var seeds = List.filled(@first_step_cell, remainders.empty)
  seeds.extend(distances)
  seeds[zero] = remainders.exactly(0)
  for cell in @exit_cells { seeds[cell] = remainders.exactly(0) }
  @system.solve(seeds)
}
