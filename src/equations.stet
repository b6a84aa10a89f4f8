// States a flow graph as rules for the solver. There are three kinds of cell:
// - where a node can point
// - how far a step can move a pointer
// - how far a node's pointer can move before its routine returns it. For a parameter, that sums up
//   the routine for all of its callers, so a routine is never analyzed once for each call.
import ./flow { Flow, Node }
import ./remainders { Remainders }
import ./solver { Cell, Rule, System }

pub type Equations { pub readonly system: System, node_count: u32, exits: List<Node> }

pub fn address_cell(node: Node) -> Cell { 2 * node }
fn to_exit_cell(node: Node) -> Cell { 2 * node + 1 }
fn step_cell(node_count: u32, step: u32) -> Cell { 2 * node_count + step }

// Nothing leads to the root, so its cell always holds just 0.
const zero = address_cell(flow.root)

pub fn Equations.new(graph: Flow) -> Equations {
  var rules = List<Rule>()
  for link in graph.links {
    distance = match link.passage {
      :join | :argument(_) => zero
      :move(step) => step_cell(graph.node_count, step)
      :through(_, parameter) => to_exit_cell(parameter)
    }

    rules.push(Rule {
      target: address_cell(link.to),
      left: address_cell(link.from),
      right: distance,
    })

    // An argument's link ends in another routine, whose exit isn't this one's.
    if link.passage is not :argument(_) {
      rules.push(Rule {
        target: to_exit_cell(link.from),
        left: to_exit_cell(link.to),
        right: distance,
      })
    }
  }

  cell_count = step_cell(graph.node_count, u32(graph.steps.size))
  exits = graph.routines.filter_map(routine => routine.exit)
  Equations { system: System.new(rules, cell_count), node_count: graph.node_count, exits }
}

// Solves them, given the distances by which each step can move a pointer.
pub fn Equations.solve(self, distances: [Remainders]) -> List<Remainders> {
  var seeds = List.filled(step_cell(@node_count, 0), remainders.empty)
  seeds.extend(distances)
  seeds[zero] = remainders.exactly(0)
  for exit in @exits { seeds[to_exit_cell(exit)] = remainders.exactly(0) }
  @system.solve(seeds)
}
