// States a flow graph as rules for the solver. There's a cell for each node's address, and one for
// each step's distances.
import ./flow { Flow, Node }
import ./remainders { Remainders }
import ./solver { Cell, Rule, System }

pub type Equations { pub readonly system: System, node_count: u32 }

// Nothing leads to the root, so its cell always holds just 0.
const zero = address_cell(flow.root)

pub fn address_cell(node: Node) -> Cell { node }

pub fn Equations.new(graph: Flow) -> Equations {
  var rules = List<Rule>()
  for link in graph.links {
    distance = match link.passage {
      :join => zero
      :move(step) => graph.node_count + step
    }

    rules.push(Rule {
      target: address_cell(link.to),
      left: address_cell(link.from),
      right: distance,
    })
  }

  cell_count = Int(graph.node_count) + graph.steps.size
  Equations { system: System.new(rules, cell_count), node_count: graph.node_count }
}

// Solves them, given the distances by which each step can move a pointer.
pub fn Equations.solve(self, distances: [Remainders]) -> List<Remainders> {
  var seeds = List.filled(@node_count, remainders.empty)
  seeds[address_cell(flow.root)] = remainders.exactly(0)
  seeds.extend(distances)
  @system.solve(seeds)
}
