// Finds where the ways under one entry have to be told apart from those under the others.
//
// That's only where another entry's pointers can get to. Everywhere else the ways are the same as
// with no entry named, and so are the causes, their order and their paths.
import ../flow { Entry, Flow, Node }
import ../graphs

pub type Focus {
  shared_nodes: List<Bool>,  // For each node, whether links lead to it from another entry.
  shared_links: List<Bool>,  // For each link, whether another entry's pointer can come by it.
}

pub fn Focus.new(entry: Entry, program: Flow) -> Focus {
  var edges = List<(Int, Int)>()
  for number, link in program.links {
    if not entry.has_link(number) { edges.push((link.from, link.to)) }
  }

  leads = graphs.of_edges(program.node_count, edges)
  shared_nodes = leads.reached([flow.root])  // allow(slow-guard): there is just one start to check
  shared_links = List.filled_by(
    program.links.size,
    number => not entry.has_link(number) and shared_nodes[program.links[number].from],
  )

  Focus { shared_nodes, shared_links }
}

pub fn Focus.shares_node(self, node: Node) -> Bool { @shared_nodes[node] }
pub fn Focus.shares_link(self, number: u32) -> Bool { @shared_links[number] }
