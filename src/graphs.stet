// Builds the graphs whose nodes are the program's own nodes, cells or rules.
import graph { Graph }

// Each edge is a source and a target, which are both below `node_count`.
pub fn of_edges(node_count: Size, edges: [(Int, Int)]) -> Graph {
  Graph.from_edges(node_count, edges)
    else panic("edges join nodes that exist, and there are at most 2^30 of each")
}

// Gives each node a number, which two nodes share just if the edges lead from each to the other.
pub fn component_labels(node_count: Size, edges: [(Int, Int)]) -> List<u32> {
  of_edges(node_count, edges).strongly_connected_components().labels
}
