// Finds the steps that a loop or a recursion brings a pointer through again.
//
// For a step in a helper, that depends on the call. So a routine gets a copy for each set of its
// parameters that some call's result comes back round to, and each step of a copy has one answer.
import graph
import ./equations
import ./flow { Access, Flow, Link, Node }
import ./remainders { Remainders }

// A set of the parameters that a routine can return, with a bit for each. The eighth and any later
// ones share a bit, or the copies could grow exponentially.
type Parameters = u8

// The same routines, with their copies. `is_repeated` has an answer for each of the graph's steps.
pub data Unfolded { graph: Flow, is_repeated: List<Bool> }

// `cells` is the program's solution. The new graph has just the given accesses, in the same order.
pub fn unfold(program: Flow, cells: [Remainders], accesses: [Access]) -> Unfolded {
  from program, accesses

  cycles = Cycles.new(program, cells)
  var unfolding = Unfolding {
    graph: Flow {
      node_count: program.node_count,
      steps: program.steps,
      routines: program.routines,
    },
    is_repeated: List.filled(program.steps.size, false),
    versions: Set.of(List.filled_by(program.routines.size, number => Version {
      routine: u32(number),
    })),
  }

  var bodies = List<(Version, List<Link>)>()
  while bodies.size < unfolding.versions.size {
    version = unfolding.versions.key_at(bodies.size)
    bodies.push((version, unfolding.body(program, cells, cycles, version)))
  }

  // The order of the links breaks ties between causes, so it mustn't depend on who called first.
  bodies.sort_by(((version, _)) => (version.routine, version.looped))
  unfolding.graph.links.extend(program.links[..program.routines[0].first_link])
  for (_, links) in bodies { unfolding.graph.links.extend(links) }
  unfolding.graph.links.extend(
    program.links[program.routines[program.routines.size - 1].end_link..]
  )

  unfolding.gather(accesses)
  Unfolded { graph: take unfolding.graph, is_repeated: take unfolding.is_repeated }
}

type Cycles {
  is_on_cycle: List<Bool>,  // For each link, whether it's repeated whoever calls its routine.
  // For each node, the parameters that can be returned by way of it.
  returned_from: List<Parameters>,
}

fn Cycles.new(program: Flow, cells: [Remainders]) -> Cycles {
  var inside = List<(Int, Int)>(), downward = List<(Int, Int)>(), upward = List<(Int, Int)>()
  var sources = List<(Int, Int)>()
  for link in program.links {
    if link.passage is :argument(_) {
      downward.push((link.from, link.to))
      continue
    }

    if link.passage is :store | :load(_, _) { continue }
    if link.passage is :through(routine, parameter) {
      if program.routines[routine].exit is some(exit) { upward.push((exit, link.to)) }
      if not equations.can_return(cells, parameter) { continue }
    }

    inside.push((link.from, link.to))
    if equations.can_return(cells, link.to) { sources.push((link.to, link.from)) }
  }

  // A recursion repeats a step either on its way down or on its way up. A cycle that had both kinds
  // of edge could enter a helper by one call, and leave it by another.
  going_down = graph_of(program, inside + downward).strongly_connected_components().labels
  going_up = graph_of(program, inside + upward).strongly_connected_components().labels
  is_on_cycle = program.links.map(
    link => going_down[link.from] == going_down[link.to] or going_up[link.from] == going_up[link.to]
  )

  var bits = List.filled(program.node_count, u64(0))
  for routine in program.routines {
    for rank, parameter in routine.parameters.filter(node => equations.can_return(cells, node)) {
      bits[parameter] = u64(1) << min(rank, 7)
    }
  }

  backward = graph_of(program, sources)
  gathered = backward.gather_bits(backward.strongly_connected_components(), bits)
  Cycles { is_on_cycle, returned_from: gathered.map(set => u8(set)) }
}

fn graph_of(program: Flow, edges: [(Int, Int)]) -> graph.Graph {
  graph.Graph.from_edges(program.node_count, edges)
    else panic("links join nodes that exist, and there are fewer than 2^29 of them")
}

fn Cycles.repeats(self, number: Int, link: Link, looped: Parameters) -> Bool {
  @is_on_cycle[number] or @returned_from[link.from] & @returned_from[link.to] & looped != 0
}

// A routine, for the calls whose result comes back to `looped`. With none, it's the original.
data Version { routine: u32, looped: Parameters = 0 }

type Unfolding {
  graph: Flow,
  is_repeated: List<Bool>,
  versions: Set<Version>,
  copies: Map<(Node, Parameters), Node> = Map(),
}

fn Unfolding.node(edit self, original: Node, looped: Parameters) -> Node {
  if looped == 0 { return original }
  if @copies.get((original, looped)) is some(known) { return known }
  node = @graph.new_node()
  @copies[(original, looped)] = node
  node
}

// Returns the version's links, and notes the versions that it calls.
fn Unfolding.body(
  edit self,
  program: Flow,
  cells: [Remainders],
  cycles: Cycles,
  version: Version,
) -> List<Link> {
  from program

  routine = program.routines[version.routine]
  if version.looped != 0 and routine.exit is some(exit) {
    copied = @node(exit, version.looped)
    @graph.routines.push(flow.Routine { name: routine.name, parameters: [], exit: copied })
  }

  // The links of one call all have the same position in the source.
  var looped_at = Map<Size, Parameters>()
  for number in routine.first_link..routine.end_link {
    link = program.links[number]
    if link.passage is :through(_, parameter) and cycles.repeats(number, link, version.looped) {
      looped_at.get_or_insert(link.at, 0) |= cycles.returned_from[parameter]
    }
  }

  var links = List<Link>()
  for number in routine.first_link..routine.end_link {
    link = program.links[number]
    var passage = link.passage, looped_at_end = version.looped
    match link.passage {
      :join => {}
      :store => looped_at_end = 0  // Memory isn't copied.
      :load(_, contents) => if cells[equations.address_cell(contents)].is_empty() { continue }
      :move(step) => {
        is_repeated = cycles.repeats(number, link, version.looped)
        if version.looped == 0 {
          @is_repeated[step] = is_repeated
        } else {
          passage = :move(u32(@graph.steps.size))
          @graph.steps.push(program.steps[step])
          @is_repeated.push(is_repeated)
        }
      }
      :argument(callee) => {
        looped_at_end = looped_at.get(link.at) else 0
        @versions.add(Version { routine: callee, looped: looped_at_end })
      }
      :through(callee, parameter) =>
        passage = :through(callee, @node(parameter, looped_at.get(link.at) else 0))
    }

    from = @node(link.from, version.looped)
    links.push(Link { ..link, from, to: @node(link.to, looped_at_end), passage })
  }

  links
}

// An access has the causes of all of its copies, so they're joined at a new node.
fn Unfolding.gather(edit self, accesses: [Access]) {
  from accesses

  var copies_of = Map<Node, List<Node>>()
  for (original, _), node in @copies { copies_of.get_or_insert(original, [original]).push(node) }
  for access in accesses {
    var address = access.address
    if copies_of.get(address) is some(nodes) {
      address = @graph.new_node()
      for node in nodes { @graph.link(node, address, :join, access.at) }
    }

    @graph.accesses.push(Access { ..access, address })
  }
}
