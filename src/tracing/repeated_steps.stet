// Finds the steps that a loop or a recursion brings a pointer through again. Such a step is a
// stride, even if it's a field.
//
// For a step in a helper, that depends on the call. So a routine gets a copy for each set of its
// doors that some call's loops use, and each step of a copy has one answer.
part repeated_by_stores

import ../equations
import ../flow { Access, Flow, Link, Node }
import ../graphs
import ../remainders { Remainders }

// A set of the ways that a caller's loop can go through a routine, with a bit for each. There's one
// for each parameter that it can return, one for each that it stores on a loop through memory, and
// one for a result that it has loaded on such a loop.
type Doors = u8

// The eighth and any later ones share a bit, or the copies could grow exponentially.
fn door(rank: Int) -> u64 { u64(1) << min(rank, 7) }

// The same routines, with their copies. The lists have an answer for each of the graph's steps.
pub data Unfolded {
  graph: Flow,
  is_repeated: List<Bool>,
  originals: List<u32>,  // This is the step that it's a copy of, or else itself.
}

// `cells` is the program's solution. The new graph has just the given accesses, in the same order.
// The links from the root keep their numbers.
pub fn unfold(program: Flow, cells: [Remainders], accesses: [Access]) -> Unfolded {
  from program, accesses

  cycles = Cycles.new(program, cells)
  var unfolding = Unfolding {
    graph: Flow {
      node_count: program.node_count,
      steps: program.steps,
      routines: program.routines,
    },
    is_repeated: List.filled(program.steps.size, false),
    originals: List.filled_by(program.steps.size, step => u32(step)),
    versions: Set.of(List.filled_by(program.routines.size, number => Version {
      routine: u32(number),
    })),
  }

  var bodies = List<(Version, List<Link>)>()
  while bodies.size < unfolding.versions.size {
    version = unfolding.versions.key_at(bodies.size)
    bodies.push((version, unfolding.body(program, cells, cycles, version)))
  }

  // The order of the links breaks ties between causes, so it mustn't depend on who called first.
  bodies.sort_by(((version, _)) => (version.routine, version.looped))
  unfolding.graph.links.extend(program.links[..program.routines[0].first_link])
  for (_, links) in bodies { unfolding.graph.links.extend(links) }
  unfolding.graph.links.extend(
    program.links[program.routines[program.routines.size - 1].end_link..]
  )

  unfolding.gather(accesses)
  Unfolded {
    graph: take unfolding.graph,
    is_repeated: take unfolding.is_repeated,
    originals: take unfolding.originals,
  }
}

// The ways that a pointer can go from one node to another.
data Edges {
  inside: List<(Int, Int)> = [],    // These stay in one routine, and may go through a call.
  downward: List<(Int, Int)> = [],  // These lead from an argument to a parameter.
  upward: List<(Int, Int)> = [],    // These lead from an exit to a call's result.
  stores: List<(Int, Int)> = [],
  loads: List<(Int, Int)> = [],
}

fn Edges.new(program: Flow, cells: [Remainders]) -> Edges {
  var edges = Edges {}
  for link in program.links {
    match link.passage {
      :join | :move(_) => edges.inside.push((link.from, link.to))
      :argument(_) => edges.downward.push((link.from, link.to))
      :through(routine, parameter) => {
        if program.routines[routine].exit is some(exit) { edges.upward.push((exit, link.to)) }
        if equations.can_return(cells, parameter) { edges.inside.push((link.from, link.to)) }
      }
      :store => edges.stores.push((link.from, link.to))
      :load(_, contents) => edges.loads.push((contents, link.to))
    }
  }

  edges
}

type Cycles {
  is_on_cycle: List<Bool>,  // For each link, whether it's repeated whoever calls its routine.
  // For each node, the parameters that can be returned by way of it.
  returned_from: List<Doors>,
  store_loops: StoreLoops?,  // It's none if nothing is stored.
}

fn Cycles.new(program: Flow, cells: [Remainders]) -> Cycles {
  edges = Edges.new(program, cells)
  count = Int(program.node_count)

  // A recursion repeats a step either on its way down or on its way up. A cycle that had both kinds
  // of edge could enter a helper by one call, and leave it by another.
  going_down = graphs.component_labels(count, edges.inside + edges.downward)
  going_up = graphs.component_labels(count, edges.inside + edges.upward)
  is_on_cycle = program.links.map(
    link => going_down[link.from] == going_down[link.to] or going_up[link.from] == going_up[link.to]
  )

  var bits = List.filled(count, u64(0))
  for routine in program.routines {
    for rank, parameter in routine.parameters.filter(node => equations.can_return(cells, node)) {
      bits[parameter] = door(rank)
    }
  }

  sources = edges.inside.filter_map(((from, to)) => if equations.can_return(cells, Node(to)) {
    (to, from)
  } else {
    none
  })

  Cycles {
    is_on_cycle,
    returned_from: gather_doors(sources, bits),
    store_loops: if edges.stores.is_empty() { none } else { StoreLoops.new(program, cells, edges) },
  }
}

// Gives each node the doors of all those that the edges lead it to.
fn gather_doors(edges: [(Int, Int)], doors: [u64]) -> List<Doors> {
  leads = graphs.of_edges(doors.size, edges)
  leads.gather_bits(leads.strongly_connected_components(), doors).map(set => u8(set))
}

fn Cycles.repeats(self, number: Int, link: Link, looped: Doors) -> Bool {
  @is_on_cycle[number]
    or @returned_from[link.from] & @returned_from[link.to] & looped != 0
    or @store_loops is some(loops) and loops.repeats(link, looped)
}

// If the link is one of a call's, these are the callee's doors that loops use by way of it.
fn Cycles.doors_used(self, program: Flow, number: Int, looped: Doors) -> Doors {
  link = program.links[number]
  match link.passage {
    :through(callee, parameter) => {
      returning: Doors = if @repeats(number, link, looped) { @returned_from[parameter] } else { 0 }
      loops = @store_loops else return returning
      exit = program.routines[callee].exit else panic("a call with a result has an exit")
      returning | loops.exit(exit, link.to, looped)
    }
    :argument(_) => @store_loops?.entrance(link.from, link.to, looped) else 0
    :join | :move(_) | :store | :load(_, _) => 0
  }
}

// A routine, for the calls whose loops use the doors in `looped`. With none, it's the original.
data Version { routine: u32, looped: Doors = 0 }

type Unfolding {
  graph: Flow,
  is_repeated: List<Bool>,
  originals: List<u32>,
  versions: Set<Version>,
  copies: Map<(Node, Doors), Node> = Map(),
}

fn Unfolding.node(edit self, original: Node, looped: Doors) -> Node {
  if looped == 0 { return original }
  if @copies.get((original, looped)) is some(known) { return known }
  node = @graph.new_node()
  @copies[(original, looped)] = node
  node
}

// Returns the version's links, and notes the versions that it calls.
fn Unfolding.body(
  edit self,
  program: Flow,
  cells: [Remainders],
  cycles: Cycles,
  version: Version,
) -> List<Link> {
  from program

  routine = program.routines[version.routine]
  if version.looped != 0 and routine.exit is some(exit) {
    copied = @node(exit, version.looped)
    @graph.routines.push(flow.Routine { name: routine.name, parameters: [], exit: copied })
  }

  // The links of one call all have the same position in the source.
  var looped_at = Map<Size, Doors>()
  for number in routine.first_link..routine.end_link {
    doors = cycles.doors_used(program, number, version.looped)
    if doors != 0 {
      looped_at.get_or_insert(program.links[number].at, 0) |= doors
    }
  }

  var links = List<Link>()
  for number in routine.first_link..routine.end_link {
    link = program.links[number]
    var passage = link.passage, looped_at_end = version.looped
    match link.passage {
      :join => {}
      :store => looped_at_end = 0  // Memory isn't copied.
      :load(_, contents) => if cells[equations.address_cell(contents)].is_empty() { continue }
      :move(step) => {
        is_repeated = cycles.repeats(number, link, version.looped)
        if version.looped == 0 {
          @is_repeated[step] = is_repeated
        } else {
          passage = :move(u32(@graph.steps.size))
          @graph.steps.push(program.steps[step])
          @is_repeated.push(is_repeated)
          @originals.push(step)
        }
      }
      :argument(callee) => {
        looped_at_end = looped_at.get(link.at) else 0
        @versions.add(Version { routine: callee, looped: looped_at_end })
      }
      :through(callee, parameter) =>
        passage = :through(callee, @node(parameter, looped_at.get(link.at) else 0))
    }

    from = @node(link.from, version.looped)
    links.push(Link { ..link, from, to: @node(link.to, looped_at_end), passage })
  }

  links
}

// An access has the causes of all of its copies, so they're joined at a new node.
fn Unfolding.gather(edit self, accesses: [Access]) {
  from accesses

  var copies_of = Map<Node, List<Node>>()
  for (original, _), node in @copies { copies_of.get_or_insert(original, [original]).push(node) }
  for access in accesses {
    var address = access.address
    if copies_of.get(address) is some(nodes) {
      address = @graph.new_node()
      for node in nodes { @graph.link(node, address, :join, access.at) }
    }

    @graph.accesses.push(Access { ..access, address })
  }
}
