// Finds the steps that are repeated with no `loop` or recursion, because a store brings a pointer
// back to where it was taken from, as in `write b.data = b.data + 14`.
//
// Between a load and the next store, a pointer first rises, as routines return it, and then falls,
// as it's passed to others. A call that hands it back is one link on either leg. So each node has
// two copies, one for each leg, and no cycle enters a helper by one call and leaves it by another.
part of repeated_steps

// A loop may lie within a routine and those that it calls. Otherwise it enters by a parameter or
// leaves by the result, and that depends on the call.
type StoreLoops {
  // For each node, the strongly connected component of each copy.
  rising: List<u32>,
  falling: List<u32>,
  stored_from: List<Doors> = [],  // For each node, the parameters whose loops pass it to a store.
  loaded_for: List<Doors> = [],   // For each node, the result if its loop passes it after a load.
}

fn StoreLoops.new(program: Flow, cells: [Remainders], edges: Edges) -> StoreLoops {
  count = Int(program.node_count)
  var both = edges.inside + edges.upward
  for node in 0..count { both.push((node, count + node)) }
  for (from, to) in edges.inside + edges.downward + edges.stores {
    both.push((count + from, count + to))
  }

  for (contents, to) in edges.loads { both.push((count + contents, to)) }
  labels = graphs.component_labels(2 * count, both)
  var loops = StoreLoops { rising: copy labels[..count], falling: copy labels[count..] }

  // The other components are loops and recursions of the ordinary kind.
  var with_store = Set<u32>()
  for (contents, to) in edges.loads {
    if loops.falling[contents] == loops.rising[to] { with_store.add(loops.rising[to]) }
  }

  var entrances = List.filled(count, u64(0)), exits = List.filled(count, u64(0))
  for routine in program.routines {
    var rank = routine.parameters.count(node => equations.can_return(cells, node))
    for parameter in routine.parameters {
      if not with_store.has(loops.falling[parameter]) { continue }
      entrances[parameter] = door(rank)
      rank += 1
    }

    if routine.exit is some(exit) and with_store.has(loops.rising[exit]) {
      exits[exit] = door(rank)
    }
  }

  falls = edges.inside.filter(((from, to)) => loops.falling[from] == loops.falling[to])
  rises = edges.inside.filter(((from, to)) => loops.rising[from] == loops.rising[to])
  loops.stored_from = gather_doors(falls.map(((from, to)) => (to, from)), entrances)
  loops.loaded_for = gather_doors(rises, exits)
  loops
}

// Whether a link inside a routine is on such a loop, in a call whose loops use these doors.
fn StoreLoops.repeats(self, link: Link, looped: Doors) -> Bool {
  @rising[link.from] == @falling[link.to]
    or @stored_from[link.from] & @stored_from[link.to] & looped != 0
    or @loaded_for[link.from] & @loaded_for[link.to] & looped != 0
}

// The door, if any, by which such a loop takes an argument into the routine that's called.
fn StoreLoops.entrance(self, argument: Node, parameter: Node, looped: Doors) -> Doors {
  is_on_loop = @rising[argument] == @falling[parameter]
    or @falling[argument] == @falling[parameter] and @stored_from[argument] & looped != 0
  if is_on_loop { @stored_from[parameter] } else { 0 }
}

// The door, if any, by which it takes a call's result out.
fn StoreLoops.exit(self, returned: Node, result: Node, looped: Doors) -> Doors {
  is_on_loop = @rising[returned] == @falling[result]
    or @rising[returned] == @rising[result] and @loaded_for[result] & looped != 0
  if is_on_loop { @loaded_for[returned] } else { 0 }
}
