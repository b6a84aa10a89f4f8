// Finds where a loop or a recursion gives a pointer several remainders. Those belong to one way,
// and aren't taken apart. A pointer gets them by drifting as it goes round, as in
// `loop { p += 1 }`, or where the paths of one round merge, as in
// `loop { let q = p  if { q += 2 } … }`.
import ../equations { Equations }
import ../flow { Flow, LoopNumber, Node }
import ../graphs
import ../remainders { Remainders }
import ../solver { Cell, Rule, System }

// The rules that lie on a cycle. Its cells are the program's drifts, and then its solution.
pub type Rounds { system: System, starts: List<Cell> }

// `solution` says which rules can ever apply.
pub fn Rounds.new(rules: Equations, solution: [Remainders]) -> Rounds {
  live = rules.system.rules.filter(
    rule => not solution[rule.left].is_empty() and not solution[rule.right].is_empty()
  )

  var edges = List<(Int, Int)>()
  for rule in live {
    edges.push((rule.left, rule.target))
    edges.push((rule.right, rule.target))
  }

  labels = graphs.component_labels(solution.size, edges)
  var cyclic = List<Rule>(), starts = Map<u32, Cell>()
  for rule in live {
    label = labels[rule.target]
    for (inside, other) in [(rule.left, rule.right), (rule.right, rule.left)] {
      if labels[inside] != label { continue }
      cyclic.push(Rule { target: rule.target, left: inside, right: u32(solution.size) + other })
      starts[label] = rule.target
    }
  }

  Rounds { system: System.new(cyclic, 2 * solution.size), starts: starts.values() }
}

// For each cell on a cycle, where a pointer can be in it after going round, if it started at 0 in
// one of that cycle's cells. The other cells are empty. So this doesn't depend on who calls a
// routine, or on which branches lead to a loop.
pub fn Rounds.drifts(self, solution: [Remainders]) -> List<Remainders> {
  var seeds = List.filled(solution.size, remainders.empty)
  for cell in @starts { seeds[cell] = remainders.exactly(0) }
  seeds.extend(solution)
  var cells = @system.solve(seeds)
  cells.truncate(solution.size)
  cells
}

// The moves that lead to a node inside a loop, from the nearest pointer that the loop didn't work
// out by moves alone: an outer variable, the origin, a call's result or what's stored in a holder.
data Descent { source: Node, distances: Remainders }

// For each link in a loop, how far one pointer can have moved by all of the loop's paths that meet
// where the link ends. The other links are empty. Different pointers that meet aren't added to each
// other, since they may have come by different ways.
pub fn merged_distances(program: Flow, distances: [Remainders]) -> List<Remainders> {
  var descents = Map<(LoopNumber, Node), Descent>()
  for link in program.links {
    if link.in_loop == flow.no_loop { continue }
    distance = match link.passage {
      :join => remainders.exactly(0)
      :move(step) => distances[step]
      :argument(_) | :through(_, _) | :store => continue
      // Stores come by different ways, so this replaces the descent by the holder's assumption.
      :load(_, contents) => {
        descents[(link.in_loop, link.to)] = Descent {
          source: contents,
          distances: remainders.exactly(0),
        }

        continue
      }
    }

    before = descents.get((link.in_loop, link.from))
      else Descent { source: link.from, distances: remainders.exactly(0) }
    after = Descent { source: before.source, distances: before.distances.plus(distance) }
    edit known = descents.get_or_insert((link.in_loop, link.to), after)
    if known.source == after.source { known.distances = known.distances.union(after.distances) }
  }

  program.links.map(link => if link.in_loop == flow.no_loop {
    remainders.empty
  } else {
    descents.get((link.in_loop, link.to))?.distances else remainders.empty
  })
}
