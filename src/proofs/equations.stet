// Why a solution of the equations allows every address on every path.
part of equations

spec fn holds(cells: [Remainders], cell: Int, number: Int) -> Bool {
  cells.get(cell) is some(numbers) and numbers.allows(number)
}

spec fn adds_up(cells: [Remainders], target: Int, left: Int, right: Int) -> Bool {
  0 <= target < cells.size
    and 0 <= left < cells.size
    and 0 <= right < cells.size
    and cells[target].allows_sums(cells[left], cells[right])
}

spec fn is_followed(program: Flow, cells: [Remainders], link: Link) -> Bool {
  distance = distance_cell(program, link)
  adds_up(cells, 2 * link.to, 2 * link.from, distance)
    and (link.passage is :argument(_) | :store
      or adds_up(cells, 2 * link.from + 1, 2 * link.to + 1, distance))
}

spec fn holds_distances(cells: [Remainders], cell: Int, step: flow.Step) -> Bool {
  every choice: Int {
    if step.distance(choice) is some(bytes) { holds(cells, cell, bytes) }
  }
}

pub spec fn is_closed(program: Flow, cells: [Remainders]) -> Bool {
  holds(cells, 0, 0)
    and (every routine in program.routines {
      if routine.exit is some(exit) { holds(cells, 2 * exit + 1, 0) }
    })
    and (every number, step in program.steps {
      holds_distances(cells, 2 * program.node_count + number, step)
    })
    and every link in program.links { is_followed(program, cells, link) }
}

proof fn solution_is_closed(
  program: Flow,
  rules: Equations,
  distances: [Remainders],
  cells: [Remainders],
) {
  require rules.cover(program), rules.are_met(distances, cells)
  require distances.size == program.steps.size
  require every number, step in program.steps { holds_distances(distances, number, step) }
  claim is_closed(program, cells)
}

proof fn add(cells: [Remainders], target: Int, left: Int, right: Int, a: Int, b: Int) {
  require adds_up(cells, target, left, right), holds(cells, left, a), holds(cells, right, b)
  claim holds(cells, target, a + b)
}

// Whatever can still happen to the pointer before its routine returns it, the summary of the
// parameter that it came in by has the whole distance.
spec fn is_summed_up(cells: [Remainders], visits: [Visit], at: Int) -> Bool {
  visit = visits.get(at) else return false
  start = visits.get(visit.call) else return false
  visit.call <= at
    and (visit.call == 0 or visits[visit.call - 1].address == start.address)
    and every rest in 0..16 {
      if holds(cells, 2 * visit.node + 1, rest) {
        holds(cells, 2 * start.node + 1, visit.address - start.address + rest)
      }
    }
}

proof fn no_path_escapes(program: Flow, cells: [Remainders], visits: [Visit], length: Int) {
  require is_closed(program, cells), 0 <= length <= visits.size
  require every at in 0..visits.size { paths.can_follow(program, visits, at) }
  claim every at in 0..length {
    is_allowed(visits[at], cells) and is_summed_up(cells, visits, at)
  }

  if length > 0 {
    no_path_escapes(program, cells, visits, length - 1)
    next_visit(program, cells, visits, length - 1)
  }
}

proof fn next_visit(program: Flow, cells: [Remainders], visits: [Visit], at: Int) {
  require is_closed(program, cells), 0 <= at < visits.size, paths.can_follow(program, visits, at)
  require visits[0].is_start()
  require every done in 0..at {
    is_allowed(visits[done], cells) and is_summed_up(cells, visits, done)
  }

  claim is_allowed(visits[at], cells) and is_summed_up(cells, visits, at)

  if not visits[at].is_start() {
    link = program.links[visits[at].link]
    match link.passage {
      :join => go_on(cells, visits, at - 1, at, 0)
      :move(_) | :load(_, _) => go_on(cells, visits, at - 1, at, distance_cell(program, link))
      :argument(_) | :store => add(cells, 2 * link.to, 2 * link.from, 0, visits[at].address, 0)
      // To the caller, the whole call is one step, whose distance is in the parameter's summary.
      :through(_, parameter) => {
        prove holds(cells, 2 * visits[at - 1].node + 1, 0)
        go_on(cells, visits, visits[at - 1].call - 1, at, 2 * parameter + 1)
      }
    }
  }
}

// A pointer goes from one visit to a later one of the same call, by a distance that's in `cell`.
proof fn go_on(cells: [Remainders], visits: [Visit], from: Int, to: Int, cell: Int) {
  require 0 <= from < to < visits.size, visits[to].call == visits[from].call
  require is_allowed(visits[from], cells), is_summed_up(cells, visits, from)
  require holds(cells, cell, visits[to].address - visits[from].address)
  require adds_up(cells, 2 * visits[to].node, 2 * visits[from].node, cell)
  require adds_up(cells, 2 * visits[from].node + 1, 2 * visits[to].node + 1, cell)
  claim is_allowed(visits[to], cells) and is_summed_up(cells, visits, to)

  before = visits[from]
  after = visits[to]
  start = visits[after.call]
  moved = after.address - before.address
  prove every rest in 0..16 {
    if holds(cells, 2 * after.node + 1, rest) {
      holds(cells, 2 * start.node + 1, after.address - start.address + rest)
    }
  } by {
    prove holds(cells, 2 * before.node + 1, (rest + moved).floor_mod(16))
  }
}

// The rules still hold if the nodes that are cut off have no address, and all else is possible.
proof fn no_address_gets_in(
  program: Flow,
  rules: Equations,
  distances: [Remainders],
  cells: [Remainders],
  nodes: Set<Node>,
) {
  require rules.cover(program), rules.add_no_address(program)
  require rules.are_met(distances, cells), rules.force(cells)
  require paths.are_cut_off(nodes, program)
  claim every node in nodes { cells[2 * node].is_empty() }

  spec bound = range_list(0, cells.size).map(cell => if any node in nodes { cell == 2 * node } {
    remainders.empty
  } else {
    remainders.all
  })

  prove every rule in rules.system.rules { solver.is_satisfied(rule, bound) }
  prove every cell in 0..cells.size { bound[cell].includes(cells[cell]) }
}

// Whether these are the first links' rules, for the nodes' second cells from `first_cell` on.
spec fn are_rules_under(entry: Entry, program: Flow, rules: [Rule], first_cell: Int) -> Bool {
  every number, rule in rules {
    program.links.get(number) is some(link)
      and rule.target == first_cell + link.to
      and rule.left == (if entry.has_link(number) { 2 * link.from } else { first_cell + link.from })
      and rule.right == distance_cell(program, link)
  }
}

// Whether the cells include the whole program's solution, and then satisfy the entry's rules.
spec fn is_solved_under(
  entry: Entry,
  program: Flow,
  solution: [Remainders],
  rules: [Rule],
  cells: [Remainders],
) -> Bool {
  is_closed(program, solution)
    and rules.size == program.links.size
    and are_rules_under(entry, program, rules, solution.size)
    and cells.size >= solution.size
    and (every cell in 0..solution.size { cells[cell].includes(solution[cell]) })
    and every rule in rules { solver.is_satisfied(rule, cells) }
}

proof fn follows_paths_under(
  entry: Entry,
  program: Flow,
  solution: [Remainders],
  rules: [Rule],
  cells: [Remainders],
) {
  require is_solved_under(entry, program, solution, rules, cells)
  claim allow_every_path_under(entry, cells[solution.size..], program)

  prove every path: Path {
    if path.is_in(program) {
      every at, visit in path.visits {
        if paths.is_under(entry, program, path.visits, at) {
          holds(cells, solution.size + visit.node, visit.address)
        }
      }
    }
  } by {
    no_path_escapes(program, solution, path.visits, path.visits.size)
    prove every at in 0..path.visits.size {
      if paths.is_under(entry, program, path.visits, at) {
        holds(cells, solution.size + path.visits[at].node, path.visits[at].address)
      }
    } by {
      visit_under(entry, program, solution, rules, cells, path.visits, at)
    }
  }
}

// The whole program's solution has each link's distance, so only the pointer has to be followed.
proof fn visit_under(
  entry: Entry,
  program: Flow,
  solution: [Remainders],
  rules: [Rule],
  cells: [Remainders],
  visits: [Visit],
  at: Int,
) {
  require is_solved_under(entry, program, solution, rules, cells)
  require every n in 0..visits.size { paths.can_follow(program, visits, n) }
  require every n in 0..visits.size {
    is_allowed(visits[n], solution) and is_summed_up(solution, visits, n)
  }

  require 0 <= at < visits.size, paths.is_under(entry, program, visits, at)
  claim holds(cells, solution.size + visits[at].node, visits[at].address)
  decreases at

  visit = visits[at]
  earlier = paths.source(program, visits, at)
  has_distance(program, solution, visits, at)
  if not entry.has_link(visit.link) {
    visit_under(entry, program, solution, rules, cells, visits, earlier)
  }

  rule = rules[visit.link]
  start = visits[earlier].address
  add(cells, rule.target, rule.left, rule.right, start, visit.address - start)
}

proof fn has_distance(program: Flow, cells: [Remainders], visits: [Visit], at: Int) {
  require is_closed(program, cells), 0 < at < visits.size, not visits[at].is_start()
  require paths.can_follow(program, visits, at)
  require every n in 0..at {
    is_allowed(visits[n], cells) and is_summed_up(cells, visits, n)
  }

  claim program.links.get(visits[at].link) is some(link)
    and visits.get(paths.source(program, visits, at)) is some(before)
    and before.node == link.from
    and visits[at].node == link.to
    and holds(cells, distance_cell(program, link), visits[at].address - before.address)

  // A call's pointer has just been at the exit, so the parameter's summary has all that it moved.
  if program.links[visits[at].link].passage is :through(_, _) {
    prove holds(cells, 2 * visits[at - 1].node + 1, 0)
  }
}
