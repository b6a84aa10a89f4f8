// What a flow graph means: the paths that a pointer can take through it, with whole addresses and
// real calls, returns and stores. It's only for proofs, and knows nothing of remainders or
// summaries.
import ./flow { Access, Entry, Flow, Link, Node }
import ./layout { TypeId }
import ./syntax { Name }

// A pointer comes to `node` by link number `link`, and then holds `address`. If that link is a
// step, `choice` is the index that it takes. `call` is the position of the visit at which the
// pointer was passed to the routine that it's in or was stored, or 0 if it's in no call.
pub spec data Visit { node: Node, address: Int, link: u32, choice: Choice, call: Int }

// Any Int that code could hold. An address has no such limit.
pub data Choice { index: Int }

// A path can start again from the root at any time, and what it has stored stays in memory. That's
// how it gets from a store to whichever routine takes the pointer out.
pub spec fn Visit.is_start(self) -> Bool { @node == flow.root and @address == 0 and @call == 0 }

pub spec data Path { visits: [Visit] }

// Whether the visit at this position can come after the ones before it.
pub spec fn can_follow(program: Flow, visits: [Visit], at: Int) -> Bool {
  visit = visits.get(at) else return false
  if visit.is_start() { return true }
  if at == 0 { return false }

  before = visits[at - 1]
  link = program.links.get(visit.link) else return false
  moved = visit.address - before.address
  visit.node == link.to and match link.passage {
    :join => before.node == link.from and moved == 0 and visit.call == before.call
    :move(number) => before.node == link.from
      and program.steps.get(number) is some(step)
      and step.distance(visit.choice.index) == moved
      and visit.call == before.call
    :argument(_) | :store => before.node == link.from and moved == 0 and visit.call == at
    // It can get any pointer that the path has stored there, and not only the latest.
    :load(_, contents) => before.node == link.from
      and (any earlier in 0..at {
        visits[earlier].node == contents and visits[earlier].address == moved
      })
      and visit.call == before.call
    // The routine returns the pointer to the call that passed it.
    :through(number, parameter) => program.routines.get(number) is some(routine)
      and routine.exit == before.node
      and 0 < before.call < at
      and visits[before.call].node == parameter
      and visits[before.call - 1].node == link.from
      and moved == 0
      and visit.call == visits[before.call - 1].call
  }
}

pub spec fn Path.is_in(self, program: Flow) -> Bool {
  every at in 0..@visits.size { can_follow(program, @visits, at) }
}

pub spec fn never_faults(access: Access, program: Flow) -> Bool {
  every path: Path {
    if path.is_in(program) {
      every visit in path.visits {
        if visit.node == access.address { visit.address.floor_mod(access.width) == 0 }
      }
    }
  }
}

// Whether the visit at this position is made during a call to the entry from outside. The path may
// have come in by any entry before that, and stored what it liked.
pub spec fn is_under(entry: Entry, program: Flow, visits: [Visit], at: Int) -> Bool {
  decreases max(at, 0)

  visit = visits.get(at) else return false
  if at == 0 or visit.is_start() { return false }
  if entry.first_link <= visit.link < entry.end_link { return true }
  earlier = source(program, visits, at)
  0 <= earlier < at and is_under(entry, program, visits, earlier)
}

// The position of the visit that this one's link leads from. For a call's result, it's the
// argument.
pub spec fn source(program: Flow, visits: [Visit], at: Int) -> Int {
  if visits.get(at) is some(visit)
      and visits.get(at - 1) is some(before)
      and program.links.get(visit.link) is some(link)
      and link.passage is :through(_, _) {
    before.call - 1
  } else {
    at - 1
  }
}

pub spec fn never_faults_under(entry: Entry, access: Access, program: Flow) -> Bool {
  every path: Path {
    if path.is_in(program) {
      every at, visit in path.visits {
        if visit.node == access.address and is_under(entry, program, path.visits, at) {
          visit.address.floor_mod(access.width) == 0
        }
      }
    }
  }
}

// Whether these are nodes that no link leads to from the root, or from any node but themselves.
pub spec fn are_cut_off(nodes: Set<Node>, program: Flow) -> Bool {
  (every node in nodes { flow.root < node < program.node_count }) and every link in program.links {
    if nodes.has(link.to) { nodes.has(link.from) }
  }
}

// Whether links lead to the node from the root, and so from an entry.
pub spec fn is_reached(node: Node, program: Flow) -> Bool {
  every nodes: Set<Node> {
    if are_cut_off(nodes, program) { not nodes.has(node) }
  }
}

// An example, which shows that the claims about paths aren't empty. A pointer comes from outside at
// address 12, and is passed to a routine that returns the field at offset 3.
pub proof fn a_call_is_a_path(program: Flow, name: Name, record: TypeId) {
  require program.steps == [:assumed(name, none), :field(record, name, 3)]
  require program.routines.size == 1, program.routines[0].exit == 3
  require program.links == [
    Link { from: 0, to: 1, passage: :move(0), at: 0 },
    Link { from: 1, to: 2, passage: :argument(0), at: 0 },
    Link { from: 2, to: 3, passage: :move(1), at: 0 },
    Link { from: 1, to: 4, passage: :through(0, 2), at: 0 },
  ]

  spec choice = Choice { index: 12 }
  spec visits = [
    Visit { node: 0, address: 0, link: 0, choice, call: 0 },
    Visit { node: 1, address: 12, link: 0, choice, call: 0 },
    Visit { node: 2, address: 12, link: 1, choice, call: 2 },
    Visit { node: 3, address: 15, link: 2, choice, call: 2 },
    Visit { node: 4, address: 15, link: 3, choice, call: 0 },
  ]

  claim Path { visits }.is_in(program)

  // All of that happens under the entry that it came in by.
  claim every at in 1..5 {
    is_under(Entry { first_link: 0, end_link: 1 }, program, visits, at)
  }
}

// Another example. A pointer comes from outside at address 12, and is stored. Then it's taken out,
// moved by 3 and stored again, and the next load gets that one.
pub proof fn stores_are_a_path(program: Flow, name: Name, record: TypeId) {
  require program.steps == [:assumed(name, none), :field(record, name, 3)]
  require program.links == [
    Link { from: 0, to: 1, passage: :move(0), at: 0 },
    Link { from: 1, to: 2, passage: :store, at: 0 },
    Link { from: 0, to: 3, passage: :load(0, 2), at: 0 },
    Link { from: 3, to: 4, passage: :move(1), at: 0 },
    Link { from: 4, to: 2, passage: :store, at: 0 },
  ]

  spec choice = Choice { index: 12 }
  spec start = Visit { node: 0, address: 0, link: 0, choice, call: 0 }
  spec visits = [
    start,
    Visit { node: 1, address: 12, link: 0, choice, call: 0 },
    Visit { node: 2, address: 12, link: 1, choice, call: 2 },
    start,
    Visit { node: 3, address: 12, link: 2, choice, call: 0 },
    Visit { node: 4, address: 15, link: 3, choice, call: 0 },
    Visit { node: 2, address: 15, link: 4, choice, call: 6 },
    start,
    Visit { node: 3, address: 15, link: 2, choice, call: 0 },
  ]

  claim Path { visits }.is_in(program)

  // If another entry makes the loads, they're under it, and get what was stored outside it.
  claim every at in [1, 2, 4, 5, 8] {
    is_under(Entry { first_link: 2, end_link: 3 }, program, visits, at) == (at >= 4)
  }
}
