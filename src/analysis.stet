// Finds where each access can be, and judges it.
import scan
import ./equations
import ./flow { Access, Entry, Flow }
import ./lowering { Program }
import ./paths { Path }
import ./remainders { Remainders }
import ./syntax { Mistake }
import ./tracing/causes
import ./tracing/explanations { Explanation }
import ./verdict { Verdict }

const unreached_access = "no entry leads to this access, so it can't be judged"
const unreached_call = "no entry leads to this call, so it can't be judged"
const no_access = "there's no access to judge"

pub data Finding {
  access: Access,
  addresses: Remainders,
  verdict: Verdict,
  explanation: Explanation = Explanation {},
}

// Whether the finding is true of an address that its access gets.
pub spec fn Finding.is_true_of(self, address: Int) -> Bool {
  @addresses.allows(address) and match @verdict {
    :safe => address.floor_mod(@access.width) == 0
    :misaligned => address.floor_mod(@access.width) != 0
    :uncertain => true
  }
}

pub spec fn Finding.is_true_in(self, graph: Flow) -> Bool {
  every path: Path {
    if path.is_in(graph) {
      every visit in path.visits {
        if visit.node == @access.address { @is_true_of(visit.address) }
      }
    }
  }
}

pub spec fn Finding.is_true_under(self, entry: Entry, graph: Flow) -> Bool {
  every path: Path {
    if path.is_in(graph) {
      every at, visit in path.visits {
        if visit.node == @access.address and paths.is_under(entry, graph, path.visits, at) {
          @is_true_of(visit.address)
        }
      }
    }
  }
}

pub spec fn never_runs_under(entry: Entry, access: Access, graph: Flow) -> Bool {
  every path: Path {
    if path.is_in(graph) {
      every at, visit in path.visits {
        not (visit.node == access.address and paths.is_under(entry, graph, path.visits, at))
      }
    }
  }
}

// Returns a finding for each access, in the same order.
pub fn analyze(program: Program, lines: scan.LineIndex, cause_limit: Int) -> List<Finding> {
  claim if succeeds {
    not result.is_empty() and result.map(finding => finding.access) == program.graph.accesses
  }

  claim if succeeds {
    every finding in result { finding.is_true_in(program.graph) }
  }

  claim if succeeds {
    (every finding in result { paths.is_reached(finding.access.address, program.graph) })
      and every call in program.graph.calls { paths.is_reached(call.origin, program.graph) }
  }

  // Calling everything uncertain would be true too, so the verdict has to be the remainders' own.
  claim if succeeds {
    every finding in result {
      not finding.addresses.is_empty()
        and finding.verdict == verdict.judge(finding.addresses, finding.access.width)
    }
  }

  claim if succeeds {
    every finding in result {
      equations.solve(program.graph).get(2 * finding.access.address) == finding.addresses
    }
  }

  graph = program.graph
  cells = equations.solve(graph)
  check(graph, cells)
  var findings = List<Finding>()
  for access in graph.accesses {
    invariant every finding in findings { finding.is_judged_by(cells) }

    findings.push(Finding.new(access, cells[equations.address_cell(access.address)]))
  }

  explain(edit findings, program, lines, cells, entry: none, cause_limit)
  prove every finding in findings { finding.is_true_in(graph) } by {
    judgment_is_true(finding, graph, cells)
  }

  findings
}

// The description is sound, but has nothing to judge under the name.
pub data BadEntry { message: Text }

// Returns a finding for each access that runs under the entry, in order, and for just those times.
pub fn analyze_entry(
  name: Str,
  program: Program,
  lines: scan.LineIndex,
  cause_limit: Int,
) -> List<Finding> {
  // Each label is true under the entry, and no access that can run there is left out.
  claim if succeeds {
    program.graph.entries.get(name) is some(named)
      and (every finding in result { finding.is_true_under(named, program.graph) })
      and every access in program.graph.accesses {
        (any finding in result { finding.access == access })
          or never_runs_under(named, access, program.graph)
      }
  }

  claim if succeeds {
    not result.is_empty()
      and not program.graph.accesses.is_empty()
      and (every access in program.graph.accesses {
        paths.is_reached(access.address, program.graph)
      })
      and every call in program.graph.calls { paths.is_reached(call.origin, program.graph) }
  }

  // The verdict is the remainders' own, and they're among those that the whole program gives it.
  claim if succeeds {
    every finding in result {
      not finding.addresses.is_empty()
        and finding.verdict == verdict.judge(finding.addresses, finding.access.width)
        and equations.solve(program.graph).get(2 * finding.access.address) is some(whole)
        and whole.includes(finding.addresses)
    }
  }

  graph = program.graph
  cells = equations.solve(graph)
  check(graph, cells)
  entry = graph.entries.get(name) else fail BadEntry { message: "no entry is named {name}" }
  under = equations.solve_under(entry, graph, cells)
  var findings = List<Finding>()
  for number, access in graph.accesses {
    invariant every finding in findings { finding.is_judged_under(under) }
    invariant every done in graph.accesses[..number] { is_covered(done, findings, under) }

    addresses = under[access.address]
    if not addresses.is_empty() { findings.push(Finding.new(access, addresses)) }
  }

  if findings.is_empty() { fail BadEntry { message: "{name} leads to no access" } }
  explain(edit findings, program, lines, cells, entry, cause_limit)
  prove every finding in findings { finding.is_true_under(entry, graph) } by {
    judgment_is_true_under(finding, entry, graph, under)
  }

  prove every access in graph.accesses { is_covered(access, findings, under) }
  findings
}

// An access that's safe when no entry is named is never a problem under one.
pub proof fn safe_stays_safe(name: Str, program: Program, lines: scan.LineIndex, limit: Int) {
  claim if analyze(program, lines, limit) returns whole
      and analyze_entry(name, program, lines, limit) returns under {
    every before in whole {
      every after in under {
        if after.access == before.access and before.verdict is :safe { after.verdict is :safe }
      }
    }
  }
}

fn Finding.new(take access: Access, addresses: Remainders) -> Finding {
  Finding { access, addresses, verdict: verdict.judge(addresses, access.width) }
}

// Refuses a description that can't all be judged.
fn check(graph: Flow, cells: [Remainders]) {
  claim if succeeds {
    not graph.accesses.is_empty()
      and (every access in graph.accesses { has_address(cells, access.address) })
      and every call in graph.calls { has_address(cells, call.origin) }
  }

  check_loads(graph, cells)

  // With no address at all, it would be safe for no better reason than that nothing is known.
  for access in graph.accesses {
    if cells[equations.address_cell(access.address)].is_empty() {
      fail Mistake { at: access.at, message: unreached_access }
    }
  }

  // What such a call passes would be left out of the labels in the routine that it calls.
  for call in graph.calls {
    if cells[equations.address_cell(call.origin)].is_empty() {
      fail Mistake { at: call.at, message: unreached_call }
    }
  }

  if graph.accesses.is_empty() { fail Mistake { at: 0, message: no_access } }
}

// A load that gets no pointer would add nothing to the labels of the accesses that it leads to.
fn check_loads(graph: Flow, cells: [Remainders]) {
  for link in graph.links {
    :load(number, contents) = link.passage else continue
    holder = graph.holders[number]
    if holder.points_at is :stored
        and cells[equations.address_cell(contents)].is_empty()
        and not cells[equations.address_cell(link.from)].is_empty() {
      fail Mistake { at: link.at, message: "no pointer is ever stored in {holder.text()}" }
    }
  }
}

// Gives each problem its causes.
fn explain(
  edit findings: List<Finding>,
  program: Program,
  lines: scan.LineIndex,
  cells: [Remainders],
  entry: Entry?,
  cause_limit: Int,
) {
  from program, lines, cells
  claim findings.size == old findings.size and every number, finding in old findings {
    findings[number].access == finding.access
      and findings[number].addresses == finding.addresses
      and findings[number].verdict == finding.verdict
  }

  numbers =
    List.filled_by(findings.size, number => number).filter(n => findings[n].verdict is not :safe)
  problems = numbers.map(number => findings[number].access)
  explanations =
    causes.explain(program.graph, program.types, lines, cells, problems, entry, cause_limit)
  for position, explanation in take explanations {
    findings[numbers[position]].explanation = explanation
  }
}

spec fn Finding.is_judged_by(self, cells: [Remainders]) -> Bool {
  cells.get(2 * @access.address) == @addresses and every r in 0..16 {
    if @addresses.allows(r) { @is_true_of(r) }
  }
}

proof fn judgment_is_true(finding: Finding, graph: Flow, cells: [Remainders]) {
  require finding.is_judged_by(cells), equations.allow_every_path(cells, graph)
  claim finding.is_true_in(graph)

  prove every path: Path {
    if path.is_in(graph) {
      every visit in path.visits {
        if visit.node == finding.access.address { finding.is_true_of(visit.address) }
      }
    }
  } by {
    prove every visit in path.visits {
      if visit.node == finding.access.address { finding.is_true_of(visit.address) }
    } by {
      prove finding.is_true_of(visit.address.floor_mod(16))
    }
  }
}

spec fn has_address(cells: [Remainders], node: flow.Node) -> Bool {
  cells.get(2 * node) is some(addresses) and not addresses.is_empty()
}

spec fn Finding.is_judged_under(self, under: [Remainders]) -> Bool {
  under.get(@access.address) == @addresses and every r in 0..16 {
    if @addresses.allows(r) { @is_true_of(r) }
  }
}

// Whether the access has a finding, or else no address.
spec fn is_covered(access: Access, findings: [Finding], under: [Remainders]) -> Bool {
  (any finding in findings { finding.access == access })
    or under.get(access.address) == remainders.empty
}

proof fn judgment_is_true_under(finding: Finding, entry: Entry, graph: Flow, under: [Remainders]) {
  require finding.is_judged_under(under), equations.allow_every_path_under(entry, under, graph)
  claim finding.is_true_under(entry, graph)

  prove every address: Int {
    if finding.addresses.allows(address) { finding.is_true_of(address) }
  } by {
    prove finding.is_true_of(address.floor_mod(16))
  }
}
