// Finds where each access can be, and judges it.
import scan
import ./causes { Explanation }
import ./equations
import ./flow { Access, Flow }
import ./lowering { Program }
import ./paths { Path }
import ./remainders { Remainders }
import ./syntax { Mistake }
import ./verdict { Verdict }

const unreached_access = "no entry leads to this access, so it can't be judged"
const unreached_call = "no entry leads to this call, so it can't be judged"
const no_access = "there's no access to judge"

pub data Finding {
  access: Access,
  addresses: Remainders,
  verdict: Verdict,
  explanation: Explanation = Explanation {},
}

// Whether the finding is true of an address that its access gets.
pub spec fn Finding.is_true_of(self, address: Int) -> Bool {
  @addresses.allows(address) and match @verdict {
    :safe => address.floor_mod(@access.width) == 0
    :misaligned => address.floor_mod(@access.width) != 0
    :uncertain => true
  }
}

pub spec fn Finding.is_true_in(self, graph: Flow) -> Bool {
  every path: Path {
    if path.is_in(graph) {
      every visit in path.visits {
        if visit.node == @access.address { @is_true_of(visit.address) }
      }
    }
  }
}

// Returns a finding for each access, in the same order.
pub fn analyze(program: Program, lines: scan.LineIndex, cause_limit: Int) -> List<Finding> {
  claim if succeeds {
    not result.is_empty() and result.map(finding => finding.access) == program.graph.accesses
  }

  claim if succeeds {
    every finding in result { finding.is_true_in(program.graph) }
  }

  claim if succeeds {
    (every finding in result { paths.is_reached(finding.access.address, program.graph) })
      and every call in program.graph.calls { paths.is_reached(call.origin, program.graph) }
  }

  // Calling everything uncertain would be true too, so the verdict has to be the remainders' own.
  claim if succeeds {
    every finding in result {
      not finding.addresses.is_empty()
        and finding.verdict == verdict.judge(finding.addresses, finding.access.width)
    }
  }

  graph = program.graph
  cells = equations.solve(graph)
  check_loads(graph, cells)
  var findings = List<Finding>()
  for access in graph.accesses {
    invariant every finding in findings { finding.is_judged_by(cells) }

    addresses = cells[equations.address_cell(access.address)]

    // With no address at all, it would be safe for no better reason than that nothing is known.
    if addresses.is_empty() { fail Mistake { at: access.at, message: unreached_access } }
    findings.push(Finding { access, addresses, verdict: verdict.judge(addresses, access.width) })
  }

  // What such a call passes would be left out of the labels in the routine that it calls.
  for call in graph.calls {
    if cells[equations.address_cell(call.origin)].is_empty() {
      fail Mistake { at: call.at, message: unreached_call }
    }
  }

  if findings.is_empty() { fail Mistake { at: 0, message: no_access } }

  problems =
    findings.filter_map(finding => if finding.verdict is :safe { none } else { finding.access })
  var explanations = causes.explain(graph, program.types, lines, cells, problems, cause_limit)
  for edit finding in reverse findings {
    if finding.verdict is not :safe {
      finding.explanation = explanations.pop() else panic("each problem has an explanation")
    }
  }

  prove every finding in findings { finding.is_true_in(graph) } by {
    judgment_is_true(finding, graph, cells)
  }

  findings
}

// A load that gets no pointer would add nothing to the labels of the accesses that it leads to.
fn check_loads(graph: Flow, cells: [Remainders]) {
  for link in graph.links {
    :load(number, contents) = link.passage else continue
    holder = graph.holders[number]
    if holder.is_only_stored
        and cells[equations.address_cell(contents)].is_empty()
        and not cells[equations.address_cell(link.from)].is_empty() {
      fail Mistake { at: link.at, message: "no pointer is ever stored in {holder.text()}" }
    }
  }
}

spec fn Finding.is_judged_by(self, cells: [Remainders]) -> Bool {
  cells.get(2 * @access.address) == @addresses and every r in 0..16 {
    if @addresses.allows(r) { @is_true_of(r) }
  }
}

proof fn judgment_is_true(finding: Finding, graph: Flow, cells: [Remainders]) {
  require finding.is_judged_by(cells), equations.allow_every_path(cells, graph)
  claim finding.is_true_in(graph)

  prove every path: Path {
    if path.is_in(graph) {
      every visit in path.visits {
        if visit.node == finding.access.address { finding.is_true_of(visit.address) }
      }
    }
  } by {
    prove every visit in path.visits {
      if visit.node == finding.access.address { finding.is_true_of(visit.address) }
    } by {
      prove finding.is_true_of(visit.address.floor_mod(16))
    }
  }
}
