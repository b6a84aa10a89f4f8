// Finds where each access can be, and judges it.
import ./causes { Explanation }
import ./equations { Equations }
import ./flow { Access }
import ./lowering { Program }
import ./remainders { Remainders }
import ./syntax { Mistake }
import ./verdict { Verdict }

const never_reached = "no entry leads to this access, so it can't be judged"

pub data Finding {
  access: Access,
  addresses: Remainders,
  verdict: Verdict,
  explanation: Explanation = Explanation {},
}

// Returns a finding for each access, in the same order.
pub fn analyze(program: Program, cause_limit: Int) -> List<Finding> {
  graph = program.graph
  rules = Equations.new(graph)
  cells = rules.solve(graph.steps.map(step => step.distances()))
  var findings = List<Finding>()
  for access in graph.accesses {
    addresses = cells[equations.address_cell(access.address)]

    // With no address at all, it would be safe for no better reason than that nothing is known.
    if addresses.is_empty() { fail Mistake { at: access.at, message: never_reached } }
    findings.push(Finding { access, addresses, verdict: verdict.judge(addresses, access.width) })
  }

  problems =
    findings.filter_map(finding => if finding.verdict is :safe { none } else { finding.access })
  var explanations = causes.explain(graph, program.types, cells, problems, cause_limit)
  for edit finding in reverse findings {
    if finding.verdict is not :safe {
      finding.explanation = explanations.pop() else panic("each problem has an explanation")
    }
  }

  findings
}
