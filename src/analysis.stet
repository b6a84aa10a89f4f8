// Finds where each access can be, and judges it.
import ./equations { Equations }
import ./flow { Access, Flow }
import ./remainders { Remainders }
import ./verdict { Verdict }

pub data Finding { access: Access, addresses: Remainders, verdict: Verdict }

// Returns a finding for each access, in the same order.
pub fn analyze(graph: Flow) -> List<Finding> {
  cells = Equations.new(graph).solve(graph.steps.map(step => step.distances()))
  var findings = List<Finding>()
  for access in graph.accesses {
    addresses = cells[equations.address_cell(access.address)]
    findings.push(Finding { access, addresses, verdict: verdict.judge(addresses, access.width) })
  }

  findings
}
