import ../lowering
import ../parser

// How many remainders modulo 4 the last access's pointer can drift to. Off a cycle, there are none.
fn drift_count(routines: Str) -> Int {
  description = parser.parse(routines)
  program = lowering.lower(description).graph
  rules = Equations.new(program)
  solution = rules.solve(program.steps.map(step => step.distances()))
  cells = Rounds.new(rules, solution).drifts(solution)
  cells[equations.address_cell(program.accesses[program.accesses.size - 1].address)].modulo(4).size
}

test "a loop's drift is what going round adds, wherever the pointer starts" {
  start = each("at 0 mod 4", "at 1 mod 4", "")
  for (body, count) in [
    (`if { p += 1 } read *p`, 0),
    (`loop { read *p  p += 1 }`, 4),
    (`loop { read *p  if { p += 2 } }`, 2),
    (`loop { p += 1  read *p  p += 3 }`, 1),
    (`if { p += 1 } loop { read *p  p += 4 }`, 1),
  ] {
    expect drift_count("entry e(p: *u8 {start}) \{ {body} }") == count
  }
}

test "a recursion drifts by its own steps, and not by its callers'" {
  callers = `entry e(p: *u8 at 0 mod 4) { f(p)  f(p + 1) }`
  expect drift_count(callers + `routine f(p: *u8) { read *p  if { f(p + 4) } }`) == 1
  expect drift_count(callers + `routine f(p: *u8) { read *p  if { f(p + 2) } }`) == 2
}

test "an argument that's never returned doesn't come round" {
  expect drift_count(`
    routine second(a: *u8, b: *u8) -> *u8 { return b }
    entry e(p: *u8, q: *u8) { loop { read *p  p = second(p + 1, q) } }
    `)
    == 0
}
