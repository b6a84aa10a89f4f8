// Finds the arrays whose first record would align an access, while the other arrays of the same
// type keep their indexes.
//
// Any record can be an array's first, as `&pool[3]` is for the helper that gets it. So an array is
// a run of steps over one type, with nothing else between them that's off the grid. Each way can
// have its own run, and there are too many to try in turn. So a case keeps every address that some
// run would give it, and where ways meet, only those that all of them can have.
import ../layout { TypeId }
import ../remainders { Remainders, Width }
import ../solver { Cell, Rule }
import ./candidates { Candidates }
import ./culprits { Culprit }
import ./shifts { Shifts }
import ./ways { Ways }

// How far a stretch of a way can be made to move a pointer, by leaving out one run, which may be
// empty. That depends on where the run is.
data Choices {
  outside: Shifts,   // The stretch is apart from the run, and takes all of its steps.
  inside: Shifts,    // It's all within the run.
  leaving: Shifts,   // It begins within the run.
  entering: Shifts,  // It ends within the run.
  around: Shifts,    // The run is anywhere within it.
}

fn Choices.all_of(outside: Shifts, others: Shifts) -> Choices {
  Choices { outside, inside: others, leaving: others, entering: others, around: others }
}

const no_choice = Choices.all_of(shifts.empty, shifts.empty)

// No way has got here yet, so none rules a choice out.
const any_choice = Choices.all_of(shifts.all, shifts.all)

// For a stretch that has no step to try. A run can go on through it if it stays on the grid.
fn Choices.without_run(total: Remainders, width: Width) -> Choices {
  distance = total.only(width) else return no_choice
  exact = shifts.exactly(distance, width)
  Choices { ..Choices.all_of(exact, exact), inside: exact.intersection(shifts.zero) }
}

fn Choices.then(self, next: Choices) -> Choices {
  Choices {
    outside: @outside.plus(next.outside),
    inside: @inside.plus(next.inside),
    leaving: @inside.plus(next.leaving).union(@leaving.plus(next.outside)),
    entering: @entering.plus(next.inside).union(@outside.plus(next.entering)),
    around: @entering.plus(next.leaving)
      .union(@around.plus(next.outside))
      .union(@outside.plus(next.around)),
  }
}

fn Choices.merged(self, other: Choices, merge: fn(Shifts, Shifts) -> Shifts) -> Choices {
  Choices {
    outside: merge(@outside, other.outside),
    inside: merge(@inside, other.inside),
    leaving: merge(@leaving, other.leaving),
    entering: merge(@entering, other.entering),
    around: merge(@around, other.around),
  }
}

fn Choices.union(self, other: Choices) -> Choices { @merged(other, (a, b) => a.union(b)) }

fn Choices.intersection(self, other: Choices) -> Choices {
  @merged(other, (a, b) => a.intersection(b))
}

// A loop isn't taken apart, so a run has all of its rounds or it's no help.
fn Choices.in_every_round(self) -> Choices { Choices.all_of(shifts.empty, @inside) }

// The choices of a rule's target, given those of its operands.
fn apply(split: Ways, rule: Rule, left: Choices, right: Choices) -> Choices {
  is_drifting = split.is_total_drifting
  var first = left, second = right
  if is_drifting[rule.target] and is_drifting[rule.left] {
    second = right.in_every_round()
  } else if is_drifting[rule.target] and is_drifting[rule.right] {
    first = left.in_every_round()
  }

  if split.is_summary[rule.target] { second.then(first) } else { first.then(second) }
}

// The choices for each of the candidates' slots.
data Table<C: Plain + Key> { tried: read Candidates<C>, choices: List<Choices> }

fn Table.get(self, cell: Cell, candidate: C) -> Choices? {
  @choices[try @tried.slot(cell, candidate)]
}

// The steps' own cells get `seed`. The others begin with `start`, and then `update` gets each rule
// and what its target has so far, until nothing changes.
fn solve_table<C: Plain + Key>(
  split: Ways,
  tried: Candidates<C>,
  seed: fn(Int) -> Choices,
  start: Choices,
  update: fn(Table<C>, Rule, C, Choices) -> Choices,
) -> Table<C> {
  from tried

  var choices = List<Choices>()
  for cell in 0..split.totals.size {
    choices.grow_by(
      tried.at(Cell(cell)).size,
      if cell < split.step_count { seed(cell) } else { start },
    )
  }

  rules = split.system.rules
  var table = Table<C> { tried, choices }
  var due = Deque<u32>(), is_due = List.filled(rules.size, true)
  for number in 0..rules.size { due.push_back(u32(number)) }
  while due.pop_front() is some(number) {
    is_due[number] = false
    rule = rules[number]
    var has_changed = false
    for rank, candidate in tried.at(rule.target) {
      slot = tried.first_slot(rule.target) + rank
      updated = update(table, rule, candidate, table.choices[slot])
      if replace(edit table.choices[slot], updated) != updated { has_changed = true }
    }

    if not has_changed { continue }
    for reader in split.system.rules_reading(rule.target) {
      if not replace(edit is_due[reader], true) { due.push_back(reader) }
    }
  }

  table
}

pub type Runs {
  record_types: [TypeId?],
  by_type: Table<TypeId>,    // These are the choices that every way has, by a run over that type.
  by_step: Table<Culprit>?,  // These are those of them that some way has by a run with that step.
}

// `arrivals` has the cases of each access to ask about, and `record_types` has each step's type.
pub fn Runs.solve(
  split: Ways,
  arrivals: [List<Cell>],
  record_types: [TypeId?],
  types: Candidates<TypeId>,
  steps: Candidates<Culprit>,
) -> Runs {
  from record_types, types, steps

  unmarked = split.own_totals().map(total => Choices.without_run(total, split.width))
  var runs = Runs { record_types, by_type: choices_by_type(split, unmarked, types), by_step: none }

  // The second table is only needed if some type has a run that helps.
  has_suspect = arrivals.any(
    cases => cases.any(case => steps.at(case).any(step => runs.type_aligns(cases, step)))
  )

  if has_suspect { runs.by_step = runs.choices_by_step(split, unmarked, steps) }
  runs
}

// Whether the step's type has a run that would align the access on every way to these cases, and
// one of those runs has this step, or one that's equal to it.
pub fn Runs.aligns(self, cases: [Cell], step: Culprit) -> Bool {
  @type_aligns(cases, step) and cases.any(case => can_align(@by_step?.get(case, step)))
}

fn Runs.type_aligns(self, cases: [Cell], step: Culprit) -> Bool {
  cases.all(case => can_align(@by_type.get(case, @type_of(step))))
}

fn Runs.type_of(self, step: Culprit) -> TypeId {
  @record_types[step] else panic("only steps over records are tried")
}

// `unmarked` has each cell's choices for a candidate whose steps don't reach it.
fn choices_by_type(split: Ways, unmarked: [Choices], types: Candidates<TypeId>) -> Table<TypeId> {
  from types

  solve_table(
    split,
    types,
    step => Choices.all_of(unmarked[step].outside, shifts.zero),
    any_choice,
    (table, rule, id, known) => {
      left = table.get(rule.left, id) else unmarked[rule.left]
      right = table.get(rule.right, id) else unmarked[rule.right]
      if left == any_choice or right == any_choice { return known }
      known.intersection(apply(split, rule, left, right))
    },
  )
}

fn Runs.choices_by_step(
  self,
  split: Ways,
  unmarked: [Choices],
  steps: Candidates<Culprit>,
) -> Table<Culprit> {
  from steps

  solve_table(
    split,
    steps,
    _ => Choices.all_of(shifts.empty, shifts.zero),
    no_choice,
    (table, rule, step, known) => {
      id = @type_of(step)
      var found = known
      if table.get(rule.left, step) is some(left) {
        right = @by_type.get(rule.right, id) else unmarked[rule.right]
        found = found.union(apply(split, rule, left, right))
      }

      if table.get(rule.right, step) is some(right) {
        left = @by_type.get(rule.left, id) else unmarked[rule.left]
        found = found.union(apply(split, rule, left, right))
      }

      found = found.intersection(@by_type.get(rule.target, id) else no_choice)

      // A run that's apart from a loop would only help if the loop never went round.
      if split.is_total_drifting[rule.target] { found.around = found.entering.union(found.leaving) }
      found
    },
  )
}

fn can_align(address: Choices?) -> Bool { address is some(choices) and choices.around.has_zero() }
