// Takes the rules apart, so that each caller, and each way through branches, is judged by itself.
//
// There are too many ways to list. But two that reach a cell with the same remainder have the same
// future, so a cell is split into one case for each remainder, and a rule into one for each pair of
// cases. Blame goes on until the pointer is aligned. Inside a helper, where that happens depends on
// the argument, so the cells that sum up a helper are also split by the remainder that's passed in.
import ../equations { Equations }
import ../flow { Access, Entry, Flow }
import ../remainders { Remainders, Width }
import ../solver { Cell, Rule, System }
import ./drifts
import ./focus { Focus }

// A remainder of a division by the width of an access, or else `varied`.
pub type Phase = u8 where it <= remainders.modulus

pub const aligned: Phase = 0

// There's more than one remainder, so no step aligns the pointer.
pub const varied: Phase = remainders.modulus

pub fn phase_of(numbers: Remainders, width: Width) -> Phase {
  if numbers.only(width) is some(remainder) { u8(remainder) } else { varied }
}

pub fn add(first: Phase, second: Phase, width: Width) -> Phase {
  if first == varied or second == varied { varied } else { u8((first + second) % width) }
}

// A sum over some of the steps, such as the offsets. The others count as 0.
pub type Sum {
  pub readonly distances: List<Remainders>,  // This has one for each step.
  cell_drifts: List<Remainders>,
  merged_distances: List<Remainders>,  // This has one for each link.
}

// What's needed to split a program's ways, whichever accesses they lead to.
pub type Splitter {
  rules: Equations,
  focus: Focus?,
  pub readonly sums: List<Sum>,  // These are the sum of the offsets, and that of the strides.
  total: Sum,                    // This has all the steps.
}

// With an entry, only the ways on which an access runs under it arrive there.
pub fn Splitter.new(program: Flow, is_stride: [Bool], entry: Entry?) -> Splitter {
  rules = Equations.new(program)
  focus = entry.map(named => Focus.new(named, program))
  distances = program.steps.map(step => step.distances())
  solution = rules.solve(distances)
  rounds = drifts.Rounds.new(rules, solution)
  sums = [false, true].map(wants_strides => {
    kept = List.filled_by(distances.size, step => if is_stride[step] == wants_strides {
      distances[step]
    } else {
      remainders.exactly(0)
    })

    Sum.new(program, kept, rounds.drifts(rules.solve(kept)))
  })

  total = Sum.new(program, distances, rounds.drifts(solution))
  Splitter { rules, focus, sums, total }
}

fn Sum.new(program: Flow, distances: [Remainders], take cell_drifts: List<Remainders>) -> Sum {
  merged_distances = drifts.merged_distances(program, distances)
  Sum { distances: copy distances, cell_drifts, merged_distances }
}

// Whether a loop or a recursion gives the cell several remainders, whichever way leads to it.
fn Sum.is_drifting(self, cell: Cell, width: Width) -> Bool {
  has_several(@cell_drifts[cell], width)
}

fn has_several(numbers: Remainders, width: Width) -> Bool {
  not numbers.is_empty() and numbers.only(width) is none
}

// What a way does to a pointer, from the root to a node, or from a node to its routine's exit.
data Effect {
  distance: Phase,
  is_unbroken: Bool,  // The pointer isn't aligned anywhere on it, so earlier blame gets through.
  // Inside a helper, it has met the other paths of a loop, so it's varied once it's returned.
  is_merged: Bool = false,
}

fn Effect.after(self, before: Phase, width: Width) -> Phase {
  if @is_merged { varied } else { add(before, @distance, width) }
}

// Which of a rule's operands pass their blame on to its target.
pub data Carrying { left: Bool, right: Bool }

// The cases are the cells of `system`. Each step has just one, which has the step's own number.
pub type Ways {
  pub readonly width: Width,
  pub readonly system: System,
  pub readonly link_numbers: List<u32>,  // This says which link each rule came from.
  pub readonly carrying: List<Carrying>,
  // For each case, what all of the steps add up to, whether or not they're in the sum. This says
  // whether a way faults. Where it drifts, it could be anything.
  pub readonly totals: List<Remainders> = [],
  pub readonly is_total_drifting: List<Bool> = [],
  pub readonly is_summary: List<Bool>,      // If so, a rule's right operand comes before its left.
  pub readonly arrivals: List<List<Cell>>,  // These are the cases of each access's address.
  pub readonly step_count: Int,
}

// Splits the cells that lead to the accesses by their values of one of the sums. A step is blamed
// until that sum is aligned.
pub fn Splitter.by_sum(self, sum: Sum, accesses: [Access], width: Width) -> Ways {
  @split(sum, :until_aligned, accesses, width)
}

// Splits them by their addresses. A step is blamed all the way to the access, since it may be the
// only cause whatever comes after it.
pub fn Splitter.by_total(self, accesses: [Access], width: Width) -> Ways {
  @split(@total, :all_the_way, accesses, width)
}

// How far a step's blame is carried.
type Reach = until_aligned | all_the_way

fn Splitter.split(self, sum: Sum, reach: Reach, accesses: [Access], width: Width) -> Ways {
  step_count = sum.distances.size
  var search = Search {
    rules: @rules,
    sum,
    focus: @focus,
    width,
    reach,
    latest_goals: List.filled(@rules.step_cell(0), none),
    cases: List.filled(step_count + 1, Case { goal: 0, effect: still }),
    next_case: step_count + 1,
  }

  goals = accesses.map(
    access => search.goal(
      equations.address_cell(access.address),
      aligned,
      is_focused: @focus?.shares_node(access.address) else false,
    )
  )

  search.run()

  // The order of the rules breaks ties between paths, so it mustn't depend on what was found first.
  search.splits.sort_by_int(split => split.rank)
  var ways = Ways {
    width,
    system: System.new(search.splits.map(split => split.rule), search.cases.size),
    link_numbers: search.splits.map(split => split.link),
    carrying: search.splits.map(split => split.carrying),
    is_total_drifting: List.filled_by(
      search.cases.size,
      case => case > step_count
        and @total.is_drifting(search.goals[search.cases[case].goal].cell, width),
    ),
    is_summary: List.filled_by(
      search.cases.size,
      case => case > step_count and @rules.is_summary(search.goals[search.cases[case].goal].cell),
    ),
    arrivals: goals.map(goal => search.cases_of(goal)),
    step_count,
  }

  var seeds = ways.seeds(@total.distances)
  for case, is_drifting in ways.is_total_drifting {
    if is_drifting { seeds[case] = remainders.strides(1, none) }
  }

  ways.totals = ways.system.solve(seeds)
  ways
}

// The totals of each case's own ways. A way that only joins a loop may be a case by itself, and has
// then not drifted yet.
pub fn Ways.own_totals(self) -> List<Remainders> { @system.solve(@seeds(@totals[..@step_count])) }

// What to solve the system from, given the distances by which each step can move a pointer.
fn Ways.seeds(self, distances: [Remainders]) -> List<Remainders> {
  var seeds = copy distances
  seeds.push(remainders.exactly(0))
  seeds.grow_to(@is_total_drifting.size, remainders.empty)
  seeds
}

const still = Effect { distance: aligned, is_unbroken: false }

// A question: what do the ways of this cell do to a pointer that's at `before`? Goals, cases and
// waiters are chained by their positions.
data Goal {
  cell: Cell,
  before: Phase,
  is_focused: Bool,    // It leaves out the ways under the other entries.
  earlier_goal: u32?,  // This is the one before it for the same cell.
  latest_case: u32? = none,
  latest_waiter: u32? = none,
}

// An answer to a goal. The steps' cases come first, and then one for all the cells that hold 0.
data Case { goal: u32, effect: Effect, earlier_case: u32? = none }

// A rule for a goal that needs the cases of its first operand, or else has one and needs the
// other's.
data Waiter { goal: u32, rule: u32, first: (u32, Effect)? = none, earlier_waiter: u32? = none }

data Split { rule: Rule, link: u32, carrying: Carrying, rank: Int }

type Search {
  rules: read Equations,
  sum: read Sum,
  focus: read Focus?,
  width: Width,
  reach: Reach,
  latest_goals: List<u32?>,
  goals: List<Goal> = [],
  cases: List<Case>,
  next_case: Int,  // The waiters haven't been told of this case, or of later ones.
  waiters: List<Waiter> = [],
  splits: List<Split> = [],
}

fn Search.run(edit self) {
  var next_goal = 0
  while next_goal < @goals.size or @next_case < @cases.size {
    if next_goal < @goals.size {
      goal = @goals[next_goal]
      for number in @rules.rules_making(goal.cell) {
        @wait(Waiter { goal: u32(next_goal), rule: number }, goal.before)
      }

      next_goal += 1
    } else {
      case = u32(@next_case)
      @next_case += 1
      var position = @goals[@cases[case].goal].latest_waiter
      while position is some(at) {
        position = @waiters[at].earlier_waiter
        @resume(@waiters[at], case, @cases[case].effect)
      }
    }
  }
}

fn Search.goal(edit self, cell: Cell, before: Phase, is_focused: Bool) -> u32 {
  var position = @latest_goals[cell]
  while position is some(at) {
    if @goals[at].before == before and @goals[at].is_focused == is_focused { return at }
    position = @goals[at].earlier_goal
  }

  earlier_goal = replace(edit @latest_goals[cell], u32(@goals.size))
  @goals.push(Goal { cell, before, is_focused, earlier_goal })
  u32(@goals.size - 1)
}

fn Search.cases_of(self, goal: u32) -> List<u32> {
  var found = List<u32>(), position = @goals[goal].latest_case
  while position is some(at) {
    found.push(at)
    position = @cases[at].earlier_case
  }

  found
}

// Resumes the waiter with each case of its next operand, now or when it's found.
fn Search.wait(edit self, waiter: Waiter, before: Phase) {
  // In a summary's rule, the pointer takes the step on the right, and goes to the exit by the left.
  rule = @rules.system.rules[waiter.rule]
  cell = if @rules.is_summary(rule.target) == (waiter.first is none) {
    rule.right
  } else {
    rule.left
  }

  // The focus goes back with the pointer, but not into memory, which any entry may have filled. If
  // it gets to the root, that's by another entry's link, and no rule gives its goal a case.
  is_focused = @goals[waiter.goal].is_focused
    and waiter.first is none
    and @focus?.shares_link(@rules.link_numbers[waiter.rule]) == true
  if not is_focused and @fixed_case(cell) is some((case, distance)) {
    is_unbroken = before != aligned and add(before, distance, @width) != aligned
    @resume(waiter, case, Effect { distance, is_unbroken })
    return
  }

  // An address is counted from the root, even where a helper's summary loads it. A helper is only
  // split by its argument in order to find where blame stops.
  start = match @reach {
    _ if not @rules.is_summary(cell) => aligned
    :until_aligned => before
    :all_the_way => varied
  }

  goal = @goal(cell, start, is_focused)
  earlier_waiter = replace(edit @goals[goal].latest_waiter, u32(@waiters.size))
  @waiters.push(Waiter { ..waiter, earlier_waiter })
  var position = @goals[goal].latest_case
  while position is some(at) {
    position = @cases[at].earlier_case
    if at < @next_case { @resume(waiter, at, @cases[at].effect) }
  }
}

// The only case of a cell that no rule makes, and its distance.
fn Search.fixed_case(self, cell: Cell) -> (u32, Phase)? {
  if cell >= @rules.step_cell(0) {
    step = cell - @rules.step_cell(0)
    return (step, phase_of(@sum.distances[step], @width))
  }

  if @rules.is_zero(cell) { (u32(@sum.distances.size), aligned) } else { none }
}

fn Search.resume(edit self, waiter: Waiter, case: u32, effect: Effect) {
  goal = @goals[waiter.goal]
  some((first_case, first)) = waiter.first else {
    @wait(Waiter { ..waiter, first: (case, effect) }, effect.after(goal.before, @width))
    return
  }

  link = @rules.link_numbers[waiter.rule]
  is_summary = @rules.is_summary(goal.cell)
  whole = Effect {
    distance: add(first.distance, effect.distance, @width),
    is_unbroken: first.is_unbroken and effect.is_unbroken,
    is_merged: first.is_merged or effect.is_merged,
  }

  is_merged = whole.is_merged or has_several(@sum.merged_distances[link], @width)
  is_varied =
    whole.distance == varied or @sum.is_drifting(goal.cell, @width) or is_merged and not is_summary
  target = @case(
    waiter.goal,
    if is_varied {
      Effect { distance: varied, is_unbroken: whole.is_unbroken }
    } else {
      Effect { ..whole, is_merged }
    },
  )

  (carries_first, carries_second) = match @reach {
    :all_the_way => (true, true)
    :until_aligned => {
      // Steps that cancel at the end of a helper aren't blamed if what came before can be.
      is_canceled = whole.after(goal.before, @width) == aligned
        or whole.is_unbroken and whole.distance == aligned
      (effect.is_unbroken and not is_canceled, not is_canceled)
    }
  }

  @splits.push(Split {
    rule: if is_summary {
      Rule { target, left: case, right: first_case }
    } else {
      Rule { target, left: first_case, right: case }
    },
    link,
    carrying: if is_summary {
      Carrying { left: carries_second, right: carries_first }
    } else {
      Carrying { left: carries_first, right: carries_second }
    },
    rank: Int(waiter.rule) << 24 | goal.rank() << 16 | first.rank() << 8 | effect.rank(),
  })
}

fn Goal.rank(self) -> Int {
  2 * Int(@before) + (if @is_focused { 0 } else { 1 })
}

fn Effect.rank(self) -> Int {
  4 * Int(@distance) + (if @is_unbroken { 2 } else { 0 }) + (if @is_merged { 1 } else { 0 })
}

fn Search.case(edit self, goal: u32, effect: Effect) -> u32 {
  var position = @goals[goal].latest_case
  while position is some(at) {
    if @cases[at].effect == effect { return at }
    position = @cases[at].earlier_case
  }

  earlier_case = replace(edit @goals[goal].latest_case, u32(@cases.size))
  @cases.push(Case { goal, effect, earlier_case })
  u32(@cases.size - 1)
}
