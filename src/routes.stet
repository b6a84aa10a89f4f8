// Says which rules carry blame, given a solution and the width of an access.
//
// Blame goes on until the pointer is aligned. Inside a helper, where that happens depends on the
// argument. So the cells that sum up a helper keep blame apart for each remainder that's passed in.
import ./equations { Equations }
import ./remainders { Remainders, Width }
import ./solver { Cell, Rule }

// The remainder of a pointer that's on its way through a helper, or else `varied`.
pub type Phase = u8 where it <= remainders.modulus

const aligned: Phase = 0

// The pointer has more than one remainder, so no step aligns it. Cells that aren't summaries have
// only this phase.
pub const varied: Phase = remainders.modulus

pub data Phases { bits: u32 = 0 }

fn Phases.has(self, phase: Phase) -> Bool { (@bits >> phase) & 1 == 1 }

// Returns whether it's new.
fn Phases.add(edit self, phase: Phase) -> ignorable Bool {
  is_new = not @has(phase)
  @bits |= u32(1) << phase
  is_new
}

pub Phases is Iterator {
  fn next(edit self) -> Phase? {
    if @bits == 0 { return none }
    lowest = @bits.trailing_zeros()
    @bits &= @bits - 1
    u8(lowest)
  }
}

// What's known of the way from one node to its routine's exit.
data Summary {
  arriving: Phases = Phases {},  // A call with a misaligned result can bring these here.
  passing: Phases = Phases {},   // These can get to the exit without ever being aligned.
  first_slot: u32 = 0,
}

pub type Routes {
  rules: read Equations,
  cells: [Remainders],
  width: Width,
  is_misaligned: List<Bool>,  // This has an answer for each rule's sum.
  summaries: List<Summary>,
  pub readonly slot_count: Int,
}

pub fn Routes.new(take rules: read Equations, take cells: [Remainders], width: Width) -> Routes {
  var routes = Routes {
    rules,
    cells,
    width,
    is_misaligned: rules.system.rules.map(
      rule => not cells[rule.left].plus(cells[rule.right]).is_always_aligned(width)
    ),
    summaries: List.filled(rules.node_count(), Summary {}),
    slot_count: cells.size,
  }

  routes.find_arriving()
  routes.find_passing()
  for edit summary in routes.summaries {
    summary.first_slot = u32(routes.slot_count)
    routes.slot_count += summary.arriving.bits.count_ones()
  }

  routes
}

// Numbers the phases of all the cells. A cell that isn't a summary keeps its own number.
pub fn Routes.slot(self, cell: Cell, phase: Phase) -> Int {
  if not @rules.is_summary(cell) { return cell }
  summary = @summary(cell)
  Int(summary.first_slot) + (summary.arriving.bits & ((u32(1) << phase) - 1)).count_ones()
}

// The phases of a rule's target that get the blame that's on one of its operands.
pub fn Routes.onward(self, number: u32, cell: Cell, phase: Phase) -> Phases {
  rule = @rules.system.rules[number]
  var reached = Phases {}
  if @rules.is_summary(rule.target) {
    // The pointer takes the step on the right, and then goes on to the exit by the left.
    if @cells[rule.right].is_empty() { return reached }
    summary = @summary(rule.target)
    for before in copy summary.arriving {
      after = @after(before, rule.right)
      survives = if cell == rule.left {
        phase == after
      } else {
        (phase == before or not @rules.is_summary(cell)) and @passes(rule.left, after)
      }

      // Steps that cancel each other aren't blamed if what came before them can be.
      if survives and (@is_misaligned[number] or not summary.passing.has(before)) {
        reached.add(before)
      }
    }
  } else if @is_misaligned[number] {
    if not @rules.is_summary(rule.right) {
      reached.add(varied)
    } else {
      argument = @after(aligned, rule.left)
      survives = if cell == rule.left { @passes(rule.right, argument) } else { phase == argument }
      if survives { reached.add(varied) }
    }
  }

  reached
}

fn Routes.summary(self, cell: Cell) -> edit Summary { @summaries[equations.node_of(cell)] }

// A pointer's phase once it has moved by the distances in the cell.
fn Routes.after(self, phase: Phase, distances: Cell) -> Phase {
  if phase == varied { return varied }
  distance = @cells[distances].only(@width) else return varied
  u8((phase + distance) % @width)
}

fn Routes.passes(self, cell: Cell, phase: Phase) -> Bool {
  not @rules.is_summary(cell) or @summary(cell).passing.has(phase)
}

fn Routes.find_arriving(edit self) {
  var pending = List<(Cell, Phase)>()
  for number, rule in @rules.system.rules {
    if @is_misaligned[number]
        and @rules.is_summary(rule.right)
        and not @rules.is_summary(rule.target) {
      pending.push((rule.right, @after(aligned, rule.left)))
    }
  }

  while pending.pop() is some((cell, phase)) {
    if not @summary(cell).arriving.add(phase) { continue }
    for rule in @rules.rules_making(cell) {
      if @cells[rule.left].is_empty() or @cells[rule.right].is_empty() { continue }
      pending.push((rule.left, @after(phase, rule.right)))
      if @rules.is_summary(rule.right) { pending.push((rule.right, phase)) }
    }
  }
}

fn Routes.find_passing(edit self) {
  var pending = copy @rules.exit_cells
  for cell in pending {
    for phase in copy @summary(cell).arriving {
      if phase != aligned { @summary(cell).passing.add(phase) }
    }
  }

  while pending.pop() is some(cell) {
    for number in @rules.system.rules_reading(cell) {
      rule = @rules.system.rules[number]
      if not @rules.is_summary(rule.target) { continue }
      for phase in copy @summary(rule.target).arriving {
        if phase != aligned
            and @passes(rule.right, phase)
            and @passes(rule.left, @after(phase, rule.right))
            and @summary(rule.target).passing.add(phase) {
          pending.push(rule.target)
        }
      }
    }
  }
}
