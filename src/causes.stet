// Traces each problem to the steps that cause it.
//
// An address is the sum of offsets, which lead to a first element, and strides, which lead on to
// the others. The two sums are solved apart, and only one that's misaligned is blamed. So if an
// array's first element is aligned, its stride gets the blame, and not the odd offsets before it.
import ./equations { Equations }
import ./first_records { FirstRecords }
import ./flow { Access, Flow, Link, Step }
import ./layout { Types }
import ./remainders { Remainders, Width }
import ./repeats
import ./routes { Phase, Routes }
import ./solver { Cell }

// How many of the calls between a cause and its access are kept.
const shown_calls = 3

// How many of the nearest steps over records are tried as the only cause of a problem. Trying them
// all would take quadratic time.
const tried_steps = 8

pub data Cause {
  step: Step,
  used_at: Size,
  last_calls: List<Link>,  // These carry the pointer from the step to the access, in order.
  has_earlier_calls: Bool,
}

pub data Explanation { causes: List<Cause> = [], has_more: Bool = false }

// Explains each of the accesses, by at most `limit` offsets and `limit` strides. The nearest win.
// `solution` is the one that they were judged by.
pub fn explain(
  original: Flow,
  types: Types,
  solution: [Remainders],
  problems: [Access],
  limit: Int,
) -> List<Explanation> {
  var explanations = List.filled(problems.size, Explanation {})
  if problems.is_empty() { return explanations }

  unfolded = repeats.unfold(original, solution, problems)
  program = unfolded.graph
  rules = Equations.new(program)
  is_stride = List.filled_by(
    program.steps.size,
    step => unfolded.is_repeated[step] or is_always_stride(program.steps[step], types),
  )

  widths = Set.of(problems.map(access => access.width))
  for wants_strides in [false, true] {
    cells = rules.solve(
      List.filled_by(program.steps.size, step => if is_stride[step] == wants_strides {
        program.steps[step].distances()
      } else {
        remainders.exactly(0)
      })
    )

    for width in widths {
      blame = Blame.spread(program, rules, cells, width, limit)
      for number, access in program.accesses {
        if access.width == width {
          blame.add_causes(program, blame.marks_on(access), limit, edit explanations[number])
        }
      }
    }
  }

  blame_strides_alone(program, types, rules, limit, edit explanations)
  explanations
}

// An array's first record may be aligned only thanks to other strides, as in `frames[1].items[0]`.
// Then both sums are misaligned, but only that array's stride is at fault.
fn blame_strides_alone(
  program: Flow,
  types: Types,
  rules: Equations,
  limit: Int,
  edit explanations: List<Explanation>,
) {
  from program

  reach = first_records.reach(program, types, rules)
  blame = Blame.spread(program, rules, reach, 16, max(limit, tried_steps - 1))
  if blame.marks.is_empty() { return }

  arrays = blame.culprits.map(
    (step, _) => Int(step.record_type(types) else panic("only these are marked"))
  )
  firsts = FirstRecords.solve(
    rules,
    rules.solve(program.steps.map(step => step.distances())),
    blame.marks.map(mark => (Int(mark.cell), arrays[mark.culprit])),
    types.kinds.size,
  )

  for number, access in program.accesses {
    if explanations[number].causes.all(cause => is_at_fault(cause.step, access, types, firsts)) {
      continue
    }

    marks = blame.marks_on(access)
      .filter(mark => is_at_fault(blame.culprits.key_at(mark.culprit), access, types, firsts))
    if marks.is_empty() { continue }
    explanations[number] = Explanation {}
    blame.add_causes(program, marks, limit, edit explanations[number])
  }
}

// Whether the step is off the grid, and leaves a first record on which the access is aligned.
fn is_at_fault(step: Step, access: Access, types: Types, firsts: FirstRecords) -> Bool {
  array = step.record_type(types) else return false
  not step.distances().is_always_aligned(access.width)
    and firsts.addresses(equations.address_cell(access.address), array)
      .is_always_aligned(access.width)
}

fn is_always_stride(step: Step, types: Types) -> Bool {
  step is :any_element(_, _, _) or step.record_type(types) is not none
}

// A note that a step is to blame for a cell. Marks and hops are chained by their positions.
data Mark {
  cell: Cell,
  phase: Phase = routes.varied,
  culprit: u32,  // Uses of the same field or stride have the same number.
  move: u32,     // This is the link that takes the step.
  last_hop: u32? = none,
  earlier_mark: u32? = none,  // This is the one before it in the same slot.
}

data Hop { link: u32, earlier_hop: u32? }

// The marks in one slot, which is a phase of a cell. `culprit_bits` has a bit for each of their
// culprits, modulo 32. With that and the count, the chain seldom has to be walked, which would miss
// the cache at every mark.
data Tally { latest_mark: u32? = none, count: u32 = 0, culprit_bits: u32 = 0 }

type Blame {
  limit: Int,
  tallies: List<Tally>,
  culprits: Map<Step, u32> = Map(),
  marks: List<Mark> = [],
  hops: List<Hop> = [],
}

// Marks each step that isn't a multiple of the width, and carries the marks forward for as long as
// the sums stay misaligned. A slot takes a bounded number, so the time is linear in the program.
fn Blame.spread(
  program: Flow,
  rules: Equations,
  cells: [Remainders],
  width: Width,
  limit: Int,
) -> Blame {
  ways = Routes.new(rules, cells, width)
  var blame = Blame { limit, tallies: List.filled(ways.slot_count, Tally {}) }
  for number, link in program.links {
    :move(step) = link.passage else continue
    cell = rules.step_cell(step)
    if cells[cell].is_always_aligned(width) { continue }
    culprit = blame.culprits.get_or_insert(program.steps[step], u32(blame.culprits.size))
    blame.add(cell, Mark { cell, culprit, move: u32(number) })
  }

  // The list of marks is also the queue of a breadth-first search.
  var next = 0
  while next < blame.marks.size {
    mark = blame.marks[next]
    next += 1
    for number in rules.system.rules_reading(mark.cell) {
      rule = rules.system.rules[number]
      for phase in ways.onward(number, mark.cell, mark.phase) {
        slot = ways.slot(rule.target, phase)
        if not blame.has_room(slot, mark.culprit) { continue }

        link = rules.link_numbers[number]
        crosses_call = match program.links[link].passage {
          :argument(_) => true
          // The step is inside the routine that's called.
          :through(_, _) => mark.cell == rule.right
          :join | :move(_) => false
        }

        last_hop = if crosses_call { blame.add_hop(link, mark.last_hop) } else { mark.last_hop }
        blame.add(slot, Mark { ..mark, cell: rule.target, phase, last_hop })
      }
    }
  }

  blame
}

// A slot takes one mark more than the limit, which shows that there are others.
fn Blame.has_room(self, slot: Int, culprit: u32) -> Bool {
  tally = @tallies[slot]
  if tally.count > @limit { return false }
  if tally.culprit_bits & bit_for(culprit) == 0 { return true }

  var position = tally.latest_mark
  while position is some(at) {
    if @marks[at].culprit == culprit { return false }
    position = @marks[at].earlier_mark
  }

  true
}

fn bit_for(culprit: u32) -> u32 { u32(1) << (culprit % 32) }

fn Blame.add(edit self, slot: Int, mark: Mark) {
  edit tally = @tallies[slot]
  earlier_mark = replace(edit tally.latest_mark, u32(@marks.size))
  tally.count += 1
  tally.culprit_bits |= bit_for(mark.culprit)
  @marks.push(Mark { ..mark, earlier_mark })
}

fn Blame.add_hop(edit self, link: u32, earlier_hop: u32?) -> u32 {
  @hops.push(Hop { link, earlier_hop })
  u32(@hops.size - 1)
}

// The nearest come first.
fn Blame.marks_on(self, access: Access) -> List<Mark> {
  var found = List<Mark>(), position = @tallies[equations.address_cell(access.address)].latest_mark
  while position is some(at) {
    found.push(@marks[at])
    position = @marks[at].earlier_mark
  }

  found.reverse()
  found
}

fn Blame.add_causes(self, program: Flow, marks: [Mark], limit: Int, edit explanation: Explanation) {
  from program

  if marks.size > limit { explanation.has_more = true }
  for mark in marks.first_items(limit) {
    cause = @cause(program, mark)
    if not explanation.causes.any(known => known.step == cause.step) {
      explanation.causes.push(cause)
    }
  }
}

fn Blame.cause(self, program: Flow, mark: Mark) -> Cause {
  from program

  link = program.links[mark.move]
  :move(step) = link.passage else panic("a mark starts at a move")
  var last_calls = List<Link>(), position = mark.last_hop
  while last_calls.size < shown_calls and position is some(at) {
    last_calls.push(program.links[@hops[at].link])
    position = @hops[at].earlier_hop
  }

  last_calls.reverse()
  Cause {
    step: program.steps[step],
    used_at: link.at,
    last_calls,
    has_earlier_calls: position is not none,
  }
}
