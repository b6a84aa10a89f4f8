// Blames only an array's stride, if the access is aligned on that array's first record.
//
// That record may be aligned only thanks to other strides, as in `frames[1].items[0]`. Then both
// sums are misaligned, but only that array's stride is at fault. Telling ways apart by every array
// would take exponential time, so the ones that fault are tried together.
part of causes

// How many of the nearest steps over records are tried as the only cause of a problem. Trying them
// all would take quadratic time.
const tried_steps = 8

fn Tracer.blame_strides_alone(self, accesses: [Access], width: Width, edit found: List<Shortlist>) {
  from self

  program = @unfolded.graph
  is_suspect = program.steps.map(
    step => step.record_type(@types) is not none and not step.distances().is_always_aligned(width)
  )

  if not is_suspect.has(true) { return }

  split = @splitter.by_total(accesses, width)
  trial = Trial {
    unfolded: @unfolded,
    culprits: @culprits,
    split,
    limit: @limit,
    is_suspect,
    arrays: program.steps.map(step => step.record_type(@types).map(id => u32(id))),
    faulting: split.arrivals.map(
      cases => cases.filter(case => not split.totals[case].is_always_aligned(width))
    ),
  }

  // Each way of trying gets the accesses that the one before it couldn't explain.
  blame = trial.search(@culprits.tried, room: max(@limit.saturating_add(1), tried_steps))
  arrays_by_cell = blame.keys_by_cell(@types.kinds.size, culprit => trial.arrays[culprit])
  var unsettled = trial.try_types(blame, arrays_by_cell, edit found)
  if unsettled.is_empty() { return }
  unsettled = trial.try_runs(blame, arrays_by_cell, unsettled, edit found)
  if not unsettled.is_empty() { trial.try_steps(unsettled, edit found) }
}

// What's needed to try arrays at their first records, for the accesses of one width.
data Trial {
  unfolded: read Unfolded,
  culprits: read Culprits,
  split: read Ways,
  limit: Int,
  is_suspect: List<Bool>,
  arrays: List<u32?>,          // For each step, the type of the records that it goes over.
  faulting: List<List<Cell>>,  // For each access, the cases in which it faults.
}

// Tries all the arrays of one type as one. Returns the numbers of the accesses that are left.
fn Trial.try_types(
  self,
  blame: Marks,
  arrays_by_cell: Graph,
  edit found: List<Shortlist>,
) -> List<Int> {
  from self, blame

  firsts = FirstRecords.solve(@split, arrays_by_cell)
  var unsettled = List<Int>()
  for number, cases in @faulting {
    named = found[number].culprits()
    if named.all(culprit => @is_at_fault(@arrays[culprit], cases, firsts)) { continue }
    marks = blame.faulting_in(cases)
    at_fault = marks.filter(mark => @is_at_fault(@arrays[mark.culprit], cases, firsts))
    is_stride_alone = named is [only] and @arrays[only] is not none
    if not at_fault.is_empty() {
      found[number] = @shortlist(blame, at_fault)
    } else if not marks.is_empty() and not is_stride_alone {
      unsettled.push(number)
    }
  }

  unsettled
}

// Tries each run of steps, while the other arrays of its type keep their indexes.
fn Trial.try_runs(
  self,
  blame: Marks,
  arrays_by_cell: Graph,
  numbers: [Int],
  edit found: List<Shortlist>,
) -> List<Int> {
  from self, blame

  // The other types would only get the same answer again.
  shared = @taken_twice(arrays_by_cell).union(@merged_in_loops(arrays_by_cell))
  in_runs = runs.steps_at_fault(
    @split,
    numbers.map(number => copy @faulting[number]),
    @arrays,
    arrays_by_cell.filter_edges((_, edge) => shared.has(u32(edge.target))),
    blame.keys_by_cell(@arrays.size, culprit => if @arrays[culprit] is some(id) and shared.has(id) {
      culprit
    } else {
      none
    }),
  )

  var unsettled = List<Int>()
  for position, number in numbers {
    at_fault =
      blame.faulting_in(@faulting[number]).filter(mark => in_runs[position].has(mark.culprit))
    if at_fault.is_empty() {
      unsettled.push(number)
    } else {
      found[number] = @shortlist(blame, at_fault)
    }
  }

  unsettled
}

// Tries each step that a loop or a helper takes again, as if its index were 0 every time. Equal
// steps are told apart here, and are too many for a higher limit to try more.
fn Trial.try_steps(self, numbers: [Int], edit found: List<Shortlist>) {
  from self

  blame = @search(@unfolded.originals, room: tried_steps)
  steps_by_cell = blame.keys_by_cell(@arrays.size, step => step)
  retaken = @taken_twice(steps_by_cell)
  firsts = FirstRecords.solve(
    @split,
    steps_by_cell.filter_edges((_, edge) => retaken.has(u32(edge.target))),
  )

  for number in numbers {
    cases = @faulting[number]
    at_fault = blame.faulting_in(cases).filter(mark => @is_at_fault(mark.culprit, cases, firsts))
    if not at_fault.is_empty() { found[number] = @shortlist(blame, at_fault) }
  }
}

fn Trial.search(self, culprits: [Culprit], room: Int) -> Marks {
  Marks.search(@unfolded.graph, @split, culprits, @is_suspect, room)
}

// The types or the steps that some way takes more than once.
fn Trial.taken_twice(self, keys_by_cell: Graph) -> Set<u32> {
  var found = Set<u32>()
  for rule in @split.system.rules {
    for key in keys_by_cell.successors(rule.right) {
      if keys_by_cell.successors(rule.left).has(key) { found.add(key) }
    }
  }

  found
}

// The types whose steps come before a loop's paths meet, each with a remainder of its own.
fn Trial.merged_in_loops(self, arrays_by_cell: Graph) -> Set<u32> {
  is_exact = @split.totals.map(total => total.only(@split.width) is not none)
  var found = Set<u32>()
  for rule in @split.system.rules {
    if is_exact[rule.left] and is_exact[rule.right] and not is_exact[rule.target] {
      found.extend(arrays_by_cell.successors(rule.target))
    }
  }

  found
}

// Whether there's an array, and the access is aligned on its first record.
fn Trial.is_at_fault(self, array: u32?, cases: [Cell], firsts: FirstRecords) -> Bool {
  array is some(key)
    and cases.all(case => firsts.addresses(case, key).is_always_aligned(@split.width))
}

// Names the steps that are at fault, and nothing else.
fn Trial.shortlist(self, blame: Marks, at_fault: [Mark]) -> Shortlist {
  from self, blame

  marks = at_fault.map(mark => Mark { ..mark, culprit: @culprits.named[mark.culprit] })
  var found = Shortlist()
  found.add(first_of_each(marks), @limit, blame, @unfolded.graph)
  found
}
