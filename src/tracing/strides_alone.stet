// Blames only an array's stride, if the access is aligned on that array's first record.
//
// That record may be aligned only thanks to other strides, as in `frames[1].items[0]`. Then both
// sums are misaligned, but only that array's stride is at fault. Telling ways apart by every array
// would take exponential time, so the ones that fault are tried together.
part of causes

// How many of the nearest steps over records are tried as the only cause of a problem. Trying them
// all would take quadratic time.
const tried_steps = 8

fn Tracer.blame_strides_alone(self, accesses: [Access], width: Width, edit found: List<Shortlist>) {
  from self

  program = @unfolded.graph
  is_suspect = program.steps.map(
    step => step.record_type(@types) is not none and not step.distances().is_always_aligned(width)
  )

  if not is_suspect.has(true) { return }

  split = @splitter.by_total(accesses, width)
  trial = Trial {
    unfolded: @unfolded,
    culprits: @culprits,
    split,
    limit: @limit,
    is_suspect,
    record_types: program.steps.map(step => step.record_type(@types)),
    faulting: split.arrivals.map(
      cases => cases.filter(case => not split.totals[case].is_always_aligned(width))
    ),
  }

  // Each way of trying gets the accesses that the one before it couldn't explain.
  blame = trial.search(@culprits.tried, room: max(@limit.saturating_add(1), tried_steps))
  types = blame.candidates(culprit => trial.record_types[culprit])
  var unsettled = trial.try_types(blame, types, edit found)
  if unsettled.is_empty() { return }
  unsettled = trial.try_runs(blame, types, unsettled, edit found)
  if not unsettled.is_empty() { trial.try_steps(unsettled, edit found) }
}

// What's needed to try arrays at their first records, for the accesses of one width.
data Trial {
  unfolded: read Unfolded,
  culprits: read Culprits,
  split: read Ways,
  limit: Int,
  is_suspect: List<Bool>,
  record_types: List<TypeId?>,  // For each step, the type of the records that it goes over.
  faulting: List<List<Cell>>,   // For each access, the cases in which it faults.
}

// Tries all the arrays of one type as one. Returns the numbers of the accesses that are left.
fn Trial.try_types(
  self,
  blame: Marks,
  types: Candidates<TypeId>,
  edit found: List<Shortlist>,
) -> List<Int> {
  from self, blame

  firsts = first_records.solve(@split, types)
  var unsettled = List<Int>()
  for number, cases in @faulting {
    named = found[number].culprits()
    if named.all(culprit => @type_aligns(firsts, cases, culprit)) { continue }
    marks = blame.faulting_in(cases)
    at_fault = marks.filter(mark => @type_aligns(firsts, cases, mark.culprit))
    is_stride_alone = named is [only] and @record_types[only] is not none
    if not at_fault.is_empty() {
      found[number] = @shortlist(blame, at_fault)
    } else if not marks.is_empty() and not is_stride_alone {
      unsettled.push(number)
    }
  }

  unsettled
}

// Tries each run of steps, while the other arrays of its type keep their indexes.
fn Trial.try_runs(
  self,
  blame: Marks,
  types: Candidates<TypeId>,
  numbers: [Int],
  edit found: List<Shortlist>,
) -> List<Int> {
  from self, blame

  // The other types would only get the same answer again.
  shared = @taken_twice(types).union(@merged_in_loops(types))
  shared_types = types.filter(id => shared.has(id))
  steps = blame.candidates(culprit => if @record_types[culprit] is some(id) and shared.has(id) {
    culprit
  } else {
    none
  })

  arrivals = numbers.map(number => copy @faulting[number])
  in_runs = Runs.solve(@split, arrivals, @record_types, shared_types, steps)
  var unsettled = List<Int>()
  for number in numbers {
    cases = @faulting[number]
    at_fault = blame.faulting_in(cases).filter(mark => in_runs.aligns(cases, mark.culprit))
    if at_fault.is_empty() {
      unsettled.push(number)
    } else {
      found[number] = @shortlist(blame, at_fault)
    }
  }

  unsettled
}

// Tries each step that a loop or a helper takes again, as if its index were 0 every time. Equal
// steps are told apart here, and are too many for a higher limit to try more.
fn Trial.try_steps(self, numbers: [Int], edit found: List<Shortlist>) {
  from self

  blame = @search(@unfolded.originals, room: tried_steps)
  steps = blame.candidates<Culprit>(step => step)
  retaken = @taken_twice(steps)
  retaken_steps = steps.filter(step => retaken.has(step))
  firsts = first_records.solve(@split, retaken_steps)
  for number in numbers {
    cases = @faulting[number]
    at_fault = blame.faulting_in(cases).filter(mark => firsts.aligns(cases, mark.culprit))
    if not at_fault.is_empty() { found[number] = @shortlist(blame, at_fault) }
  }
}

fn Trial.search(self, culprits: [Culprit], room: Int) -> Marks {
  Marks.search(@unfolded.graph, @split, culprits, @is_suspect, room)
}

// The candidates that some way takes more than once.
fn Trial.taken_twice<C: Plain + Key>(self, tried: Candidates<C>) -> Set<C> {
  var found = Set<C>()
  for rule in @split.system.rules {
    for candidate in tried.at(rule.right) {
      if tried.at(rule.left).has(candidate) { found.add(candidate) }
    }
  }

  found
}

// The types whose steps come before a loop's paths meet, each with a remainder of its own.
fn Trial.merged_in_loops(self, types: Candidates<TypeId>) -> Set<TypeId> {
  is_exact = @split.totals.map(total => total.only(@split.width) is not none)
  var found = Set<TypeId>()
  for rule in @split.system.rules {
    if is_exact[rule.left] and is_exact[rule.right] and not is_exact[rule.target] {
      found.extend(types.at(rule.target))
    }
  }

  found
}

// Whether the culprit steps over records, and the access is aligned if all the arrays of that type
// stay on their first records.
fn Trial.type_aligns(self, firsts: FirstRecords<TypeId>, cases: [Cell], culprit: Culprit) -> Bool {
  @record_types[culprit] is some(id) and firsts.aligns(cases, id)
}

// Names the steps that are at fault, and nothing else.
fn Trial.shortlist(self, blame: Marks, at_fault: [Mark]) -> Shortlist {
  from self, blame

  marks = at_fault.map(mark => Mark { ..mark, culprit: @culprits.named[mark.culprit] })
  var found = Shortlist()
  found.add(first_of_each(marks), @limit, blame, @unfolded.graph)
  found
}
