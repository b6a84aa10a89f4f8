// Blames only an array's stride, if the access is aligned on that array's first record.
//
// That record may be aligned only thanks to other strides, as in `frames[1].items[0]`. Then both
// sums are misaligned, but only that array's stride is at fault. Telling ways apart by every array
// would take exponential time, so the ones that fault are tried together.
//
// A description doesn't say where one array ends and the next begins. So there are three attempts,
// which each leave out different steps, and ask whether the access would then be aligned. Their
// examples have `packed record Item { id: u8, value: u32 }`, and each names only Item's stride.
part of causes

// How many of the nearest steps over records are tried as the only cause of a problem. Trying them
// all would take quadratic time.
const tried_steps = 8

fn Tracer.blame_strides_alone(
  self,
  accesses: [Access],
  width: Width,
  edit shortlists: List<Shortlist>,
) {
  from self

  steps = @unfolded.graph.steps
  record_types = steps.map(step => step.record_type(@types))
  is_suspect = List.filled_by(
    steps.size,
    step => record_types[step] is not none and not steps[step].distances().is_always_aligned(width),
  )

  if not is_suspect.has(true) { return }

  split = @splitter.by_total(accesses, width)
  faulting = split.arrivals.map(
    cases => cases.filter(case => not split.totals[case].is_always_aligned(width))
  )

  trial = Trial { tracer: self, split, record_types, is_suspect, faulting }

  // A higher limit needs more tried: all that it can show, and one to tell that there are others.
  marks = trial.search(@culprits.tried, room: max(tried_steps, @limit.saturating_add(1)))
  types = marks.candidates(culprit => record_types[culprit])

  // Each attempt gets the accesses that the one before it left open.
  var open = trial.try_types(marks, types, edit shortlists)

  // If one stride is all that's named, there's no offset to clear. Another attempt could only name
  // other strides in its place, which may be several, or further away.
  open.retain(number => not trial.is_stride_alone(shortlists[number]))
  if open.is_empty() { return }
  open = trial.try_runs(open, marks, types, edit shortlists)
  if not open.is_empty() { trial.try_steps(open, edit shortlists) }
}

// What's needed to try arrays at their first records, for the accesses of one width. An access is
// known by its position among those.
data Trial {
  tracer: read Tracer,
  split: read Ways,
  record_types: [TypeId?],  // For each step, the type of the records that it goes over.
  is_suspect: [Bool],       // For each step, whether it's over records and off the grid.
  faulting: [List<Cell>],   // For each access, the cases in which it faults.
}

// Would the access be aligned with no step over one type, while the other types keep their indexes?
//
//     packed record Outer { head: [u8; 3], items: [Item; 8] }
//     entry e(o: *Outer at 1 mod 4) { read o[1].items[1].value }
//
// The offsets are misaligned here, but Outer's stride makes up for that in `o[1].items[0].value`.
fn Trial.try_types(
  self,
  marks: Marks,
  types: Candidates<TypeId>,
  edit shortlists: List<Shortlist>,
) -> List<Int> {
  from self

  firsts = first_records.solve(@split, types)

  // A shortlist that has only such strides is kept, since it leaves out steps that cancel.
  var numbers = List<Int>()
  for number, cases in @faulting {
    named = shortlists[number].culprits()
    if not named.all(culprit => @type_aligns(firsts, cases, culprit)) { numbers.push(number) }
  }

  @settle(numbers, marks, edit shortlists, (cases, step) => @type_aligns(firsts, cases, step))
}

// Would it be aligned without one run of steps in a row, while its type's other arrays keep their
// indexes?
//
//     global pool: [Item; 16] at 0 mod 4
//     routine get(items: *Item) { read items[1].value }
//     entry e() { get(&pool[3]) }
//
// With no step over Item this would still fault, but `items[0].value` is aligned.
fn Trial.try_runs(
  self,
  numbers: [Int],
  marks: Marks,
  types: Candidates<TypeId>,
  edit shortlists: List<Shortlist>,
) -> List<Int> {
  from self

  // The other types would only get the same answer again.
  shared = @taken_twice(types).union(@merged_in_loops(types))
  shared_types = types.filter(id => shared.has(id))
  is_shared = @record_types.map(record_type => record_type is some(id) and shared.has(id))
  steps = marks.candidates(step => if is_shared[step] { step } else { none })
  arrivals = numbers.map(number => copy @faulting[number])
  runs = Runs.solve(@split, arrivals, @record_types, shared_types, steps)
  @settle(numbers, marks, edit shortlists, (cases, step) => runs.aligns(cases, step))
}

// Would it be aligned if one step that a loop or a helper takes again had the index 0 every time?
//
//     packed record Block { count: u8, items: [Item] }
//     entry e(b: *Block at 2 mod 4) {
//       loop { read b.items[4].value  b = &b.items[3] + 1 as *Block }
//     }
//
// It's safe without the `+ 1`. But a field comes between the rounds, so no run has all of them.
fn Trial.try_steps(self, numbers: [Int], edit shortlists: List<Shortlist>) {
  from self

  // Equal steps are told apart here, and are too many for a higher limit to try more.
  marks = @search(@tracer.unfolded.originals, room: tried_steps)
  steps = marks.candidates<Culprit>(step => step)
  retaken = @taken_twice(steps)
  retaken_steps = steps.filter(step => retaken.has(step))
  firsts = first_records.solve(@split, retaken_steps)
  _ = @settle(numbers, marks, edit shortlists, (cases, step) => firsts.aligns(cases, step))
}

// If any of an access's steps are at fault, names those and nothing else. Returns the numbers of
// the other accesses, apart from those that have no step to try.
fn Trial.settle(
  self,
  numbers: [Int],
  marks: Marks,
  edit shortlists: List<Shortlist>,
  is_at_fault: fn([Cell], Culprit) -> Bool,
) -> List<Int> {
  from self

  var open = List<Int>()
  for number in numbers {
    cases = @faulting[number]
    suspects = marks.faulting_in(cases)
    at_fault = suspects.filter(mark => is_at_fault(cases, mark.culprit))
    if not at_fault.is_empty() {
      named = at_fault.map(mark => Mark { ..mark, culprit: @tracer.culprits.named[mark.culprit] })
      shortlists[number] = Shortlist()
      shortlists[number].add(first_of_each(named), @tracer.limit, marks, @tracer.unfolded.graph)
    } else if not suspects.is_empty() {
      open.push(number)
    }
  }

  open
}

fn Trial.search(self, culprits: [Culprit], room: Int) -> Marks {
  Marks.search(@tracer.unfolded.graph, @split, culprits, @is_suspect, room)
}

fn Trial.is_stride_alone(self, shortlist: Shortlist) -> Bool {
  shortlist.culprits() is [only] and @record_types[only] is not none
}

// Whether the culprit steps over records, and the access is aligned with no step over that type.
fn Trial.type_aligns(self, firsts: FirstRecords<TypeId>, cases: [Cell], culprit: Culprit) -> Bool {
  @record_types[culprit] is some(id) and firsts.aligns(cases, id)
}

// The candidates that some way takes more than once.
fn Trial.taken_twice<C: Plain + Key>(self, tried: Candidates<C>) -> Set<C> {
  var found = Set<C>()
  for rule in @split.system.rules {
    for candidate in tried.at(rule.right) {
      if tried.at(rule.left).has(candidate) { found.add(candidate) }
    }
  }

  found
}

// The types whose steps come before a loop's paths meet, each with a remainder of its own.
fn Trial.merged_in_loops(self, types: Candidates<TypeId>) -> Set<TypeId> {
  is_exact = @split.totals.map(total => total.only(@split.width) is not none)
  var found = Set<TypeId>()
  for rule in @split.system.rules {
    if is_exact[rule.left] and is_exact[rule.right] and not is_exact[rule.target] {
      found.extend(types.at(rule.target))
    }
  }

  found
}
