// Traces each problem to the steps that cause it. Nothing in this folder affects a label.
//
// An address is the sum of offsets, which lead to a first element, and strides, which lead on to
// the others. The two sums are solved apart, and only one that's misaligned is blamed. So if an
// array's first element is aligned, its stride gets the blame, and not the odd offsets before it.
// That's decided for each way by itself, and only the ways that fault are kept. A way is one caller
// or store, and one choice of the branches outside loops.
//
// This file drives the others. They run once for the program:
// 1. repeated_steps finds the steps that a pointer takes again, which count as strides. It copies
//    a helper if that depends on the call. repeated_by_stores adds the loops through memory.
// 2. culprits decides which steps are one cause.
//
// Then for each width of access, and each of the two sums:
// 3. ways takes the program apart into its ways. drifts tells it where a loop keeps them together,
//    and focus where the ways under `--entry` differ from the rest.
// 4. marks carries a mark from each suspect step along those ways, to the accesses.
// 5. explanations makes a shortlist of causes from the nearest marks.
//
// And last, for each width:
// 6. strides_alone replaces a shortlist if an array's first record would align the access. It asks
//    first_records and runs whether one would. Both keep their answers in the slots of candidates,
//    and runs adds up its distances with shifts.
part strides_alone

import scan
import ../flow { Access, Entry, Flow }
import ../layout { TypeId, Types }
import ../remainders { Remainders, Width }
import ../solver { Cell }
import ./candidates { Candidates }
import ./culprits { Culprit, Culprits, is_always_stride }
import ./explanations { Explanation, Shortlist }
import ./first_records { FirstRecords }
import ./marks { Mark, Marks, first_of_each }
import ./repeated_steps { Unfolded }
import ./runs { Runs }
import ./ways { Splitter, Ways }

// Explains each of the accesses, by at most `limit` offsets and `limit` strides. The nearest win.
// `solution` is the whole program's. With an entry, only the times that they run under it count.
pub fn explain(
  program: Flow,
  types: Types,
  lines: scan.LineIndex,
  solution: [Remainders],
  problems: [Access],
  entry: Entry?,
  limit: Int,
) -> List<Explanation> {
  var explanations = List.filled(problems.size, Explanation {})
  if problems.is_empty() { return explanations }

  unfolded = repeated_steps.unfold(program, solution, problems)
  tracer = Tracer.new(unfolded, types, lines, entry, limit)
  var numbers_by_width = Map<Width, List<Int>>()
  for number, access in problems {
    numbers_by_width.get_or_insert(access.width, []).push(number)
  }

  for width, numbers in numbers_by_width {
    accesses = numbers.map(number => unfolded.graph.accesses[number])
    var shortlists = tracer.blame_sums(accesses, width)
    tracer.blame_strides_alone(accesses, width, edit shortlists)
    for position, shortlist in take shortlists {
      explanations[numbers[position]] = shortlist.explanation()
    }
  }

  explanations
}

// What tracing needs, whatever the width.
type Tracer {
  unfolded: read Unfolded,
  types: read Types,
  culprits: Culprits,
  splitter: Splitter,
  limit: Int,
  room: Int,  // This is how many of each sum's culprits are looked for.
}

fn Tracer.new(
  unfolded: Unfolded,
  types: Types,
  lines: scan.LineIndex,
  entry: Entry?,
  limit: Int,
) -> Tracer {
  from unfolded, types

  program = unfolded.graph
  culprits = Culprits.new(program, types, lines)
  is_stride = List.filled_by(
    program.steps.size,
    step => unfolded.is_repeated[step] or is_always_stride(program.steps[step], types),
  )

  // To tell whether any cause is hidden, the search has to find one more than the limit, and get
  // past those that both sums can name.
  room = limit.saturating_add(1 + min(limit, culprits.count_in_both_sums(is_stride)))
  splitter = Splitter.new(program, is_stride, entry)
  Tracer { unfolded, types, culprits, splitter, limit, room }
}

// Returns a shortlist for each access, with its misaligned offsets and then its misaligned strides.
fn Tracer.blame_sums(self, accesses: [Access], width: Width) -> List<Shortlist> {
  from self

  program = @unfolded.graph
  var shortlists = List.filled(accesses.size, Shortlist())
  for sum in @splitter.sums {
    is_suspect = sum.distances.map(distances => not distances.is_always_aligned(width))
    if not is_suspect.has(true) { continue }
    split = @splitter.by_sum(sum, accesses, width)
    marks = Marks.search(program, split, @culprits.named, is_suspect, @room)
    for number, cases in split.arrivals {
      shortlists[number].add(marks.faulting_in(cases), @limit, marks, program)
    }
  }

  shortlists
}
