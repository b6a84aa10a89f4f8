// Traces each problem to the steps that cause it.
//
// An address is the sum of offsets, which lead to a first element, and strides, which lead on to
// the others. The two sums are solved apart, and only one that's misaligned is blamed. So if an
// array's first element is aligned, its stride gets the blame, and not the odd offsets before it.
// That's decided for each way by itself, and only the ways that fault are kept.
part strides_alone

import graph { Graph }
import scan
import ../flow { Access, Entry, Flow }
import ../layout { Types }
import ../remainders { Remainders, Width }
import ../solver { Cell }
import ./culprits { Culprit, Culprits, is_always_stride }
import ./explanations { Explanation, Shortlist }
import ./first_records { FirstRecords }
import ./marks { Mark, Marks, first_of_each }
import ./repeated_steps { Unfolded }
import ./runs
import ./ways { Splitter, Ways }

// Explains each of the accesses, by at most `limit` offsets and `limit` strides. The nearest win.
// `solution` is the whole program's. With an entry, only the times that they run under it count.
pub fn explain(
  original: Flow,
  types: Types,
  lines: scan.LineIndex,
  solution: [Remainders],
  problems: [Access],
  entry: Entry?,
  limit: Int,
) -> List<Explanation> {
  var explanations = List.filled(problems.size, Explanation {})
  if problems.is_empty() { return explanations }

  unfolded = repeated_steps.unfold(original, solution, problems)
  program = unfolded.graph
  culprits = Culprits.new(program, types, lines)
  is_stride = List.filled_by(
    program.steps.size,
    step => unfolded.is_repeated[step] or is_always_stride(program.steps[step], types),
  )

  // To tell whether any cause is hidden, the search has to find one more than the limit, and get
  // past those that both sums can name.
  room = limit.saturating_add(1 + min(limit, culprits.count_in_both_sums(is_stride)))
  splitter = Splitter.new(program, is_stride, entry)
  for width in Set.of(problems.map(access => access.width)) {
    accesses = program.accesses.filter(access => access.width == width)
    var found = List.filled(accesses.size, Shortlist())
    for sum in splitter.sums {
      is_suspect = sum.distances.map(distances => not distances.is_always_aligned(width))
      if not is_suspect.has(true) { continue }
      split = splitter.by_sum(sum, accesses, width)
      marks = Marks.search(program, split, culprits.named, is_suspect, room)
      for number, cases in split.arrivals {
        found[number].add(marks.faulting_in(cases), limit, marks, program)
      }
    }

    blame_strides_alone(unfolded, types, splitter, culprits, accesses, width, limit, edit found)
    for number, access in reverse problems {
      if access.width == width {
        shortlist = found.pop() else panic("each access has a shortlist")
        explanations[number] = shortlist.explanation()
      }
    }
  }

  explanations
}
