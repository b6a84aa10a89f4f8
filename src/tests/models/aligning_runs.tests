// A model of which arrays' first records would align the access at the end of a trail. It tries
// every run of steps in turn.
import ../generators/moves { Move }
import ../generators/trails { Stretch, Trail, record_size }

pub fn is_safe(trail: Trail) -> Bool { aligns(trail, off_grid(trail)) }

pub fn has_loop(trail: Trail) -> Bool { off_grid(trail).any(move => move is :repeat(_)) }

// Whether the access is aligned if all of the arrays stay on their first records.
pub fn aligns_on_all_firsts(trail: Trail) -> Bool {
  aligns(trail, off_grid(trail).filter(move => move is :field(_)))
}

// The indexes of each array whose first record aligns the access, with the last step first. Any
// steps in a row lead from one array's first record to another of its records. Equal steps count as
// one.
pub fn indexes_at_fault(trail: Trail) -> List<Int?> {
  kept = trail.stretches.filter(stretch => not cancels_in_helper(stretch, trail.width))
  taken = off_grid(Trail { ..trail, stretches: kept })
  var at_fault = List<Int?>()
  for first in 0..taken.size {
    for last in first..taken.size {
      if taken[last] is :field(_) { break }
      if aligns(trail, taken[..first] + taken[last + 1..]) {
        at_fault.append(taken[first..last + 1].map(index_of))
      }
    }
  }

  // A helper's step is also left out of all of its calls at once.
  for stretch in trail.stretches {
    if stretch.form is not :in_helper { continue }
    for n, move in stretch.moves {
      var without = copy trail
      for edit other in without.stretches {
        if other == stretch { _ = other.moves.remove(n) }
      }

      if move is not :field(_) and is_safe(without) { at_fault.push(index_of(move)) }
    }
  }

  indexes = taken.reversed().filter(move => move is not :field(_)).map(index_of)
  indexes.filter(index => at_fault.has(index))
}

// The index of a step over records, or of a loop's one step. It's none for `[*]`.
fn index_of(move: Move) -> Int? {
  match move {
    :records(_, count) | :repeat([:records(_, count)]) => count
    :any_record(_) => none
    else => panic("it's a step over records")
  }
}

// The moves that are off the grid. The others don't end an array.
fn off_grid(trail: Trail) -> List<Move> {
  trail.stretches.flat_map(stretch => stretch.moves).filter(move => match move {
    :field(offset) => offset % trail.width != 0
    else => if index_of(move) is some(n) { n * record_size % trail.width != 0 } else { true }
  })
}

// Whether the access is always aligned after just these moves.
fn aligns(trail: Trail, taken: [Move]) -> Bool {
  var address = trail.start
  for move in taken {
    address += match move {
      :field(offset) => offset
      :records(size, count) => size * count
      else => return false
    }
  }

  address % trail.width == 0
}

// Offsets that cancel each other at the end of a helper don't end an array either.
fn cancels_in_helper(stretch: Stretch, width: Int) -> Bool {
  stretch.form is :in_helper
    and stretch.moves is [:field(first), :field(second)]
    and (first + second) % width == 0
}
