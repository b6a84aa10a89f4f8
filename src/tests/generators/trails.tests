// Random trails of one pointer through several arrays of one record, and a model that says which of
// those arrays' first records would align the access at the end. A record has 5 bytes.
import random

type Move =
  | field(offset: Int)
  | index(Int)
  | any_index
  | walk(step: Int)  // A loop takes this step any number of times.

// How a stretch of the moves is written. Calls with the same lines are calls of the same helper.
type Form = in_line | in_helper | before_store

pub type Trail { pub readonly width: Int, start: Int, stretches: List<(Form, List<Move>)> }

pub fn Trail.new(seed: u32) -> Trail {
  var rng = random.new(seed)
  stretches = List.filled_by(
    2 + rng.below(3),
    _ => (Form.all[rng.below(3)], List.filled_by(1 + rng.below(2), _ => random_move(edit rng))),
  )

  width = [4, 4, 8, 16][rng.below(4)]
  Trail { width, start: rng.below(width), stretches }
}

fn random_move(edit rng: random.Rng) -> Move {
  match rng.below(16) {
    0..=4 => :field(1 + rng.below(4))
    5 => :any_index
    6 => :walk(1 + rng.below(3))
    else => :index(1 + rng.below(4))
  }
}

// The moves that are off the grid. The others don't end an array.
fn Trail.moves(self) -> List<Move> {
  @stretches.flat_map(stretch => stretch.1).filter(move => match move {
    :field(n) | :index(n) | :walk(n) => n % @width != 0
    :any_index => true
  })
}

// Whether the access is always aligned after just these moves.
fn Trail.aligns(self, moves: [Move]) -> Bool {
  var address = @start
  for move in moves {
    address += match move {
      :field(offset) => offset
      :index(n) => 5 * n
      :any_index | :walk(_) => return false
    }
  }

  address % @width == 0
}

pub fn Trail.has_loop(self) -> Bool { @moves().any(move => move is :walk(_)) }
pub fn Trail.is_safe(self) -> Bool { @aligns(@moves()) }

// The steps of each array whose first record aligns the access, with the last step first. Any steps
// in a row lead from one array's first record to another of its records. Equal steps count as one.
pub fn Trail.steps_at_fault(self, is_written_out: Bool) -> List<Text> {
  kept =
    @stretches.filter(stretch => is_written_out or not @cancels_in_helper(stretch.0, stretch.1))
  moves = Trail { ..self, stretches: kept }.moves()
  var at_fault = Set<Text>()
  for first in 0..moves.size {
    for last in first..moves.size {
      if moves[last] is :field(_) { break }
      if @aligns(moves[..first] + moves[last + 1..]) {
        at_fault.extend(moves[first..last + 1].map(move => move.label()))
      }
    }
  }

  // A helper's step is also left out of all of its calls at once.
  for stretch in @stretches {
    if is_written_out or stretch.0 is not :in_helper { continue }
    for n, move in stretch.1 {
      var without = copy self
      for edit other in without.stretches {
        if other == stretch { _ = other.1.remove(n) }
      }

      if move is not :field(_) and without.is_safe() { at_fault.add(move.label()) }
    }
  }

  moves.reversed().map(move => move.label()).filter(label => at_fault.has(label))
}

// Offsets that cancel each other at the end of a helper don't end an array either.
fn Trail.cancels_in_helper(self, form: Form, moves: [Move]) -> Bool {
  form is :in_helper and moves is [:field(first), :field(second)] and (first + second) % @width == 0
}

fn Move.label(self) -> Text {
  match self {
    :field(n) => "f{n}"
    :index(n) | :walk(n) => "{n}x5"
    :any_index => "*x5"
  }
}

// Whether the access is aligned if all of the arrays stay on their first records.
pub fn Trail.aligns_on_all_firsts(self) -> Bool {
  @aligns(@moves().filter(move => move is :field(_)))
}

// The field at offset n is named fn.
pub fn Trail.source(self, is_written_out: Bool) -> Text {
  var out = "record R \{ bytes: [u8; 5] }\n", body = "", helpers = Map<Text, Int>()
  for n in 1..=4 {
    out.add("packed record F{n} \{ before: [u8; {n}], f{n}: u8 }\n")
  }

  for n, (form, moves) in @stretches {
    lines = moves.map(move => move.source()).join("")
    match if is_written_out { Form.in_line } else { form } {
      :in_line => body.add(lines)
      :in_helper => body.add("p = h{helpers.get_or_insert(lines, n)}(p)\n")
      :before_store => {
        out.add("global g{n}: *R at stored\n")
        body.add("{lines}write g{n} = p  p = g{n}\n")
      }
    }
  }

  for lines, n in helpers { out.add("routine h{n}(p: *R) -> *R \{\n{lines}return p }\n") }
  "{out}entry e(p: *R at {@start} mod 16) \{\n{body}read *(p as *u{8 * @width}) }"
}

fn Move.source(self) -> Text {
  match self {
    :field(n) => "p = &(p as *F{n}).f{n} as *R\n"
    :index(n) => "p += {n}\n"
    :any_index => "p = &p[*]\n"
    :walk(n) => "loop \{ p += {n} }\n"
  }
}
