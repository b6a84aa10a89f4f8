// Random trails of one pointer through several arrays of one record, with an access at the end.
// models/aligning_runs.tests says which of those arrays' first records would align it.
import random
import ./moves { Move, Printer }

pub const record_size = 5

// How a stretch of the moves is written. Calls with the same lines are calls of the same helper.
pub type Form = in_line | in_helper | before_store

// Each move is a field, a step over records, or a loop of one such step.
pub data Stretch { form: Form, moves: List<Move> }

pub data Trail { width: Int, start: Int, stretches: List<Stretch> }

pub fn Trail.new(seed: u32) -> Trail {
  var rng = random.new(seed)
  stretches = List.filled_by(2 + rng.below(3), _ => Stretch {
    form: Form.all[rng.below(3)],
    moves: List.filled_by(1 + rng.below(2), _ => random_move(edit rng)),
  })

  width = [4, 4, 8, 16][rng.below(4)]
  Trail { width, start: rng.below(width), stretches }
}

fn random_move(edit rng: random.Rng) -> Move {
  match rng.below(16) {
    0..=4 => :field(1 + rng.below(4))
    5 => :any_record(record_size)
    6 => :repeat([:records(record_size, 1 + rng.below(3))])
    else => :records(record_size, 1 + rng.below(4))
  }
}

// The same moves, with no helper and no store.
pub fn Trail.written_out(self) -> Trail {
  Trail { ..self, stretches: @stretches.map(stretch => Stretch { ..stretch, form: :in_line }) }
}

pub fn Trail.source(self) -> Text {
  var body = List<Move>()
  for number, stretch in @stretches {
    match stretch.form {
      :in_line => body.extend(stretch.moves)
      :in_helper => body.push(:call(0, stretch.moves))
      :before_store => body.append(stretch.moves + [:store(number), :load(number)])
    }
  }

  Printer(target: "R{record_size}").with_entry(@start, body, @width)
}
