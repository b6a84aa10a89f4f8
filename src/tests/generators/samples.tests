// Random programs for models/every_path.tests to run. Every routine has two pointers to bytes, p0
// and p1, and returns a third.
import random

// Each move has a type or a global of its own, which is named by the move's number.
pub type Move =
  | field(offset: Int)
  | step(stride: Int, count: Int)
  | any_element(stride: Int, count: Int)
  | global(remainder: Int, modulus: Int)

pub type Jump = leave_loop | next_round | leave_routine(variable: Int)

pub type Statement =
  | access(number: Int, variable: Int)
  | duplicate(to: Int, from: Int)
  | move(to: Int, from: Int, move: Int)
  // These go by one of two globals, which is the access that has this number.
  | store(number: Int, global: Int, from: Int)
  | load(number: Int, to: Int, global: Int)
  | call(to: Int, routine: Int, first: Int, second: Int)
  | branch(List<Statement>, List<Statement>)
  | repeat(List<Statement>)
  | jump(Jump)

// The routines come in order. An entry calls the last with a pointer that's 0 mod 16, twice over.
pub type Sample {
  pub moves: List<Move> = [],
  pub widths: List<Int> = [],  // This has one for each access, in the order of the source.
  pub routines: List<List<Statement>> = [],
  has_stores: Bool,
}

const routine_count = 3

pub fn Sample.new(seed: u32, has_stores: Bool = false) -> Sample {
  var sample = Sample { has_stores }, rng = random.new(seed)
  for routine in 0..routine_count {
    var body = sample.block(edit rng, routine, depth: 0, in_loop: false)
    if routine > 0 { body.insert(0, random_call(edit rng, routine - 1)) }

    // A program with no access would be refused.
    if routine == routine_count - 1 and sample.widths.is_empty() {
      body.push(sample.access(edit rng, variable: 0))
    }

    body.push(:jump(:leave_routine(rng.below(2))))
    sample.routines.push(body)
  }

  sample
}

fn Sample.block(
  edit self,
  edit rng: random.Rng,
  routine: Int,
  depth: Int,
  in_loop: Bool,
) -> List<Statement> {
  var block = List<Statement>()

  // Stores give the model far more combinations to try, so those programs are shorter.
  for _ in 0..1 + rng.below(if @has_stores { 3 - depth } else { 6 - 2 * depth }) {
    if @has_stores and rng.below(2) == 0 { block.push(@store_or_load(edit rng)) }
    variable = rng.below(2)
    match rng.below(if depth < 2 { 10 } else { 8 }) {
      0..=2 => block.push(@access(edit rng, variable))
      3..=5 => {
        block.push(:move(variable, rng.below(2), @moves.size))
        @moves.push(random_move(edit rng))
      }
      6 => block.push(:duplicate(variable, 1 - variable))
      7 => {
        // A recursive call can be skipped, so that every routine has a way to return.
        callee = rng.below(routine_count)
        call = random_call(edit rng, callee)
        block.push(if callee < routine { call } else { :branch([call], []) })
      }
      8 => block.push(:repeat(@block(edit rng, routine, depth + 1, in_loop: true)))
      else => {
        var first = @block(edit rng, routine, depth + 1, in_loop)
        match rng.below(4) {
          0 => first.push(:jump(:leave_routine(variable)))
          1 if in_loop => first.push(:jump(:leave_loop))
          2 if in_loop => first.push(:jump(:next_round))
          else => {}
        }

        block.push(:branch(first, @block(edit rng, routine, depth + 1, in_loop)))
      }
    }
  }

  block
}

fn Sample.access(edit self, edit rng: random.Rng, variable: Int) -> Statement {
  @widths.push(2 << rng.below(4))
  :access(@widths.size - 1, variable)
}

fn Sample.store_or_load(edit self, edit rng: random.Rng) -> Statement {
  number = @widths.size
  @widths.push(4)
  if rng.below(2) == 0 { return :store(number, rng.below(2), rng.below(2)) }
  :load(number, rng.below(2), rng.below(2))
}

fn random_call(edit rng: random.Rng, routine: Int) -> Statement {
  :call(rng.below(2), routine, rng.below(2), rng.below(2))
}

// Most sizes are even, or nearly every access would be uncertain.
fn random_move(edit rng: random.Rng) -> Move {
  size = (1 + rng.below(7)) << rng.below(5)
  match rng.below(8) {
    0..=2 => :field(size)
    3..=5 => :step(size, rng.below(7) - 3)
    6 => :any_element(size, 1 + rng.below(4))
    else => {
      modulus = 4 << rng.below(4)
      :global(size % modulus, modulus)
    }
  }
}

pub fn Sample.source(self) -> Text {
  @routines_source() + "entry start(p: *u8 at 0 mod 16) \{ r{routine_count - 1}(p, p) }\n"
}

// Move number n is declared on line n + 1.
pub fn Sample.routines_source(self) -> Text {
  var out = ""
  for n, move in @moves {
    out.add(match move {
      :field(offset) => "packed record M{n} \{ before: [u8; {offset}], f: u8 }\n"
      :step(stride, _) | :any_element(stride, _) => "record M{n} \{ bytes: [u8; {stride}] }\n"
      :global(remainder, modulus) => "global M{n}: u8 at {remainder} mod {modulus}\n"
    })
  }

  out.add("global g0: *u8 at 0 mod 16  global g1: *u8 at 0 mod 16\n")
  for n, body in @routines {
    out.add("routine r{n}(p0: *u8, p1: *u8) -> *u8 {@block_source(body)}\n")
  }

  out
}

fn Sample.block_source(self, block: [Statement]) -> Text {
  "\{\n{block.map(statement => @statement_source(statement) + "\n").join("")}}"
}

fn Sample.statement_source(self, statement: Statement) -> Text {
  match statement {
    :access(number, variable) => "read *(p{variable} as *u{8 * @widths[number]})"
    :duplicate(to, from) => "p{to} = p{from}"
    :move(to, from, n) => match @moves[n] {
      :field(_) => "p{to} = &(p{from} as *M{n}).f"
      :step(_, count) => "p{to} = &(p{from} as *M{n})[{count}] as *u8"
      :any_element(_, count) => "p{to} = &(*(p{from} as *[M{n}; {count}]))[*] as *u8"
      :global(_, _) => "p{to} = &M{n}"
    }
    :store(_, global, from) => "write g{global} = p{from}"
    :load(_, to, global) => "p{to} = g{global}"
    :call(to, routine, first, second) => "p{to} = r{routine}(p{first}, p{second})"
    :branch(first, second) => "if {@block_source(first)} else {@block_source(second)}"
    :repeat(body) => "loop {@block_source(body)}"
    :jump(:leave_loop) => "break"
    :jump(:next_round) => "continue"
    :jump(:leave_routine(variable)) => "return p{variable}"
  }
}
