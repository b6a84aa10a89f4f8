// Random programs in which several callers pass a pointer to one access, by way of branches, loops
// and helpers. Each can be taken apart into its ways, which are programs with just one caller and
// no branch outside a loop.
import random
import ./moves { Move, Printer, longest_move, record_sizes }

// An entry, which moves the pointer and then passes it to the receiver.
data Caller { number: Int, start: Int, modulus: Int, body: List<Move> }

// The receiver moves the pointer some more, and then makes the only access.
pub type Callers { pub readonly width: Int, callers: List<Caller>, receiver: List<Move> }

// What a program's strides are.
pub type Strides =
  | one_record   // It steps over one type of record, and its loops take no other steps.
  | no_records   // Its loops take fields and byte steps.
  | any_strides  // It has all of those, and two types of record.

type Drawing { rng: random.Rng, strides: Strides, helpers: List<List<Move>> = [] }

pub fn Callers.new(seed: u32, strides: Strides) -> Callers {
  var drawing = Drawing { rng: random.new(seed), strides }
  for _ in 0..2 {
    helper = drawing.block(depth: 1, loops: 0)
    drawing.helpers.push(helper)
  }

  callers = List.filled_by(1 + drawing.rng.below(3), number => {
    modulus = if drawing.rng.below(8) == 0 { 2 } else { 16 }
    start = drawing.rng.below(modulus)
    Caller { number, start, modulus, body: drawing.block(depth: 1, loops: 0) }
  })

  receiver = drawing.block(depth: 1, loops: 0)
  Callers { width: [2, 4, 4, 8][drawing.rng.below(4)], callers, receiver }
}

fn Drawing.block(edit self, depth: Int, loops: Int) -> List<Move> {
  List.filled_by(@rng.below(3) + depth, _ => match @rng.below(16) {
    0..=3 if depth > 0 => :either(@block(depth - 1, loops), @block(depth - 1, loops))
    4 if depth > 0 => :repeat(@block(depth, loops + 1))
    5..=7 if loops > 0 and depth > 0 => :leave(@block(0, loops - 1))
    else => @move(loops)
  })
}

fn Drawing.move(edit self, loops: Int) -> Move {
  size = record_sizes[if @strides is :any_strides { @rng.below(2) } else { 0 }]
  if loops > 0 and @strides is :one_record { return :records(size, 1 + @rng.below(4)) }
  match @rng.below(24) {
    0..=3 if not @helpers.is_empty() => :call(0, @helpers[@rng.below(@helpers.size)])
    4..=9 if @strides is not :no_records => :records(size, 1 + @rng.below(4))
    10 if @strides is not :no_records => :any_record(size)
    11..=14 => :bytes(1 + @rng.below(longest_move))
    else => :field(1 + @rng.below(longest_move))
  }
}

// At most `limit` ways through a block. The others are left out.
fn ways_through(block: [Move], limit: Int) -> List<List<Move>> {
  var ways: List<List<Move>> = [[]]
  for move in block {
    choices: List<List<Move>> = match move {
      :either(first, second) => ways_through(first, limit) + ways_through(second, limit)
      :call(tag, body) => ways_through(body, limit).map(way => List.filled(1, Move.call(tag, way)))
      else => [[move]]
    }

    ways = ways.flat_map(way => choices.map(choice => way + choice))
    ways.truncate(limit)
  }

  ways
}

// Returns none if there are more than `limit`.
pub fn Callers.ways(self, limit: Int) -> List<Callers>? {
  var ways = List<Callers>()
  for caller in @callers {
    for body in ways_through(caller.body, limit + 1) {
      for receiver in ways_through(@receiver, limit + 1) {
        ways.push(Callers { width: @width, callers: [Caller { ..caller, body }], receiver })
        if ways.size > limit { return none }
      }
    }
  }

  ways
}

// The same program, with one more caller of the receiver. It has no branch, loop or weak
// assumption.
pub fn Callers.with_caller(self, seed: u32, start: Int) -> Callers {
  var drawing = Drawing { rng: random.new(seed), strides: :any_strides }
  body = List.filled_by(4, _ => drawing.move(loops: 0)).filter(move => move is not :any_record(_))
  var larger = copy self
  larger.callers.push(Caller { number: @callers.size, start, modulus: 16, body })
  larger
}

// Caller number n is the entry en.
pub fn Callers.count(self) -> Int { @callers.size }

pub fn Callers.last_alone(self) -> Callers {
  Callers { ..self, callers: copy @callers.last_items(1) }
}

// The same program, in which the last caller's lines are one more arm for the caller before it.
pub fn Callers.last_as_branch(self) -> Callers {
  var smaller = copy self
  last = smaller.callers.pop() else panic("there are two callers")
  edit host = smaller.callers[smaller.callers.size - 1]
  shift = Move.bytes((last.start - host.start).floor_mod(16))
  host.body = [:either(host.body, List.filled(1, shift) + last.body)]
  smaller
}

// Two programs in which the last caller takes a step of `bytes` somewhere among its lines. In the
// first that's a branch, and the second has only the ways that take it.
pub fn Callers.with_detour(self, position: Int, bytes: Int) -> (Callers, Callers) {
  var branching = copy self, taken = @last_alone()
  at = position % (taken.callers[0].body.size + 1)
  branching.callers[@callers.size - 1].body.insert(at, :either([:bytes(bytes)], []))
  taken.callers[0].body.insert(at, :bytes(bytes))
  (branching, taken)
}

// The same program with padding, so that the access is aligned on every way that stays on the first
// record of the array whose stride is `size`.
pub fn Callers.aligned_on_first(self, size: Int) -> Callers {
  callers = @callers.map(caller => Caller {
    ..caller,
    modulus: 16,
    body: padded(caller.body, caller.start, size),
  })

  Callers { width: @width, callers, receiver: padded(@receiver, 0, size) }
}

// On that first record, every way out of the block takes a pointer from `start` to 0 mod 16.
fn padded(block: [Move], start: Int, size: Int) -> List<Move> {
  var moved = List<Move>(), address = start
  for move in block {
    address += match move {
      :field(bytes) | :bytes(bytes) => bytes
      :records(stride, count) if stride != size => stride * count
      else => 0
    }

    moved.push(match move {
      :field(_) | :bytes(_) | :records(_, _) => move
      :any_record(_) => :any_record(size)
      :call(tag, body) => :call(tag, padded(body, 0, size))
      :either(first, second) => :either(padded(first, 0, size), padded(second, 0, size))
      :repeat(body) => :repeat(padded(body, 0, size))
      :leave(body) => :leave(padded(body, address, size))
      :store(_) | :load(_) => panic("a caller's moves have no stores")
    })
  }

  moved.push(:bytes((-address).floor_mod(16)))
  moved
}

// Whether the last caller's assumption leaves just one remainder.
pub fn Callers.ends_exactly(self) -> Bool { @callers[@callers.size - 1].modulus == 16 }

// Another caller adds lines only at the end. With `by_global`, the callers store their pointers,
// and the receiver has no parameter. With `only`, the other callers keep their lines and helpers,
// but hand nothing over.
pub fn Callers.source(self, by_global: Bool = false, only: Int? = none) -> Text {
  (heading, call) = if by_global {
    (`global slot: *u8 at stored  routine receive() { let p = slot`, "write slot = p  receive()")
  } else {
    (`routine receive(p: *u8) {`, "receive(p)")
  }

  var printer = Printer()
  received = printer.lines(@receiver)
  printer.source.add("{heading}\n{received}read *(p as *u{8 * @width}) }\n")
  for caller in @callers {
    n = caller.number
    body = printer.lines(caller.body)
    printer.source.add("entry e{n}(p{n}: *u8 at {caller.start} mod {caller.modulus}) \{\n")
    last_line = if only is none or only == n { call } else { "" }
    printer.source.add("let p = p{n}\n{body}{last_line} }\n")
  }

  printer.source
}
