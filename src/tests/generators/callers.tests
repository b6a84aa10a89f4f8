// Random programs in which several callers pass a pointer to one access, by way of branches, loops
// and helpers. Each can be taken apart into its ways, which are programs with just one caller and
// no branch outside a loop.
import random

type Part =
  | field(offset: Int)
  | bytes(count: Int)
  | records(size: Int, count: Int)
  | any_record(size: Int)
  | call(List<Part>)  // Calls with the same lines are calls of the same helper.
  | either(List<Part>, List<Part>)
  | repeat(List<Part>)
  | leave(List<Part>)  // The loop may take these and then break.

// An entry, which moves the pointer and then passes it to the receiver.
data Caller { number: Int, start: Int, modulus: Int, body: List<Part> }

// The receiver moves the pointer some more, and then makes the only access.
pub type Callers { pub readonly width: Int, callers: List<Caller>, receiver: List<Part> }

// What a program's strides are.
pub type Strides =
  | one_record   // It steps over one type of record, and its loops take no other steps.
  | no_records   // Its loops take fields and byte steps.
  | any_strides  // It has all of those, and two types of record.

const longest_move = 7
pub const record_sizes = [5, 6]

type Drawing { rng: random.Rng, strides: Strides, helpers: List<List<Part>> = [] }

pub fn Callers.new(seed: u32, strides: Strides) -> Callers {
  var drawing = Drawing { rng: random.new(seed), strides }
  for _ in 0..2 {
    helper = drawing.block(depth: 1, loops: 0)
    drawing.helpers.push(helper)
  }

  callers = List.filled_by(1 + drawing.rng.below(3), number => {
    modulus = if drawing.rng.below(8) == 0 { 2 } else { 16 }
    start = drawing.rng.below(modulus)
    Caller { number, start, modulus, body: drawing.block(depth: 1, loops: 0) }
  })

  receiver = drawing.block(depth: 1, loops: 0)
  Callers { width: [2, 4, 4, 8][drawing.rng.below(4)], callers, receiver }
}

fn Drawing.block(edit self, depth: Int, loops: Int) -> List<Part> {
  List.filled_by(@rng.below(3) + depth, _ => match @rng.below(16) {
    0..=3 if depth > 0 => :either(@block(depth - 1, loops), @block(depth - 1, loops))
    4 if depth > 0 => :repeat(@block(depth, loops + 1))
    5..=7 if loops > 0 and depth > 0 => :leave(@block(0, loops - 1))
    else => @move(loops)
  })
}

fn Drawing.move(edit self, loops: Int) -> Part {
  size = record_sizes[if @strides is :any_strides { @rng.below(2) } else { 0 }]
  if loops > 0 and @strides is :one_record { return :records(size, 1 + @rng.below(4)) }
  match @rng.below(24) {
    0..=3 if not @helpers.is_empty() => :call(@helpers[@rng.below(@helpers.size)])
    4..=9 if @strides is not :no_records => :records(size, 1 + @rng.below(4))
    10 if @strides is not :no_records => :any_record(size)
    11..=14 => :bytes(1 + @rng.below(longest_move))
    else => :field(1 + @rng.below(longest_move))
  }
}

// At most `limit` ways through a block. The others are left out.
fn ways_through(block: [Part], limit: Int) -> List<List<Part>> {
  var ways: List<List<Part>> = [[]]
  for part in block {
    choices: List<List<Part>> = match part {
      :either(first, second) => ways_through(first, limit) + ways_through(second, limit)
      :call(body) => ways_through(body, limit).map(way => List.filled(1, Part.call(way)))
      else => [[part]]
    }

    ways = ways.flat_map(way => choices.map(choice => way + choice))
    ways.truncate(limit)
  }

  ways
}

// Returns none if there are more than `limit`.
pub fn Callers.ways(self, limit: Int) -> List<Callers>? {
  var ways = List<Callers>()
  for caller in @callers {
    for body in ways_through(caller.body, limit + 1) {
      for receiver in ways_through(@receiver, limit + 1) {
        ways.push(Callers { width: @width, callers: [Caller { ..caller, body }], receiver })
        if ways.size > limit { return none }
      }
    }
  }

  ways
}

// The same program, with one more caller of the receiver. It has no branch, loop or weak
// assumption.
pub fn Callers.with_caller(self, seed: u32, start: Int) -> Callers {
  var drawing = Drawing { rng: random.new(seed), strides: :any_strides }
  body = List.filled_by(4, _ => drawing.move(loops: 0)).filter(part => part is not :any_record(_))
  var larger = copy self
  larger.callers.push(Caller { number: @callers.size, start, modulus: 16, body })
  larger
}

// Caller number n is the entry en.
pub fn Callers.count(self) -> Int { @callers.size }

pub fn Callers.last_alone(self) -> Callers {
  Callers { ..self, callers: copy @callers.last_items(1) }
}

// The same program, in which the last caller's lines are one more arm for the caller before it.
pub fn Callers.last_as_branch(self) -> Callers {
  var smaller = copy self
  last = smaller.callers.pop() else panic("there are two callers")
  edit host = smaller.callers[smaller.callers.size - 1]
  shift = Part.bytes((last.start - host.start).floor_mod(16))
  host.body = [:either(host.body, List.filled(1, shift) + last.body)]
  smaller
}

// Two programs in which the last caller takes a step of `bytes` somewhere among its lines. In the
// first that's a branch, and the second has only the ways that take it.
pub fn Callers.with_detour(self, position: Int, bytes: Int) -> (Callers, Callers) {
  var branching = copy self, taken = @last_alone()
  at = position % (taken.callers[0].body.size + 1)
  branching.callers[@callers.size - 1].body.insert(at, :either([:bytes(bytes)], []))
  taken.callers[0].body.insert(at, :bytes(bytes))
  (branching, taken)
}

// The same program with padding, so that the access is aligned on every way that stays on the first
// record of the array whose stride is `size`.
pub fn Callers.aligned_on_first(self, size: Int) -> Callers {
  callers = @callers.map(caller => Caller {
    ..caller,
    modulus: 16,
    body: padded(caller.body, caller.start, size),
  })

  Callers { width: @width, callers, receiver: padded(@receiver, 0, size) }
}

// On that first record, every way out of the block takes a pointer from `start` to 0 mod 16.
fn padded(block: [Part], start: Int, size: Int) -> List<Part> {
  var parts = List<Part>(), address = start
  for part in block {
    address += match part {
      :field(bytes) | :bytes(bytes) => bytes
      :records(stride, count) if stride != size => stride * count
      else => 0
    }

    parts.push(match part {
      :field(_) | :bytes(_) | :records(_, _) => part
      :any_record(_) => :any_record(size)
      :call(body) => :call(padded(body, 0, size))
      :either(first, second) => :either(padded(first, 0, size), padded(second, 0, size))
      :repeat(body) => :repeat(padded(body, 0, size))
      :leave(body) => :leave(padded(body, address, size))
    })
  }

  parts.push(:bytes((-address).floor_mod(16)))
  parts
}

// Whether the last caller's assumption leaves just one remainder.
pub fn Callers.ends_exactly(self) -> Bool { @callers[@callers.size - 1].modulus == 16 }

// The field at offset n is named fn. Another caller adds lines only at the end. With
// `by_global`, the callers store their pointers, and the receiver has no parameter. With `only`,
// the other callers keep their lines and helpers, but hand nothing over.
pub fn Callers.source(self, by_global: Bool = false, only: Int? = none) -> Text {
  (heading, call) = if by_global {
    (`global slot: *u8 at stored  routine receive() { let p = slot`, "write slot = p  receive()")
  } else {
    (`routine receive(p: *u8) {`, "receive(p)")
  }

  var printer = Printer {}
  for n in 1..=longest_move {
    printer.out.add("packed record F{n} \{ before: [u8; {n}], f{n}: u8 }\n")
  }

  for size in record_sizes { printer.out.add("record R{size} \{ bytes: [u8; {size}] }\n") }
  received = printer.lines(@receiver)
  printer.out.add("{heading}\n{received}read *(p as *u{8 * @width}) }\n")
  for caller in @callers {
    n = caller.number
    body = printer.lines(caller.body)
    printer.out.add("entry e{n}(p{n}: *u8 at {caller.start} mod {caller.modulus}) \{\n")
    last_line = if only is none or only == n { call } else { "" }
    printer.out.add("let p = p{n}\n{body}{last_line} }\n")
  }

  printer.out
}

type Printer { out: Text = "", helpers: Map<Text, Int> = Map() }

// Also declares any helpers that they're the first to call.
fn Printer.lines(edit self, block: [Part]) -> Text {
  var lines = ""
  for part in block {
    lines.add(match part {
      :field(n) => "p = &(p as *F{n}).f{n}\n"
      :bytes(count) => "p += {count}\n"
      :records(size, count) => "p = p as *R{size} + {count} as *u8\n"
      :any_record(size) => "p = &(p as *R{size})[*] as *u8\n"
      :call(body) => "p = h{@helper(body)}(p)\n"
      :either(first, second) => "if \{\n{@lines(first)}} else \{\n{@lines(second)}}\n"
      :repeat(body) => "loop \{\n{@lines(body)}}\n"
      :leave(body) => "if \{\n{@lines(body)}break }\n"
    })
  }

  lines
}

fn Printer.helper(edit self, body: [Part]) -> Int {
  lines = @lines(body)
  if @helpers.get(lines) is some(known) { return known }
  number = @helpers.size
  @out.add("routine h{number}(p: *u8) -> *u8 \{\n{lines}return p }\n")
  @helpers[lines] = number
  number
}
