// The moves of one pointer, p, that callers, chains and trails are made of, and how they're
// printed.

pub type Move =
  | field(offset: Int)  // The field at offset n is named fn.
  | bytes(count: Int)
  | records(size: Int, count: Int)
  | any_record(size: Int)
  // Calls with the same tag and the same lines are calls of the same helper.
  | call(tag: Int, List<Move>)
  | either(List<Move>, List<Move>)
  | repeat(List<Move>)
  | leave(List<Move>)   // The loop may take these and then break.
  | store(global: Int)  // Global number n is named gn, and is `at stored`.
  | load(global: Int)

pub const longest_move = 7

// The record of n bytes is named Rn.
pub const record_sizes = [5, 6]

// `source` has the description so far.
pub type Printer {
  target: Text,  // This is the type that p points to.
  pub source: Text = "",
  helpers: Map<(Int, Text), Int> = Map(),
  globals: Set<Int> = Set(),
}

// It begins by declaring the records.
pub fn Printer.new(target: Str = "u8") -> Printer {
  var printer = Printer { target }
  for n in 1..=longest_move {
    printer.source.add("packed record F{n} \{ before: [u8; {n}], f{n}: u8 }\n")
  }

  for size in record_sizes {
    printer.source.add("record R{size} \{ bytes: [u8; {size}] }\n")
  }

  printer
}

// Gives each move a line of its own, and declares any helpers and globals that they're the first to
// use.
pub fn Printer.lines(edit self, block: [Move]) -> Text {
  var lines = ""
  for move in block {
    lines.add(match move {
      :field(n) => "p = &(p as *F{n}).f{n}{@cast_from("u8")}\n"
      :bytes(count) => @step("u8", count)
      :records(size, count) => @step("R{size}", count)
      :any_record(size) if @target == "R{size}" => "p = &p[*]\n"
      :any_record(size) => "p = &(p as *R{size})[*] as *{@target}\n"
      :call(tag, body) => "p = h{@helper(tag, body)}(p)\n"
      :either(first, second) => "if \{\n{@lines(first)}} else \{\n{@lines(second)}}\n"
      :repeat(body) => "loop \{\n{@lines(body)}}\n"
      :leave(body) => "if \{\n{@lines(body)}break }\n"
      :store(n) => "write {@global(n)} = p\n"
      :load(n) => "p = {@global(n)}\n"
    })
  }

  lines
}

// Returns the whole description, which ends with an entry that makes the moves and then a read.
pub fn Printer.with_entry(take self, start: Int, body: [Move], width: Int) -> Text {
  lines = @lines(body)
  "{@source}entry e(p: *{@target} at {start} mod 16) \{\n{lines}read *(p as *u{8 * width}) }\n"
}

fn Printer.step(self, element: Str, count: Int) -> Text {
  if element == @target { return "p += {count}\n" }
  "p = p as *{element} + {count} as *{@target}\n"
}

fn Printer.cast_from(self, other: Str) -> Text {
  if other == @target { "" } else { " as *{@target}" }
}

fn Printer.global(edit self, number: Int) -> Text {
  if @globals.add(number) { @source.add("global g{number}: *{@target} at stored\n") }
  "g{number}"
}

fn Printer.helper(edit self, tag: Int, body: [Move]) -> Int {
  lines = @lines(body)
  if @helpers.get((tag, lines)) is some(known) { return known }
  number = @helpers.size
  @source.add("routine h{number}(p: *{@target}) -> *{@target} \{\n{lines}return p }\n")
  @helpers[(tag, lines)] = number
  number
}
