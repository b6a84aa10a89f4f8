// Parses a description. README.md gives the language.
import ./remainders { Width }
import ./syntax { Declaration, Description, Mistake, PowerOfTwo, Record, Type }
import ./tokens { Tokens }

pub fn parse(source: Str) -> Description fails Mistake {
  var input = Tokens.new(source)
  description(edit input) catch TooDeep {} {
    fail Mistake { at: input.at(), message: "this is nested too deeply" }
  }
}

fn description(edit input: Tokens) -> Description {
  var parsed = Description {}
  if input.eat_keyword("pointer_size") { parsed.pointer_size = pointer_size(edit input) }
  while input.peek() is not none {
    if input.eat_keyword("record") {
      parsed.records.push(record(edit input, packing: none))
    } else if input.eat_keyword("packed") {
      parsed.records.push(packed_record(edit input))
    } else {
      fail input.expected("a record")
    }
  }

  parsed
}

fn pointer_size(edit input: Tokens) -> Width {
  at = input.at()
  size = input.number()
  if size is not 2 | 4 | 8 {
    fail Mistake { at, message: "a pointer has 2, 4 or 8 bytes" }
  }

  size
}

fn packed_record(edit input: Tokens) -> Record {
  var packing: PowerOfTwo = 1
  if input.eat("(") {
    packing = input.power_of_two()
    input.demand(")")
  }

  if not input.eat_keyword("record") { fail input.expected("'record'") }
  record(edit input, packing)
}

fn record(edit input: Tokens, packing: PowerOfTwo?) -> Record {
  name = input.name("the record's name")
  least_alignment: PowerOfTwo = if input.eat_keyword("align") { input.power_of_two() } else { 1 }
  input.demand("\{")
  var fields = List<Declaration>()
  while not input.eat("}") {
    fields.push(declaration(edit input, "a field or '}'"))
    _ = input.eat(",")
  }

  Record { name, packing, least_alignment, fields }
}

fn declaration(edit input: Tokens, wanted: Str) -> Declaration {
  name = input.name(wanted)
  input.demand(":")
  Declaration { name, declared: written_type(edit input) }
}

fn written_type(edit input: Tokens) -> Type {
  max_depth 500

  if input.eat("*") { return :pointer(written_type(edit input)) }
  if not input.eat("[") { return :named(input.name("a type")) }
  element = written_type(edit input)
  count = if input.eat(";") { element_count(edit input) } else { none }
  input.demand("]")
  :array(element, count)
}

fn element_count(edit input: Tokens) -> Int {
  at = input.at()
  count = input.number()
  if count == 0 {
    fail Mistake { at, message: "for an open array, leave out the count: [u8]" }
  }

  count
}
