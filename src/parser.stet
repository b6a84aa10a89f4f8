// Parses a description. README.md gives the language.
import ./remainders { Width }
import ./syntax {
  Action, Assumption, Call, Declaration, Description, Effect, Expression, Mistake, Name, Operation,
  PowerOfTwo, Record, Routine, Statement, Type,
}
import ./tokens { Tokens }

pub fn parse(source: Str) -> Description fails Mistake {
  var input = Tokens.new(source)
  description(edit input) catch TooDeep {} {
    fail Mistake { at: input.at(), message: "this is nested too deeply" }
  }
}

fn description(edit input: Tokens) -> Description {
  var parsed = Description {}
  if input.eat_keyword("pointer_size") { parsed.pointer_size = pointer_size(edit input) }
  while input.peek() is not none {
    if input.eat_keyword("record") {
      parsed.records.push(record(edit input, packing: none))
    } else if input.eat_keyword("packed") {
      parsed.records.push(packed_record(edit input))
    } else if input.eat_keyword("global") {
      parsed.globals.push(variable(edit input, "the global's name"))
    } else if input.eat_keyword("entry") {
      parsed.routines.push(routine(edit input, is_entry: true))
    } else if input.eat_keyword("routine") {
      parsed.routines.push(routine(edit input, is_entry: false))
    } else {
      fail input.expected("a record, a global, an entry or a routine")
    }
  }

  parsed
}

fn pointer_size(edit input: Tokens) -> Width {
  at = input.at()
  size = input.number()
  if size is not 2 | 4 | 8 {
    fail Mistake { at, message: "a pointer has 2, 4 or 8 bytes" }
  }

  size
}

fn packed_record(edit input: Tokens) -> Record {
  var packing: PowerOfTwo = 1
  if input.eat("(") {
    packing = input.power_of_two()
    input.demand(")")
  }

  if not input.eat_keyword("record") { fail input.expected("'record'") }
  record(edit input, packing)
}

fn record(edit input: Tokens, packing: PowerOfTwo?) -> Record {
  name = input.name("the record's name")
  least_alignment: PowerOfTwo = if input.eat_keyword("align") { input.power_of_two() } else { 1 }
  input.demand("\{")
  var fields = List<Declaration>()
  while not input.eat("}") {
    fields.push(declaration(edit input, "a field or '}'"))
    _ = input.eat(",")
  }

  Record { name, packing, least_alignment, fields }
}

fn declaration(edit input: Tokens, wanted: Str) -> Declaration {
  name = input.name(wanted)
  input.demand(":")
  declared = written_type(edit input)

  // The word may be the name of the next field instead.
  var ahead = copy input
  if not ahead.eat_keyword("at") or ahead.peek() == ':' { return Declaration { name, declared } }
  input = ahead

  if not input.eat_keyword("stored") {
    return Declaration { name, declared, clause: :assumed(assumption(edit input)) }
  }

  if not declared.holds_pointers() { fail misplaced_stored(name) }
  Declaration { name, declared, clause: :stored }
}

fn misplaced_stored(name: Name) -> Mistake {
  name.mistake("only a field or a global that holds pointers can be 'at stored'")
}

fn assumption(edit input: Tokens) -> Assumption {
  at = input.at()
  remainder = input.number()
  if not input.eat_keyword("mod") { fail input.expected("'mod'") }
  modulus = input.power_of_two()
  if remainder >= modulus {
    fail Mistake { at, message: "the remainder has to be less than {modulus}" }
  }

  Assumption { remainder, modulus }
}

fn written_type(edit input: Tokens) -> Type {
  max_depth 500

  if input.eat("*") { return :pointer(written_type(edit input)) }
  if not input.eat("[") { return :named(input.name("a type")) }
  element = written_type(edit input)
  count = if input.eat(";") { element_count(edit input) } else { none }
  input.demand("]")
  :array(element, count)
}

fn element_count(edit input: Tokens) -> Int {
  at = input.at()
  count = input.number()
  if count == 0 {
    fail Mistake { at, message: "for an open array, leave out the count: [u8]" }
  }

  count
}

fn routine(edit input: Tokens, is_entry: Bool) -> Routine {
  name = unreserved(input.name("the routine's name"))
  var parameters = List<Declaration>()
  input.demand("(")
  while not input.eat(")") {
    parameter = variable(edit input, "a parameter or ')'")
    if parameter.clause is :stored { fail misplaced_stored(parameter.name) }
    parameters.push(parameter)
    if input.peek() != ')' { input.demand(",") }
  }

  result_target = if input.eat("->") { pointer_target(edit input) } else { none }
  Routine { name, is_entry, parameters, result_target, body: block(edit input) }
}

fn variable(edit input: Tokens, wanted: Str) -> Declaration {
  declared = declaration(edit input, wanted)
  _ = unreserved(declared.name)
  declared
}

fn pointer_target(edit input: Tokens) -> Type {
  input.demand("*")
  written_type(edit input)
}

fn unreserved(name: Name) -> Name {
  if name.text is "read" | "write" | "let" | "as" | "return" | "if" | "else" | "loop" | "break"
      | "continue" {
    fail name.mistake("'{name.text}' is a keyword, and can't be a name here")
  }

  name
}

fn block(edit input: Tokens) -> List<Statement> {
  max_depth 500

  var statements = List<Statement>()
  input.demand("\{")
  while not input.eat("}") {
    at = input.at()
    statements.push(Statement { effect: effect(edit input), at })
    _ = input.eat(";")
  }

  statements
}

fn effect(edit input: Tokens) -> Effect {
  word = input.name("a statement or '}'")
  match word.text {
    "read" => :access(:read, expression(edit input))
    "write" => {
      place = expression(edit input)
      if input.eat("=") { :store(place, expression(edit input)) } else { :access(:write, place) }
    }
    "let" => {
      name = unreserved(input.name("the pointer's name"))
      input.demand("=")
      :declare(name, expression(edit input))
    }
    "if" => :branch(arms(edit input))
    "loop" => :repeat(block(edit input))
    "break" => :leave_loop
    "continue" => :next_round
    "return" =>
      :leave_routine(if input.peek() is some('}' | ';') { none } else { expression(edit input) })
    _ if input.peek() == '(' => :call(call(edit input, unreserved(word)))
    else => assignment(edit input, unreserved(word))
  }
}

fn arms(edit input: Tokens) -> List<List<Statement>> {
  var blocks = List<List<Statement>>()
  loop {
    blocks.push(block(edit input))
    if not input.eat_keyword("else") { return blocks + [[]] }
    if not input.eat_keyword("if") { return blocks + [block(edit input)] }
  }
}

fn assignment(edit input: Tokens, name: Name) -> Effect {
  if input.eat("=") { return :assign(name, expression(edit input)) }
  at = input.at()
  sign = if input.eat("+=") {
    1
  } else if input.eat("-=") {
    -1
  } else {
    fail input.expected("'=', '+=' or '-='")
  }

  step = Operation {
    action: :step(sign * input.number()),
    at,
    text: input.text_since(name.at),
    start: name.at,
  }

  :assign(name, Expression { start: :name(name), operations: [step] })
}

// Steps and casts apply from left to right, after the prefixes and suffixes.
fn expression(edit input: Tokens) -> Expression {
  start = input.at()
  var chain = prefixed(edit input)
  loop {
    at = input.at()
    action = step_or_cast(edit input) else return chain
    chain.operations.push(Operation { action, at, text: input.text_since(start), start })
  }
}

fn step_or_cast(edit input: Tokens) -> Action? {
  if input.eat("+") { return :step(input.number()) }
  if input.eat("-") { return :step(-input.number()) }
  if not input.eat_keyword("as") { return none }
  :cast(pointer_target(edit input))
}

fn prefixed(edit input: Tokens) -> Expression {
  max_depth 500

  at = input.at()
  action: Action = if input.eat("&") {
    :address
  } else if input.eat("*") {
    :dereference
  } else {
    return suffixed(edit input)
  }

  var chain = prefixed(edit input)
  chain.operations.push(Operation { action, at, text: input.text_since(at), start: at })
  chain
}

fn suffixed(edit input: Tokens) -> Expression {
  start = input.at()
  var chain = primary(edit input)
  loop {
    at = input.at()
    action = suffix(edit input) else return chain
    chain.operations.push(Operation { action, at, text: input.text_since(start), start })
  }
}

fn primary(edit input: Tokens) -> Expression {
  if input.eat("(") {
    inner = expression(edit input)
    input.demand(")")
    return inner
  }

  name = unreserved(input.name("a pointer"))
  Expression {
    start: if input.peek() == '(' { :call(call(edit input, name)) } else { :name(name) },
  }
}

fn call(edit input: Tokens, name: Name) -> Call {
  var arguments = List<Expression>()
  input.demand("(")
  while not input.eat(")") {
    arguments.push(expression(edit input))
    if input.peek() != ')' { input.demand(",") }
  }

  Call { routine: name, arguments, text: input.text_since(name.at) }
}

fn suffix(edit input: Tokens) -> Action? {
  if input.eat(".") { return :field(input.name("a field")) }
  if not input.eat("[") { return none }
  index: Int? = if input.eat("*") {
    none
  } else if input.eat("-") {
    -input.number()
  } else if input.is_at_number() {
    input.number()
  } else {
    fail input.expected("a number, or * for any index")
  }

  input.demand("]")
  :element(index)
}
