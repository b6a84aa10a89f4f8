// Random descriptions that use the whole language. Each line is drawn together with what README.md
// says that it means, which models/machine.tests then runs.
import random
import ../models/machine { Expression, Operation, Statement }
import ./shapes { At, Shape, Shapes }

pub data Access { line: Int, direction: Text, text: Text, width: Int }

// `addresses` has the remainders modulo 16 that each access gets when the description is run.
// `entries` has the same for each entry's name, but only during a call to it from outside.
// `empty_load` is the first that takes a pointer from an `at stored` place that never gets one.
pub data Description {
  source: Text,
  accesses: List<Access>,
  addresses: List<List<Int>>,
  entries: List<(Text, List<List<Int>>)>,
  empty_load: Load?,
  stand_in: StandIn?,  // This is the first, if there are any.
}

// A `[*]` on a record's last field, whose length of 1 may stand for any other.
pub data StandIn { line: Int, array: Text }

// The access that takes a pointer from the field or the global that has this name.
pub data Load { access: Int, name: Text }

// A field or a global that holds pointers.
data Holder { name: Text, points_at: At }

// Global number n is named gn, routine number n is named rn, and variable number n is named vn.
data Global { shape: Shape, addresses: List<Int>, holder: Holder? }
data Signature { parameters: List<Shape>, result: Shape? }

type Drawing {
  rng: random.Rng,
  shapes: Shapes,
  lines: List<Text>,
  allows_stand_ins: Bool,
  stand_ins: List<StandIn> = [],
  globals: List<Global> = [],
  signatures: List<Signature> = [],
  outside_calls: Map<Text, Expression> = Map(),  // There's one for each entry's name.
  accesses: List<Access> = [],
  exposed: Map<Text, Text> = Map(),  // If a holder's address is taken, the type of its pointers.
  stored_loads: List<Load> = [],     // These are from the places that are `at stored`.
  variables: List<Shape> = [],       // These are the types that the ones in scope point to.
  routine: Int = 0,
  // A recursive call is only drawn where it can be skipped, so that every routine can return.
  callable_count: Int = 0,
}

const routine_count = 3

// With `is_filled`, a last entry stores a pointer in each place that's `at stored`.
pub fn Description.new(
  seed: u32,
  is_filled: Bool = true,
  allows_stand_ins: Bool = false,
) -> Description {
  var rng = random.new(seed)
  records = Shapes.new(edit rng)
  var drawing = Drawing {
    rng,
    shapes: records,
    lines: records.source.lines().map(line => "{line}"),
    allows_stand_ins,
  }

  for _ in 0..2 { drawing.add_global(drawing.target()) }

  // These hold the same type, so a store by another route can reach either or both.
  pointer = Shape.pointer(drawing.target())
  drawing.add_global(pointer)
  drawing.add_global(:array(pointer, 2))
  for _ in 0..routine_count {
    parameters = List.filled_by(drawing.rng.below(4), _ => drawing.target())
    result = if drawing.one_in(4) { none } else { drawing.target() }
    drawing.signatures.push(Signature { parameters, result })
  }

  var routines = List.filled_by(routine_count, number => drawing.add_routine(number))
  if is_filled { routines.push(drawing.add_filling_entry()) }
  calls = drawing.outside_calls
  outcome = machine.run(routines, calls.values(), drawing.accesses.size, drawing.exposed)
  Description {
    source: drawing.lines.join("\n"),
    accesses: drawing.accesses,
    addresses: outcome.accessed,
    entries: List.filled_by(calls.size, n => (copy calls.key_at(n), outcome.accessed_during[n])),
    empty_load: drawing.stored_loads.first_where(load => not outcome.filled.has(load.name)),
    stand_in: drawing.stand_ins.first(),
  }
}

fn Drawing.one_in(edit self, count: Int) -> Bool { @rng.below(count) == 0 }

fn Drawing.target(edit self) -> Shape {
  if @one_in(2) { return :record(@rng.below(@shapes.records.size)) }
  @shapes.draw(edit @rng, may_be_open: true)
}

// The addresses that are possible before any store.
fn addresses_at(at: At) -> List<Int> {
  match at {
    :anywhere => List.filled_by(16, n => n)
    :assumed(remainder, modulus) => List.filled_by(16, n => remainder + n * modulus)
    :stored => []
  }
}

fn Drawing.add_global(edit self, shape: Shape) {
  name = "g{@globals.size}"
  at: At = if shape.holds_pointers() and @one_in(2) {
    :stored
  } else if @one_in(6) {
    :anywhere
  } else {
    shapes.draw_assumption(edit @rng)
  }

  @lines.push("global {name}: {shape.source()}{at.source()}")
  natural = addresses_at(:assumed(0, @shapes.alignment_of(shape)))
  @globals.push(
    if shape.holds_pointers() {
      Global { shape, addresses: natural, holder: Holder { name, points_at: at } }
    } else {
      Global {
        shape,
        addresses: if at is :anywhere { natural } else { addresses_at(at) },
        holder: none,
      }
    }
  )
}

fn Drawing.add_filling_entry(edit self) -> List<Statement> {
  start = At.assumed(4 * @rng.below(4), 16)
  @lines.push("entry fill(v0: *u8{start.source()}) \{")
  argument = Expression { start: :one_of(addresses_at(start)) }
  @outside_calls["fill"] = Expression { start: :call(routine_count, [argument]) }

  given = Value { text: "v0", shape: :number("u8", 1), meaning: Expression { start: :variable(0) } }
  var places = List.filled_by(@globals.size, number => @global(number))
  for number, record in @shapes.records {
    for n in 0..record.members.size {
      var place = copy given
      cast(edit place, :record(number))
      @take_field(edit place, number, n)
      places.push(place)
    }
  }

  var body = List<Statement>()
  for edit place in places {
    if place.holder?.points_at != :stored { continue }
    while place.shape is :array(_, _) { @go_inside(edit place) }
    var pointer = copy given
    cast(edit pointer, place.pointer_target())
    body.push(@store(place, pointer))
  }

  @lines.push("}")
  body
}

// The last routine is an entry, and each calls the one before it, so all of them are reached.
fn Drawing.add_routine(edit self, number: Int) -> List<Statement> {
  signature = copy @signatures[number]
  is_entry = number == routine_count - 1 or @one_in(3)
  var parameters = List<Text>(), arguments = List<Expression>()
  for n, target in signature.parameters {
    assumed: At = if is_entry { shapes.draw_assumption(edit @rng) } else { :anywhere }
    parameters.push("v{n}: *{target.source()}{assumed.source()}")
    arguments.push(Expression { start: :one_of(addresses_at(assumed)) })
  }

  if is_entry {
    @outside_calls["r{number}"] = Expression { start: :call(number, arguments) }
  }

  arrow = if signature.result is some(target) { " -> *{target.source()}" } else { "" }
  keyword = if is_entry { "entry" } else { "routine" }
  @lines.push("{keyword} r{number}({parameters.join(", ")}){arrow} \{")

  @routine = number
  @callable_count = number
  @variables = signature.parameters
  var body = List<Statement>()
  if number > 0 { body.push(@call_statement(number - 1)) }

  // A description with no access would be refused.
  if number == routine_count - 1 and @accesses.is_empty() { body.push(@access_statement()) }
  body.append(@block(depth: 0, in_loop: false, must_jump: signature.result is not none))
  @lines.push("}")
  body
}

fn Drawing.block(edit self, depth: Int, in_loop: Bool, must_jump: Bool) -> List<Statement> {
  outer_count = @variables.size
  var block = List<Statement>()
  for _ in 0..1 + @rng.below(6 - 2 * depth) {
    block.push(match @rng.below(if depth < 2 { 14 } else { 11 }) {
      0..=2 => @access_statement()
      3..=6 if not @variables.is_empty() => @assignment()
      3..=7 => @declaration()
      8 if @callable_count > 0 => @call_statement(@rng.below(@callable_count))
      8 => @access_statement()
      9 | 10 => @store_statement()
      11 => @repeat(depth)
      else => @branch(depth, in_loop, must_jump: false)
    })
  }

  if must_jump { block.push(@jump(depth, in_loop)) }
  @variables.truncate(outer_count)
  block
}

fn Drawing.jump(edit self, depth: Int, in_loop: Bool) -> Statement {
  match @rng.below(6) {
    0 if depth < 2 => return @branch(depth, in_loop, must_jump: true)
    1 | 2 if in_loop => return @written("break", :leave_loop)
    3 | 4 if in_loop => return @written("continue", :next_round)
    else => {}
  }

  target = @signatures[@routine].result else return @written("return", :leave_routine(none))
  result = @pointer_to(target)
  @written("return {result.text}", :leave_routine(result.meaning))
}

fn Drawing.written(edit self, line: Str, take meaning: Statement) -> Statement {
  @lines.push(line)
  meaning
}

// With `must_jump`, every arm does. Otherwise at least one goes on.
fn Drawing.branch(edit self, depth: Int, in_loop: Bool, must_jump: Bool) -> Statement {
  var arms = List<List<Statement>>()
  callable_count = replace(edit @callable_count, routine_count)
  for n in 0..1 + @rng.below(3) {
    @lines.push(if n == 0 { "if \{" } else { "} else if \{" })
    arms.push(@block(depth + 1, in_loop, must_jump: must_jump or @one_in(3)))
  }

  @callable_count = callable_count
  if must_jump or @one_in(2) {
    @lines.push("} else \{")
    arms.push(@block(depth + 1, in_loop, must_jump))
  } else {
    arms.push([])
  }

  @written("}", :branch(arms))
}

fn Drawing.repeat(edit self, depth: Int) -> Statement {
  @lines.push("loop \{")
  callable_count = replace(edit @callable_count, routine_count)
  body = @block(depth + 1, in_loop: true, must_jump: @one_in(5))
  @callable_count = callable_count
  @written("}", :repeat(body))
}

fn Drawing.declaration(edit self) -> Statement {
  value = @pointer()
  variable = @variables.size
  @variables.push(value.shape)
  @written("let v{variable} = {value.text}", :assign(variable, value.meaning))
}

fn Drawing.assignment(edit self) -> Statement {
  variable = @rng.below(@variables.size)
  target = copy @variables[variable]
  if target is :array(_, none) or @one_in(2) {
    value = @pointer_to(target)
    return @written("v{variable} = {value.text}", :assign(variable, value.meaning))
  }

  count = @rng.below(9) - 4
  operations = List.filled(1, Operation.move([count * @shapes.size_of(target)]))
  @written(
    "v{variable} {if count < 0 { "-=" } else { "+=" }} {count.abs()}",
    :assign(variable, Expression { start: :variable(variable), operations }),
  )
}

fn Drawing.call_statement(edit self, routine: Int) -> Statement {
  call = @call(routine)
  @written(call.text, :evaluate(call.meaning))
}

fn Drawing.access_statement(edit self) -> Statement {
  var place = @value()
  while not place.is_place or place.shape is :record(_) | :array(_, _) { @go_inside(edit place) }
  direction = if @one_in(2) { "read" } else { "write" }
  @access(edit place, direction)
  @written("{direction} {place.text}", :evaluate(place.meaning))
}

fn Drawing.store_statement(edit self) -> Statement {
  // The last two globals hold pointers.
  var place = if @one_in(2) { @global(@globals.size - 1 - @rng.below(2)) } else { @value() }
  while not place.is_place or place.shape is :record(_) | :array(_, _) { @go_inside(edit place) }
  if place.shape is not :pointer(_) or @one_in(4) {
    @take_address(edit place)
    if place.shape is not :pointer(_) { cast(edit place, @globals[@globals.size - 2].shape) }
    @go_inside(edit place)
  }

  pointer = @pointer_to(place.pointer_target())
  @store(place, pointer)
}

// A store that names no holder goes by the type of its pointer.
fn Drawing.store(edit self, take place: Value, pointer: Value) -> Statement {
  @access(edit place, "write")
  name = place.holder?.name else place.shape.source()
  @written("write {place.text} = {pointer.text}", :store(place.meaning, name, pointer.meaning))
}

// An operator needs parentheses around an operand of a later level.
type Level = suffixed | prefixed | stepped

// A pointer to `shape`, or else a place that holds one.
data Value {
  text: Text,
  level: Level = :suffixed,
  shape: Shape,
  is_place: Bool = false,
  holder: Holder? = none,
  is_last_field: Bool = false,  // Its text ends with the name of a record's last field.
  meaning: Expression,
}

fn Value.pointer_target(self) -> Shape {
  :pointer(target) = @shape else panic("the place holds a pointer")
  target
}

fn Value.wrap(edit self, level: Level, before: Str, after: Str) {
  @text = if Int(@level) > Int(level) {
    "{before}({@text}){after}"
  } else {
    "{before}{@text}{after}"
  }

  @level = level
  @is_last_field = false
}

fn Value.move(edit self, distances: [Int]) { @meaning.operations.push(:move(copy distances)) }

fn Drawing.call(edit self, routine: Int) -> Value {
  signature = copy @signatures[routine]
  arguments = signature.parameters.map(target => @pointer_to(target))
  Value {
    text: "r{routine}({arguments.map(argument => argument.text).join(", ")})",
    shape: signature.result else :number("nothing", 0),
    meaning: Expression { start: :call(routine, arguments.map(argument => argument.meaning)) },
  }
}

fn Drawing.value(edit self) -> Value {
  var value = @start()
  for _ in 0..@rng.below(4) {
    if not value.is_place {
      @operate(edit value)
    } else if value.shape is :number(_, _) or @one_in(4) {
      @take_address(edit value)
    } else if value.shape is :pointer(_) {
      @make_pointer(edit value)
      @operate(edit value)
    } else {
      @go_inside(edit value)
    }
  }

  value
}

fn Drawing.start(edit self) -> Value {
  routine = @rng.below(routine_count)
  if routine < @callable_count and @signatures[routine].result is not none and @one_in(5) {
    return @call(routine)
  }

  if @variables.is_empty() or @one_in(5) { return @global(@rng.below(@globals.size)) }
  number = @rng.below(@variables.size)
  meaning = Expression { start: :variable(number) }
  Value { text: "v{number}", shape: @variables[number], meaning }
}

fn Drawing.global(self, number: Int) -> Value {
  Global { shape, addresses, holder } = @globals[number]
  meaning = Expression { start: :one_of(addresses) }
  Value { text: "g{number}", shape, is_place: true, holder, meaning }
}

fn Drawing.pointer(edit self) -> Value {
  var value = @value()
  @make_pointer(edit value)
  value
}

fn Drawing.pointer_to(edit self, target: Shape) -> Value {
  var value = @pointer()
  if value.shape != target { cast(edit value, target) }
  value
}

// A place that holds a pointer is read. Any other place gives its address.
fn Drawing.make_pointer(edit self, edit value: Value) {
  if not value.is_place { return }
  :pointer(target) = copy value.shape else return @take_address(edit value)
  assumed = addresses_at(value.holder?.points_at else :anywhere)
  if value.holder is some(holder) and holder.points_at is :stored {
    @stored_loads.push(Load { access: @accesses.size, name: holder.name })
  }

  @access(edit value, "read")
  value.meaning.operations.push(:load(assumed, value.holder?.name))
  value = Value { ..value, shape: target, is_place: false, holder: none }
}

fn Drawing.access(edit self, edit place: Value, direction: Str) {
  place.meaning.operations.push(:access(@accesses.size))
  width = @shapes.size_of(place.shape)
  @accesses.push(Access { line: @lines.size + 1, direction, text: place.text, width })
}

fn Drawing.take_address(edit self, edit place: Value) {
  if place.holder is some(holder) { @exposed[holder.name] = place.shape.innermost().source() }
  place.wrap(:prefixed, "&", "")
  place.is_place = false
  place.holder = none
}

fn cast(edit pointer: Value, target: Shape) {
  pointer.wrap(:stepped, "", " as *{target.source()}")
  pointer.shape = target
}

fn Drawing.operate(edit self, edit pointer: Value) {
  has_size = pointer.shape is not :array(_, none)
  match @rng.below(8) {
    0 => cast(edit pointer, @target())
    1 if has_size => {
      count = @rng.below(9) - 4
      pointer.wrap(:stepped, "", " {if count < 0 { "-" } else { "+" }} {count.abs()}")
      pointer.move([count * @shapes.size_of(pointer.shape)])
    }
    2 if has_size => @index(edit pointer, copy pointer.shape, first: -16, end: 16)
    else => @go_inside(edit pointer)
  }
}

// Takes a field, an element, or what a pointer points to.
fn Drawing.go_inside(edit self, edit value: Value) {
  match copy value.shape {
    :record(number) if value.is_place or not @one_in(4) => {
      n = @rng.below(@shapes.records[number].members.size)
      @take_field(edit value, number, n)
    }
    :array(element, count) if value.is_place => @index(edit value, element, 0, count else 32)
    else => {
      value.wrap(:prefixed, "*", "")
      value.is_place = true
    }
  }
}

fn Drawing.take_field(self, edit value: Value, record: Int, n: Int) {
  shapes.Member { shape, offset, points_at } = @shapes.records[record].members[n]
  value.wrap(:suffixed, "", ".f{n}")
  value.move([offset])
  holder = Holder { name: "R{record}.f{n}", points_at }
  value = Value {
    ..value,
    shape,
    is_place: true,
    holder: if shape.holds_pointers() { holder } else { none },
    is_last_field: n == @shapes.records[record].members.size - 1,
  }
}

fn Drawing.index(edit self, edit value: Value, element: Shape, first: Int, end: Int) {
  stride = @shapes.size_of(element)
  is_stand_in = value.is_last_field and end - first == 1
  is_any = if is_stand_in { @allows_stand_ins } else { @one_in(5) }
  if is_any {
    if is_stand_in {
      @stand_ins.push(StandIn { line: @lines.size + 1, array: value.text })
    }

    value.wrap(:suffixed, "", "[*]")
    value.move(List.filled_by(end - first, n => (first + n) * stride))
  } else {
    index = first + @rng.below(end - first)
    value.wrap(:suffixed, "", "[{index}]")
    value.move([index * stride])
  }

  value.shape = element
  value.is_place = true
}
