// Lowers expressions, and the accesses that they make.
part of lowering

// A pointer's value, or else the place that it points to. `target` is the type that's there.
data Value {
  node: Node,
  target: TypeId,
  is_place: Bool = false,
  holder: HolderNumber? = none,  // This is the field or the global that the place names.
  is_last_field: Bool = false,   // The place names the whole of a record's last field.
  text: Str,
  at: Size,         // This is the name that its chain begins with.
  start: Size = 0,  // For a place, this is where `text` begins, which may be before `at`.
}

fn Lowering.access(edit self, direction: Direction, place: Value) {
  from place

  // An access is as wide as the type that's there.
  claim if succeeds {
    @graph.accesses.last() is some(added)
      and added.address == place.node
      and added.direction == direction
      and added.width == @types.measure(place.target)?.size
  }

  place.demand_place()
  width = match @types.kinds[place.target] {
    :number(_, size) => size
    :pointer(_) => @types.pointer_size
    :record(_) | :array(_, _) =>
      fail place.mistake("is a whole {@types.name(place.target)}, so name a number inside it")
  }

  @graph.accesses.push(Access {
    direction,
    address: place.node,
    width,
    text: place.text,
    at: place.at,
  })
}

fn Value.demand_place(self) {
  if not @is_place {
    fail @mistake("is a pointer, so put * before it, or name a field")
  }
}

fn Value.mistake(self, predicate: Str) -> Mistake {
  Mistake { at: @at, message: "{syntax.on_one_line(@text)} {predicate}" }
}

// To use a pointer that's in memory, a routine has to read it, and that's an access like any other.
fn Lowering.pointer(edit self, take value: Value) -> Value {
  if not value.is_place { return value }
  :pointer(target) = @types.kinds[value.target]
    else fail value.mistake("isn't a pointer, so put & before it for its address")
  @access(:read, value)
  Value { node: @load(value), target, text: value.text, at: value.at }
}

// Returns a node for the pointers that the place can hold.
fn Lowering.load(edit self, place: Value) -> Node {
  from place

  number = place.holder else return @graph.move(
    @origin,
    :assumed(Name { text: place.text, at: place.at }, none),
    place.at,
  )

  holder = @graph.holders[number]
  node = if holder.points_at is :stored {
    @graph.new_node()
  } else {
    @graph.move(@origin, :assumed(holder.name, holder.points_at.assumption()), place.at)
  }

  if @has_stores or holder.points_at is :stored {
    @graph.link(@origin, node, :load(number, holder.contents), place.start)
  }

  node
}

fn Lowering.store(edit self, place: Value, source: Expression) {
  from place, source

  place.demand_place()
  :pointer(target) = @types.kinds[place.target]
    else fail place.mistake("is a {@types.name(place.target)}, so a pointer can't be stored in it")
  pointer = @pointer_to(target, source)
  @access(:write, place)
  @graph.link(pointer, @destination(place), :store, place.at)
}

// The node at which the pointers that are stored in the place meet.
fn Lowering.destination(edit self, place: Value) -> Node {
  if place.holder is some(number) { return @graph.holders[number].contents }
  if @unnamed_stores.get(place.target) is some(known) { return known }
  node = @graph.new_node()
  @unnamed_stores[place.target] = node
  node
}

fn Lowering.pointer_to(edit self, target: TypeId, source: Expression) -> Node {
  from source

  value = @pointer(@evaluate(source))
  if value.target != target {
    fail value.mistake(
      "is a *{@types.name(value.target)}, where a *{@types.name(target)} is needed"
    )
  }

  value.node
}

fn Lowering.evaluate(edit self, take expression: read Expression) -> Value {
  from expression, self

  var value = @start(expression.start)
  for operation in expression.operations {
    result = @operate(value, operation)
    value = Value { ..result, text: operation.text, start: operation.start }
  }

  value
}

fn Lowering.start(edit self, take start: read syntax.Start) -> Value {
  from start, self

  match start {
    :name(name) => {
      if @globals.get(name.text) is some(global) {
        node = @graph.move(@origin, global.placement, name.at)
        return Value {
          node,
          target: global.held,
          is_place: true,
          holder: global.holder,
          text: name.text,
          at: name.at,
          start: name.at,
        }
      }

      variable = @read_variable(name)
      Value { node: variable.node, target: variable.target, text: name.text, at: name.at }
    }
    :call(call) => {
      name = call.routine
      result = @call(call) else fail name.mistake("{name.text} doesn't return a pointer")
      Value { node: result.node, target: result.target, text: call.text, at: name.at }
    }
  }
}

// Returns the call's result, if it has one.
fn Lowering.call(edit self, call: Call) -> Variable? {
  from call

  name = call.routine
  callee = @signatures.get(name.text) else fail name.mistake("there's no routine named {name.text}")
  if call.arguments.size != callee.parameters.size {
    fail name.mistake("{name.text} takes {callee.parameters.size.with_noun("pointer", "pointers")}")
  }

  @graph.calls.push(flow.CallSite { origin: @origin, at: name.at })
  result = callee.result.map(returned => Variable { ..returned, node: @graph.new_node() })
  @graph.pass(@origin, callee.number, callee.origin, result?.node, name.at)
  for position, parameter in callee.parameters {
    argument = @pointer_to(parameter.target, call.arguments[position])
    @graph.pass(argument, callee.number, parameter.node, result?.node, name.at)
  }

  result
}

fn Lowering.operate(edit self, take value: Value, operation: Operation) -> Value {
  at = operation.at
  match operation.action {
    :field(name) => {
      is_loaded = value.is_place and @types.kinds[value.target] is :pointer(_)
      @field(if is_loaded { @pointer(value) } else { value }, name)
    }
    :element(index) => if value.is_place and @types.kinds[value.target] is :array(element, count) {
      @array_element(value, element, count, index, at)
    } else {
      Value { ..@stepped(@pointer(value), index, at), is_place: true }
    }
    :dereference => Value { ..@pointer(value), is_place: true }
    :address => {
      if not value.is_place { fail value.mistake("isn't in memory, so it has no address") }
      if value.holder is some(number) { @exposed[number] = @types.innermost(value.target) }
      Value { ..value, is_place: false, holder: none, is_last_field: false }
    }
    :step(elements) => @stepped(@pointer(value), elements, at)
    :cast(target) => Value { ..@pointer(value), target: @types.resolve(target, at) }
  }
}

// A dot works on a record, and on a pointer to one.
fn Lowering.field(edit self, value: Value, name: Name) -> Value {
  from value, self

  // The pointer moves by the offset that the layout gave the field.
  claim if succeeds {
    @types.kinds[value.target] is :record(number)
      and @types.records[number].fields.get(name.text) is some(field)
      and @graph.last_move(value.node, result.node)?.distance(0) == field.offset
      and result.target == field.held
  }

  record = value.target
  :record(number) = @types.kinds[record] else fail value.mistake("has no fields")
  fields = @types.records[number].fields
  field = fields.get(name.text)
    else fail name.mistake("{@types.name(record)} has no field named {name.text}")
  is_last_field = fields.position(name.text) == fields.size - 1
  node = @graph.move(value.node, :field(record, field.name, field.offset), name.at)
  holder = @field_holders.get(field.name.at)
  Value { ..value, node, target: field.held, is_place: true, holder, is_last_field }
}

fn Lowering.array_element(
  edit self,
  array: Value,
  element: TypeId,
  count: Int?,
  index: Int?,
  at: Size,
) -> Value {
  from array
  claim if succeeds {
    @moves_by_elements(array.node, result.node, element, count, index)
  }

  if index is some(n) and (n < 0 or count is some(limit) and n >= limit) {
    fail array.mistake("has no element {n}")
  }

  // In C that stands for any number of elements, and only the first would be judged.
  if index is none and count == 1 and array.is_last_field {
    fail array.mistake("has only one element, so write [0] or make it an open array")
  }

  node = @move_by_elements(array.node, element, count, index, at)
  Value { ..array, node, target: element, is_last_field: false }
}

fn Lowering.stepped(edit self, pointer: Value, index: Int?, at: Size) -> Value {
  from pointer
  claim if succeeds {
    @moves_by_elements(pointer.node, result.node, pointer.target, none, index)
  }

  if @types.kinds[pointer.target] is :array(_, none) {
    fail pointer.mistake("points to an open array, which has no size to step by")
  }

  Value { ..pointer, node: @move_by_elements(pointer.node, pointer.target, none, index, at) }
}

// Whether the latest link moves the pointer by the element's whole size: `index` times, or with no
// index, to every one of the array's elements.
spec fn Lowering.moves_by_elements(
  self,
  from: Node,
  to: Node,
  element: TypeId,
  count: Int?,
  index: Int?,
) -> Bool {
  step = @graph.last_move(from, to) else return false
  stride = @types.measure(element)?.size else return false
  every choice: Int {
    is_inside = count is none or count is some(limit) and 0 <= choice < limit
    step.distance(choice)
      == if index is some(n) { n * stride } else if is_inside { choice * stride } else { none }
  }
}

fn Lowering.move_by_elements(
  edit self,
  from: Node,
  element: TypeId,
  count: Int?,
  index: Int?,
  at: Size,
) -> Node {
  stride = @types.extent(element, at).size
  step: flow.Step = if index is some(n) {
    :element(element, stride, n)
  } else {
    :any_element(element, stride, count)
  }

  @graph.move(from, step, at)
}
