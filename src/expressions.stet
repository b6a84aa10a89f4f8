// Lowers expressions, and the accesses that they make.
part of lowering

// A pointer to a `target`. `text` is the expression that gives it, and `at` is the name that the
// expression's chain begins with.
data Pointer { node: Node, target: TypeId, text: Str, at: Size }

// Something in memory, which is where `address` points. The address has the place's own text.
data Place {
  address: Pointer,
  start: Size,                   // This is where the text begins, which may be before its name.
  holder: HolderNumber? = none,  // This is the field or the global that the place names.
  is_last_field: Bool = false,   // It names the whole of a record's last field.
}

// What an expression stands for.
type Value = pointer(Pointer) | place(Place)

fn Pointer.mistake(self, predicate: Str) -> Mistake {
  Mistake { at: @at, message: "{syntax.on_one_line(@text)} {predicate}" }
}

fn Place.mistake(self, predicate: Str) -> Mistake { @address.mistake(predicate) }

// The type that's there.
fn Place.held(self) -> TypeId { @address.target }

fn Lowering.access(edit self, direction: Direction, place: Place) {
  from place

  // An access is as wide as the type that's there.
  claim if succeeds {
    @graph.accesses.last() is some(added)
      and added.address == place.address.node
      and added.direction == direction
      and added.width == @types.measure(place.address.target)?.size
  }

  width = match @types.kinds[place.held()] {
    :number(_, size) => size
    :pointer(_) => @types.pointer_size
    :record(_) | :array(_, _) =>
      fail place.mistake("is a whole {@types.name(place.held())}, so name a number inside it")
  }

  address = place.address
  @graph.accesses.push(Access {
    direction,
    address: address.node,
    width,
    text: address.text,
    at: address.at,
  })
}

fn Value.into_place(take self) -> Place {
  match self {
    :place(place) => place
    :pointer(pointer) => fail pointer.mistake("is a pointer, so put * before it, or name a field")
  }
}

// To use a pointer that's in memory, a routine has to read it, and that's an access like any other.
fn Lowering.pointer(edit self, take value: Value) -> Pointer {
  match value {
    :pointer(pointer) => pointer
    :place(place) => {
      :pointer(target) = @types.kinds[place.held()]
        else fail place.mistake("isn't a pointer, so put & before it for its address")
      @access(:read, place)
      Pointer { ..place.address, node: @load(place), target }
    }
  }
}

// Returns a node for the pointers that the place can hold.
fn Lowering.load(edit self, place: Place) -> Node {
  from place

  at = place.address.at
  number = place.holder
    else return @graph.move(@origin, :assumed(Name { text: place.address.text, at }, none), at)
  holder = @graph.holders[number]
  node = if holder.points_at is :stored {
    @graph.new_node()
  } else {
    @graph.move(@origin, :assumed(holder.name, holder.points_at.assumption()), at)
  }

  if @has_stores or holder.points_at is :stored {
    @graph.link(@origin, node, :load(number, holder.contents), place.start)
  }

  node
}

fn Lowering.store(edit self, place: Place, source: Expression) {
  from place, source

  :pointer(target) = @types.kinds[place.held()]
    else fail place.mistake("is a {@types.name(place.held())}, so a pointer can't be stored in it")
  pointer = @pointer_to(target, source)
  @access(:write, place)
  @graph.link(pointer, @destination(place), :store, place.address.at)
}

// The node at which the pointers that are stored in the place meet.
fn Lowering.destination(edit self, place: Place) -> Node {
  if place.holder is some(number) { return @graph.holders[number].contents }
  if @unnamed_stores.get(place.held()) is some(known) { return known }
  node = @graph.new_node()
  @unnamed_stores[place.held()] = node
  node
}

fn Lowering.pointer_to(edit self, target: TypeId, source: Expression) -> Node {
  from source

  pointer = @pointer(@evaluate(source))
  if pointer.target != target {
    fail pointer.mistake(
      "is a *{@types.name(pointer.target)}, where a *{@types.name(target)} is needed"
    )
  }

  pointer.node
}

fn Lowering.evaluate(edit self, take expression: read Expression) -> Value {
  from expression, self

  var value = @start(expression.start)
  for operation in expression.operations {
    value = @operate(value, operation)
    match edit value {
      :pointer(pointer) => pointer.text = operation.text
      :place(place) => place.address.text = operation.text
    }
  }

  value
}

fn Lowering.start(edit self, take start: read syntax.Start) -> Value {
  from start, self

  match start {
    :name(name) => {
      if @globals.get(name.text) is some(global) {
        node = @graph.move(@origin, global.placement, name.at)
        address = Pointer { node, target: global.held, text: name.text, at: name.at }
        return :place(Place { address, start: name.at, holder: global.holder })
      }

      Variable { node, target, .. } = @read_variable(name)
      :pointer(Pointer { node, target, text: name.text, at: name.at })
    }
    :call(call) => {
      name = call.routine
      result = @call(call) else fail name.mistake("{name.text} doesn't return a pointer")
      :pointer(Pointer { node: result.node, target: result.target, text: call.text, at: name.at })
    }
  }
}

// Returns the call's result, if it has one.
fn Lowering.call(edit self, call: Call) -> Variable? {
  from call

  name = call.routine
  callee = @signatures.get(name.text) else fail name.mistake("there's no routine named {name.text}")
  if call.arguments.size != callee.parameters.size {
    fail name.mistake("{name.text} takes {callee.parameters.size.with_noun("pointer", "pointers")}")
  }

  @graph.calls.push(flow.CallSite { origin: @origin, at: name.at })
  result = callee.result.map(returned => Variable { ..returned, node: @graph.new_node() })
  @graph.pass(@origin, callee.number, callee.origin, result?.node, name.at)
  for position, parameter in callee.parameters {
    argument = @pointer_to(parameter.target, call.arguments[position])
    @graph.pass(argument, callee.number, parameter.node, result?.node, name.at)
  }

  result
}

// The result still has the operand's text, which the caller replaces.
fn Lowering.operate(edit self, take value: Value, operation: Operation) -> Value {
  at = operation.at
  start = operation.start
  match operation.action {
    // A dot works on a record, and on a pointer to one.
    :field(name) => if value is :place(record) and @types.kinds[record.held()] is not :pointer(_) {
      :place(@field(record.address, name, start))
    } else {
      :place(@field(@pointer(value), name, start))
    }
    :element(index) => {
      if value is :place(array) and @types.kinds[array.held()] is :array(element, count) {
        address = @array_element(array, element, count, index, at)
        return :place(Place { address, start, holder: array.holder })
      }

      :place(Place { address: @stepped(@pointer(value), index, at), start })
    }
    :dereference => :place(Place { address: @pointer(value), start })
    :address => match value {
      :pointer(pointer) => fail pointer.mistake("isn't in memory, so it has no address")
      :place(place) => {
        if place.holder is some(number) { @exposed[number] = @types.innermost(place.held()) }
        :pointer(place.address)
      }
    }
    :step(elements) => :pointer(@stepped(@pointer(value), elements, at))
    :cast(target) => :pointer(Pointer { ..@pointer(value), target: @types.resolve(target, at) })
  }
}

fn Lowering.field(edit self, pointer: Pointer, name: Name, start: Size) -> Place {
  from pointer, self

  // The pointer moves by the offset that the layout gave the field.
  claim if succeeds {
    @types.kinds[pointer.target] is :record(number)
      and @types.records[number].fields.get(name.text) is some(field)
      and @graph.last_move(pointer.node, result.address.node)?.distance(0) == field.offset
      and result.address.target == field.held
  }

  record = pointer.target
  :record(number) = @types.kinds[record] else fail pointer.mistake("has no fields")
  fields = @types.records[number].fields
  field = fields.get(name.text)
    else fail name.mistake("{@types.name(record)} has no field named {name.text}")
  is_last_field = fields.position(name.text) == fields.size - 1
  node = @graph.move(pointer.node, :field(record, field.name, field.offset), name.at)
  Place {
    address: Pointer { ..pointer, node, target: field.held },
    start,
    holder: @field_holders.get(field.name.at),
    is_last_field,
  }
}

// Returns the element's address.
fn Lowering.array_element(
  edit self,
  array: Place,
  element: TypeId,
  count: Int?,
  index: Int?,
  at: Size,
) -> Pointer {
  from array
  claim if succeeds {
    @moves_by_elements(array.address.node, result.node, element, count, index)
  }

  if index is some(n) and (n < 0 or count is some(limit) and n >= limit) {
    fail array.mistake("has no element {n}")
  }

  // In C that stands for any number of elements, and only the first would be judged.
  if index is none and count == 1 and array.is_last_field {
    fail array.mistake("has only one element, so write [0] or make it an open array")
  }

  node = @move_by_elements(array.address.node, element, count, index, at)
  Pointer { ..array.address, node, target: element }
}

fn Lowering.stepped(edit self, pointer: Pointer, index: Int?, at: Size) -> Pointer {
  from pointer
  claim if succeeds {
    @moves_by_elements(pointer.node, result.node, pointer.target, none, index)
  }

  if @types.kinds[pointer.target] is :array(_, none) {
    fail pointer.mistake("points to an open array, which has no size to step by")
  }

  Pointer { ..pointer, node: @move_by_elements(pointer.node, pointer.target, none, index, at) }
}

// Whether the latest link moves the pointer by the element's whole size: `index` times, or with no
// index, to every one of the array's elements.
spec fn Lowering.moves_by_elements(
  self,
  from: Node,
  to: Node,
  element: TypeId,
  count: Int?,
  index: Int?,
) -> Bool {
  step = @graph.last_move(from, to) else return false
  stride = @types.measure(element)?.size else return false
  every choice: Int {
    is_inside = count is none or count is some(limit) and 0 <= choice < limit
    step.distance(choice)
      == if index is some(n) { n * stride } else if is_inside { choice * stride } else { none }
  }
}

fn Lowering.move_by_elements(
  edit self,
  from: Node,
  element: TypeId,
  count: Int?,
  index: Int?,
  at: Size,
) -> Node {
  stride = @types.extent(element, at).size
  step: flow.Step = if index is some(n) {
    :element(element, stride, n)
  } else {
    :any_element(element, stride, count)
  }

  @graph.move(from, step, at)
}
