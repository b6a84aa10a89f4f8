// Checks the names and types in routines, and turns them into a flow graph.
part expressions

import ./flow { Access, Flow, Link, LoopNumber, Node, Step }
import ./layout { TypeId, Types }
import ./syntax {
  Call, Declaration, Direction, Expression, Mistake, Name, Operation, Routine, Statement,
}

data Variable { node: Node, target: TypeId, set_in: LoopNumber = flow.no_loop }

// A position in `Flow.holders`.
type HolderNumber = u32

data Global { held: TypeId, placement: Step, holder: HolderNumber? }

// What a call needs to know of a routine.
data Signature {
  number: u32,  // This is its position in `Flow.routines`.
  // A hidden parameter that's always the address 0. Globals and loaded pointers are a step away
  // from it, so they reach the routine's callers just as its other parameters do.
  origin: Node,
  parameters: List<Variable>,
  result: Variable?,
}

// A point where paths meet. It has a new node for each variable that may differ between them. A
// variable is known by its position in `Lowering.variables`.
data Junction { variables: List<(Int, Node)> }

data Loop { top: Junction, exit: Junction }

type Lowering {
  types: Types,
  has_stores: Bool,  // Without any, following them would only cost time.
  graph: Flow = Flow {},
  variables: Map<Str, Variable> = Map(),  // These are the ones in scope, with the innermost last.
  loops: List<Loop> = [],
  loop_count: LoopNumber = 0,
  loop_inputs: Map<(LoopNumber, Node), Str> = Map(),  // The variable that a loop reads a node by.
  last_arrivals: List<Node?> = [],  // For a junction's node, this is the last one linked to it.
  signatures: Map<Str, Signature> = Map(),
  globals: Map<Str, Global> = Map(),
  field_holders: Map<Size, HolderNumber> = Map(),  // A field is known by where it's declared.
  exposed: Map<HolderNumber, TypeId> = Map(),  // If its address is taken, the type that it holds.
  // For each type of pointer, this is where the stores that name no holder meet.
  unnamed_stores: Map<TypeId, Node> = Map(),
  // These two belong to the routine that's being lowered.
  origin: Node = flow.root,
  result: Variable? = none,
}

// Whether any path goes on from the end of a statement or a block.
type Ending = goes_on | jumps_away

pub data Program { types: Types, graph: Flow }

pub fn lower(description: syntax.Description) -> Program {
  var lowering = Lowering {
    types: Types.new(description),
    has_stores: description.routines.any(routine => syntax.has_store(routine.body)),
  }

  lowering.declare_fields()
  for global in description.globals { lowering.declare_global(global) }
  for routine in description.routines { lowering.declare_routine(routine) }
  for routine in description.routines { lowering.routine(routine) }
  lowering.share_unnamed_stores()
  Program { types: take lowering.types, graph: take lowering.graph }
}

fn Lowering.declare_fields(edit self) {
  for record in @types.records {
    for _, field in record.fields {
      if @types.kinds[@types.innermost(field.held)] is not :pointer(_) { continue }
      @field_holders[field.name.at] =
        @graph.add_holder(record.name.text, field.name, field.points_at)
    }
  }
}

fn Lowering.declare_global(edit self, global: Declaration) {
  from global

  name = global.name
  if @globals.has(name.text) { fail name.mistake("{name.text} is already declared") }
  held = @types.resolve(global.declared, name.at)
  natural = Step.placed(name, held, @types.extent(held, name.at).alignment)
  @globals[name.text] = if global.declared.holds_pointers() {
    Global { held, placement: natural, holder: @graph.add_holder(none, name, global.clause) }
  } else if global.clause is :assumed(assumption) {
    Global { held, placement: :assumed(name, assumption), holder: none }
  } else {
    Global { held, placement: natural, holder: none }
  }
}

fn Lowering.declare_routine(edit self, routine: Routine) {
  from routine

  name = routine.name
  if @signatures.has(name.text) {
    fail name.mistake("there's already a routine named {name.text}")
  }

  first_link = @graph.links.size
  var parameters = List<Variable>()
  for parameter in routine.parameters { parameters.push(@parameter(parameter, routine.is_entry)) }
  result = if routine.result_target is some(written) {
    Variable { node: @graph.new_node(), target: @types.resolve(written, name.at) }
  } else {
    none
  }

  origin = @graph.new_node()
  if routine.is_entry {
    @graph.link(flow.root, origin, :join, name.at)
    @graph.entries[name.text] = flow.Entry { first_link, end_link: @graph.links.size }
  }

  @signatures[name.text] = Signature {
    number: u32(@graph.routines.size),
    origin,
    parameters,
    result,
  }

  @graph.routines.push(flow.Routine {
    name: name.text,
    parameters: parameters.map(parameter => parameter.node),
    exit: result?.node,
  })
}

fn Lowering.parameter(edit self, parameter: Declaration, is_entry: Bool) -> Variable {
  from parameter

  name = parameter.name
  :pointer(target) = parameter.declared
    else fail name.mistake("a parameter has to be a pointer, so leave others out")
  if not is_entry and parameter.clause is :assumed(_) {
    fail name.mistake("only an entry takes assumptions, since a routine gets what its callers pass")
  }

  node = if is_entry {
    @graph.move(flow.root, :assumed(name, parameter.clause.assumption()), name.at)
  } else {
    @graph.new_node()
  }

  Variable { node, target: @types.resolve(target, name.at) }
}

fn Lowering.routine(edit self, routine: Routine) {
  from routine

  name = routine.name
  signature = @signatures[name.text]
  @origin = signature.origin
  @result = signature.result
  @variables.clear()
  for position, parameter in routine.parameters {
    @declare(parameter.name, signature.parameters[position])
  }

  @graph.routines[signature.number].first_link = @graph.links.size
  if @block(routine.body) is :goes_on and @result is not none {
    fail name.mistake("{name.text} can end without returning a pointer")
  }

  @graph.routines[signature.number].end_link = @graph.links.size
}

// Only once all the routines are lowered is it known which holders such a store can reach.
fn Lowering.share_unnamed_stores(edit self) {
  for number, pointer in @exposed {
    stores = @unnamed_stores.get(pointer) else continue
    holder = @graph.holders[number]
    @graph.link(stores, holder.contents, :join, holder.name.at)
  }
}

fn Lowering.declare(edit self, name: Name, variable: Variable) {
  from name

  if @variables.has(name.text) or @globals.has(name.text) {
    fail name.mistake("{name.text} is already declared")
  }

  @variables[name.text] = variable
}

fn Lowering.variable(self, name: Name) -> Variable {
  @variables.get(name.text) else fail name.mistake("there's no pointer named {name.text}")
}

// A loop gets a different node from each outer variable, even if two hold the same value. Otherwise
// a branch before the loop that sets one of them would change which of its paths count together.
fn Lowering.read_variable(edit self, name: Name) -> Variable {
  from name

  variable = @variable(name)
  number = @graph.current_loop
  if number == flow.no_loop
      or variable.set_in == number
      or @loop_inputs.get_or_insert((number, variable.node), name.text) == name.text {
    return variable
  }

  node = @graph.new_node()
  @graph.links.push(Link { from: variable.node, to: node, passage: :join, at: name.at })
  @variables[name.text] = Variable { ..variable, node }
  @variables[name.text]
}

fn Lowering.block(edit self, statements: [Statement]) -> Ending {
  from statements

  outer_count = @variables.size
  var ending = Ending.goes_on
  for statement in statements {
    if ending is :jumps_away {
      fail Mistake { at: statement.at, message: "this can never run" }
    }

    ending = @statement(statement)
  }

  while @variables.size > outer_count {
    _ = @variables.swap_remove(@variables.key_at(@variables.size - 1))
  }

  ending
}

fn Lowering.statement(edit self, statement: Statement) -> Ending {
  from statement

  at = statement.at
  match statement.effect {
    :access(direction, place) => @access(direction, @evaluate(place).into_place())
    :store(place, source) => @store(@evaluate(place).into_place(), source)
    :declare(name, source) => {
      Pointer { node, target, .. } = @pointer(@evaluate(source))
      @declare(name, Variable { node, target, set_in: @graph.current_loop })
    }
    :assign(name, source) => {
      if @globals.has(name.text) { fail name.mistake("{name.text} is in memory, so use write") }
      target = @variable(name).target
      @variables[name.text] = Variable {
        node: @pointer_to(target, source),
        target,
        set_in: @graph.current_loop,
      }
    }
    :branch(arms) => return @branch(arms, @changed_by(statement), at)
    :repeat(body) => @repeat(body, @changed_by(statement), at)
    :leave_loop | :next_round => {
      innermost = @loops.last() else fail Mistake { at, message: "this isn't inside a loop" }
      @arrive(if statement.effect is :leave_loop { innermost.exit } else { innermost.top }, at)
      return :jumps_away
    }
    :call(call) => _ = @call(call)
    :leave_routine(returned) => {
      @leave_routine(returned, at)
      return :jumps_away
    }
  }

  :goes_on
}

fn Lowering.leave_routine(edit self, returned: Expression?, at: Size) {
  from returned

  match (returned, @result) {
    (some(source), some(result)) =>
      @graph.link(@pointer_to(result.target, source), result.node, :join, at)
    (none, none) => {}
    (none, some(_)) => fail Mistake { at, message: "this routine has to return a pointer" }
    (some(_), none) => fail Mistake {
      at,
      message: "this routine isn't declared to return a pointer",
    }
  }
}

fn Lowering.branch(edit self, arms: [List<Statement>], changed: [Int], at: Size) -> Ending {
  from arms

  before = Junction {
    variables: changed.map(position => (position, @variables.value_at(position).node)),
  }

  after = @junction(changed)
  var ending = Ending.jumps_away
  for arm in arms {
    @depart(before)
    if @block(arm) is :goes_on {
      @arrive(after, at)
      ending = :goes_on
    }
  }

  @depart(after)
  ending
}

// The loop may end each time that it's at the top, as well as by a break.
fn Lowering.repeat(edit self, body: [Statement], changed: [Int], at: Size) {
  from body

  top = @junction(changed)
  exit = @junction(changed)
  @arrive(top, at)
  @depart(top)
  if @loops.is_empty() {
    @loop_count += 1
    @graph.current_loop = @loop_count
  }

  @arrive(exit, at)
  @loops.push(Loop { top, exit })
  if @block(body) is :goes_on { @arrive(top, at) }
  _ = @loops.pop()
  if @loops.is_empty() { @graph.current_loop = flow.no_loop }
  @depart(exit)
}

// The variables in scope that the statement assigns to, at any depth.
fn Lowering.changed_by(self, statement: Statement) -> List<Int> {
  var changed = Set<Int>()
  @collect_changes(statement, edit changed)
  changed.keys()
}

fn Lowering.collect_changes(self, statement: Statement, edit changed: Set<Int>) {
  match statement.effect {
    :assign(name, _) => if @variables.position(name.text) is some(position) {
      changed.add(position)
    }
    :branch(arms) => for arm in arms {
      for inner in arm { @collect_changes(inner, edit changed) }
    }
    :repeat(body) => for inner in body { @collect_changes(inner, edit changed) }
    :access(_, _)
      | :store(_, _)
      | :declare(_, _)
      | :leave_loop
      | :next_round
      | :call(_)
      | :leave_routine(_) => {}
  }
}

fn Lowering.junction(edit self, changed: [Int]) -> Junction {
  Junction { variables: changed.map(position => (position, @graph.new_node())) }
}

// A variable that hasn't changed since the last arrival needs no new link. Otherwise a loop with
// many variables and many breaks would have a link for each pair.
fn Lowering.arrive(edit self, junction: Junction, at: Size) {
  @last_arrivals.grow_to(@graph.node_count, none)
  for (position, node) in junction.variables {
    current = @variables.value_at(position).node
    if replace(edit @last_arrivals[node], current) != current {
      @graph.link(current, node, :join, at)
    }
  }
}

fn Lowering.depart(edit self, junction: Junction) {
  for (position, node) in junction.variables { @variables.value_at(position).node = node }
}
