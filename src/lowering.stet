// Checks the names and types in routines, and turns them into a flow graph.
part expressions

import ./flow { Access, Flow, Node }
import ./layout { TypeId, Types }
import ./syntax { Declaration, Direction, Expression, Mistake, Name, Operation, Routine, Statement }

data Variable { node: Node, target: TypeId }

// A point where paths meet. It has a new node for each variable that may differ between them. A
// variable is known by its position in `Lowering.variables`.
data Junction { variables: List<(Int, Node)> }

data Loop { top: Junction, exit: Junction }

type Lowering {
  types: Types,
  graph: Flow = Flow {},
  variables: Map<Str, Variable> = Map(),  // These are the ones in scope, with the innermost last.
  loops: List<Loop> = [],
}

// Whether any path goes on from the end of a statement or a block.
type Ending = goes_on | jumps_away

pub data Program { types: Types, graph: Flow }

pub fn lower(description: syntax.Description) -> Program {
  var lowering = Lowering { types: Types.new(description) }
  for routine in description.routines { lowering.routine(routine) }
  Program { types: take lowering.types, graph: take lowering.graph }
}

fn Lowering.routine(edit self, routine: Routine) {
  from routine

  @variables.clear()
  for parameter in routine.parameters {
    name = parameter.name
    node = @graph.move(flow.root, :assumed(name, parameter.assumption), name.at)
    @declare(name, Variable { node, target: @parameter_target(parameter) })
  }

  _ = @block(routine.body)
}

fn Lowering.parameter_target(edit self, parameter: Declaration) -> TypeId {
  :pointer(target) = parameter.declared
    else fail parameter.name.mistake("a parameter has to be a pointer, so leave others out")
  @types.resolve(target, parameter.name.at)
}

fn Lowering.declare(edit self, name: Name, variable: Variable) {
  from name

  if @variables.has(name.text) { fail name.mistake("{name.text} is already declared") }
  @variables[name.text] = variable
}

fn Lowering.variable(self, name: Name) -> Variable {
  @variables.get(name.text) else fail name.mistake("there's no pointer named {name.text}")
}

fn Lowering.block(edit self, statements: [Statement]) -> Ending {
  from statements

  outer_count = @variables.size
  var ending = Ending.goes_on
  for statement in statements {
    if ending is :jumps_away {
      fail Mistake { at: statement.at, message: "this can never run" }
    }

    ending = @statement(statement)
  }

  while @variables.size > outer_count {
    _ = @variables.swap_remove(@variables.key_at(@variables.size - 1))
  }

  ending
}

fn Lowering.statement(edit self, statement: Statement) -> Ending {
  from statement

  at = statement.at
  match statement.effect {
    :access(direction, place) => @access(direction, @evaluate(place))
    :declare(name, source) => {
      value = @pointer(@evaluate(source))
      @declare(name, Variable { node: value.node, target: value.target })
    }
    :assign(name, source) => {
      target = @variable(name).target
      @variables[name.text] = Variable { node: @pointer_to(target, source), target }
    }
    :branch(arms) => return @branch(arms, @changed_by(statement), at)
    :repeat(body) => @repeat(body, @changed_by(statement), at)
    :leave_loop | :next_round => {
      innermost = @loops.last() else fail Mistake { at, message: "this isn't inside a loop" }
      @arrive(if statement.effect is :leave_loop { innermost.exit } else { innermost.top }, at)
      return :jumps_away
    }
  }

  :goes_on
}

fn Lowering.branch(edit self, arms: [List<Statement>], changed: [Int], at: Size) -> Ending {
  from arms

  before = Junction {
    variables: changed.map(position => (position, @variables.value_at(position).node)),
  }

  after = @junction(changed)
  var ending = Ending.jumps_away
  for arm in arms {
    @depart(before)
    if @block(arm) is :goes_on {
      @arrive(after, at)
      ending = :goes_on
    }
  }

  @depart(after)
  ending
}

// The loop may end each time that it's at the top, as well as by a break.
fn Lowering.repeat(edit self, body: [Statement], changed: [Int], at: Size) {
  from body

  top = @junction(changed)
  exit = @junction(changed)
  @arrive(top, at)
  @depart(top)
  @arrive(exit, at)
  @loops.push(Loop { top, exit })
  if @block(body) is :goes_on { @arrive(top, at) }
  _ = @loops.pop()
  @depart(exit)
}

// The variables in scope that the statement assigns to, at any depth.
fn Lowering.changed_by(self, statement: Statement) -> List<Int> {
  var changed = Set<Int>()
  @collect_changes(statement, edit changed)
  changed.keys()
}

fn Lowering.collect_changes(self, statement: Statement, edit changed: Set<Int>) {
  match statement.effect {
    :assign(name, _) => if @variables.position(name.text) is some(position) {
      changed.add(position)
    }
    :branch(arms) => for arm in arms {
      for inner in arm { @collect_changes(inner, edit changed) }
    }
    :repeat(body) => for inner in body { @collect_changes(inner, edit changed) }
    :access(_, _) | :declare(_, _) | :leave_loop | :next_round => {}
  }
}

fn Lowering.junction(edit self, changed: [Int]) -> Junction {
  Junction { variables: changed.map(position => (position, @graph.new_node())) }
}

fn Lowering.arrive(edit self, junction: Junction, at: Size) {
  for (position, node) in junction.variables {
    @graph.link(@variables.value_at(position).node, node, :join, at)
  }
}

fn Lowering.depart(edit self, junction: Junction) {
  for (position, node) in junction.variables { @variables.value_at(position).node = node }
}
