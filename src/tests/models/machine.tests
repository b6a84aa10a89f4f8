// A plain model that runs routines on sets of addresses. It has no graph and no summaries: it goes
// round each loop until nothing is new, and runs a routine again for each address of each argument.
// Its memory has 16 bytes, and addresses wrap around. It relies on no statement combining two
// pointers. The slower model in every_path.tests doesn't.

pub data Expression { start: Start, operations: List<Operation> = [] }

pub type Start =
  | variable(Int)
  | call(routine: Int, arguments: List<Expression>)
  | one_of(addresses: List<Int>)

pub type Operation =
  | move(distances: List<Int>)
  | access(number: Int)
  // The pointer is replaced by the one that it points to. That's any of the assumed ones, or any
  // that has ever been stored under the name.
  | load(assumed: List<Int>, name: Text?)

// Variables are numbered in the order that they come into scope, starting with the parameters.
pub type Statement =
  | evaluate(Expression)
  | assign(variable: Int, Expression)
  | store(place: Expression, name: Text, pointer: Expression)
  | branch(arms: List<List<Statement>>)
  | repeat(List<Statement>)
  | leave_loop
  | next_round
  | leave_routine(Expression?)

// This has a pair for each variable and each address that it can hold.
type State = Set<(Int, Int)>

// The states in which paths leave a block, by each way out.
data Exits {
  onward: State = Set(),
  broke: State = Set(),
  continued: State = Set(),
  returned: Set<Int> = Set(),
}

// A call that follows one parameter from one address, or else only globals and loaded pointers.
data Call { routine: Int, passed: List<(Int, Int)> }

type Machine {
  results: Map<Call, Set<Int>> = Map(),  // This has every call that has been seen.
  accessed: List<Set<Int>>,
  memory: Set<(Text, Int)> = Set(),  // This has each address that has been stored under each name.
  aliases: read Map<Text, Text>,
}

// `accessed` has the addresses that each access gets, in order. `accessed_during` has the same for
// each of the calls from outside.
pub data Outcome {
  accessed: List<List<Int>>,
  accessed_during: List<List<List<Int>>>,
  filled: Set<Text>,
}

// Makes the calls from outside. What's stored under a name's alias counts for that name too.
pub fn run(
  routines: [List<Statement>],
  calls: [Expression],
  access_count: Int,
  aliases: Map<Text, Text>,
) -> Outcome {
  var machine = Machine { accessed: List.filled(access_count, Set<Int>()), aliases }
  accessed = machine.run(routines, calls)

  // Any of the calls may have been made before, so what they store is there already.
  accessed_during = List.filled_by(calls.size, number => machine.run(routines, [calls[number]]))
  Outcome { accessed, accessed_during, filled: Set.of(machine.memory.map(pair => pair.0)) }
}

// Returns the addresses that each access gets. Only the memory is kept from earlier runs.
fn Machine.run(edit self, routines: [List<Statement>], calls: [Expression]) -> List<List<Int>> {
  @results.clear()
  for edit addresses in @accessed { addresses.clear() }
  for call in calls { _ = @evaluate(call, Set()) }
  loop {
    before = copy @results
    stored_count = @memory.size
    for call, _ in before {
      exits = @block(routines[call.routine], Set.of(call.passed))
      @results[call] = exits.returned
    }

    if @results == before and @memory.size == stored_count {
      return @accessed.map(set => set.keys().sorted())
    }
  }
}

fn Machine.block(edit self, block: [Statement], take state: State) -> Exits {
  var exits = Exits { onward: state }
  for statement in block {
    arriving = replace(edit exits.onward, Set())
    match statement {
      :evaluate(expression) => {
        _ = @evaluate(expression, arriving)
        exits.onward = arriving
      }
      :assign(variable, expression) => {
        exits.onward = arriving.filter(pair => pair.0 != variable)
        for address in @evaluate(expression, arriving) { exits.onward.add((variable, address)) }
      }
      :store(place, name, pointer) => {
        _ = @evaluate(place, arriving)
        for address in @evaluate(pointer, arriving) {
          @memory.add((name, address))
          for holder, alias in @aliases {
            if alias == name { @memory.add((holder, address)) }
          }
        }

        exits.onward = arriving
      }
      :branch(arms) => for arm in arms { exits.add(@block(arm, arriving)) }
      :repeat(body) => exits.add(@repeat(body, arriving))
      :leave_loop => exits.broke.add_all(arriving)
      :next_round => exits.continued.add_all(arriving)
      :leave_routine(some(result)) => exits.returned.add_all(@evaluate(result, arriving))
      :leave_routine(none) => {}
    }
  }

  exits
}

fn Exits.add(edit self, other: Exits) {
  @onward.add_all(other.onward)
  @broke.add_all(other.broke)
  @continued.add_all(other.continued)
  @returned.add_all(other.returned)
}

fn Machine.repeat(edit self, body: [Statement], take at_top: State) -> Exits {
  loop {
    round = @block(body, at_top)
    again = round.onward.union(round.continued)
    if again.all(pair => at_top.has(pair)) {
      return Exits { onward: at_top.union(round.broke), returned: round.returned }
    }

    at_top.add_all(again)
  }
}

fn Machine.evaluate(edit self, expression: Expression, state: State) -> Set<Int> {
  var addresses = match expression.start {
    :variable(variable) => Set.of(state.filter(pair => pair.0 == variable).map(pair => pair.1))
    :call(routine, arguments) => @call(routine, arguments, state)
    :one_of(listed) => wrapped(listed)
  }

  for operation in expression.operations {
    match operation {
      :move(distances) =>
        addresses = wrapped(addresses.keys().flat_map(from => distances.map(by => from + by)))
      :access(number) => @accessed[number].add_all(addresses)
      :load(assumed, holder) => {
        addresses = wrapped(assumed)
        for (name, address) in @memory {
          if holder == name { addresses.add(address) }
        }
      }
    }
  }

  addresses
}

// Returns the results that have been found so far. `run` repeats until there are no more.
fn Machine.call(edit self, routine: Int, arguments: [Expression], state: State) -> Set<Int> {
  var returned = copy @results.get_or_insert(Call { routine, passed: [] }, Set())
  for parameter, argument in arguments {
    for address in @evaluate(argument, state) {
      call = Call { routine, passed: [(parameter, address)] }
      returned.add_all(@results.get_or_insert(call, Set()))
    }
  }

  returned
}

fn wrapped(addresses: [Int]) -> Set<Int> { Set.of(addresses.map(address => address.floor_mod(16))) }
