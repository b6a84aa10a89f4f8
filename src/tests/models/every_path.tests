// A slow model that runs a random sample. It tries every path with every combination of values, and
// runs a routine again for each pair of arguments. It shares nothing with the analysis, nor with
// the faster model in machine.tests.
import ../generators/samples { Move, Sample, Statement }

// The model's memory has 16 bytes, and addresses wrap around. A pointer is dyed once it has taken
// the move that's being watched.
pub data Pointer { address: Int, is_dyed: Bool = false }

type State = [Pointer; 2]

// The states in which paths leave a block, by each way out.
data Exits {
  onward: Set<State> = Set(),
  broke: Set<State> = Set(),
  continued: Set<State> = Set(),
  returned: Set<Pointer> = Set(),
}

type Run {
  watched_move: Int?,
  results: Map<(Int, State), Set<Pointer>> = Map(),  // This has every call that has been seen.
  accessed: List<Set<Pointer>>,
  memory: List<Set<Pointer>> = List.filled(2, Set.of([Pointer { address: 0 }])),
}

// Returns every pointer that each access can get.
pub fn run(sample: Sample, watched_move: Int? = none) -> List<Set<Pointer>> {
  var model = Run { watched_move, accessed: List.filled(sample.widths.size, Set<Pointer>()) }
  model.results[(sample.routines.size - 1, [Pointer { address: 0 }; 2])] = Set()
  loop {
    before = copy model.results
    memory = copy model.memory
    for (routine, arguments), _ in before {
      exits = model.block(sample, sample.routines[routine], Set.of([arguments]))
      model.results[(routine, arguments)] = exits.returned
    }

    if model.results == before and model.memory == memory { return model.accessed }
  }
}

fn Run.block(edit self, sample: Sample, block: [Statement], take states: Set<State>) -> Exits {
  var exits = Exits { onward: states }
  for statement in block {
    arriving = replace(edit exits.onward, Set())
    match statement {
      :branch(first, second) => {
        exits.add(@block(sample, first, arriving))
        exits.add(@block(sample, second, arriving))
      }
      :repeat(body) => exits.add(@repeat(sample, body, arriving))
      else => for state in arriving { @simple(sample, statement, state, edit exits) }
    }
  }

  exits
}

fn Exits.add(edit self, other: Exits) {
  @onward.add_all(other.onward)
  @broke.add_all(other.broke)
  @continued.add_all(other.continued)
  @returned.add_all(other.returned)
}

fn Run.repeat(edit self, sample: Sample, body: [Statement], take at_top: Set<State>) -> Exits {
  loop {
    round = @block(sample, body, at_top)
    again = round.onward.union(round.continued)
    if again.all(state => at_top.has(state)) {
      return Exits { onward: at_top.union(round.broke), returned: round.returned }
    }

    at_top.add_all(again)
  }
}

fn Run.simple(edit self, sample: Sample, statement: Statement, state: State, edit exits: Exits) {
  match statement {
    :access(number, variable) => {
      @accessed[number].add(state[variable])
      exits.onward.add(state)
    }
    :duplicate(to, from) => exits.onward.add(assigned(state, to, state[from]))
    :move(to, from, n) => for address in destinations(sample.moves[n], state[from].address) {
      keeps_dye = state[from].is_dyed and sample.moves[n] is not :global(_, _)
      moved = Pointer { address: address.floor_mod(16), is_dyed: keeps_dye or @watched_move == n }
      exits.onward.add(assigned(state, to, moved))
    }
    :store(number, global, from) => {
      @access_global(number)
      @memory[global].add(state[from])
      exits.onward.add(state)
    }
    :load(number, to, global) => {
      @access_global(number)
      for pointer in @memory[global] { exits.onward.add(assigned(state, to, pointer)) }
    }
    :call(to, routine, first, second) => for result in @results.get_or_insert(
      (routine, [state[first], state[second]]),
      Set(),
    ) {
      exits.onward.add(assigned(state, to, result))
    }
    :jump(:leave_loop) => exits.broke.add(state)
    :jump(:next_round) => exits.continued.add(state)
    :jump(:leave_routine(variable)) => exits.returned.add(state[variable])
    :branch(_, _) | :repeat(_) => panic("the caller handles these")
  }
}

// A global that holds a pointer is aligned to 4.
fn Run.access_global(edit self, number: Int) {
  for address in 0..16 by 4 { @accessed[number].add(Pointer { address }) }
}

fn assigned(take state: State, variable: Int, pointer: Pointer) -> State {
  state[variable] = pointer
  state
}

pub fn destinations(move: Move, address: Int) -> List<Int> {
  match move {
    :field(offset) => [address + offset]
    :step(stride, count) => [address + stride * count]
    :any_element(stride, count) => List.filled_by(count, index => address + stride * index)
    :global(remainder, modulus) => List.filled_by(4, n => remainder + modulus * n)
  }
}
