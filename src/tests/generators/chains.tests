// Random programs that move one pointer by fields and byte steps, partly in helpers. The helpers'
// lines can be written out in place of the calls.
import random
import ./moves { Move, Printer, longest_move }

// A helper calls only earlier ones, and a call's tag is the helper's position.
pub type Chain { start: Int, helpers: List<List<Move>>, entry: List<Move>, global_count: Int = 0 }

const helper_count = 3

// A helper has one move or call, several in a row, or branches and loops too.
pub type Helpers = single | straight | tangled

pub fn Chain.new(seed: u32, kind: Helpers) -> Chain {
  var rng = random.new(seed), helpers = List<List<Move>>()
  for _ in 0..helper_count {
    body = match kind {
      :single => List.filled(1, random_move(edit rng, helpers))
      :straight => random_block(edit rng, helpers, depth: 0)
      :tangled => random_block(edit rng, helpers, depth: 1)
    }

    helpers.push(body)
  }

  start = rng.below(16)
  entry = random_block(edit rng, helpers, depth: 2)
  Chain { start, helpers, entry }
}

fn random_move(edit rng: random.Rng, helpers: [List<Move>]) -> Move {
  if not helpers.is_empty() and rng.below(3) > 0 {
    helper = rng.below(helpers.size)
    return :call(helper, helpers[helper])
  }

  distance = 1 + rng.below(longest_move)
  if rng.below(3) > 0 { :field(distance) } else { :bytes(distance) }
}

fn random_block(edit rng: random.Rng, helpers: [List<Move>], depth: Int) -> List<Move> {
  List.filled_by(1 + rng.below(depth + 2), _ => match rng.below(8) {
    0 if depth > 0 => :either(random_block(edit rng, helpers, depth - 1), [])
    1 if depth > 0 => :repeat(random_block(edit rng, helpers, depth - 1))
    else => random_move(edit rng, helpers)
  })
}

// The same program, with stores and loads of two globals among its lines and its helpers'.
pub fn Chain.with_stores(self, seed: u32) -> Chain {
  var rng = random.new(seed), helpers = List<List<Move>>()
  for body in @helpers {
    with_stores = among_stores(body, helpers, edit rng)
    helpers.push(with_stores)
  }

  var entry: List<Move> = [:store(0), :store(1)]
  for _ in 0..2 { entry.append(among_stores(@entry, helpers, edit rng)) }
  Chain { start: @start, helpers, entry, global_count: 2 }
}

// Its calls go to `helpers`, which have their stores already.
fn among_stores(block: [Move], helpers: [List<Move>], edit rng: random.Rng) -> List<Move> {
  var moved = List<Move>()
  for move in block {
    if rng.below(4) == 0 { moved.push(:load(rng.below(2))) }
    moved.push(match move {
      :either(inner, _) => :either(among_stores(inner, helpers, edit rng), [])
      :repeat(inner) => :repeat(among_stores(inner, helpers, edit rng))
      :call(helper, _) => :call(helper, helpers[helper])
      else => move
    })

    if rng.below(4) == 0 { moved.push(:store(rng.below(2))) }
  }

  moved
}

// The same program, in which each of the entry's loops goes round through a global of its own.
pub fn Chain.with_loops_in_memory(self) -> Chain {
  var global_count = @global_count
  entry = loops_in_memory(@entry, edit global_count)
  Chain { ..self, entry, global_count }
}

fn loops_in_memory(block: [Move], edit global_count: Int) -> List<Move> {
  block.flat_map(move => match move {
    :either(inner, _) => List.filled(1, Move.either(loops_in_memory(inner, edit global_count), []))
    :repeat(inner) => {
      top: List<Move> = [:store(global_count), :load(global_count)]
      global_count += 1
      top + loops_in_memory(inner, edit global_count) + top
    }
    else => List.filled(1, move)
  })
}

// The same program, with each helper's lines in place of its calls.
pub fn Chain.written_out(self) -> Chain { Chain { ..self, entry: @without_calls(@entry) } }

fn Chain.without_calls(self, block: [Move]) -> List<Move> {
  var moved = List<Move>()
  for move in block {
    match move {
      :either(inner, _) => moved.push(:either(@without_calls(inner), []))
      :repeat(inner) => moved.push(:repeat(@without_calls(inner)))
      :call(_, body) => {
        moved.append(@without_calls(body))

        // Two reads of a global count together in a loop, but a call's result is a different
        // pointer. So there's still a call, which doesn't move it.
        if @global_count > 0 { moved.push(:call(helper_count, [])) }
      }
      else => moved.push(move)
    }
  }

  moved
}

// Whether the last moves of some straight helper add up to a multiple of the width.
pub fn Chain.has_tail_that_cancels(self, width: Int) -> Bool {
  @helpers.any(body => {
    off_grid = distances(body).filter(distance => distance % width != 0)
    List.filled_by(off_grid.size, first => off_grid[first..].sum()).any(tail => tail % width == 0)
  })
}

fn distances(block: [Move]) -> List<Int> {
  block.flat_map(move => match move {
    :field(distance) | :bytes(distance) => List.filled(1, distance)
    :call(_, body) => distances(body)
    else => panic("the helper isn't straight")
  })
}

// The access that's judged comes last.
pub fn Chain.source(self, width: Int) -> Text { Printer().with_entry(@start, @entry, width) }
