// Random programs that move one pointer by fields and byte steps, partly in helpers. Each can be
// printed with its calls, or with the helpers' lines written out in their place.
import random

type Part =
  | field(offset: Int)
  | bytes(count: Int)
  | call(helper: Int)
  | maybe(List<Part>)
  | repeat(List<Part>)
  | store(global: Int)
  | load(global: Int)

// A helper calls only earlier ones. The globals are `at stored`.
pub type Chain { start: Int, helpers: List<List<Part>>, entry: List<Part>, global_count: Int = 0 }

const helper_count = 3
const longest_move = 7

// A helper has one move or call, several in a row, or branches and loops too.
pub type Helpers = single | straight | tangled

pub fn Chain.new(seed: u32, kind: Helpers) -> Chain {
  var rng = random.new(seed)
  helpers = List.filled_by(helper_count, earlier => match kind {
    :single => List.filled(1, random_move(edit rng, earlier))
    :straight => random_block(edit rng, earlier, depth: 0)
    :tangled => random_block(edit rng, earlier, depth: 1)
  })

  Chain { start: rng.below(16), helpers, entry: random_block(edit rng, helper_count, depth: 2) }
}

fn random_move(edit rng: random.Rng, helpers: Int) -> Part {
  if helpers > 0 and rng.below(3) > 0 { return :call(rng.below(helpers)) }
  distance = 1 + rng.below(longest_move)
  if rng.below(3) > 0 { :field(distance) } else { :bytes(distance) }
}

fn random_block(edit rng: random.Rng, helpers: Int, depth: Int) -> List<Part> {
  List.filled_by(1 + rng.below(depth + 2), _ => match rng.below(8) {
    0 if depth > 0 => :maybe(random_block(edit rng, helpers, depth - 1))
    1 if depth > 0 => :repeat(random_block(edit rng, helpers, depth - 1))
    else => random_move(edit rng, helpers)
  })
}

// The same program, with stores and loads of two globals among its lines and its helpers'.
pub fn Chain.with_stores(self, seed: u32) -> Chain {
  var rng = random.new(seed), entry: List<Part> = [:store(0), :store(1)]
  for _ in 0..2 { entry.append(among_stores(@entry, edit rng)) }
  helpers = @helpers.map(body => among_stores(body, edit rng))
  Chain { start: @start, helpers, entry, global_count: 2 }
}

fn among_stores(block: [Part], edit rng: random.Rng) -> List<Part> {
  var parts = List<Part>()
  for part in block {
    if rng.below(4) == 0 { parts.push(:load(rng.below(2))) }
    parts.push(match part {
      :maybe(inner) => :maybe(among_stores(inner, edit rng))
      :repeat(inner) => :repeat(among_stores(inner, edit rng))
      else => part
    })

    if rng.below(4) == 0 { parts.push(:store(rng.below(2))) }
  }

  parts
}

// The same program, in which each of the entry's loops goes round through a global of its own.
pub fn Chain.with_loops_in_memory(self) -> Chain {
  var global_count = @global_count
  entry = loops_in_memory(@entry, edit global_count)
  Chain { ..self, entry, global_count }
}

fn loops_in_memory(block: [Part], edit global_count: Int) -> List<Part> {
  block.flat_map(part => match part {
    :maybe(inner) => List.filled(1, Part.maybe(loops_in_memory(inner, edit global_count)))
    :repeat(inner) => {
      top: List<Part> = [:store(global_count), :load(global_count)]
      global_count += 1
      top + loops_in_memory(inner, edit global_count) + top
    }
    else => List.filled(1, part)
  })
}

// Whether the last moves of some straight helper add up to a multiple of the width.
pub fn Chain.has_tail_that_cancels(self, width: Int) -> Bool {
  @helpers.any(body => {
    moves = @distances(body).filter(distance => distance % width != 0)
    List.filled_by(moves.size, first => moves[first..].sum()).any(tail => tail % width == 0)
  })
}

fn Chain.distances(self, block: [Part]) -> List<Int> {
  block.flat_map(part => match part {
    :field(distance) | :bytes(distance) => List.filled(1, distance)
    :call(n) => @distances(@helpers[n])
    :maybe(_) | :repeat(_) | :store(_) | :load(_) => panic("the helper isn't straight")
  })
}

// The access that's judged comes last. The field at offset n is named fn.
pub fn Chain.source(self, width: Int, is_written_out: Bool) -> Text {
  var out = ""
  for n in 1..=longest_move {
    out.add("packed record F{n} \{ before: [u8; {n}], f{n}: u8 }\n")
  }

  for n in 0..@global_count { out.add("global g{n}: *u8 at stored\n") }
  var routines = "entry e(p: *u8 at {@start} mod 16) \{ {@lines(@entry, is_written_out)} "
  routines.add("read *(p as *u{8 * width}) }\n")

  // A helper that nothing calls is left out, since its own calls would be refused.
  for n, body in reverse @helpers {
    if not routines.contains("h{n}(") { continue }
    routines.insert(0, "routine h{n}(p: *u8) -> *u8 \{ {@lines(body, is_written_out)} return p }\n")
  }

  out + routines + `routine same(p: *u8) -> *u8 { return p }`
}

fn Chain.lines(self, block: [Part], is_written_out: Bool) -> Text {
  block
    .map(part => match part {
      :field(n) => "p = &(p as *F{n}).f{n}"
      :bytes(count) => "p += {count}"
      :call(n) if not is_written_out => "p = h{n}(p)"
      // Two reads of a global count together in a loop, but a call's result is a different pointer.
      :call(n) if @global_count > 0 => "{@lines(@helpers[n], is_written_out)}  p = same(p)"
      :call(n) => @lines(@helpers[n], is_written_out)
      :store(n) => "write g{n} = p"
      :load(n) => "p = g{n}"
      :maybe(inner) => "if \{ {@lines(inner, is_written_out)} }"
      :repeat(inner) => "loop \{ {@lines(inner, is_written_out)} }"
    })
    .join("\n")
}
