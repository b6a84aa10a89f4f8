import ../tests/generators/callers { Callers }
import ../tests/generators/chains { Chain }
import ../tests/generators/samples { Sample }
import ../tests/helpers/blames {
  all_causes, blamed, blamed_in_chain, blamed_on, in_any_order, last_blames,
}
import ../tests/helpers/judgments { Label, judge }
import ../verdict { Verdict }

// The causes of a 4-byte access through `word`. The statements can store pointers in g and h.
fn blamed_through_memory(body: Str, word: Str, routines: Str = "") -> Text {
  blamed("""
    global g: *u8 at 0 mod 4  global h: *u8 at 0 mod 4  {routines}
    entry e(p: *u8 at 0 mod 4, q: *u8 at 2 mod 4) \{ {body} read *({word} as *u32) }
    """)
}

test "each store is judged by itself, and a safe one adds no cause" {
  expect blamed_through_memory("write g = p + 2  write g = p + 1", "g + 6") == "6x1 1x1"
  expect blamed_through_memory("write g = q + 2 + 1  write h = p + 3", "g") == "1x1"
  expect blamed_through_memory("write g = q  write h = g + 1", "h") == "1x1 q"
}

test "a cause is traced through a helper that returns a stored pointer" {
  get = `routine get() -> *u8 { return g + 6 }`
  expect blamed_through_memory("write g = p + 2  write g = p + 1", "get()", get) == "6x1 1x1"
}

test "a pointer that comes back to where it was taken from is going round a loop" {
  // As offsets, the two steps of 6 and 2 would cancel.
  expect blamed_through_memory("write h = g + 6", "h + 2 + 1") == "1x1 2x1"
  expect blamed_through_memory("write h = g + 6  write g = h", "h + 2 + 1") == "1x1 2x1 6x1"
  expect blamed_through_memory("write *&g = g + 6", "g + 1 + 3") == "6x1"
  expect blamed_through_memory("write g = q  write g = g + 1 + 3", "g") == "q"
}

test "a helper's step is a stride only for the call that's on a loop through memory" {
  put = `routine put(p: *u8) { write g = p + 6 }`
  expect blamed_through_memory("put(q)  put(g)", "g", put) == "6x1"

  get = `routine get() -> *u8 { return g + 6 }`
  expect blamed_through_memory("write g = get()", "get() + 2", get) == "6x1"
}

test "a loop through memory is followed into a helper's helper" {
  put = `routine put(p: *u8) { inner(p) }  routine inner(p: *u8) { write g = p + 6 }`
  expect blamed_through_memory("put(g)", "g + 1 + 3", put) == "6x1"

  get = `routine get() -> *u8 { return inner() }  routine inner() -> *u8 { return g + 6 }`
  expect blamed_through_memory("write g = get()", "g + 1 + 3", get) == "6x1"
}

test "another entry's loop through memory doesn't change the causes of a call's result" {
  keep = `routine keep(p: *u8) -> *u8 { p += 6  write g = p  return p }`
  other = each("", `entry other() { keep(g) }`, `entry other() { write g = keep(g) }`)
  expect blamed_through_memory("", "keep(q) + 1", keep + other) == "1x1"
}

test "a helper that two stores share doesn't join them in a loop" {
  same = `routine same(p: *u8) -> *u8 { return p }`
  body = "write h = same(g + 6)  write g = same(p)"
  expect blamed_through_memory(body, "h + 2 + 1", same) == "1x1 2x1"
}

test "inside a loop, two reads of a stored pointer count together, as one pointer's paths do" {
  branch = `p = g  if { p = g + 6 } read *(p + 2 + 1 as *u32)`
  before = `global g: *u8 at stored  entry e(p: *u8 at 0 mod 4) { write g = p`
  expect blamed("{before} {branch} }") == "1x1 2x1"
  expect blamed("{before} loop \{ {branch} } }") == "1x1 2x1 6x1"
}

test "a weak assumption doesn't merge the stores that a loop reads" {
  body = each(`read *(g + 6 + 1 as *u32)`, `loop { read *(g + 6 + 1 as *u32) }`)
  expect blamed("global g: *u8  entry e(p: *u8 at 0 mod 4) \{ write g = p + 2  {body} }")
    == "1x1 6x1 g"
}

test "a helper with stores is blamed just as if its lines were written out" (seed: u32) {
  set_time_limit(120s)
  chain = Chain.new(seed, :single).with_stores(seed +% 1)
  for width in [2, 4, 8] {
    expect blamed_in_chain(chain, width) == blamed_in_chain(chain.written_out(), width)
  }
}

test "a loop through memory is blamed just as one that's written with loop" (seed: u32) {
  set_time_limit(120s)
  chain = Chain.new(seed, each(chains.Helpers.all))
  for width in [2, 4, 8] {
    expect blamed_in_chain(chain.with_loops_in_memory(), width) == blamed_in_chain(chain, width)
  }
}

test "stores in a global are blamed just as callers are" (seed: u32) {
  set_time_limit(120s)
  program = Callers.new(seed, each(callers.Strides.all))
  expect in_any_order(all_causes(program.source(by_global: true))) == blamed_on(program)
}

test "a safe store changes neither the causes, nor their order, nor their paths" (seed: u32) {
  set_time_limit(120s)
  program = Callers.new(seed, each(callers.Strides.all))
  for start in 0..program.width {
    larger = program.with_caller(seed +% 1, start)
    if not blamed_on(larger.last_alone()).is_empty() { continue }
    for limit in [1, 99] {
      expect last_blames(larger.source(by_global: true), 1, limit)
        == last_blames(program.source(by_global: true), 1, limit)
    }
  }
}

test "under an entry, neither another's steps nor the assumptions of one that it calls are blamed" {
  source = `
    entry a(p: *u8 at 0 mod 4) { get(p + 1) }
    entry b(q: *u8 at 2 mod 4) { a(q + 3) }
    entry get(r: *u8) { read *(r as *u32) }
    `
  expect blamed(source, entry: "a") == "1x1"
  expect blamed(source, entry: "b") == "1x1 3x1 q"
  expect blamed(source, entry: "get") == "r"
  expect blamed(source, limit: 1, entry: "a") == "1x1"
}

test "another entry's step is blamed where it's stored, and not where it's passed" {
  source = `
    global g: *u8 at stored
    routine put(p: *u8) { write g = p  get(p) }
    entry a(p: *u8 at 0 mod 4) { put(p + 1) }
    entry b(p: *u8 at 0 mod 4) { put(p + 2) }
    entry c() { get(g) }
    routine get(p: *u8) { read *(p as *u32) }
    `
  expect blamed(source, entry: "a") == "1x1"
  expect blamed(source, entry: "c") == "1x1 2x1"
}

test "a caller has the causes that it would have alone, in the same order" (seed: u32) {
  set_time_limit(120s)
  program = Callers.new(seed, each(callers.Strides.all))
  for number in 0..program.count() {
    alone = program.source(only: number)
    for limit in [1, 99] {
      expect blamed(program.source(), limit, entry: "e{number}") == blamed(alone, limit)
    }
  }
}

test "a global gives each entry the causes of all the stores" (seed: u32) {
  set_time_limit(120s)
  program = Callers.new(seed, each(callers.Strides.all))
  source = program.source(by_global: true)
  for number in 0..program.count() {
    expect last_blames(source, 1, entry: "e{number}") == last_blames(source, 1)
  }
}

// An entry that leads to all of a sample's routines.
fn sample_entry(name: Str, starts: [u8]) -> Text {
  "entry {name}(p: *u8 at {starts[0] % 16} mod 16, q: *u8 at {starts[1] % 16} mod 16) "
    + "\{ r2(p, q) }\n"
}

test "if nothing is stored, another entry changes no cause or path, even by calling this one" (
  seed: u32,
  starts: [u8; 4],
) {
  set_time_limit(120s)
  sample = Sample.new(seed)
  alone = sample.routines_source() + sample_entry("mine", starts[..2])
  others = sample_entry("other", starts[2..])
    + `entry outer(p: *u8) { loop { p = r1(p, p) } mine(p, p + 1) }`
  count = sample.widths.size
  expect last_blames(alone + others, count, entry: "mine") == last_blames(alone, count)
}

// The verdicts of the first few accesses, each with its causes in no particular order.
fn first_causes(source: Str, count: Int, entry: Str?) -> List<(Verdict, Set<Label>)> {
  judge(source, 99, entry)
    .first_items(count)
    .map(finding => (finding.verdict, Set.of(finding.blame.labels())))
}

test "with stores, it's as if the other entry had its own copy of each routine" (
  seed: u32,
  starts: [u8; 4],
) {
  set_time_limit(120s)
  sample = Sample.new(seed, has_stores: true)
  source = sample.routines_source() + sample_entry("mine", starts[..2])
  other = sample_entry("other", starts[2..])
  first_routine = source.find_bytes("routine r0(") else panic("the routines come last")
  var copies = "{sample.routines_source()[first_routine..]}{other}"
  for n in 0..3 { copies = copies.replace("r{n}(", "copy{n}(") }
  count = sample.widths.size
  expect first_causes(source + other, count, entry: "mine")
    == first_causes(source + copies, count, entry: none)
}
