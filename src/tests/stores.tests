// A pointer that's stored is followed to wherever it's read back. refusals.tests has the places
// that stay empty.
import server/scenarios { run_command, write_file }
import /src/main { with_file }
import ./generators/callers { Callers }
import ./generators/chains { Chain }
import ./helpers/blames {
  all_causes, blamed, blamed_in_chain, blamed_on, in_any_order, last_blames,
}
import ./helpers/commands { problems, refusal, run_on, success }
import ./helpers/verdicts { word_verdicts }

const pair = `record Pair { a: *u8 at 0 mod 4, b: [[*u8; 2]; 2] at 0 mod 4 }  `

// The verdicts of reads through both of a Pair's fields, which come before these statements.
fn verdicts_of_pair(body: Str, routines: Str = "") -> Text {
  word_verdicts("""
    {pair} {routines}
    entry get(s: *Pair) \{ read *(s.a as *u32)  read *(s.b[0][0] as *u32) }
    entry put(t: *Pair, p: *u8 at 0 mod 4) \{ {body} }
    """)
}

// The lines of the report that label the receiver's access, and that say what to do instead.
fn advice(source: Str) -> List<Text> {
  write_file("in", source)
  run_command("in").stdout
    .lines()
    .filter(line => line.contains(": read *(p as ") or line.starts_with("  instead: "))
    .map(line => "{line}")
}

// The causes of a 4-byte access through `word`. The statements can store pointers in g and h.
fn blamed_through_memory(body: Str, word: Str, routines: Str = "") -> Text {
  blamed("""
    global g: *u8 at 0 mod 4  global h: *u8 at 0 mod 4  {routines}
    entry e(p: *u8 at 0 mod 4, q: *u8 at 2 mod 4) \{ {body} read *({word} as *u32) }
    """)
}

// Which reads get a stored pointer.

test "a read gets what's assumed, and any store to that field of any record or element" {
  expect verdicts_of_pair("write t.a = p + 4  write t.b[1][1]") == "safe safe"
  expect verdicts_of_pair("write t.a = p + 1  write t.a = p") == "uncertain safe"
  expect verdicts_of_pair("write t[3].b[1][*] = p + 1") == "safe uncertain"
  expect verdicts_of_pair("write t.a = t.b[1][0]  write t.b[0][1] = p + 2") == "uncertain uncertain"
}

test "a store by another route counts for the holders whose address is taken" {
  store = each("write *(p as **u8) = p + 1", "write (*(p as *[*u8; 2]))[1] = p + 1")
  for (taken, expected) in [
    ("", "safe safe"),
    ("let x = &t.a", "uncertain safe"),
    ("let x = &t.b", "safe uncertain"),
    ("let x = &t.b[1]", "safe uncertain"),
    ("let x = &t.b[1][*]  let y = &t.a as *u16", "uncertain uncertain"),
    ("let x = &*t  let y = &t.a[1]  let z = &*t.b[0][0]", "safe safe"),
  ] {
    expect verdicts_of_pair("{store}  {taken}") == expected
  }

  expect verdicts_of_pair(store, `routine spare(t: *Pair) -> **u8 { return &t.a }`)
    == "uncertain safe"
}

test "a store by name, or as another type, reaches no other holder" {
  expect verdicts_of_pair("let x = &t.a  let y = &t.b  write t.a = p + 1") == "uncertain safe"
  expect verdicts_of_pair("write *(&t.a as **i8) = p + 1 as *i8") == "safe safe"
}

test "a store counts however deeply it's nested" {
  expect verdicts_of_pair(`loop { if {} else { write t.a = p + 1 } }`) == "uncertain safe"
}

test "a stored pointer is returned to each caller, and isn't mixed with their arguments" {
  expect word_verdicts(`
    global g: *u8 at 0 mod 4
    routine swap(p: *u8) -> *u8 { write g = p  return g }
    routine keep(p: *u8) -> *u8 { write g = p  return p }
    routine outer() -> *u8 { return swap(g) + 1 }
    entry e(p: *u8 at 0 mod 4) {
      read *(keep(p + 2) as *u32)  read *(keep(p) as *u32)
      read *(swap(p) as *u32)  read *(outer() as *u32)
    }
    `)
    == "misaligned safe uncertain misaligned"
}

test "a header that's stripped by a store is followed" with scenarios {
  source = `
    record Buffer { data: *u8 at 0 mod 4 }
    routine pull(b: *Buffer) { write b.data = b.data + 14 }
    entry receive(b: *Buffer at 0 mod 4) {
      pull(b)
      read *(b.data as *u16)
      read *(b.data as *u32)
    }
    `
  expect run_on(source) == problems("""
    a.align:2: safe: read b.data (4 bytes at 0 mod 4)
    a.align:2: safe: write b.data (4 bytes at 0 mod 4)
    a.align:5: safe: read b.data (4 bytes at 0 mod 4)
    a.align:5: safe: read *(b.data as *u16) (2 bytes at 0 mod 2)
    a.align:6: safe: read b.data (4 bytes at 0 mod 4)
    a.align:6: uncertain: read *(b.data as *u32) (4 bytes at 0 or 2 mod 4)
      cause: a step of 14 bytes
        path: from line 2, stored in Buffer.data on line 2
      instead: read u16 at +0, u16 at +2
    6 accesses: 5 safe, 0 misaligned, 1 uncertain
    """)
}

test "a store by another route is named by the field that it was taken from" with scenarios {
  source = `
    record Pair { a: *u8 at 0 mod 4, b: *u8 at 0 mod 4 }
    global spare: [u8; 64] at 0 mod 4
    routine fill(out: **u8) { write *out = &spare[2] }
    entry start(p: *Pair at 0 mod 4) {
      fill(&p.a)
      read *(p.a as *u32)
      read *(p.b as *u32)
    }
    `
  expect run_on(source) == problems("""
    a.align:3: safe: write *out (4 bytes at 0 mod 4)
    a.align:6: safe: read p.a (4 bytes at 0 mod 4)
    a.align:6: uncertain: read *(p.a as *u32) (4 bytes at 0 or 2 mod 4)
      cause: a step of 2 bytes
        path: from line 3, stored in Pair.a on line 3
      instead: read u16 at +0, u16 at +2
    a.align:7: safe: read p.b (4 bytes at 0 mod 4)
    a.align:7: safe: read *(p.b as *u32) (4 bytes at 0 mod 4)
    5 accesses: 4 safe, 0 misaligned, 1 uncertain
    """)
}

test "an array's elements share what's stored, and a write with no pointer adds nothing"
    with scenarios {
  source = `
    packed record Frame { kind: u8, flags: u8, length: u32, tag: u16, sum: u32 }
    global queue: [*u32; 4] at stored
    entry drain() { read *queue[0] }
    entry post(f: *Frame at 0 mod 4) {
      write queue[1] = &f.sum
      write queue[2] = &f.length
      write queue[3]
    }
    `
  expect run_on(source) == problems("""
    a.align:3: safe: read queue[0] (4 bytes at 0 mod 4)
    a.align:3: uncertain: read *queue[0] (4 bytes at 0 or 2 mod 4)
      cause: field Frame.length is at offset 2 (line 1)
        path: from line 6, stored in queue on line 6
      instead: read u16 at +0, u16 at +2
    a.align:5: safe: write queue[1] (4 bytes at 0 mod 4)
    a.align:6: safe: write queue[2] (4 bytes at 0 mod 4)
    a.align:7: safe: write queue[3] (4 bytes at 0 mod 4)
    5 accesses: 4 safe, 0 misaligned, 1 uncertain
    """)
}

test "a list that's built by stores is safe, and stored is still a name" with scenarios {
  source = `
    record Node { next: *Node at stored, value: u64 }
    global head: *Node at stored
    global stored: [Node; 8]
    entry push() {
      let n = &stored[*]
      write n.next = head
      write head = n
    }
    entry second() { read head.next.value }
    `
  expect run_on(source) == success("""
    a.align:6: safe: read head (4 bytes at 0 mod 4)
    a.align:6: safe: write n.next (4 bytes at 0 mod 4)
    a.align:7: safe: write head (4 bytes at 0 mod 4)
    a.align:9: safe: read head (4 bytes at 0 mod 4)
    a.align:9: safe: read head.next (4 bytes at 0 mod 4)
    a.align:9: safe: read head.next.value (8 bytes at 0 mod 8)
    6 accesses: 6 safe, 0 misaligned, 0 uncertain
    """)
}

test "a stored pointer of the wrong type gets an argument's error" with scenarios {
  source = `
    record Buffer { data: *u8 at 0 mod 4 }
    entry receive(b: *Buffer at 0 mod 4) {
      write b.data = b
    }
    `
  expect run_on(source) == refusal("a.align:3:18: error: b is a *Buffer, where a *u8 is needed")
}

test "a global gives the same labels and advice as an argument" (seed: u32) with scenarios {
  set_time_limit(120s)
  program = Callers.new(seed, :any_strides)
  with_file("", () => {
    expected = advice(program.source())
    expect not expected.is_empty() and advice(program.source(by_global: true)) == expected
  })
}

// Each store is blamed as a caller is.

test "a pool's stride is traced through a descriptor" with scenarios {
  source = `
    record Slot { bytes: [u8; 1518] }
    record Descriptor { buffer: *Slot at stored }
    global pool: [Slot; 8] at 0 mod 4
    entry refill(d: *Descriptor at 0 mod 4) {
      write d.buffer = &pool[*]
    }
    entry receive(d: *Descriptor at 0 mod 4) {
      parse(d.buffer as *u32)
    }
    routine parse(p: *u32) { read *p }
    `
  expect run_on(source) == problems("""
    a.align:5: safe: write d.buffer (4 bytes at 0 mod 4)
    a.align:8: safe: read d.buffer (4 bytes at 0 mod 4)
    a.align:10: uncertain: read *p (4 bytes at 0 or 2 mod 4)
      cause: the stride of Slot is 1,518 bytes, times any index (line 1)
        path: from line 5, stored in Descriptor.buffer on line 5, passed to parse on line 8
      instead: read u16 at +0, u16 at +2
    3 accesses: 2 safe, 0 misaligned, 1 uncertain
    """)
}

test "each store is judged by itself, and a safe one adds no cause" {
  expect blamed_through_memory("write g = p + 2  write g = p + 1", "g + 6") == "6x1 1x1"
  expect blamed_through_memory("write g = q + 2 + 1  write h = p + 3", "g") == "1x1"
  expect blamed_through_memory("write g = q  write h = g + 1", "h") == "1x1 q"
}

test "a cause is traced through a helper that returns a stored pointer" {
  get = `routine get() -> *u8 { return g + 6 }`
  expect blamed_through_memory("write g = p + 2  write g = p + 1", "get()", get) == "6x1 1x1"
}

test "inside a loop, two reads of a stored pointer count together, as one pointer's paths do" {
  branch = `p = g  if { p = g + 6 } read *(p + 2 + 1 as *u32)`
  before = `global g: *u8 at stored  entry e(p: *u8 at 0 mod 4) { write g = p`
  expect blamed("{before} {branch} }") == "1x1 2x1"
  expect blamed("{before} loop \{ {branch} } }") == "1x1 2x1 6x1"
}

test "a weak assumption doesn't merge the stores that a loop reads" {
  body = each(`read *(g + 6 + 1 as *u32)`, `loop { read *(g + 6 + 1 as *u32) }`)
  expect blamed("global g: *u8  entry e(p: *u8 at 0 mod 4) \{ write g = p + 2  {body} }")
    == "1x1 6x1 g"
}

test "a helper with stores is blamed just as if its lines were written out" (seed: u32) {
  set_time_limit(120s)
  chain = Chain.new(seed, :single).with_stores(seed +% 1)
  for width in [2, 4, 8] {
    expect blamed_in_chain(chain, width) == blamed_in_chain(chain.written_out(), width)
  }
}

test "stores in a global are blamed just as callers are" (seed: u32) {
  set_time_limit(120s)
  program = Callers.new(seed, each(callers.Strides.all))
  expect in_any_order(all_causes(program.source(by_global: true))) == blamed_on(program)
}

test "a safe store changes neither the causes, nor their order, nor their paths" (seed: u32) {
  set_time_limit(120s)
  program = Callers.new(seed, each(callers.Strides.all))
  for start in 0..program.width {
    larger = program.with_caller(seed +% 1, start)
    if not blamed_on(larger.last_alone()).is_empty() { continue }
    for limit in [1, 99] {
      expect last_blames(larger.source(by_global: true), 1, limit)
        == last_blames(program.source(by_global: true), 1, limit)
    }
  }
}

// A pointer that comes back to its place is going round a loop.

test "a pointer that comes back to where it was taken from is going round a loop" {
  // As offsets, the two steps of 6 and 2 would cancel.
  expect blamed_through_memory("write h = g + 6", "h + 2 + 1") == "1x1 2x1"
  expect blamed_through_memory("write h = g + 6  write g = h", "h + 2 + 1") == "1x1 2x1 6x1"
  expect blamed_through_memory("write *&g = g + 6", "g + 1 + 3") == "6x1"
  expect blamed_through_memory("write g = q  write g = g + 1 + 3", "g") == "q"
}

test "a helper's step is a stride only for the call that's on a loop through memory" {
  put = `routine put(p: *u8) { write g = p + 6 }`
  expect blamed_through_memory("put(q)  put(g)", "g", put) == "6x1"

  get = `routine get() -> *u8 { return g + 6 }`
  expect blamed_through_memory("write g = get()", "get() + 2", get) == "6x1"
}

test "a loop through memory is followed into a helper's helper" {
  put = `routine put(p: *u8) { inner(p) }  routine inner(p: *u8) { write g = p + 6 }`
  expect blamed_through_memory("put(g)", "g + 1 + 3", put) == "6x1"

  get = `routine get() -> *u8 { return inner() }  routine inner() -> *u8 { return g + 6 }`
  expect blamed_through_memory("write g = get()", "g + 1 + 3", get) == "6x1"
}

test "another entry's loop through memory doesn't change the causes of a call's result" {
  keep = `routine keep(p: *u8) -> *u8 { p += 6  write g = p  return p }`
  other = each("", `entry other() { keep(g) }`, `entry other() { write g = keep(g) }`)
  expect blamed_through_memory("", "keep(q) + 1", keep + other) == "1x1"
}

test "a helper that two stores share doesn't join them in a loop" {
  same = `routine same(p: *u8) -> *u8 { return p }`
  body = "write h = same(g + 6)  write g = same(p)"
  expect blamed_through_memory(body, "h + 2 + 1", same) == "1x1 2x1"
}

test "a loop through memory is blamed just as one that's written with loop" (seed: u32) {
  set_time_limit(120s)
  chain = Chain.new(seed, each(chains.Helpers.all))
  for width in [2, 4, 8] {
    expect blamed_in_chain(chain.with_loops_in_memory(), width) == blamed_in_chain(chain, width)
  }
}
