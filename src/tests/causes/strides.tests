// A step over records is a stride, and it's blamed alone if the array's first record is aligned.
import random
import server/scenarios
import ../generators/callers { Callers }
import ../generators/moves { record_sizes }
import ../generators/trails { Trail }
import ../helpers/blames { all_causes, blamed, blamed_after, blamed_in, is_over_records, is_safe }
import ../helpers/commands { problems, run_on }
import ../helpers/judgments { Label }
import ../models/aligning_runs

// A way to move p from the first record to another, by `index` times `stride` bytes.
data Indexing { source: Text, stride: Int, index: Int?, taken: Taken = :always }

type Taken = always | in_a_branch | any_number_of_times

fn ways_to_index(stride: Int, n: Int) -> List<Indexing> {
  [
    Indexing { source: "p = &h.records[{n}]", stride, index: n },
    Indexing { source: "p = &p[{n}]", stride, index: n },
    Indexing { source: "p = p + {n}", stride, index: n },
    Indexing { source: "p = p - {n}", stride, index: -n },
    Indexing { source: "p += {n}", stride, index: n },
    Indexing { source: "p -= {n}", stride, index: -n },
    Indexing { source: "p = later(p)", stride, index: n },
    Indexing { source: "p = &(p as *[R; 3])[{n}][0]", stride: 3 * stride, index: n },
    Indexing { source: "p = p as *[[R; 3]; 2] + {n} as *R", stride: 6 * stride, index: n },
    Indexing { source: "if \{ p += {n} }", stride, index: n, taken: :in_a_branch },
    Indexing { source: "loop \{ p += {n} }", stride, index: n, taken: :any_number_of_times },
    Indexing { source: "p = &h.records[*]", stride, index: none, taken: :any_number_of_times },
  ]
}

// Three arrays inside each other, of which the innermost is reached by a cast and a helper.
data Nest { start: Int, strides: List<Int>, indexes: List<Int?> }

fn Nest.source(self) -> Text {
  written = @indexes.map(index => if index is some(n) { "{n}" } else { "*" })
  """
    packed record C \{ a: u8, x: u64, z: [u8; {@strides[2] - 9}] }
    packed record B \{ a: u16, bytes: [u8; {@strides[1] - 2}] }
    packed record A \{ bs: [B; 8], z: [u8; {@strides[0] - 8 * @strides[1]}] }
    routine pick(b: *B) -> *C \{ return &(&b.bytes as *C)[{written[2]}] }
    entry e(p: *A at {@start} mod 8) \{ read pick(&p[{written[0]}].bs[{written[1]}]).x }
    """
}

// Whether the access is always aligned if it's on the first record of this array.
fn Nest.is_first_aligned(self, array: Int) -> Bool {
  var address = @start + 3
  for other in 0..3 {
    if other == array or @strides[other] % 8 == 0 { continue }
    address += @strides[other] * (@indexes[other] else return false)
  }

  address % 8 == 0
}

// The causes of the last access. `&pool[3]` has an aligned value, and three items fill a block.
fn blamed_in_pool(body: Str, routines: Str = "") -> Text {
  blamed("""
    packed record Block \{ count: u8, items: [Item] }
    global pool: [Item; 16] at 0 mod 4  {routines}
    entry e(b: *Block at 2 mod 4) \{ let p = &pool[3]  {body} }
    """)
}

// One array.

test "if the first element is aligned, only the stride is blamed" {
  expect blamed_in("read f.items[*].value") == "*x5"
  expect blamed_in(`let p = &f.items[0]  loop { read p.value  p += 1 }`) == "1x5"
  expect blamed(`
    routine next(p: *Item) -> *Item { return p + 1 }
    entry e(f: *Frame at 0 mod 4) { let p = &f.items[0]  loop { read p.value  p = next(p) } }
    `)
    == "1x5"
}

test "if the first element and the stride are both wrong, both are blamed" {
  expect blamed(`entry e(l: *Late at 0 mod 4) { read l.items[*].value }`) == "value items *x5"
}

test "a fixed index is blamed on the stride" with scenarios {
  source = `
    packed record Item { id: u8, value: u32 }
    packed record Frame { head: [u8; 3], items: [Item; 8] }
    entry e(f: *Frame at 0 mod 4) {
      read f.items[0].value
      read f.items[1].value
      read f.items[2].value
      read f.items[4].value
    }
    `
  expect run_on(source) == problems("""
    a.align:4: safe: read f.items[0].value (4 bytes at 0 mod 4)
    a.align:5: misaligned: read f.items[1].value (4 bytes at 1 mod 4)
      cause: the stride of Item is 5 bytes (line 1)
      instead: read u8 at +0, u16 at +1, u8 at +3
    a.align:6: misaligned: read f.items[2].value (4 bytes at 2 mod 4)
      cause: the stride of Item is 5 bytes, times 2 (line 1)
      instead: read u16 at +0, u16 at +2
    a.align:7: safe: read f.items[4].value (4 bytes at 0 mod 4)
    4 accesses: 2 safe, 2 misaligned, 0 uncertain
    """)
}

test "a step over records is a stride without a loop" with scenarios {
  source = `
    packed record Item { id: u8, value: u32 }
    entry e(p: *Item at 3 mod 4) {
      read p.value
      p += 1
      write p.value
    }
    `
  expect run_on(source) == problems("""
    a.align:3: safe: read p.value (4 bytes at 0 mod 4)
    a.align:5: misaligned: write p.value (4 bytes at 1 mod 4)
      cause: the stride of Item is 5 bytes (line 1)
        path: from line 4
      instead: write u8 at +0, u16 at +1, u8 at +3
    2 accesses: 1 safe, 1 misaligned, 0 uncertain
    """)
}

test "if the first record is misaligned too, its offsets come before the stride" with scenarios {
  source = `
    packed record Item { id: u8, value: u32 }
    packed record Late { kind: u16, items: [Item; 8] }
    entry e(l: *Late at 0 mod 4) {
      read l.items[2].value
      read l.items[4].value
    }
    `
  expect run_on(source) == problems("""
    a.align:4: misaligned: read l.items[2].value (4 bytes at 1 mod 4)
      cause: field Item.value is at offset 1 (line 1)
      cause: field Late.items is at offset 2 (line 2)
      cause: the stride of Item is 5 bytes, times 2 (line 1)
      instead: read u8 at +0, u16 at +1, u8 at +3
    a.align:5: misaligned: read l.items[4].value (4 bytes at 3 mod 4)
      cause: field Item.value is at offset 1 (line 1)
      cause: field Late.items is at offset 2 (line 2)
      instead: read u8 at +0, u16 at +1, u8 at +3
    2 accesses: 0 safe, 2 misaligned, 0 uncertain
    """)
}

test "any record is blamed on the first one's offsets, and then on a stride that's off the grid" (
  seed: u32,
) {
  var rng = random.new(seed)
  width = 2 << rng.below(3)
  offset = 1 + rng.below(width)
  size = offset + width + 1 + rng.below(width)
  head = 1 + rng.below(width)
  start = if rng.below(2) == 0 { (-head - offset).floor_mod(width) } else { rng.below(width) }
  n = 1 + rng.below(7)
  before = """
    packed record R \{ a: [u8; {offset}], x: u{8 * width}, z: [u8; {size - offset - width}] }
    packed record H \{ head: [u8; {head}], records: [R; 8] }
    routine later(p: *R) -> *R \{ return p + {n} }
    entry e(h: *H at {start} mod {width}) \{ let p = &h.records[0]
    """

  first = start + head + offset
  offsets = blamed("{before} read p.x }")
  expect offsets.is_empty() == (first % width == 0)
  for way in ways_to_index(size, n) {
    bytes = way.stride * (way.index else 1)
    stride = if way.index is some(index) { "{index}x{way.stride}" } else { "*x{way.stride}" }
    is_aligned = (first + bytes) % width == 0
    expected = if is_aligned and way.taken is :always {
      ""
    } else if bytes % width == 0 or is_aligned and way.taken is :in_a_branch {
      offsets
    } else {
      "{offsets} {stride}".trim()
    }

    expect blamed("{before} {way.source} read p.x }") == expected
  }
}

test "a cursor that's kept in memory is blamed on its stride alone" {
  expect blamed(`
    global cursor: *Item at stored
    entry open(f: *Frame at 0 mod 4) { write cursor = &f.items[0] }
    entry next() { write cursor = cursor + 1  read cursor.value }
    `)
    == "1x5"
}

// Arrays of different types.

test "an outer array's stride can be what aligns an inner array's first record" {
  outer = `packed record Outer { head: [u8; 3], items: [Item; 8] }`
  before = outer + `entry e(o: *Outer at 1 mod 4) {`
  expect blamed(before + `read o[1].items[0].value }`) == ""
  expect blamed(before + `read o[1].items[1].value }`) == "1x5"
  expect blamed(before + `read o[1].items[*].value }`) == "*x5"

  // And the other way round.
  expect blamed(before + `read o[0].items[3].value }`) == ""
  expect blamed(before + `read o[2].items[3].value }`) == "2x43"
  expect blamed(before + `read o[*].items[3].value }`) == "*x43"

  // Here either index could be 0, and then neither could.
  expect blamed(before + `read o[1].items[3].value }`) == "3x5 1x43"
  expect blamed(before + `read o[1].items[3].value }`, limit: 1) == "3x5 …"
  expect blamed(before + `read o[2].items[2].value }`) == "value"
}

test "either of two nested arrays can be at fault, or both" with scenarios {
  source = `
    packed record Item { id: u8, value: u32 }
    packed record Outer { head: [u8; 3], items: [Item; 8] }
    entry e(o: *Outer at 1 mod 4) {
      read o[1].items[0].value
      read o[1].items[1].value
      read o[2].items[3].value
      read o[1].items[3].value
    }
    `
  expect run_on(source) == problems("""
    a.align:4: safe: read o[1].items[0].value (4 bytes at 0 mod 4)
    a.align:5: misaligned: read o[1].items[1].value (4 bytes at 1 mod 4)
      cause: the stride of Item is 5 bytes (line 1)
      instead: read u8 at +0, u16 at +1, u8 at +3
    a.align:6: misaligned: read o[2].items[3].value (4 bytes at 2 mod 4)
      cause: the stride of Outer is 43 bytes, times 2 (line 2)
      instead: read u16 at +0, u16 at +2
    a.align:7: misaligned: read o[1].items[3].value (4 bytes at 3 mod 4)
      cause: the stride of Item is 5 bytes, times 3 (line 1)
      cause: the stride of Outer is 43 bytes (line 2)
      instead: read u8 at +0, u16 at +1, u8 at +3
    4 accesses: 1 safe, 3 misaligned, 0 uncertain
    """)
}

test "a stride is blamed alone if only one of the callers steps over an outer array" {
  before = `
    packed record Outer { head: [u8; 3], items: [Item; 8] }
    entry single(o: *Outer at 0 mod 4) { get(o) }
    entry pair(o: *Outer at 1 mod 4) { get(o + 1) }
    `
  expect blamed(before + `routine get(o: *Outer) { read o.items[0].value }`) == ""
  expect blamed(before + `routine get(o: *Outer) { read o.items[1].value }`) == "1x5"
}

test "a stride is blamed alone if a later loop's field pads another array's stride" {
  before = `
    record Slot { bytes: [u8; 65] }
    record Body { bytes: [u8; 7] }
    packed record Gap { pad: u8, rest: [u8] }
    entry e(slots: *Slot at 0 mod 4) {
    `
  walk = `loop { p = &(p as *Body + 1 as *Gap).rest[0]  read *(p as *u32) } }`
  expect blamed("{before} let p = &slots[0] as *u8 {walk}") == ""
  expect blamed("{before} let p = &slots[1] as *u8 {walk}") == "1x65"
}

test "a stride is blamed alone in a helper that loops or recurses, if its first record works" {
  recurses = `
    routine one(p: *u8) -> *u8 { return p + 1 }
    routine next(p: *u8) -> *u8 { return one(p) as *R7 + 2 as *u8 + 3 }
    routine walk(p: *u8) -> *u8 { p = next(p)  if { p = walk(p) } return p }
    `
  expect blamed_after(4, `p = walk(p + 3) + 1`, 32, recurses) == "2x7"

  wrapped = `
    routine one(p: *u8) -> *u8 { return p + 1 }
    routine walk(p: *u8) -> *u8 { p = one(p) as *R5 + 1 as *u8 + 3  if { p = walk(p) } return p }
    routine wrap(p: *u8) -> *u8 { return walk(p) }
    `
  expect blamed_after(2, `p = wrap(p)`, 16, wrapped) == "1x5"

  loops =
    `routine walk(p: *u8) -> *u8 { loop { read *(p as *u32)  p = p as *R5 + 2 as *u8 } return p }`
  expect blamed_after(3, `p = walk(p) as *R7 + 3 as *u8`, 32, loops) == "2x5"
}

test "if any array's first record is aligned, only such an array's stride is blamed" (seed: u32) {
  var rng = random.new(seed)
  strides = [400 + rng.below(8), 40 + rng.below(8), 10 + rng.below(8)]
  indexes = List.filled_by(3, _ => if rng.below(6) == 0 { none } else { rng.below(4) })
  for start in 0..8 {
    nest = Nest { start, strides, indexes }
    at_fault = [0, 1, 2].filter(array => nest.is_first_aligned(array))
    if at_fault.is_empty() { continue }
    causes = all_causes(nest.source(), limit: 5)
    expect causes.all(cause => at_fault.any(array => cause.has_stride(strides[array])))
    expect causes.is_empty()
      == at_fault.all(array => strides[array] * (indexes[array] else 1) % 8 == 0)
  }
}

test "if a first record is aligned on every way, only strides over records are blamed" (seed: u32) {
  set_time_limit(120s)
  program = Callers.new(seed, :any_strides).aligned_on_first(each(record_sizes))
  expect all_causes(program.source()).all(is_over_records)
}

test "a stored pointer's aligned first record leaves only strides to blame" (seed: u32) {
  set_time_limit(120s)
  program = Callers.new(seed, :any_strides).aligned_on_first(each(record_sizes))
  expect all_causes(program.source(by_global: true)).all(is_over_records)
}

// Several arrays of one type, and steps that are taken again.

test "a second array of the same record is blamed on its stride" with scenarios {
  source = `
    packed record Item { id: u8, value: u32 }
    packed record Block { count: u16, items: [Item] }
    entry e(first: *Block at 0 mod 4) {
      let second = &first.items[3] as *Block
      read second.items[0].value
      read second.items[1].value
    }
    `
  expect run_on(source) == problems("""
    a.align:5: safe: read second.items[0].value (4 bytes at 0 mod 4)
    a.align:6: misaligned: read second.items[1].value (4 bytes at 1 mod 4)
      cause: the stride of Item is 5 bytes (line 1)
      instead: read u8 at +0, u16 at +1, u8 at +3
    2 accesses: 1 safe, 1 misaligned, 0 uncertain
    """)
}

test "the rest of an array that's passed to a helper is blamed on its stride" with scenarios {
  source = `
    packed record Item { id: u8, value: u32 }
    global pool: [Item; 16] at 0 mod 4
    routine sum(items: *Item) {
      read items[0].value
      read items[1].value
      read items[2].value
      read items[*].value
      loop {
        read items.value
        items += 1
      }
    }
    entry e() { sum(&pool[3]) }
    `
  expect run_on(source) == problems("""
    a.align:4: safe: read items[0].value (4 bytes at 0 mod 4)
    a.align:5: misaligned: read items[1].value (4 bytes at 1 mod 4)
      cause: the stride of Item is 5 bytes (line 1)
      instead: read u8 at +0, u16 at +1, u8 at +3
    a.align:6: misaligned: read items[2].value (4 bytes at 2 mod 4)
      cause: the stride of Item is 5 bytes, times 2 (line 1)
      instead: read u16 at +0, u16 at +2
    a.align:7: uncertain: read items[*].value (4 bytes at any address)
      cause: the stride of Item is 5 bytes, times any index (line 1)
      instead: read u8 at +0, u8 at +1, u8 at +2, u8 at +3
    a.align:9: uncertain: read items.value (4 bytes at any address)
      cause: the stride of Item is 5 bytes (line 1)
        path: from line 10
      instead: read u8 at +0, u8 at +1, u8 at +2, u8 at +3
    5 accesses: 1 safe, 2 misaligned, 2 uncertain
    """)
}

test "a second array can be indexed by several steps, and by a helper that also led to it" {
  expect blamed_in_pool(`p += 1  read p[1].value`) == "1x5"
  expect blamed_in_pool(`p += 1  read p[2].value`) == "2x5"
  expect blamed_in_pool(`loop { if { p += 1 } else { p += 2 } } read p.value`) == "1x5"

  skip = `routine skip(p: *Item) -> *Item { return p + 3 }`
  expect blamed_in_pool(`read skip(&pool[0]).value`, skip) == ""
  expect blamed_in_pool(`read skip(skip(&pool[0])).value`, skip) == "3x5"
}

test "of two arrays of one record, the earlier one's step is named if it's at fault" {
  get = `routine get(p: *Item) { read p[3].value }`
  expect blamed_in_pool(`get(&pool[0])`, get) == ""
  expect blamed_in_pool(`get(&pool[1])  get(&pool[2])`, get) == "1x5"
  expect blamed_in_pool(`get(&pool[*])`, get) == "*x5"
}

test "an array can be reached by a loop over blocks, or by a cursor that a helper returns" {
  expect blamed_in_pool(`loop { p = &b.items[1]  read p.value  b = p + 2 as *Block }`) == "1x5"

  cursor = `global cursor: *Item at 3 mod 4  routine get() -> *Item { return cursor }`
  expect blamed_in_pool(`write cursor = p  write cursor = get() + 1  read get().value`, cursor)
    == "1x5"
}

test "a loop's step is tried in all of its rounds, and never in just some" {
  expect blamed_in_pool(`loop { read b.items[4].value  b = &b.items[3] + 1 as *Block }`) == "1x5"
  expect blamed_in_pool(`p = &pool[2]  loop { p += 1  read p.value }`) == "value 1x5"

  // Leaving out the first two steps would only help if the loop didn't run.
  walk = `p += 3  p += 1  p += 1  loop { p += 3 } read p.value`
  expect blamed("entry e(p: *Item at 2 mod 4) \{ {walk} }") == "3x5"
}

test "a stride is blamed alone just if a first record is aligned, however it was reached" (
  seed: u32,
) {
  is_written_out = each(true, false)
  trail = if is_written_out { Trail.new(seed).written_out() } else { Trail.new(seed) }
  at_fault = aligning_runs.indexes_at_fault(trail).map(index => Label.step(5, index))
  causes = all_causes(trail.source(), limit: 5)
  if aligning_runs.is_safe(trail) {
    expect causes.is_empty()
  } else if aligning_runs.aligns_on_all_firsts(trail) {
    expect causes.size == 1 and causes[0].has_stride(5)
  } else if at_fault.is_empty() {
    expect not causes[0].has_stride(5)
  } else {
    // A call or a store changes which step is the nearest, and a loop's ties with the one before.
    expect causes.size == 1 and at_fault.has(causes[0])
    if is_written_out and not aligning_runs.has_loop(trail) { expect causes[0] == at_fault[0] }
  }
}

test "each caller can reach an array in its own way, and index it in its own way" (seed: u32) {
  var rng = random.new(seed), entries = ""
  ways = ways_to_index(5, 1 + rng.below(3)).filter(way => way.stride == 5)
  for n in 0..1 + rng.below(3) {
    // Whichever record of the first array it begins at, the second array's first record is aligned.
    before = rng.below(8)
    entries.add("entry e{n}(q: *R at {(-before * 5 - 2).floor_mod(4)} mod 4) \{ ")
    entries.add("let h = q + {before} as *H  let p = &h.records[0]  ")
    for _ in 0..rng.below(3) { entries.add("{ways[1 + rng.below(ways.size - 1)].source} ") }
    entries.add("get(p) }\n")
  }

  source = """
    packed record R \{ a: u8, x: u32 }
    packed record H \{ head: u8, records: [R; 8] }
    routine later(p: *R) -> *R \{ return p + 3 }
    {entries}
    routine get(p: *R) \{ read p[{rng.below(3)}].x }
    """
  causes = all_causes(source, limit: 5)
  expect causes.size <= 1 and causes.all(cause => cause.has_stride(5))
}

test "if the access is safe with any one index at 0, only strides over records are blamed" (
  seed: u32,
) {
  set_time_limit(120s)
  source = Callers.new(seed, :any_strides).source(by_global: each(false, true))
  lines = source.lines()
  if lines.count(line => line.contains("as *R")) > 8 { return }
  for number, line in lines {
    if not line.contains("as *R") { continue }
    if not is_safe((lines[..number] + lines[number + 1..]).join("\n")) { continue }
    expect all_causes(source, limit: 5).all(is_over_records)
  }
}

// Several ways, and strides that are alone already.

test "by the simpler rule, a second array has its offsets if another way needs them mended" {
  get = `routine get(p: *Item) { read p[1].value }`
  expect blamed_in_pool(`get(p)`, get) == "1x5"
  expect blamed_in_pool(`get(p)  get(&pool[0])`, get) == "value 1x5"
}

test "a helper's stride is named with its path, and beside an offset that another call needs"
    with scenarios {
  source = `
    packed record Item { id: u8, value: u32 }
    global pool: [Item; 16] at 0 mod 4
    routine skip(p: *Item) -> *Item { return p + 3 }
    routine get(p: *Item) { read p[1].value }
    entry e() {
      read skip(skip(&pool[0])).value
      get(&pool[3])
      get(&pool[0])
    }
    `
  expect run_on(source) == problems("""
    a.align:4: misaligned: read p[1].value (4 bytes at 1 or 2 mod 4)
      cause: field Item.value is at offset 1 (line 1)
      cause: the stride of Item is 5 bytes (line 1)
      instead: read u8 at +0, u8 at +1, u8 at +2, u8 at +3
    a.align:6: misaligned: read skip(skip(&pool[0])).value (4 bytes at 3 mod 4)
      cause: the stride of Item is 5 bytes, times 3 (line 1)
        path: from line 3, returned by skip on line 6
      instead: read u8 at +0, u16 at +1, u8 at +3
    2 accesses: 0 safe, 2 misaligned, 0 uncertain
    """)
}

test "one caller's aligned first record doesn't hide another's offsets" {
  expect blamed(`
    routine get(p: *Item) { p += 2  read *(&p[*] as *u16) }
    entry a(p: *Item at 0 mod 2) { get(p)  get(p + 3) }
    entry b(q: *Item at 1 mod 2) { get(q + 2) }
    `)
    == "q *x5"
}

test "another entry's misaligned first record doesn't keep a stride from being blamed alone" {
  source = `
    packed record Row { items: [Item; 3] }
    entry a(r: *Row at 0 mod 4) { get(&r[1].items[1]) }
    entry b(p: *Item at 0 mod 4) { get(p) }
    routine get(p: *Item) { read p.value }
    `
  expect blamed(source, entry: "a") == "1x5"
  expect blamed(source, entry: "b") == "value"
}

test "a stride that's already the only cause isn't replaced by other arrays' strides" {
  both = `
    record Byte { a: u8 }
    routine both(p: *u8) -> *u8 { return p as *Byte + 3 as *R5 + 3 as *u8 }
    `
  body = `if { p = both(p) } p = p as *R5 - 1 as *u8  p = both(p)`
  expect blamed_after(2, body, 16, both) == "3x5"
}

test "steps that cancel each other stay unnamed if their type's stride is the only cause" {
  body = `p = p as *Byte + 3 as *u8  p = p as *Byte + 1 as *u8  p = p as *Byte + 2 as *u8`
  expect blamed_after(0, body.replace("  ", "\n"), 32, `record Byte { a: u8 }`) == "2x1"
}

// How many steps are tried.

test "a low limit doesn't change which arrays are tried at their first record" {
  helpers_over_records = `
    routine inner(p: *u8) -> *u8 { return p as *R5 + 3 as *u8 + 2 }
    routine outer(p: *u8) -> *u8 { return inner(p) as *R7 + 3 as *u8 }
    `
  body = `p = outer(p as *R6 + 1 as *u8) + 6`
  expect blamed_after(7, body, 32, helpers_over_records, limit: each(1, 5)) == "3x7"
}

test "the eight nearest steps over records are tried, or more with a higher limit" {
  // Each of these is a different step of 2 mod 4, so any two cancel.
  later = List.filled_by(8, n => "p = p as *R6 + {2 * n + 1} as *u8")
  at_fault = "p = p as *R5 + 1 as *u8"
  expect blamed_after(2, "{at_fault} {later[..7].join(" ")}", 32) == "1x5"
  expect blamed_after(0, "{at_fault} {later.join(" ")}", 32) == "15x6 1x5"
  expect blamed_after(0, "{at_fault} {later.join(" ")}", 32, limit: 8) == "1x5"
}
