// Each caller, and each way through branches outside loops, is judged as if it were the only one.
import server/scenarios
import ../generators/callers { Callers }
import ../generators/samples { Sample }
import ../helpers/blames { blame, blamed, blamed_on, in_any_order, is_safe, last_blames, records }
import ../helpers/commands { problems, run_on }
import ../helpers/judgments { Blame, Label }

// Whether only the stride is named, though the access would fault if no record were stepped over.
fn is_blamed_on_one_of_its_arrays(way: Callers) -> Bool {
  on_firsts = way.source().lines().filter(line => not line.contains("as *R5")).join("\n")
  blamed_on(way).keys() is [only] and only.has_stride(5) and not is_safe(on_firsts)
}

// A branch can change the order, so a low limit may show others. But they're still among the same
// causes, and the report still says whether there are more.
fn expect_same_causes(branching: Callers, plain: Callers) {
  all = blamed_on(plain)
  expect blamed_on(branching) == all
  for limit in 1..=2 {
    shown = blame(branching.source(), limit)
    expect all.has_all(in_any_order(shown.labels()))
    expect shown.causes.is_empty() == all.is_empty()
    expect shown.has_more == blame(plain.source(), limit).has_more
  }
}

// An access has the causes of its ways.

test "each caller's offsets and strides are judged by themselves" with scenarios {
  source = `
    packed record Item { id: u8, value: u32 }
    packed record Frame { head: [u8; 3], items: [Item; 8] }
    packed record Log { head: [u8; 2], last: Item }
    routine get(i: *Item) { read i.value }
    entry a(f: *Frame at 0 mod 4) { get(&f.items[*]) }
    entry b(l: *Log at 0 mod 4) { get(&l.last) }
    `
  expect run_on(source) == problems("""
    a.align:4: uncertain: read i.value (4 bytes at any address)
      cause: field Item.value is at offset 1 (line 1)
      cause: field Log.last is at offset 2 (line 3)
        path: from line 6, passed to get on line 6
      cause: the stride of Item is 5 bytes, times any index (line 1)
        path: from line 5, passed to get on line 5
      instead: read u8 at +0, u8 at +1, u8 at +2, u8 at +3
    1 access: 0 safe, 0 misaligned, 1 uncertain
    """)
}

test "offsets that cancel for one caller aren't blamed along with another's" with scenarios {
  source = `
    packed record Head { kind: u16, body: [u8] }
    packed record Fix { valid: u8, time: u32 }
    routine fix(h: *Head) { read (&h.body[0] as *Fix).time }
    entry padded(h: *Head at 2 mod 4) { fix(h) }
    entry plain(h: *Head at 0 mod 4) { fix(h) }
    `
  expect run_on(source) == problems("""
    a.align:3: misaligned: read (&h.body[0] as *Fix).time (4 bytes at 1 or 3 mod 4)
      cause: field Fix.time is at offset 1 (line 2)
      cause: field Head.body is at offset 2 (line 1)
      instead: read u8 at +0, u16 at +1, u8 at +3
    1 access: 0 safe, 1 misaligned, 0 uncertain
    """)
}

test "another caller of the same routine isn't blamed" {
  expect blamed(`
    routine same(p: *u8) -> *u8 { return p }
    entry e(p: *u8 at 0 mod 4) { same(p + 1)  read *(same(p + 2) as *u32) }
    `)
    == "2x1"
}

test "an access has the causes that its ways have, each by itself" (seed: u32) {
  set_time_limit(120s)
  program = Callers.new(seed, each(callers.Strides.one_record, :no_records))
  ways = program.ways(limit: 24) else return
  var expected = Set<Label>(), has_several_arrays = false
  for way in ways {
    if is_blamed_on_one_of_its_arrays(way) {
      has_several_arrays = true
    } else {
      expected.add_all(blamed_on(way))
    }
  }

  // Such a way adds its stride, or by the simpler rule, its misaligned offsets and strides.
  causes = blamed_on(program)
  if has_several_arrays {
    expect causes.has_all(expected) and not causes.is_empty()
  } else {
    expect causes == expected
  }
}

test "a caller whose pointers never reach an access doesn't change its causes" (
  seed: u32,
  start: u8,
) {
  set_time_limit(120s)
  var source = Sample.new(seed).source() + records
  for n in 0..3 {
    source += """
      entry watch{n}(p: *u8 at {start % 8} mod 8, q: *u8 at 0 mod 8) \{
        read (r{n}(p, q) as *Item).value
        loop \{ q = r{n}(p, q) }
        read *(q as *u64)
      }

      """
  }

  var callers = ""
  for n in 0..3 {
    callers += """
      entry twice{n}(p: *u8) \{ r{n}(r{n}(p, p), r{n}(p, p)) }
      entry walk{n}(p: *u8, q: *u8) \{ loop \{ p = r{n}(p, q) } loop \{ q = r{n}(q, q) } }

      """
  }

  expect last_blames(source + callers, 6) == last_blames(source, 6)
}

// A safe caller adds none.

test "the padding that aligns one caller isn't blamed for another's fault" with scenarios {
  source = `
    packed record Eth { dst: [u8; 6], src: [u8; 6], kind: u16, body: [u8] }
    packed record Ip { head: [u8; 12], src: u32 }
    packed record Dma { pad: u16, eth: [u8] }
    packed record Usb { length: u32, eth: [u8] }
    routine receive(e: *Eth) { read (&e.body[0] as *Ip).src }
    entry dma(d: *Dma at 0 mod 4) { receive(&d.eth[0] as *Eth) }
    entry usb(u: *Usb at 0 mod 4) { receive(&u.eth[0] as *Eth) }
    `
  expect run_on(source) == problems("""
    a.align:5: uncertain: read (&e.body[0] as *Ip).src (4 bytes at 0 or 2 mod 4)
      cause: field Eth.body is at offset 14 (line 1)
      instead: read u16 at +0, u16 at +2
    1 access: 0 safe, 0 misaligned, 1 uncertain
    """)
}

test "a safe caller doesn't count toward --causes" with scenarios {
  source = `
    packed record Eth { head: [u8; 14], body: [u8] }
    routine receive(e: *Eth) { read *(&e.body[0] as *u32) }
    entry dma(e: *Eth at 2 mod 4) { receive(e) }
    entry usb(e: *Eth at 0 mod 4) { receive(e) }
    `
  expect run_on(source, "--causes 1") == problems("""
    a.align:2: uncertain: read *(&e.body[0] as *u32) (4 bytes at 0 or 2 mod 4)
      cause: field Eth.body is at offset 14 (line 1)
      instead: read u16 at +0, u16 at +2
    1 access: 0 safe, 0 misaligned, 1 uncertain
    """)
}

test "safe callers don't push the real cause off the list" with scenarios {
  source = `
    packed record Eth { head: [u8; 14], body: [u8] }
    packed record Odd { kind: u8, eth: [u8] }
    routine receive(e: *Eth) { read *(&e.body[0] as *u32) }
    entry a(p: *u8 at 0 mod 4) { receive(p + 2 as *Eth) }
    entry b(p: *u8 at 0 mod 4) { receive(p + 6 as *Eth) }
    entry c(p: *u8 at 0 mod 4) { receive(p + 10 as *Eth) }
    entry d(p: *u8 at 0 mod 4) { receive(p + 14 as *Eth) }
    entry f(p: *Odd at 0 mod 4) { receive(&p.eth[0] as *Eth) }
    `
  expect run_on(source) == problems("""
    a.align:3: uncertain: read *(&e.body[0] as *u32) (4 bytes at 0 or 3 mod 4)
      cause: field Eth.body is at offset 14 (line 1)
      cause: field Odd.eth is at offset 1 (line 2)
        path: from line 8, passed to receive on line 8
      instead: read u8 at +0, u8 at +1, u8 at +2, u8 at +3
    1 access: 0 safe, 0 misaligned, 1 uncertain
    """)
}

test "the path that's shown is never a safe caller's" with scenarios {
  source = `
    packed record Item { id: u8, value: u32 }
    packed record Frame { head: [u8; 3], items: [Item; 8] }
    routine get(i: *Item) { read i.value }
    entry works(f: *Frame at 3 mod 4) { get(&f.items[1]) }
    entry faults(f: *Frame at 0 mod 4) { get(&f.items[1]) }
    `
  expect run_on(source) == problems("""
    a.align:3: uncertain: read i.value (4 bytes at 0 or 1 mod 4)
      cause: the stride of Item is 5 bytes (line 1)
        path: from line 5, passed to get on line 5
      instead: read u8 at +0, u8 at +1, u8 at +2, u8 at +3
    1 access: 0 safe, 0 misaligned, 1 uncertain
    """)
}

test "a safe caller changes neither the causes, nor their order, nor their paths" (seed: u32) {
  set_time_limit(120s)
  program = Callers.new(seed, each(callers.Strides.all))
  for start in 0..program.width {
    larger = program.with_caller(seed +% 1, start)
    if not blamed_on(larger.last_alone()).is_empty() { continue }
    for limit in [1, 2, 99] {
      expect last_blames(larger.source(), 1, limit) == last_blames(program.source(), 1, limit)
    }
  }
}

test "a safe caller changes no cause in routines with two pointers and recursion" (
  seed: u32,
  starts: [u8; 4],
) {
  set_time_limit(120s)
  sample = Sample.new(seed)
  count = sample.widths.size
  entries = [0, 2].map(n => """
    entry e{n}(p: *u8 at {starts[n] % 16} mod 16, q: *u8 at {starts[n + 1] % 16} mod 16) \{
      r2(p, q)
    }

    """)

  routines = sample.routines_source()
  alone = last_blames(routines + entries[0], count)
  both = last_blames(routines + entries[0] + entries[1], count)
  for access, found in last_blames(routines + entries[1], count) {
    if found == Blame {} { expect both[access] == alone[access] }
  }
}

// A safe branch adds none.

test "the padding that aligns one arm of a branch isn't blamed" with scenarios {
  source = `
    packed record Eth { head: [u8; 14], body: [u8] }
    entry e(p: *u8 at 0 mod 4) {
      if { p += 2 }
      read *(&(p as *Eth).body[0] as *u32)
    }
    `
  expect run_on(source) == problems("""
    a.align:4: uncertain: read *(&(p as *Eth).body[0] as *u32) (4 bytes at 0 or 2 mod 4)
      cause: field Eth.body is at offset 14 (line 1)
      instead: read u16 at +0, u16 at +2
    1 access: 0 safe, 0 misaligned, 1 uncertain
    """)
}

test "a step over records isn't blamed if the branch that takes it is safe" {
  expect blamed(`entry e(p: *Item at 2 mod 4) { if { p += 1 } read p.value }`) == "value p"
  expect blamed(`entry e(p: *Item at 2 mod 4) { loop { p += 1 } read p.value }`) == "value p 1x5"
}

test "a safe branch doesn't change which causes there are" (seed: u32) {
  set_time_limit(120s)
  program = Callers.new(seed, each(callers.Strides.all))
  if not program.ends_exactly() { return }
  for start in 0..program.width {
    larger = program.with_caller(seed +% 1, start)
    if not blamed_on(larger.last_alone()).is_empty() { continue }
    expect_same_causes(larger.last_as_branch(), program)
  }
}

test "a safe branch anywhere among a caller's lines doesn't change which causes there are" (
  seed: u32,
  position: u8,
) {
  set_time_limit(120s)
  program = Callers.new(seed, each(callers.Strides.all))
  for bytes in 1..=program.width {
    (branching, taken) = program.with_detour(position, bytes)
    if blamed_on(taken).is_empty() { expect_same_causes(branching, program) }
  }
}

test "a safe branch makes a path longer, which can change the order and what a low limit shows" {
  before = `
    routine get(p: *u8) { read *(p as *u32) }
    entry a(p: *u8 at 0 mod 4) { p += 1
    `
  after = ` get(p) } entry b(p: *u8 at 0 mod 4) { get(p + 2) }`
  branch = ` if { p += 3 }`
  expect blamed(before + after) == "1x1 2x1"
  expect blamed(before + branch + after) == "2x1 1x1"
  expect blamed(before + after, limit: 1) == "1x1 …"
  expect blamed(before + branch + after, limit: 1) == "2x1 …"
}
