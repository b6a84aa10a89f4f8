// How accesses are labeled. tests/ has the labels that depend on stores or on --entry.
import ./tests/generators/descriptions { Description }
import ./tests/generators/samples { Sample }
import ./tests/helpers/judgments { judge }
import ./tests/helpers/verdicts { verdicts }
import ./tests/models/every_path

// The verdicts for statements that have an aligned Frame in f and an aligned Item in p.
fn verdicts_in(body: Str) -> Text {
  verdicts("entry e(f: *Frame at 0 mod 4, p: *Item at 0 mod 4) \{ {body} }")
}

const helpers = `
  routine next(p: *Item) -> *Item { return p + 1 }
  routine second(a: *Item, b: *Item) -> *Item { return b }
  `

fn verdicts_with_helpers(body: Str, routines: Str = "") -> Text {
  verdicts("{helpers} {routines} entry e(p: *Item at 0 mod 4) \{ {body} }")
}

fn expect_model_addresses(sample: Sample) {
  findings = judge(sample.source())
  expect findings.size == sample.widths.size
  for number, pointers in every_path.run(sample) {
    addresses = pointers.map(pointer => pointer.address).sorted()
    expect findings[number].addresses == addresses

    faults = addresses.count(address => address % sample.widths[number] != 0)
    expect findings[number].verdict
      == if faults == 0 {
        :safe
      } else if faults == addresses.size {
        :misaligned
      } else {
        :uncertain
      }
  }
}

test "a field is judged by its offset and by what's assumed" {
  expect verdicts_in("read f.kind  read f.length  write p.value") == "safe misaligned safe"
  expect verdicts(`entry e(f: *Frame at 1 mod 2) { read f.length }`) == "safe"
  expect verdicts(`entry e(p: *Item at 0 mod 2) { read p.value }`) == "uncertain"
  expect verdicts(`entry e(p: *Item at 4094 mod 4096) { read p.value }`) == "misaligned"
}

test "with no assumption, a pointer can be anywhere" {
  expect verdicts(`entry e(p: *u32) { read *p  read *(p as *u8) }`) == "uncertain safe"
}

test "an array is judged by its stride as well as its first element" {
  expect verdicts_in("read f.items[0].value  read f.items[1].value  read f.items[*].value")
    == "safe misaligned uncertain"
  expect verdicts_in("read p[*].value  read p[4].value  read p[-4].value") == "uncertain safe safe"
}

test "a short array has only the remainders of its own elements" {
  expect verdicts_in("read (&f.items as *u8 + 1 as *Frame).items[*].value") == "misaligned"
  expect verdicts_in("read (f as *u8 + 1 as *Frame).one[*].value") == "safe"
}

test "a step too large to multiply out still has its remainder" {
  expect verdicts_in("p += 0x7fffffffffffffff  read p.value  p += 1  read p.value")
    == "misaligned safe"
}

test "every arm of a branch counts" {
  expect verdicts_in(`if { p += 1 } read p.value`) == "uncertain"
  expect verdicts_in(`if { p += 1 } else { read p.value  p += 2 } read p.value`)
    == "safe misaligned"
  expect verdicts_in(`if { p += 4 } else if { p -= 4 } read p.value`) == "safe"
}

test "a loop runs any number of times" {
  expect verdicts_in(`loop { read p.value  p += 1 }`) == "uncertain"
  expect verdicts_in(`loop { p += 1  read p.value  p += 3 } read p.value`) == "misaligned safe"
  expect verdicts_in(`let q = p + 1  loop { q = p } read q.value`) == "uncertain"
}

test "a change that takes several rounds to arrive is found" {
  expect verdicts_in(`let a = p  let b = p  loop { read a.value  a = b  b = p  p += 1 }`)
    == "uncertain"
}

test "break leaves the innermost loop, and continue repeats it" {
  expect verdicts_in(`loop { read p.value  if { p += 1  break } } read p.value`) == "safe uncertain"
  expect verdicts_in(`loop { read p.value  p += 1  if { continue } p += 3 }`) == "uncertain"
  expect verdicts_in(`loop { read p.value  loop { p += 1  break } }`) == "uncertain"
}

test "an access in a routine is judged for all of its callers" {
  get = `routine get(p: *Item) { read p.value }`
  expect verdicts(get + `entry e(p: *Item at 0 mod 4) { get(p)  get(p + 4) }`) == "safe"
  expect verdicts(get + `entry e(p: *Item at 0 mod 4) { get(p)  get(p + 1) }`) == "uncertain"
  expect verdicts(`entry e(p: *Item at 0 mod 4) { read p.value  if { e(p + 1) } }`) == "uncertain"
}

test "a result depends only on its own call's arguments" {
  expect verdicts_with_helpers("read next(p).value  read next(p + 3).value") == "misaligned safe"
  expect verdicts_with_helpers("read second(p + 1, p).value  read second(p, p + 1).value")
    == "safe misaligned"
}

test "what a recursion adds on the way down is matched on the way up" {
  skip = `routine skip(p: *Item) -> *Item { if { return p } return skip(p + 2) + 2 }`
  expect verdicts_with_helpers("read skip(p).value  read skip(p + 1).value", skip)
    == "safe misaligned"
}

test "calls that double at each level don't take exponential time" {
  var routines = `routine f0(p: *Item) -> *Item { return p + 1 }`
  for level in 1..=200 {
    routines += "routine f{level}(p: *Item) -> *Item \{ return f{level - 1}(f{level - 1}(p)) }"
  }

  expect verdicts(
    routines + `entry e(p: *Item at 0 mod 4) { read f200(p).value  read f1(p).value }`
  ) == "safe misaligned"
}

test "a global is aligned as its type is, unless more or less is assumed" {
  expect verdicts(`global g: [u32; 9]  entry e() { read g[*] }`) == "safe"
  expect verdicts(`global g: Item  entry e() { read g.value }`) == "uncertain"
  expect verdicts(`global g: Item at 0 mod 4  entry e() { read g.value }`) == "safe"
  expect verdicts(`global g: u32 at 2 mod 4  entry e() { read g }`) == "misaligned"
}

test "a routine can return a global, even through another routine" {
  expect verdicts(`
    global g: Frame at 0 mod 4
    routine inner() -> *Item { return &g.items[1] }
    routine outer(p: *Item) -> *Item { if { return p } return inner() }
    entry e(p: *Item at 0 mod 4) {
      read inner().value  read outer(p).value  read outer(p + 1).value
    }
    `)
    == "misaligned uncertain misaligned"
}

test "a path goes on after a call that never returns, unless return follows it" {
  halt = `routine halt() { halt() }`
  expect verdicts_with_helpers(`if { p += 1  halt() } read p.value`, halt) == "uncertain"
  expect verdicts_with_helpers(`if { p += 1  halt()  return } read p.value`, halt) == "safe"
}

test "using a pointer that's in memory reads it first" {
  node =
    `packed record Node { id: u8, next: *Node at 3 mod 4, items: [*Item; 2] at 0 mod 4, any: *u32 }`
  expect verdicts(node + `entry e(n: *Node at 0 mod 4) { read n.next.items[*].value }`)
    == "misaligned safe safe"
  expect verdicts(node + `entry e(n: *Node at 3 mod 4) { loop { n = n.next } read *n.any }`)
    == "safe safe uncertain"
  expect verdicts(`global head: *u32 at 2 mod 4  entry e() { read head[1] }`) == "safe misaligned"
}

test "a pointer's assumption isn't applied to its neighbors" {
  expect verdicts(`
    record Pair { a: *u32 at 0 mod 4, b: *u32 }
    entry e(p: *Pair at 0 mod 4) { read *(&p.a)[1] }
    `)
    == "safe uncertain"
}

test "the analysis finds exactly the addresses that running the program does" (seed: u32) {
  set_time_limit(120s)
  expect_model_addresses(Sample.new(seed))
}

test "with stores, the analysis finds exactly the addresses that running the program does" (
  seed: u32,
) {
  set_time_limit(120s)
  expect_model_addresses(Sample.new(seed, has_stores: true))
}

test "a description that uses the whole language has the model's accesses and addresses" (
  seed: u32,
) {
  set_time_limit(120s)
  drawn = Description.new(seed)
  findings = judge(drawn.source)
  expect findings.size == drawn.accesses.size
  for number, finding in findings {
    expect finding.access.text == drawn.accesses[number].text
    expect finding.access.width == drawn.accesses[number].width
    expect finding.addresses == drawn.addresses[number]
    expect finding.blame.causes.is_empty() == (finding.verdict is :safe)
  }
}
