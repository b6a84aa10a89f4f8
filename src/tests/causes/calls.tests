// A helper's steps are blamed as its lines would be, if they were written out at each call.
import server/scenarios
import ../generators/chains { Chain }
import ../helpers/blames { blamed, blamed_in_chain }
import ../helpers/commands { problems, run_on }

// These move by bytes. With p at 3 mod 4, p.value is aligned, and so is the pointer that `one`
// returns.
const helpers = `
  global spare: Item at 3 mod 4
  routine one(p: *Item) -> *Item { return p as *u8 + 1 as *Item }
  routine second(a: *Item, b: *Item) -> *Item { return b }
  `

const either = `
  routine either(a: *Item, b: *Item) -> *Item { if { return one(a) } return b as *u8 + 5 as *Item }
  `

fn blamed_with_helpers(body: Str, routines: Str = "") -> Text {
  blamed("{helpers} entry e(p: *Item at 3 mod 4, q: *Item at 3 mod 4) \{ {body} } {routines}")
}

// A helper's step is a stride only for a call that repeats it.

test "another entry that calls a helper twice doesn't change the causes" with scenarios {
  source = `
    packed record Tag { kind: u8, length: u16, body: [u8] }
    packed record Fix { valid: u8, quality: u16, time: u32 }
    routine body(t: *Tag) -> *u8 { return &t.body[0] }
    entry single(t: *Tag at 1 mod 4) { read (body(t) as *Fix).time }
    entry nested(t: *Tag) { read *body(body(t) as *Tag) }
    `
  expect run_on(source) == problems("""
    a.align:4: misaligned: read (body(t) as *Fix).time (4 bytes at 3 mod 4)
      cause: field Fix.time is at offset 3 (line 2)
      instead: read u8 at +0, u16 at +1, u8 at +3
    a.align:5: safe: read *body(body(t) as *Tag) (1 byte)
    2 accesses: 1 safe, 1 misaligned, 0 uncertain
    """)
}

test "two calls in a row are two offsets" with scenarios {
  source = `
    packed record Tag { kind: u8, length: u16, body: [u8] }
    packed record Fix { valid: u8, quality: u16, time: u32 }
    routine body(t: *Tag) -> *u8 { return &t.body[0] }
    entry twice(t: *Tag at 2 mod 4) {
      let inner = body(t) as *Tag
      read (body(inner) as *Fix).time
    }
    `
  expect run_on(source) == problems("""
    a.align:6: misaligned: read (body(inner) as *Fix).time (4 bytes at 3 mod 4)
      cause: field Fix.time is at offset 3 (line 2)
      instead: read u8 at +0, u16 at +1, u8 at +3
    1 access: 0 safe, 1 misaligned, 0 uncertain
    """)
}

test "a helper's field is a stride only for the entry that loops" with scenarios {
  source = `
    packed record Tag { kind: u8, length: u16, body: [u8] }
    packed record Fix { valid: u8, quality: u16, time: u32 }
    routine body(t: *Tag) -> *u8 { return &t.body[0] }
    entry single(t: *Tag at 1 mod 4) { read (body(t) as *Fix).time }
    entry walk(t: *Tag at 1 mod 4) {
      loop {
        read t.length
        t = body(t) as *Tag
      }
    }
    `
  expect run_on(source) == problems("""
    a.align:4: misaligned: read (body(t) as *Fix).time (4 bytes at 3 mod 4)
      cause: field Fix.time is at offset 3 (line 2)
      instead: read u8 at +0, u16 at +1, u8 at +3
    a.align:7: uncertain: read t.length (2 bytes at any address)
      cause: field Tag.body is at offset 3 (line 1)
        path: from line 3, returned by body on line 8
      instead: read u8 at +0, u8 at +1
    2 accesses: 0 safe, 1 misaligned, 1 uncertain
    """)
}

test "a helper's step is a stride only for the argument that comes round" {
  expect blamed_with_helpers(`loop { read p.value  p = one(p) }`) == "1x1"
  expect blamed_with_helpers(`loop { read one(p).value }`) == "value"
  expect blamed_with_helpers(`loop { p = either(p, q as *u8 - 5 as *Item) } read p.value`, either)
    == "1x1"
  expect blamed_with_helpers(`loop { p = either(p, p) } read p.value`, either) == "5x1 1x1"
  expect blamed_with_helpers(`loop { let r = one(p)  read r.value  p = second(r, q) }`) == "value"
}

test "another entry's loop over the other argument doesn't change which steps are strides" {
  other = `entry other(p: *Item, q: *Item) { loop { q = either(p, q) } }`
  body = `loop { p = either(p, q as *u8 - 5 as *Item) } read p.value`
  expect blamed_with_helpers(body, either + other) == "1x1"
}

test "a pointer that joins a loop inside a helper takes its strides too" {
  wrap = `routine wrap(p: *Item) -> *Item { if { p = &spare } return one(p) }`
  expect blamed_with_helpers(`loop { read p.value  p = wrap(p) }`, wrap) == "1x1"
}

test "an access inside a helper has the causes of each kind of call" {
  peek = `routine peek(p: *Item) -> *Item { p = one(p)  read p.value  return p }`
  expect blamed_with_helpers(`peek(p)`, peek) == "value"
  expect blamed_with_helpers(`loop { q = peek(q) }`, peek) == "1x1"
  expect blamed_with_helpers(`peek(p)  loop { q = peek(q) }`, peek) == "value 1x1"
}

test "a recursion repeats the steps on its way down or up, and not its last one" {
  expect blamed_with_helpers(`f(p)`, `routine f(p: *Item) { read p.value  if { f(one(p)) } }`)
    == "1x1"
  for (body, causes) in [
    (`if { return p } return f(one(p))`, "1x1"),
    (`if { return p } return one(f(p))`, "1x1"),
    (`if { return one(p) } return f(p)`, "value"),
  ] {
    routine = "routine f(p: *Item) -> *Item \{ {body} }"
    expect blamed_with_helpers(`read f(p).value`, routine) == causes
  }
}

// A helper's offsets can cancel, or stay off an argument's way.

test "offsets that have canceled out inside a helper aren't blamed" {
  twice = `routine twice(p: *Item) -> *Item { return one(one(p)) }`
  expect blamed_with_helpers(`read *(twice(p) as *u32)`, twice) == "1x1"

  value = `routine value() -> *u32 { return &one(&spare).value }`
  expect blamed_with_helpers(`read *value()`, value) == "value"
}

test "a helper's step isn't blamed for an argument that never takes it" {
  outer = `
    routine outer(a: *Item, b: *Item) -> *Item {
      if { return a as *u8 + 2 as *Item }
      return one(second(a, b))
    }
    `
  other = each("", `entry other(p: *Item, q: *Item) { outer(p, q) }`)
  expect blamed_with_helpers(`read *(outer(one(p), q) as *u32)`, outer + other) == "2x1"
}

test "a helper's offsets that cancel each other aren't blamed for a misaligned argument" {
  first = `routine first(f: *Frame) -> *u32 { return &f.items[0].value }`
  expect blamed(first + `entry e(f: *Frame at 2 mod 4) { read *first(f) }`) == "f"
  expect blamed(first + `entry e(f: *Frame) { read *first(f) }`) == "f"
}

// Random helpers against their lines.

test "a helper is blamed just as if its lines were written out at each call" (seed: u32) {
  chain = Chain.new(seed, :single)
  for width in [2, 4, 8] {
    expect blamed_in_chain(chain, width) == blamed_in_chain(chain.written_out(), width)
  }
}

// A helper may have fewer causes, since moves that cancel each other before it returns are left
// out.
test "a helper of several moves names nothing that its lines wouldn't" (seed: u32) {
  kind = each(chains.Helpers.straight, :tangled)
  chain = Chain.new(seed, kind)
  for width in [2, 4, 8] {
    called = blamed_in_chain(chain, width)
    written_out = blamed_in_chain(chain.written_out(), width)
    expect called.difference(written_out) == Set()
    expect called.is_empty() == written_out.is_empty()
    if kind is :straight and not chain.has_tail_that_cancels(width) { expect called == written_out }
  }
}
