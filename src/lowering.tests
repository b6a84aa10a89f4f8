import ./parser

const records = `packed record Item { id: u8, value: u32, tail: [u16; 3] }`

fn complaint(source: Str) -> Text {
  whole = "{records} {source}"
  _ = lower(parser.parse(whole)) catch e { return e.message }
  "accepted"
}

fn complaint_about(body: Str) -> Text { complaint("entry e(p: *Item) \{ {body} }") }

test "each access gets its text and its width" {
  source = records + ` entry e(p: *Item) { read p.value  write p[1].tail[*]  read *(p as *u64) }`
  description = parser.parse(source)
  accesses = lower(description).graph.accesses
  expect accesses.map(access => "{access.direction.name} {access.text} {access.width}")
    == ["read p.value 4", "write p[1].tail[*] 2", "read *(p as *u64) 8"]
}

test "names have to be declared once" {
  expect complaint_about("read q.id") == "there's no pointer named q"
  expect complaint_about("q = p") == "there's no pointer named q"
  expect complaint_about("let p = p") == "p is already declared"
  expect complaint_about("read p.size") == "Item has no field named size"
  expect complaint(`entry e(n: u8) {}`) == "a parameter has to be a pointer, so leave others out"
}

test "pointers and places can't be mixed up" {
  expect complaint_about("read p") == "p is a pointer, so put * before it, or name a field"
  expect complaint_about("read p.tail") == "p.tail is a whole [u16; 3], so name a number inside it"
  expect complaint_about("let q = p.id")
    == "p.id isn't a pointer, so put & before it for its address"
  expect complaint_about("let q = &p") == "p isn't in memory, so it has no address"
  expect complaint_about("read p # why\n  .id.x") == "p .id has no fields"
  expect complaint_about("p = &p.id") == "&p.id is a *u8, where a *Item is needed"
  expect complaint_about("p = &p.id as *Item") == "accepted"
}

test "an index has to be inside its array" {
  expect complaint_about("read p.tail[3]") == "p.tail has no element 3"
  expect complaint_about("read p.tail[-1]") == "p.tail has no element -1"
  expect complaint_about("read p[-1].tail[2]") == "accepted"
  expect complaint_about("let q = p as *[u8] + 1")
    == "p as *[u8] points to an open array, which has no size to step by"
}

test "[*] is refused only on the last field itself, if that has one element" {
  before = `record R { a: u8, rows: [[u8; 1]; 1] }  entry e(r: *R) {`
  expect complaint(before + `read (r.rows)[*][0] }`)
    == "r.rows has only one element, so write [0] or make it an open array"
  expect complaint(before + `read r[*].rows[0][*] }`) == "accepted"
  expect complaint(before + `read (&r.rows)[*][*][*] }`) == "accepted"
}

test "a name ends with its block" {
  expect complaint_about(`if { let q = p } read q.id`) == "there's no pointer named q"
  expect complaint_about(`if { let q = p } else { let q = p } let q = p`) == "accepted"
}

test "a jump needs a loop, and nothing can follow it" {
  expect complaint_about(`if { break }`) == "this isn't inside a loop"
  expect complaint_about(`loop { continue  read p.id }`) == "this can never run"
  expect complaint_about(`loop { if { break } else { continue } read p.id }`)
    == "this can never run"
  expect complaint_about(`loop { if { break } read p.id } read p.id`) == "accepted"
}

test "a call has to match its routine" {
  expect complaint_about("f(p)") == "there's no routine named f"
  expect complaint_about("e(p, p)") == "e takes 1 pointer"
  expect complaint_about("e(&p.id)") == "&p.id is a *u8, where a *Item is needed"
  expect complaint_about("p = e(p)") == "e doesn't return a pointer"
  expect complaint(`entry e() {} routine e() {}`) == "there's already a routine named e"
  expect complaint(`routine f(p: *u8 at 0 mod 4) {}`).starts_with("only an entry takes assumptions")
}

test "a routine returns what it declares, on every path" {
  expect complaint_about("return p") == "this routine isn't declared to return a pointer"
  expect complaint(`routine f() -> *u8 { return }`) == "this routine has to return a pointer"
  expect complaint(`routine f(p: *u8) -> *u8 { loop { return p } }`)
    == "f can end without returning a pointer"
  expect complaint(`routine f(p: *u8) -> *u8 { if { return p } else { return p + 1 } }`)
    == "accepted"
}

test "a global's name can't be used for anything else" {
  expect complaint(`global g: u8  global g: u8`) == "g is already declared"
  expect complaint(`global g: u8  entry e(g: *u8) {}`) == "g is already declared"
  expect complaint(`global g: *u8  entry e(p: *u8) { g = p }`) == "g is in memory, so use write"
}

test "a loop's links don't grow as its variables times its breaks" {
  var declarations = "", exits = ""
  for n in 0..200 {
    declarations += "let v{n} = p "
    exits += "if \{ v{n} += 1  break } "
  }

  source = "entry e(p: *u8) \{ {declarations} loop \{ {exits} } }"
  description = parser.parse(source)
  expect lower(description).graph.links.size < 10 * 200
}

test "each routine's body is its own range of the links" {
  description = parser.parse(`routine f(p: *u8) { p += 1 } entry e(p: *u8) { f(p) }`)
  graph = lower(description).graph
  [first, second] = graph.routines else panic("there are two routines")
  expect graph.links[..first.first_link].all(link => link.from == flow.root)
  expect first.end_link == first.first_link + 1 and second.first_link == first.end_link
  expect second.end_link == graph.links.size
}

test "a store is written after the pointers that are read for its left side and then its right" {
  source = `
    record Node { next: *Node, other: *Node }
    entry e(a: *Node, b: *Node) { write a.next.other = b.other.next  write a.next  a = b }
    `
  description = parser.parse(source)
  expect lower(description).graph.accesses.map(access => "{access.direction.name} {access.text}")
    == ["read a.next", "read b.other", "read b.other.next", "write a.next.other", "write a.next"]
}

test "a store needs a place that holds that type of pointer" {
  expect complaint_about("write p.value = p")
    == "p.value is a u32, so a pointer can't be stored in it"
  expect complaint_about("write p = p") == "p is a pointer, so put * before it, or name a field"
  expect complaint(`global g: [*u8; 2]  entry e(p: *u8) { write g = p }`)
    == "g is a [*u8; 2], so a pointer can't be stored in it"
  expect complaint_about("write *(p as **u8) = p") == "p is a *Item, where a *u8 is needed"
  expect complaint_about("write *(p as **u8) = p.id")
    == "p.id isn't a pointer, so put & before it for its address"
}
