// A description that can't all be judged is refused. Mistakes in its syntax, its records and its
// names are tested beside the parser, the layout and the lowering.
import server/scenarios { CommandResult, run_command, write_file }
import /src/main { with_file }
import /src/syntax { Mistake }
import ./generators/call_graphs { CallGraph }
import ./generators/descriptions { Description }
import ./helpers/commands { refusal, run_on, success }
import ./helpers/printed { expect_report }
import ./helpers/verdicts { verdicts }

const unfilled = `
  record Buffer { data: *u8 at stored }
  global ring: [*Buffer; 2] at stored

  `

// An entry has to lead to every access and every call.

test "an access that's never reached isn't called safe" {
  expect verdicts(`routine unused(p: *Item) { read p.value }`) fails Mistake { .. }
  expect verdicts(
    `routine f(p: *Item) -> *Item { return f(p) } entry e(p: *Item) { read f(p).value }`
  ) fails Mistake { .. }
}

test "a caller that no entry leads to isn't left out" {
  expect verdicts(`
    global g: Item
    routine get(p: *Item) { read p.value }
    routine unused() { get(&g) }
    entry e(p: *Item at 0 mod 4) { get(p) }
    `) fails Mistake { message: "no entry leads to this call, so it can't be judged", .. }
}

test "an entry that's written as a routine by mistake isn't left out" with scenarios {
  source = `
    packed record Eth { head: [u8; 14], body: [u8] }
    routine receive(e: *Eth) { read *(&e.body[0] as *u32) }
    entry dma(e: *Eth at 2 mod 4) { receive(e) }
    routine usb(e: *Eth) { receive(e) }
    `
  expect run_on(source)
    == refusal("a.align:4:24: error: no entry leads to this call, so it can't be judged")
}

test "a routine that only calls itself is refused" with scenarios {
  source = `
    entry e(p: *u32 at 0 mod 4) { read *p }
    routine last(p: *u32) -> *u32 { if { return last(p + 1) } return p }
    `
  expect run_on(source)
    == refusal("a.align:2:45: error: no entry leads to this call, so it can't be judged")
}

test "a spare routine with no access and no call is accepted" with scenarios {
  source = `
    routine next(p: *u32) -> *u32 { return p + 1 }
    entry e(p: *u32 at 0 mod 4) { read *p }
    `
  expect run_on(source, "-p") == success("1 access: 1 safe, 0 misaligned, 0 uncertain")
}

test "a call is taken to return, so an entry leads to the calls after it" {
  expect verdicts(`
    routine halt(p: *Item) -> *Item { return halt(p) }
    routine get(p: *Item) { read p.value }
    entry e(p: *Item at 0 mod 4) { get(halt(p))  get(p) }
    `)
    == "safe"
}

test "--layout doesn't ask whether an entry leads to a call" with scenarios {
  source = `
    packed record Item { id: u8, value: u32 }
    routine again(p: *Item) { again(p) }
    `
  expect run_on(source, "--layout")
    == success("Item: 5 bytes, aligned to 1\n     0  id: u8\n     1  value: u32")
}

test "a description passes just if all of it was judged" (seed: u32) with scenarios {
  set_time_limit(120s)
  drawn = CallGraph.new(seed)
  with_file(drawn.source, () => {
    result = run_command("in")
    if drawn.mistake() is some(message) {
      expect result == refusal("in:{message}")
    } else {
      expect result.exit_code == 0
    }

    expect run_command("--layout in") == CommandResult {}
  })
}

// There has to be an access.

test "empty input is refused" with scenarios {
  with_file("", () => {
    expect run_command("-", input: "") == refusal("-:1:1: error: there's no access to judge")
    expect run_command("--layout -", input: "") == CommandResult {}
  })
}

test "a description with no access is refused at its very start" with scenarios {
  source =
    each("\n  # A comment\n", "\u{feff}", `record A { id: u8 }`, `  entry e(p: *u8) { e(p) }`)
  expect run_on(source) == refusal("a.align:1:1: error: there's no access to judge")
}

test "a pointer that's read on the way is an access to judge" with scenarios {
  source = `global head: *u32  entry e() { let p = head }`
  expect run_on(source, "-p") == success("1 access: 1 safe, 0 misaligned, 0 uncertain")
}

// No pointer can be taken from an `at stored` place that stays empty.

test "a place that's only filled from itself is refused" with scenarios {
  source = `
    record Buffer { data: *u8 at stored }
    routine get(p: *u8) { read *p }
    entry receive(b: *Buffer at 0 mod 4) {
      write b.data
      get(b.data)
      write b.data = b.data + 1
    }
    `
  expect run_on(source) == refusal("a.align:5:7: error: no pointer is ever stored in Buffer.data")
}

test "the first empty read that an entry leads to is given, where it starts" with scenarios {
  for (routines, position, holder) in [
    (`entry e() { read *ring[0].data }`, "3:19", "ring"),
    (`entry e(p: *u8) { read *(p as *Buffer).data }`, "3:25", "Buffer.data"),
    (`entry e(p: *u8) { if { p = ring[1] as *u8 } read *p }`, "3:28", "ring"),
    (
      `routine spare() { let b = ring[0] } entry e(b: *Buffer) { read *b.data }`,
      "3:65",
      "Buffer.data",
    ),
    (`routine f(b: *Buffer) { read *b.data } entry e() { f(ring[0]) }`, "3:31", "Buffer.data"),
    // No entry leads to this store either, but that error comes later.
    (`routine put(b: *Buffer) { write ring[0] = b } entry e() { let b = ring[0] }`, "3:67", "ring"),
  ] {
    expect run_on(unfilled + routines)
      == refusal("a.align:{position}: error: no pointer is ever stored in {holder}")
  }
}

test "an empty place's error is at the parenthesis that its expression starts with" with scenarios {
  source = `
    record Buffer { data: *u8 at stored }
    entry e(p: *u8 at 0 mod 4) { read *(p as *Buffer).data }
    `
  expect run_on(source) == refusal("a.align:2:36: error: no pointer is ever stored in Buffer.data")
}

test "an empty place is no error for --layout, or if no pointer is taken from it" with scenarios {
  with_file(unfilled + `entry e() { read *ring[0].data }`, () => {
    expect run_command("--layout in").exit_code == 0
    write_file("in", unfilled + `entry e(b: *Buffer at 0 mod 4) { read b.data  let r = &ring[0] }`)
    expect run_command("in").exit_code == 0
  })
}

test "a description is refused just if the model takes a pointer from an empty place" (seed: u32)
    with scenarios {
  set_time_limit(120s)
  drawn = Description.new(seed, is_filled: false)
  with_file(drawn.source, () => {
    result = run_command("in")
    load = drawn.empty_load else {
      expect result.stderr.is_empty() and result.exit_code <= 1
      return
    }

    access = drawn.accesses[load.access]
    [_, line, column, _, message] = result.stderr.split(':').list() else panic("it was refused")
    expect result.exit_code == 2 and line.to_int() == access.line
    expect message == " no pointer is ever stored in {load.name}\n"
    start = (column.to_int() else panic("can't read {column}")) - 1
    expect drawn.source.lines()[access.line - 1][start..].starts_with(access.text)
  })
}

// [*] is refused on a last field of one element.

test "[*] on a trailing array of one element is refused, even for --layout" with scenarios {
  source = `
    packed record Sample { value: u32, id: u8 }
    record Msg { count: u32, data: [Sample; 1] }
    entry e(m: *Msg at 0 mod 4) {
      read m.data[*].value
    }
    `
  expect run_on(source, each("", "--layout")) == refusal(
    "a.align:4:8: error: m.data has only one element, so write [0] or make it an open array"
  )
}

test "[0] on a trailing array of one element is accepted, and so is [*] on any other array"
    with scenarios {
  source = `
    packed record Sample { value: u32, id: u8 }
    record Msg { count: u32, data: [Sample; 1] }
    record Log { head: [Sample; 1], words: [u32; 2] }
    global only: [Sample; 1] at 0 mod 4
    entry e(m: *Msg at 0 mod 4, g: *Log at 0 mod 4) {
      read m.data[0].value
      read g.head[*].value
      read g.words[*]
      read only[*].value
    }
    `
  expect run_on(source) == success("""
    a.align:6: safe: read m.data[0].value (4 bytes at 0 mod 4)
    a.align:7: safe: read g.head[*].value (4 bytes at 0 mod 4)
    a.align:8: safe: read g.words[*] (4 bytes at 0 mod 4)
    a.align:9: safe: read only[*].value (4 bytes at 0 mod 4)
    4 accesses: 4 safe, 0 misaligned, 0 uncertain
    """)
}

test "a description is refused just if it takes [*] of a length that may stand for another" (
  seed: u32,
) with scenarios {
  set_time_limit(120s)
  drawn = Description.new(seed, allows_stand_ins: true)
  with_file(drawn.source, () => {
    stand_in = drawn.stand_in else return expect_report("in", drawn.accesses, drawn.addresses)
    result = run_command("in")
    expect result.exit_code == 2 and result.stdout.is_empty()
    expect result.stderr.starts_with("in:{stand_in.line}:")
    expect result.stderr.contains(": error: {stand_in.array} has only one element")
  })
}
