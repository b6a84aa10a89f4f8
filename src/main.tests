// These tests run the real main on a simulated machine.
import random
import server/scenarios { CommandResult, run_command, start_command, write_file }
import ./tests/generators/call_graphs { CallGraph }
import ./tests/generators/descriptions { Description }
import ./tests/generators/shapes { Shapes }
import ./tests/helpers/commands { refusal, run_on, success }
import ./tests/helpers/printed { expect_report }

// Plays the scene on a machine that has the command, and one file.
pub fn with_file(source: [u8], name: Str = "in", scene: fn()) {
  scenarios.run(main, autostart: false, () => {
    write_file(name, source)
    scene()
  })
}

const mixed = `
  entry e(p: *u32 at 0 mod 4, q: *u64 at 1 mod 2, r: *u16) {
    read *p
    write *q
    read *r
  }
  `

test "each access is labeled, and a problem exits with 1" with scenarios {
  unsafe = """
    in:3: misaligned: write *q (8 bytes at 1, 3, 5 or 7 mod 8)
      cause: q is assumed to be at 1 mod 2 (line 1)
      instead: write u8 at +0, u16 at +1, u16 at +3, u16 at +5, u8 at +7
    in:4: uncertain: read *r (2 bytes at any address)
      cause: nothing is assumed about r (line 1)
      instead: read u8 at +0, u8 at +1
    3 accesses: 1 safe, 1 misaligned, 1 uncertain

    """
  with_file(mixed, () => {
    expect run_command("in") == CommandResult {
      exit_code: 1,
      stdout: "in:2: safe: read *p (4 bytes at 0 mod 4)\n{unsafe}",
    }

    expect run_command("--problems in") == CommandResult { exit_code: 1, stdout: unsafe }
  })
}

test "what's printed is true of every address that the model finds" (seed: u32) with scenarios {
  set_time_limit(120s)
  drawn = Description.new(seed)
  with_file(drawn.source, () => { expect_report("in", drawn.accesses, drawn.addresses) })
}

const modem: [u8] = embed "../examples/modem.align"

const modem_report: [u8] = embed "../examples/modem.out"

test "the example" with scenarios {
  with_file(modem, name: "modem.align", () => {
    expect run_command("modem.align")
      == CommandResult { exit_code: 1, stdout: modem_report.utf8_lossy() }
  })
}

// What's put in is mostly punctuation and digits, so that much of the damaged text still parses.
test "damaged input is judged or refused, and never causes a panic" (edits: List<(u16, u8)>)
    with scenarios {
  replacements = "*&.[]()+-=;:,019 \n#xé".bytes
  var damaged = copy modem
  for (position, choice) in edits.first_items(3) {
    damaged[Int(position) % damaged.size] = replacements[Int(choice) % replacements.size]
  }

  with_file(damaged, () => {
    result = run_command("in")
    if result.stdout.is_empty() {
      expect result.exit_code == 2 and result.stderr.lines().size == 1
      expect result.stderr.starts_with("in:")
    } else {
      expect result.exit_code == if result.stdout.contains("instead:") { 1 } else { 0 }
    }
  })
}

test "with only safe accesses, it exits with 0" with scenarios {
  with_file("", () => {
    expect run_command("-", input: `entry e(p: *u8) { read *p }`) == CommandResult {
      stdout: "-:1: safe: read *p (1 byte)\n1 access: 1 safe, 0 misaligned, 0 uncertain\n",
    }
  })
}

test "--layout prints offsets and sizes" with scenarios {
  expect run_on(`packed record A { id: u8, values: [u32; 2] }`, "--layout")
    == success("A: 9 bytes, aligned to 1\n     0  id: u8\n     1  values: [u32; 2]")
}

test "--layout agrees with the model of C's layout" (seed: u32) with scenarios {
  var rng = random.new(seed), expected = List<Text>()
  drawn = Shapes.new(edit rng)
  for number, record in drawn.records {
    size = record.size.with_noun("byte", "bytes")
    expected.push("R{number}: {size}, aligned to {record.alignment}")
    for n, member in record.members {
      expected.push("{member.offset}  f{n}: {member.shape.source()}")
    }
  }

  with_file(drawn.source, () => {
    expect run_command("--layout in").stdout.lines().map(line => "{line.trim()}") == expected
  })
}

test "bad input exits with 2, and says where it is" with scenarios {
  with_file("record A \{\n  id: u7\n}", () => {
    expect run_command("in") == refusal("in:2:7: error: there's no type named u7")
    expect run_command("x") == refusal("aligntrace: \"x\": no such file or folder")
    expect run_command("").exit_code == 2
  })
}

test "an entry that's written as a routine by mistake isn't left out" with scenarios {
  source = `
    packed record Eth { head: [u8; 14], body: [u8] }
    routine receive(e: *Eth) { read *(&e.body[0] as *u32) }
    entry dma(e: *Eth at 2 mod 4) { receive(e) }
    routine usb(e: *Eth) { receive(e) }
    `
  expect run_on(source)
    == refusal("a.align:4:24: error: no entry leads to this call, so it can't be judged")
}

test "a routine that only calls itself is refused" with scenarios {
  source = `
    entry e(p: *u32 at 0 mod 4) { read *p }
    routine last(p: *u32) -> *u32 { if { return last(p + 1) } return p }
    `
  expect run_on(source)
    == refusal("a.align:2:45: error: no entry leads to this call, so it can't be judged")
}

test "a spare routine with no access and no call is accepted" with scenarios {
  source = `
    routine next(p: *u32) -> *u32 { return p + 1 }
    entry e(p: *u32 at 0 mod 4) { read *p }
    `
  expect run_on(source, "-p") == success("1 access: 1 safe, 0 misaligned, 0 uncertain")
}

test "--layout doesn't ask whether an entry leads to a call" with scenarios {
  source = `
    packed record Item { id: u8, value: u32 }
    routine again(p: *Item) { again(p) }
    `
  expect run_on(source, "--layout")
    == success("Item: 5 bytes, aligned to 1\n     0  id: u8\n     1  value: u32")
}

test "empty input is refused" with scenarios {
  with_file("", () => {
    expect run_command("-", input: "") == refusal("-:1:1: error: there's no access to judge")
    expect run_command("--layout -", input: "") == CommandResult {}
  })
}

test "so is any description with no access, at its very start" with scenarios {
  source =
    each("\n  # A comment\n", "\u{feff}", `record A { id: u8 }`, `  entry e(p: *u8) { e(p) }`)
  expect run_on(source) == refusal("a.align:1:1: error: there's no access to judge")
}

test "a pointer that's read on the way is an access to judge" with scenarios {
  source = `global head: *u32  entry e() { let p = head }`
  expect run_on(source, "-p") == success("1 access: 1 safe, 0 misaligned, 0 uncertain")
}

test "a description passes just if all of it was judged" (seed: u32) with scenarios {
  set_time_limit(120s)
  drawn = CallGraph.new(seed)
  with_file(drawn.source, () => {
    result = run_command("in")
    if drawn.mistake() is some(message) {
      expect result == refusal("in:{message}")
    } else {
      expect result.exit_code == 0
    }

    expect run_command("--layout in") == CommandResult {}
  })
}

test "a byte-order mark, CR LF and a comment in Latin-1 are accepted" with scenarios {
  with_file(concat(["\u{feff}# ", [0xe9], "\r\nrecord A \{ id: u8 }\r\n"]), () => {
    expect run_command("--layout in").exit_code == 0
  })
}

test "a comment ends at a CR that has no LF after it" with scenarios {
  with_file("# The receive path.\rentry e(p: *u16 at 1 mod 2) \{\r  read *p\r}\r", () => {
    result = run_command("in")
    expect result.stdout.lines()[0] == "in:3: misaligned: read *p (2 bytes at 1 mod 2)"
    expect result.exit_code == 1
  })
}

test "the report is the same however the lines end, and whatever comments they have" (seed: u32)
    with scenarios {
  set_time_limit(120s)
  source = Description.new(seed).source
  var rng = random.new(seed), saved = ""
  for line in source.lines() {
    // The space keeps one line's CR apart from the next one's LF.
    saved.add(line + [" ", " # note"][rng.below(2)] + ["\n", "\r\n", "\r"][rng.below(3)])
  }

  with_file(source, () => {
    expected = run_command("in")
    write_file("in", saved)
    expect run_command("in") == expected
  })
}

test "a reader that goes away ends the tool with 141" with scenarios {
  with_file(`record A { id: u8 }`, () => {
    process = start_command("--layout in")
    process.close_output()
    expect process.wait_for_exit(1m) == 141
  })
}

test "a place that's only filled from itself is refused" with scenarios {
  source = `
    record Buffer { data: *u8 at stored }
    routine get(p: *u8) { read *p }
    entry receive(b: *Buffer at 0 mod 4) {
      write b.data
      get(b.data)
      write b.data = b.data + 1
    }
    `
  expect run_on(source) == refusal("a.align:5:7: error: no pointer is ever stored in Buffer.data")
}

const unfilled = `
  record Buffer { data: *u8 at stored }
  global ring: [*Buffer; 2] at stored

  `

test "the first empty read that an entry leads to is given, where it starts" with scenarios {
  for (routines, position, holder) in [
    (`entry e() { read *ring[0].data }`, "3:19", "ring"),
    (`entry e(p: *u8) { read *(p as *Buffer).data }`, "3:25", "Buffer.data"),
    (`entry e(p: *u8) { if { p = ring[1] as *u8 } read *p }`, "3:28", "ring"),
    (
      `routine spare() { let b = ring[0] } entry e(b: *Buffer) { read *b.data }`,
      "3:65",
      "Buffer.data",
    ),
    (`routine f(b: *Buffer) { read *b.data } entry e() { f(ring[0]) }`, "3:31", "Buffer.data"),
    // No entry leads to this store either, but that error comes later.
    (`routine put(b: *Buffer) { write ring[0] = b } entry e() { let b = ring[0] }`, "3:67", "ring"),
  ] {
    expect run_on(unfilled + routines)
      == refusal("a.align:{position}: error: no pointer is ever stored in {holder}")
  }
}

test "an empty place is no error for --layout, or if no pointer is taken from it" with scenarios {
  with_file(unfilled + `entry e() { read *ring[0].data }`, () => {
    expect run_command("--layout in").exit_code == 0
    write_file("in", unfilled + `entry e(b: *Buffer at 0 mod 4) { read b.data  let r = &ring[0] }`)
    expect run_command("in").exit_code == 0
  })
}

test "a description is refused just if the model takes a pointer from an empty place" (seed: u32)
    with scenarios {
  set_time_limit(120s)
  drawn = Description.new(seed, is_filled: false)
  with_file(drawn.source, () => {
    result = run_command("in")
    load = drawn.empty_load else {
      expect result.stderr.is_empty() and result.exit_code <= 1
      return
    }

    access = drawn.accesses[load.access]
    [_, line, column, _, message] = result.stderr.split(':').list() else panic("it was refused")
    expect result.exit_code == 2 and line.to_int() == access.line
    expect message == " no pointer is ever stored in {load.name}\n"
    start = (column.to_int() else panic("can't read {column}")) - 1
    expect drawn.source.lines()[access.line - 1][start..].starts_with(access.text)
  })
}

test "[*] on a trailing array of one element is refused, even for --layout" with scenarios {
  source = `
    packed record Sample { value: u32, id: u8 }
    record Msg { count: u32, data: [Sample; 1] }
    entry e(m: *Msg at 0 mod 4) {
      read m.data[*].value
    }
    `
  expect run_on(source, each("", "--layout")) == refusal(
    "a.align:4:8: error: m.data has only one element, so write [0] or make it an open array"
  )
}

test "[0] on it is accepted, and so is [*] on any other array" with scenarios {
  source = `
    packed record Sample { value: u32, id: u8 }
    record Msg { count: u32, data: [Sample; 1] }
    record Log { head: [Sample; 1], words: [u32; 2] }
    global only: [Sample; 1] at 0 mod 4
    entry e(m: *Msg at 0 mod 4, g: *Log at 0 mod 4) {
      read m.data[0].value
      read g.head[*].value
      read g.words[*]
      read only[*].value
    }
    `
  expect run_on(source) == success("""
    a.align:6: safe: read m.data[0].value (4 bytes at 0 mod 4)
    a.align:7: safe: read g.head[*].value (4 bytes at 0 mod 4)
    a.align:8: safe: read g.words[*] (4 bytes at 0 mod 4)
    a.align:9: safe: read only[*].value (4 bytes at 0 mod 4)
    4 accesses: 4 safe, 0 misaligned, 0 uncertain
    """)
}

test "a description is refused just if it takes [*] of a length that may stand for another" (
  seed: u32,
) with scenarios {
  set_time_limit(120s)
  drawn = Description.new(seed, allows_stand_ins: true)
  with_file(drawn.source, () => {
    stand_in = drawn.stand_in else return expect_report("in", drawn.accesses, drawn.addresses)
    result = run_command("in")
    expect result.exit_code == 2 and result.stdout.is_empty()
    expect result.stderr.starts_with("in:{stand_in.line}:")
    expect result.stderr.contains(": error: {stand_in.array} has only one element")
  })
}

test "--layout shows plain, capped and over-aligned records, and an open array" with scenarios {
  source = `
    pointer_size 8
    record Plain { a: u8, b: u32, c: u16 }
    packed(2) record Half { a: u8, b: u64, next: *Half at stored }
    packed record Frame align 0x10 { kind: u8, halves: [Half; 2], rest: [u32] }
    `
  expect run_on(source, "--layout") == success("""
    Plain: 12 bytes, aligned to 4
         0  a: u8
         4  b: u32
         8  c: u16
    Half: 18 bytes, aligned to 2
         0  a: u8
         2  b: u64
        10  next: *Half
    Frame: 48 bytes, aligned to 16
         0  kind: u8
         1  halves: [Half; 2]
        37  rest: [u32]
    """)
}

test "an empty place's error is at the parenthesis that its expression starts with" with scenarios {
  source = `
    record Buffer { data: *u8 at stored }
    entry e(p: *u8 at 0 mod 4) { read *(p as *Buffer).data }
    `
  expect run_on(source) == refusal("a.align:2:36: error: no pointer is ever stored in Buffer.data")
}

test "a second --causes is refused" with scenarios {
  source = `entry e(p: *u32 at 0 mod 4) { read *p }`
  expect run_on(source, "--causes 1 --causes 2")
    == refusal("aligntrace: --causes was given twice (see --help)")
}
