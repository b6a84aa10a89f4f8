// --entry judges only what runs during a call to that entry from outside.
import server/scenarios { run_command }
import /src/analysis { BadEntry }
import /src/main { with_file }
import /src/verdict { Verdict }
import ./generators/call_graphs { CallGraph }
import ./generators/callers { Callers }
import ./generators/descriptions { Description }
import ./generators/samples { Sample }
import ./helpers/blames { blamed, last_blames }
import ./helpers/commands { problems, refusal, run_on, success }
import ./helpers/judgments { Label, judge }
import ./helpers/printed { expect_report }
import ./helpers/verdicts { word_verdicts }

const shared_helper = `
  packed record Msg { kind: u8, value: u32 }
  record Conf { rate: u32 }
  routine get32(p: *u32) { read *p }
  entry receive(m: *Msg at 0 mod 4) {
    read m.kind
    get32(&m.value)
  }
  entry setup(c: *Conf at 0 mod 4) {
    write c.rate
    get32(&c.rate)
  }
  `

// An entry that leads to all of a sample's routines.
fn sample_entry(name: Str, starts: [u8]) -> Text {
  "entry {name}(p: *u8 at {starts[0] % 16} mod 16, q: *u8 at {starts[1] % 16} mod 16) "
    + "\{ r2(p, q) }\n"
}

// The verdicts of the first few accesses, each with its causes in no particular order.
fn first_causes(source: Str, count: Int, entry: Str?) -> List<(Verdict, Set<Label>)> {
  judge(source, 99, entry)
    .first_items(count)
    .map(finding => (finding.verdict, Set.of(finding.blame.labels())))
}

// Which accesses are judged, and their labels.

test "a shared helper is safe under the entry that passes it an aligned pointer" with scenarios {
  expect run_on(shared_helper, "--entry setup") == success("""
    a.align:3: safe: read *p (4 bytes at 0 mod 4)
    a.align:9: safe: write c.rate (4 bytes at 0 mod 4)
    2 accesses: 2 safe, 0 misaligned, 0 uncertain
    """)
}

test "a shared helper is misaligned under the entry that passes it a misaligned pointer"
    with scenarios {
  expect run_on(shared_helper, "--entry receive") == problems("""
    a.align:3: misaligned: read *p (4 bytes at 1 mod 4)
      cause: field Msg.value is at offset 1 (line 1)
        path: from line 6, passed to get32 on line 6
      instead: read u8 at +0, u16 at +1, u8 at +3
    a.align:5: safe: read m.kind (1 byte)
    2 accesses: 1 safe, 1 misaligned, 0 uncertain
    """)
}

test "an entry that's called is judged by what it's passed, under its caller" with scenarios {
  source = `
    entry word(p: *u32 at 2 mod 4) { read *p }
    entry setup(p: *u32 at 0 mod 4) {
      write *p
      word(p + 1)
    }
    entry reset(p: *u32 at 1 mod 4) { setup(p) }
    `
  expect run_on(source, "--entry setup") == success("""
    a.align:1: safe: read *p (4 bytes at 0 mod 4)
    a.align:3: safe: write *p (4 bytes at 0 mod 4)
    2 accesses: 2 safe, 0 misaligned, 0 uncertain
    """)
}

test "an entry's own recursion runs under it, and another entry's call to it doesn't" {
  source = `
    entry a(p: *u8 at 0 mod 4) { read *(p as *u32)  if { b(p + 4) } }
    entry b(p: *u8 at 1 mod 4) { a(p) }
    entry c(p: *u8 at 0 mod 4) { read *(p as *u32)  if { c(p + 2) } }
    `
  expect word_verdicts(source, entry: "a") == "safe"
  expect word_verdicts(source, entry: "b") == "misaligned"
  expect word_verdicts(source, entry: "c") == "uncertain"
}

test "a helper's global is left out under an entry that doesn't call it" {
  source = `
    global g: u8 at 1 mod 4
    routine get() { read *(&g as *u32) }
    entry a(p: *u8 at 0 mod 4) { read *(p as *u32) }
    entry b() { get() }
    `
  expect word_verdicts(source, entry: "a") == "safe"
  expect word_verdicts(source, entry: "b") == "misaligned"
}

test "an access is left out if the entry gives it only the result of a call that never returns" {
  source = `
    routine halt(p: *u8) -> *u8 { return halt(p) }
    routine get(p: *u8) { read *(p as *u32) }
    entry a(p: *u8 at 0 mod 4) { read *(p as *u32)  get(halt(p)) }
    entry b(p: *u8 at 0 mod 4) { get(halt(p)) }
    entry c(p: *u8 at 1 mod 4) { get(p) }
    `
  expect word_verdicts(source, entry: "a") == "safe"
  expect word_verdicts(source, entry: "b") fails BadEntry { message: "b leads to no access" }
}

test "each entry has the accesses and addresses that the model finds during a call to it" (
  seed: u32,
) {
  set_time_limit(120s)
  drawn = Description.new(seed)
  whole = judge(drawn.source)
  for (name, addresses) in drawn.entries {
    numbers = List.filled_by(addresses.size, n => n).filter(n => not addresses[n].is_empty())
    if numbers.is_empty() {
      expect judge(drawn.source, entry: name) fails BadEntry { .. }
      continue
    }

    findings = judge(drawn.source, entry: name)
    expect findings.size == numbers.size
    for position, finding in findings {
      expect finding.access == whole[numbers[position]].access
      expect finding.addresses == addresses[numbers[position]]
      expect finding.blame.causes.is_empty() == (finding.verdict is :safe)
      if whole[numbers[position]].verdict is :safe { expect finding.verdict is :safe }
    }
  }
}

test "what's printed for an entry is true of the model's addresses under it" (seed: u32, pick: u8)
    with scenarios {
  set_time_limit(120s)
  drawn = Description.new(seed)
  (name, addresses) = drawn.entries[Int(pick) % drawn.entries.size]
  numbers = List.filled_by(addresses.size, n => n).filter(n => not addresses[n].is_empty())
  with_file(drawn.source, () => {
    if numbers.is_empty() {
      expect run_command("--entry {name} in") == refusal("aligntrace: {name} leads to no access")
      return
    }

    accesses = numbers.map(n => drawn.accesses[n])
    expect_report("--entry {name} in", accesses, numbers.map(n => addresses[n]))
  })
}

test "an entry has the accesses of the routines that it calls, or else the right error" (seed: u32)
    with scenarios {
  set_time_limit(120s)
  drawn = CallGraph.new(seed)
  with_file(drawn.source, () => {
    for routine in 0..5 {
      result = run_command("--entry r{routine} in")
      match (drawn.mistake(), drawn.lines_under(routine)) {
        (some(message), _) => expect result == refusal("in:{message}")
        (none, none) => expect result == refusal("aligntrace: no entry is named r{routine}")
        (none, some([])) => expect result == refusal("aligntrace: r{routine} leads to no access")
        (none, some(lines)) => {
          expect result.exit_code == 0
          printed = result.stdout.lines()
          expect printed.size == lines.size + 1
          for n, line in lines { expect printed[n].starts_with("in:{line}: safe: ") }
        }
      }
    }
  })
}

test "naming the only entry changes nothing" (seed: u32) with scenarios {
  set_time_limit(120s)
  sample = Sample.new(seed, has_stores: each(false, true))
  with_file(sample.source(), () => {
    for options in ["", "-p --causes 1"] {
      expect run_command("{options} --entry start in") == run_command("{options} in")
    }
  })
}

// Memory is shared with the other entries.

test "an entry doesn't pass if it can fault on what another one stores" with scenarios {
  source = `
    record Slot { bytes: [u8; 1518] }
    record Descriptor { buffer: *Slot at stored }
    global pool: [Slot; 8] at 0 mod 4
    entry refill(d: *Descriptor at 0 mod 4) { write d.buffer = &pool[*] }
    entry receive(d: *Descriptor at 0 mod 4) { parse(d.buffer as *u32) }
    routine parse(p: *u32) { read *p }
    `
  expect run_on(source, "--entry receive") == problems("""
    a.align:5: safe: read d.buffer (4 bytes at 0 mod 4)
    a.align:6: uncertain: read *p (4 bytes at 0 or 2 mod 4)
      cause: the stride of Slot is 1,518 bytes, times any index (line 1)
        path: from line 4, stored in Descriptor.buffer on line 4, passed to parse on line 5
      instead: read u16 at +0, u16 at +2
    2 accesses: 1 safe, 0 misaligned, 1 uncertain
    """)
}

test "an entry gets what others store, even by a helper that it shares or by calling it" {
  source = `
    global g: *u8 at stored
    routine put(p: *u8) { read *(p as *u32)  write g = p }
    routine get() -> *u8 { return g }
    entry a(p: *u8 at 0 mod 4) { put(p)  read *(g as *u32)  read *(get() as *u32) }
    `
  other = each(`write g = p`, `write *&g = p`, `put(p)`, `a(p)`)
  expect word_verdicts(source, entry: "a") == "safe safe safe"
  expect word_verdicts(source + "entry b(p: *u8 at 1 mod 4) \{ {other} }", entry: "a")
    == "safe uncertain uncertain"
}

test "under an entry, a cursor is traced to the step that another entry stores" with scenarios {
  source = `
    global cursor: *u8 at stored
    routine advance(p: *u8) { write cursor = p + 6 }
    entry open(p: *u8 at 0 mod 4) { write cursor = p }
    entry skip() { advance(cursor) }
    entry parse() { read *(cursor + 1 + 3 as *u32) }
    `
  expect run_on(source, "--entry parse") == problems("""
    a.align:5: safe: read cursor (4 bytes at 0 mod 4)
    a.align:5: uncertain: read *(cursor + 1 + 3 as *u32) (4 bytes at 0 or 2 mod 4)
      cause: a step of 6 bytes
        path: from line 2, stored in cursor on line 2
      instead: read u16 at +0, u16 at +2
    2 accesses: 1 safe, 0 misaligned, 1 uncertain
    """)
}

// The causes go by the same calls.

test "--problems and --causes go by the entry's own calls" with scenarios {
  source = `
    packed record Msg { kind: u8, value: u32 }
    packed record Log { level: u16, time: u32 }
    routine get32(p: *u32) { read *p }
    routine stamp(g: *Log) { get32(&g.time) }
    entry receive(m: *Msg at 0 mod 4) { get32(&m.value) }
    entry record_log(g: *Log at 0 mod 4) {
      read g.level
      stamp(g)
    }
    `
  expect run_on(source, "--problems --causes 1 --entry record_log") == problems("""
    a.align:3: misaligned: read *p (4 bytes at 2 mod 4)
      cause: field Log.time is at offset 2 (line 2)
        path: from line 4, passed to get32 on line 4
      instead: read u16 at +0, u16 at +2
    2 accesses: 1 safe, 1 misaligned, 0 uncertain
    """)
}

test "under an entry, neither another's steps nor the assumptions of one that it calls are blamed" {
  source = `
    entry a(p: *u8 at 0 mod 4) { get(p + 1) }
    entry b(q: *u8 at 2 mod 4) { a(q + 3) }
    entry get(r: *u8) { read *(r as *u32) }
    `
  expect blamed(source, entry: "a") == "1x1"
  expect blamed(source, entry: "b") == "1x1 3x1 q"
  expect blamed(source, entry: "get") == "r"
  expect blamed(source, limit: 1, entry: "a") == "1x1"
}

test "another entry's step is blamed where it's stored, and not where it's passed" {
  source = `
    global g: *u8 at stored
    routine put(p: *u8) { write g = p  get(p) }
    entry a(p: *u8 at 0 mod 4) { put(p + 1) }
    entry b(p: *u8 at 0 mod 4) { put(p + 2) }
    entry c() { get(g) }
    routine get(p: *u8) { read *(p as *u32) }
    `
  expect blamed(source, entry: "a") == "1x1"
  expect blamed(source, entry: "c") == "1x1 2x1"
}

test "a caller has the causes that it would have alone, in the same order" (seed: u32) {
  set_time_limit(120s)
  program = Callers.new(seed, each(callers.Strides.all))
  for number in 0..program.count() {
    alone = program.source(only: number)
    for limit in [1, 99] {
      expect blamed(program.source(), limit, entry: "e{number}") == blamed(alone, limit)
    }
  }
}

test "a global gives each entry the causes of all the stores" (seed: u32) {
  set_time_limit(120s)
  program = Callers.new(seed, each(callers.Strides.all))
  source = program.source(by_global: true)
  for number in 0..program.count() {
    expect last_blames(source, 1, entry: "e{number}") == last_blames(source, 1)
  }
}

test "if nothing is stored, another entry changes no cause or path, even by calling this one" (
  seed: u32,
  starts: [u8; 4],
) {
  set_time_limit(120s)
  sample = Sample.new(seed)
  alone = sample.routines_source() + sample_entry("mine", starts[..2])
  others = sample_entry("other", starts[2..])
    + `entry outer(p: *u8) { loop { p = r1(p, p) } mine(p, p + 1) }`
  count = sample.widths.size
  expect last_blames(alone + others, count, entry: "mine") == last_blames(alone, count)
}

test "with stores, an entry's causes are as if the other had its own copy of each routine" (
  seed: u32,
  starts: [u8; 4],
) {
  set_time_limit(120s)
  sample = Sample.new(seed, has_stores: true)
  source = sample.routines_source() + sample_entry("mine", starts[..2])
  other = sample_entry("other", starts[2..])
  first_routine = source.find_bytes("routine r0(") else panic("the routines come last")
  var copies = "{sample.routines_source()[first_routine..]}{other}"
  for n in 0..3 { copies = copies.replace("r{n}(", "copy{n}(") }
  count = sample.widths.size
  expect first_causes(source + other, count, entry: "mine")
    == first_causes(source + copies, count, entry: none)
}

// Errors, and the other options.

test "--entry needs the name of an entry" with scenarios {
  name = each("get32", "missing", "Setup", "Msg")
  expect run_on(shared_helper, "--entry {name}") == refusal("aligntrace: no entry is named {name}")
}

test "an entry that leads to no access is refused" with scenarios {
  source = `
    routine pass(p: *u32) -> *u32 { return p }
    entry idle(p: *u32 at 0 mod 4) { pass(p) }
    entry setup(p: *u32 at 0 mod 4) { read *pass(p) }
    `
  expect run_on(source, "--entry idle") == refusal("aligntrace: idle leads to no access")
}

test "the description's errors come first, even outside the entry" with scenarios {
  options = "--entry {each("setup", "spare", "missing")}"
  source = `
    entry setup(p: *u32 at 0 mod 4) { read *p }
    routine spare(p: *u32) { read *p }
    `
  expect run_on(source, options)
    == refusal("a.align:2:32: error: no entry leads to this access, so it can't be judged")

  empty_place = `
    record Buffer { data: *u8 at stored }
    global ring: [*Buffer; 2] at stored
    entry other() { read *ring[0].data } entry setup(p: *u8) { read *p }
    `
  expect run_on(empty_place, options)
    == refusal("a.align:3:23: error: no pointer is ever stored in ring")
  expect run_on(`entry setup() {}`, options)
    == refusal("a.align:1:1: error: there's no access to judge")
}

test "--layout ignores --entry" with scenarios {
  expect run_on(shared_helper, "--layout --entry missing") == success("""
    Msg: 5 bytes, aligned to 1
         0  kind: u8
         1  value: u32
    Conf: 4 bytes, aligned to 4
         0  rate: u32
    """)
}

test "a second --entry is refused, even with the same name or with --layout" with scenarios {
  source = `
    packed record Msg { kind: u8, value: u32 }
    record Conf { rate: u32 }
    entry receive(m: *Msg at 0 mod 4) { read m.value }
    entry setup(c: *Conf at 0 mod 4) { write c.rate }
    `
  options = each(
    "--entry receive --entry setup",
    "--entry setup --entry setup",
    "--entry=receive -p --entry=setup",
    "--layout --entry receive --entry setup",
  )
  expect run_on(source, options) == refusal("aligntrace: --entry was given twice (see --help)")
}
