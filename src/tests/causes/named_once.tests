// Which steps are one cause, and so are named just once.
import random
import server/scenarios { run_command }
import /src/main { with_file }
import ../generators/callers { Callers }
import ../generators/descriptions { Description }
import ../generators/samples { Sample }
import ../helpers/blames { all_causes, blame, blamed, blocks, records }
import ../helpers/commands { problems, run_on }
import ../helpers/judgments { judge }
import ../helpers/printed { paragraphs }

// The causes of a 4-byte access after these lines, which move a pointer to bytes from 0 mod 4. Each
// step over bytes has its line too.
fn blamed_by_line(lines: [Str], limit: Int = 5) -> Text {
  before = `record Byte { a: u8 }  entry e(p: *u8 at 0 mod 4) {`
  blame("{before} {lines.join("\n")} read *(p as *u32) }", limit).short(cause => match cause.label {
    :step(1, some(_)) => "{cause.label.short()}@{cause.line - records.count("\n")}"
    else => cause.label.short()
  })
}

// Where the causes are and their paths, once each byte step has `extra` more bytes for each line
// above it. Everything keeps its position in the source.
fn paths_with_longer_steps(
  drawn: Callers,
  extra: Int,
  limit: Int,
) -> (List<(Size, List<Size>)>, Bool) {
  var source = ""
  for number, line in drawn.source().lines() {
    count = line.strip_prefix("p += ")?.to_int()
    source.add(if count is some(n) { "p += {n + extra * number}".pad_end(12) } else { "{line}" })
    source.add("\n")
  }

  found = judge(source, limit)[0].blame
  (found.causes.map(cause => (cause.used_at, cause.calls)), found.has_more)
}

// A step over bytes is named for each line that has it.

test "equal steps on different lines are different causes" with scenarios {
  source = `
    entry e(p: *u8 at 0 mod 4) {
      p += 1
      p += 1
      p += 1
      read *(p as *u32)
    }
    `
  expect run_on(source, "--causes 2") == problems("""
    a.align:5: misaligned: read *(p as *u32) (4 bytes at 3 mod 4)
      cause: a step of 1 byte
        path: from line 4
      cause: a step of 1 byte
        path: from line 3
      there are more causes, which --causes can show
      instead: read u8 at +0, u16 at +1, u8 at +3
    1 access: 0 safe, 1 misaligned, 0 uncertain
    """)
}

test "two callers that take equal steps are both named" with scenarios {
  source = `
    global buf: [u8; 64] at 0 mod 4
    routine get(p: *u8) { read *(p as *u32) }
    entry a() { get(&buf[2]) }
    entry b() { get(&buf[2]) }
    `
  expect run_on(source) == problems("""
    a.align:2: misaligned: read *(p as *u32) (4 bytes at 2 mod 4)
      cause: a step of 2 bytes
        path: from line 3, passed to get on line 3
      cause: a step of 2 bytes
        path: from line 4, passed to get on line 4
      instead: read u16 at +0, u16 at +2
    1 access: 0 safe, 1 misaligned, 0 uncertain
    """)
}

test "a line's step is one cause, however often the line is reached" with scenarios {
  source = `
    routine skip(p: *u8) -> *u8 { return p + 1 }
    entry e(p: *u8 at 0 mod 4) {
      p = skip(p)
      p = skip(p)
      read *(p as *u32)
    }
    `
  expect run_on(source) == problems("""
    a.align:5: misaligned: read *(p as *u32) (4 bytes at 2 mod 4)
      cause: a step of 1 byte
        path: from line 1, returned by skip on line 4
      instead: read u16 at +0, u16 at +2
    1 access: 0 safe, 1 misaligned, 0 uncertain
    """)
}

test "equal steps on one line are one cause, whichever type of byte they count" {
  expect blamed_by_line(["p += 1  p += 1", "p += 1"]) == "1x1@2 1x1@1"
  expect blamed_by_line(["p += 1  p = p as *i8 + 1 as *u8"], limit: 1) == "1x1@1"
  expect blamed_by_line(["p = p + 1", "+ 1"]) == "1x1@2 1x1@1"
}

test "each line's step over bytes is its own cause, even as a stride" {
  expect blamed_by_line(["loop \{ p += 1", "p += 1 }"]) == "1x1@2 1x1@1"
  expect blamed_by_line(["p += 1", "loop \{ p += 1 }"], limit: 1) == "1x1@1 1x1@2"

  // The report calls this a step of 1 byte as well.
  step = "p = p as *Byte + 1 as *u8"
  expect blamed_by_line([step, step]) == "1x1@2 1x1@1"
  expect blamed_by_line([step, step], limit: 1) == "1x1@2 …"
}

test "equal steps on different lines are named just as steps of different sizes are" (seed: u32) {
  set_time_limit(120s)
  drawn = Callers.new(seed, each(callers.Strides.all))
  for limit in [1, 2, 5, 99] {
    // Another 16 bytes change no remainder.
    expect paths_with_longer_steps(drawn, 0, limit) == paths_with_longer_steps(drawn, 16, limit)
  }
}

test "only a step over bytes is named twice, and never for one line" (seed: u32) {
  set_time_limit(120s)
  source = Callers.new(seed, each(callers.Strides.all)).source()
  causes = all_causes(source)
  declared = causes.filter(cause => not cause.has_stride(1))
  expect Set.of(declared).size == declared.size

  on_one_line = all_causes(source.replace("\n", " "))
  expect Set.of(on_one_line) == Set.of(causes) and on_one_line.size == Set.of(causes).size
}

// A field or a type's stride is named once.

test "a field or a type's stride is one cause, whichever lines take it" {
  for (step, cause) in [
    ("&(p as *Item).value", "value"),
    ("p as *Item + 1", "1x5"),
    ("p as *u16 + 1", "1x2"),
    ("&p[*]", "*x1"),
  ] {
    line = "p = {step} as *u8"
    expect blamed_by_line(["if \{ {line}", "} else \{ {line} }"]) == cause
  }
}

test "two arrays of one record with different lengths are one cause" with scenarios {
  source = `
    packed record Sample { value: u32, id: u8 }
    global rx: [Sample; 8] at 0 mod 4
    global tx: [Sample; 16] at 0 mod 4
    routine get32(p: *u32) { read *p }
    entry receive() { get32(&rx[*].value) }
    entry send() { get32(&tx[*].value) }
    entry peek() { get32(&tx[2].value) }
    `
  expect run_on(source, "--causes 2") == problems("""
    a.align:4: uncertain: read *p (4 bytes at any address)
      cause: the stride of Sample is 5 bytes, times any index (line 1)
        path: from line 5, passed to get32 on line 5
      instead: read u8 at +0, u8 at +1, u8 at +2, u8 at +3
    1 access: 0 safe, 0 misaligned, 1 uncertain
    """)
}

test "five indexes of one record don't push another's stride off the list" with scenarios {
  source = `
    packed record Sample { value: u32, id: u8 }
    packed record Event { time: u32, kind: u16 }
    routine get32(p: *u32) { read *p }
    entry poll(s: *Sample at 0 mod 4, e: *Event at 0 mod 4) {
      get32(&s[1].value)  get32(&s[2].value)  get32(&s[3].value)
      get32(&s[5].value)  get32(&s[6].value)
      get32(&e[*].time)
    }
    `
  expect run_on(source) == problems("""
    a.align:3: uncertain: read *p (4 bytes at any address)
      cause: the stride of Sample is 5 bytes (line 1)
        path: from line 5, passed to get32 on line 5
      cause: the stride of Event is 6 bytes, times any index (line 2)
        path: from line 7, passed to get32 on line 7
      instead: read u8 at +0, u8 at +1, u8 at +2, u8 at +3
    1 access: 0 safe, 0 misaligned, 1 uncertain
    """)
}

test "[*] over numbers is named once, but each fixed step over them is named" with scenarios {
  source = `
    global x: [u16; 3] at 0 mod 4
    global y: [u16; 6] at 0 mod 4
    routine get32(p: *u32) { read *p }
    routine put32(p: *u32) { write *p }
    entry a() { get32(&x[*] as *u32)  put32(&x[1] as *u32) }
    entry b() { get32(&y[*] as *u32)  put32(&y[3] as *u32) }
    `
  expect run_on(source) == problems("""
    a.align:3: uncertain: read *p (4 bytes at 0 or 2 mod 4)
      cause: the stride of u16 is 2 bytes, times any index
        path: from line 5, passed to get32 on line 5
      instead: read u16 at +0, u16 at +2
    a.align:4: misaligned: write *p (4 bytes at 2 mod 4)
      cause: the stride of u16 is 2 bytes
        path: from line 5, passed to put32 on line 5
      cause: the stride of u16 is 2 bytes, times 3
        path: from line 6, passed to put32 on line 6
      instead: write u16 at +0, u16 at +2
    2 accesses: 0 safe, 1 misaligned, 1 uncertain
    """)
}

test "each type that callers step over is named by its first step, up to the limit" (seed: u32) {
  var rng = random.new(seed), calls = "", firsts = Map<Int, Text>()
  for _ in 0..1 + rng.below(16) {
    // Most are of one type, and all are off the grid.
    size = [5, 5, 5, 5, 6, 7][rng.below(6)]
    index = if rng.below(4) == 0 { "*" } else { "{2 * rng.below(8) + 1}" }
    calls.add("get(&(*(p as *[R{size}; {16 + rng.below(4)}]))[{index}] as *u32) ")
    _ = firsts.get_or_insert(size, "{index}x{size}")
  }

  source = "{blocks} routine get(p: *u32) \{ read *p } entry e(p: *u8 at 0 mod 4) \{ {calls} }"
  for limit in 1..=3 {
    expect blamed(source, limit)
      == firsts.values().first_items(limit).join(" ") + if firsts.size > limit { " …" } else { "" }
  }
}

test "no access names the stride of one record, or of one type's [*], twice" (seed: u32)
    with scenarios {
  set_time_limit(120s)
  source = each(Description.new(seed).source, Callers.new(seed, :any_strides).source())
  with_file(source, () => {
    for lines in paragraphs(run_command("--causes 99 in").stdout) {
      var named = Set<Text>()
      for line in lines {
        stride = line.strip_prefix("  cause: the stride of ") else continue
        element = stride.cut_text(" is ").0
        if element.trim_chars("[").starts_with("R") or stride.contains("any index") {
          expect named.add(element)
        }
      }
    }
  })
}
