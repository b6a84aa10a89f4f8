import ../tests/generators/callers { Callers }
import ../tests/generators/samples { Sample }
import ../tests/helpers/blames { blamed, last_blames }
import ../tests/helpers/judgments { Label, judge }
import ../verdict { Verdict }

test "under an entry, neither another's steps nor the assumptions of one that it calls are blamed" {
  source = `
    entry a(p: *u8 at 0 mod 4) { get(p + 1) }
    entry b(q: *u8 at 2 mod 4) { a(q + 3) }
    entry get(r: *u8) { read *(r as *u32) }
    `
  expect blamed(source, entry: "a") == "1x1"
  expect blamed(source, entry: "b") == "1x1 3x1 q"
  expect blamed(source, entry: "get") == "r"
  expect blamed(source, limit: 1, entry: "a") == "1x1"
}

test "another entry's step is blamed where it's stored, and not where it's passed" {
  source = `
    global g: *u8 at stored
    routine put(p: *u8) { write g = p  get(p) }
    entry a(p: *u8 at 0 mod 4) { put(p + 1) }
    entry b(p: *u8 at 0 mod 4) { put(p + 2) }
    entry c() { get(g) }
    routine get(p: *u8) { read *(p as *u32) }
    `
  expect blamed(source, entry: "a") == "1x1"
  expect blamed(source, entry: "c") == "1x1 2x1"
}

test "a caller has the causes that it would have alone, in the same order" (seed: u32) {
  set_time_limit(120s)
  program = Callers.new(seed, each(callers.Strides.all))
  for number in 0..program.count() {
    alone = program.source(only: number)
    for limit in [1, 99] {
      expect blamed(program.source(), limit, entry: "e{number}") == blamed(alone, limit)
    }
  }
}

test "a global gives each entry the causes of all the stores" (seed: u32) {
  set_time_limit(120s)
  program = Callers.new(seed, each(callers.Strides.all))
  source = program.source(by_global: true)
  for number in 0..program.count() {
    expect last_blames(source, 1, entry: "e{number}") == last_blames(source, 1)
  }
}

// An entry that leads to all of a sample's routines.
fn sample_entry(name: Str, starts: [u8]) -> Text {
  "entry {name}(p: *u8 at {starts[0] % 16} mod 16, q: *u8 at {starts[1] % 16} mod 16) "
    + "\{ r2(p, q) }\n"
}

test "if nothing is stored, another entry changes no cause or path, even by calling this one" (
  seed: u32,
  starts: [u8; 4],
) {
  set_time_limit(120s)
  sample = Sample.new(seed)
  alone = sample.routines_source() + sample_entry("mine", starts[..2])
  others = sample_entry("other", starts[2..])
    + `entry outer(p: *u8) { loop { p = r1(p, p) } mine(p, p + 1) }`
  count = sample.widths.size
  expect last_blames(alone + others, count, entry: "mine") == last_blames(alone, count)
}

// The verdicts of the first few accesses, each with its causes in no particular order.
fn first_causes(source: Str, count: Int, entry: Str?) -> List<(Verdict, Set<Label>)> {
  judge(source, 99, entry)
    .first_items(count)
    .map(finding => (finding.verdict, Set.of(finding.blame.labels())))
}

test "with stores, it's as if the other entry had its own copy of each routine" (
  seed: u32,
  starts: [u8; 4],
) {
  set_time_limit(120s)
  sample = Sample.new(seed, has_stores: true)
  source = sample.routines_source() + sample_entry("mine", starts[..2])
  other = sample_entry("other", starts[2..])
  first_routine = source.find_bytes("routine r0(") else panic("the routines come last")
  var copies = "{sample.routines_source()[first_routine..]}{other}"
  for n in 0..3 { copies = copies.replace("r{n}(", "copy{n}(") }
  count = sample.widths.size
  expect first_causes(source + other, count, entry: "mine")
    == first_causes(source + copies, count, entry: none)
}
