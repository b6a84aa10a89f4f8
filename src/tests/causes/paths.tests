// Every problem has a cause, which is shown with a path that faults.
import server/scenarios { run_command }
import /src/main { with_file }
import ../generators/samples { Sample }
import ../helpers/commands { problems, run_on }
import ../helpers/judgments { judge }
import ../models/every_path

const long_way = `
  global bytes: [u16; 9]
  routine first() -> *u32 { return &bytes[1] as *u32 }
  entry start() { a(first()) }
  routine a(p: *u32) { b(p) }
  routine b(p: *u32) { c(p) }
  routine c(p: *u32) { read *p }
  `

fn expect_real_causes(sample: Sample, pick: u8) {
  var blamed_moves = List<(Int, Int)>()
  for access, finding in judge(sample.source()) {
    expect finding.blame.causes.is_empty() == (finding.verdict is :safe)
    for cause in finding.blame.causes {
      move = cause.owner.trim_prefix("M").to_int() else panic("{cause.owner} isn't a move")
      expect every_path.destinations(sample.moves[move], 0)
        .any(to => to % sample.widths[access] != 0)
      blamed_moves.push((access, move))
    }
  }

  if blamed_moves.is_empty() { return }
  watched = blamed_moves[Int(pick) % blamed_moves.size].1
  accessed = every_path.run(sample, watched)
  for (access, move) in blamed_moves {
    if move != watched { continue }
    expect accessed[access].any(
      pointer => pointer.is_dyed and pointer.address % sample.widths[access] != 0
    )
  }
}

test "every problem has a cause, which is off the grid and moves a pointer that faults" (
  seed: u32,
  pick: u8,
) {
  set_time_limit(120s)
  expect_real_causes(Sample.new(seed), pick)
}

test "every problem that comes through stores has a cause, which moves a pointer that faults" (
  seed: u32,
  pick: u8,
) {
  set_time_limit(120s)
  expect_real_causes(Sample.new(seed, has_stores: true), pick)
}

test "a recursion and a loop's break each have their own path" with scenarios {
  source = `
    packed record Tag { kind: u8, length: u8, body: [u8] }
    routine walk(t: *Tag) {
      read *(t as *u32)
      if { walk(&t.body[0] as *Tag) }
    }
    entry e(t: *Tag at 0 mod 4, p: *u16 at 0 mod 4) {
      walk(t)
      loop {
        read *(p as *u32)
        if { p += 1  break } else if { p += 2  continue }
      }
      write *(p as *u32)
    }
    `
  expect run_on(source) == problems("""
    a.align:3: uncertain: read *(t as *u32) (4 bytes at 0 or 2 mod 4)
      cause: field Tag.body is at offset 2 (line 1)
        path: from line 4, passed to walk on line 4
      instead: read u16 at +0, u16 at +2
    a.align:9: safe: read *(p as *u32) (4 bytes at 0 mod 4)
    a.align:12: uncertain: write *(p as *u32) (4 bytes at 0 or 2 mod 4)
      cause: the stride of u16 is 2 bytes
        path: from line 10
      instead: write u16 at +0, u16 at +2
    3 accesses: 1 safe, 0 misaligned, 2 uncertain
    """)
}

test "a long path keeps its last calls, and --causes limits the causes" with scenarios {
  with_file(long_way, () => {
    path = "    path: from line 2, through other calls, passed to a on line 3, "
      + "passed to b on line 4, passed to c on line 5"
    expect run_command("in").stdout.lines()[1..5] == [
      "  cause: bytes is a [u16; 9], which is only aligned to 2 (line 1)",
      path,
      "  cause: the stride of u16 is 2 bytes",
      path,
    ]
    expect run_command("--causes 1 in").stdout.lines()[3]
      == "  there are more causes, which --causes can show"
    expect run_command("--causes 0 in").exit_code == 2
  })
}

test "a path counts stores among its last three calls" with scenarios {
  source = `
    packed record Job { kind: u8, data: *u8 at stored }
    global current: *u8 at stored
    routine submit(j: *Job, p: *u8) { write j.data = p }
    routine get(p: *u8) { read *(p as *u32) }
    entry send(j: *Job at 0 mod 4, p: *u8 at 0 mod 4) {
      submit(j, p + 2)
      write current = j.data
      get(current)
    }
    `
  expect run_on(source, "-p") == problems("""
    a.align:3: misaligned: write j.data (4 bytes at 1 mod 4)
      cause: field Job.data is at offset 1 (line 1)
      instead: write u8 at +0, u16 at +1, u8 at +3
    a.align:4: misaligned: read *(p as *u32) (4 bytes at 2 mod 4)
      cause: a step of 2 bytes
        path: from line 6, through other calls, stored in Job.data on line 3, stored in current on line 7, passed to get on line 8
      instead: read u16 at +0, u16 at +2
    a.align:7: misaligned: read j.data (4 bytes at 1 mod 4)
      cause: field Job.data is at offset 1 (line 1)
      instead: read u8 at +0, u16 at +1, u8 at +3
    5 accesses: 2 safe, 3 misaligned, 0 uncertain
    """)
}
