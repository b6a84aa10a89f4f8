// What the command prints for each access, and for --layout.
import random
import server/scenarios { CommandResult, run_command }
import /src/main { with_file }
import ./generators/descriptions { Description }
import ./generators/shapes { Shapes }
import ./helpers/commands { run_on, success }
import ./helpers/printed { expect_report }

const mixed = `
  entry e(p: *u32 at 0 mod 4, q: *u64 at 1 mod 2, r: *u16) {
    read *p
    write *q
    read *r
  }
  `

test "each access is labeled, and a problem exits with 1" with scenarios {
  unsafe = """
    in:3: misaligned: write *q (8 bytes at 1, 3, 5 or 7 mod 8)
      cause: q is assumed to be at 1 mod 2 (line 1)
      instead: write u8 at +0, u16 at +1, u16 at +3, u16 at +5, u8 at +7
    in:4: uncertain: read *r (2 bytes at any address)
      cause: nothing is assumed about r (line 1)
      instead: read u8 at +0, u8 at +1
    3 accesses: 1 safe, 1 misaligned, 1 uncertain

    """
  with_file(mixed, () => {
    expect run_command("in") == CommandResult {
      exit_code: 1,
      stdout: "in:2: safe: read *p (4 bytes at 0 mod 4)\n{unsafe}",
    }

    expect run_command("--problems in") == CommandResult { exit_code: 1, stdout: unsafe }
  })
}

test "with only safe accesses, the command exits with 0" with scenarios {
  with_file("", () => {
    expect run_command("-", input: `entry e(p: *u8) { read *p }`) == CommandResult {
      stdout: "-:1: safe: read *p (1 byte)\n1 access: 1 safe, 0 misaligned, 0 uncertain\n",
    }
  })
}

test "what's printed is true of every address that the model finds" (seed: u32) with scenarios {
  set_time_limit(120s)
  drawn = Description.new(seed)
  with_file(drawn.source, () => { expect_report("in", drawn.accesses, drawn.addresses) })
}

test "--layout prints offsets and sizes" with scenarios {
  expect run_on(`packed record A { id: u8, values: [u32; 2] }`, "--layout")
    == success("A: 9 bytes, aligned to 1\n     0  id: u8\n     1  values: [u32; 2]")
}

test "--layout shows plain, capped and over-aligned records, and an open array" with scenarios {
  source = `
    pointer_size 8
    record Plain { a: u8, b: u32, c: u16 }
    packed(2) record Half { a: u8, b: u64, next: *Half at stored }
    packed record Frame align 0x10 { kind: u8, halves: [Half; 2], rest: [u32] }
    `
  expect run_on(source, "--layout") == success("""
    Plain: 12 bytes, aligned to 4
         0  a: u8
         4  b: u32
         8  c: u16
    Half: 18 bytes, aligned to 2
         0  a: u8
         2  b: u64
        10  next: *Half
    Frame: 48 bytes, aligned to 16
         0  kind: u8
         1  halves: [Half; 2]
        37  rest: [u32]
    """)
}

test "--layout agrees with the model of C's layout" (seed: u32) with scenarios {
  var rng = random.new(seed), expected = List<Text>()
  drawn = Shapes.new(edit rng)
  for number, record in drawn.records {
    size = record.size.with_noun("byte", "bytes")
    expected.push("R{number}: {size}, aligned to {record.alignment}")
    for n, member in record.members {
      expected.push("{member.offset}  f{n}: {member.shape.source()}")
    }
  }

  with_file(drawn.source, () => {
    expect run_command("--layout in").stdout.lines().map(line => "{line.trim()}") == expected
  })
}
