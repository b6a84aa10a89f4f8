// Fields, fixed steps over numbers and weak assumptions are blamed as offsets.
import server/scenarios
import ../helpers/blames { blamed, blamed_in }
import ../helpers/commands { problems, run_on }

test "a field is blamed for its offset" {
  expect blamed_in("read f.length") == "length"
  expect blamed_in("read f.wide[*].value") == ""
  expect blamed(`entry e(w: *Wide at 0 mod 4) { read w[*].value }`) == "value"
}

test "a fixed step over bytes is an offset" with scenarios {
  source = `
    global buffer: [u8; 64] at 1 mod 4
    packed record Fix { valid: u8, quality: u16, time: u32 }
    entry e() { read (&buffer[3] as *Fix).time }
    `
  expect run_on(source) == problems("""
    a.align:3: misaligned: read (&buffer[3] as *Fix).time (4 bytes at 3 mod 4)
      cause: field Fix.time is at offset 3 (line 2)
      instead: read u8 at +0, u16 at +1, u8 at +3
    1 access: 0 safe, 1 misaligned, 0 uncertain
    """)
}

test "a fixed step over numbers or pointers is an offset" {
  expect blamed(`entry e(p: *u16 at 2 mod 4) { read (p + 1 as *Item).value }`) == "value"
  expect blamed(`entry e(p: *[u8; 3] at 1 mod 4) { read (p + 1 as *Item).value }`) == "value"
  expect blamed(`entry e(p: **Item at 4 mod 8) { read *(p + 1 as *u8 + 1 as *u64) }`) == "1x1"
}

test "offsets that have canceled out aren't blamed for what comes later" {
  expect blamed_in("read *(&f.items[0].value as *u16 + 1 as *u32)") == "1x2"
}

test "an assumption is blamed if it's too weak" {
  expect blamed(`entry e(p: *u32 at 0 mod 2) { read p[*] }`) == "p"
  expect blamed(`global g: [u8; 9]  entry e() { read *(&g as *u32) }`) == "g"
  expect blamed(`record R { p: *u32 }  entry e(r: *R at 0 mod 4) { read *r.p }`) == "p"
}

test "each kind of assumption has its own wording" with scenarios {
  source = `
    global words: [u16; 9]
    entry e(p: *u64 at 3 mod 8, q: *u128 at 0 mod 8, r: *u16) {
      read *p
      write *q
      read *r
      read *(&words as *u32)
    }
    `
  expect run_on(source) == problems("""
    a.align:3: misaligned: read *p (8 bytes at 3 mod 8)
      cause: p is assumed to be at 3 mod 8 (line 2)
      instead: read u8 at +0, u32 at +1, u16 at +5, u8 at +7
    a.align:4: uncertain: write *q (16 bytes at 0 or 8 mod 16)
      cause: q is assumed to be at 0 mod 8 (line 2)
      instead: write u64 at +0, u64 at +8
    a.align:5: uncertain: read *r (2 bytes at any address)
      cause: nothing is assumed about r (line 2)
      instead: read u8 at +0, u8 at +1
    a.align:6: uncertain: read *(&words as *u32) (4 bytes at 0 or 2 mod 4)
      cause: words is a [u16; 9], which is only aligned to 2 (line 1)
      instead: read u16 at +0, u16 at +2
    4 accesses: 0 safe, 1 misaligned, 3 uncertain
    """)
}
