// Loops and recursion aren't taken apart into ways, but what leads into them is.
import ../helpers/blames { blamed, blamed_after }

// With q at 2 mod 4, the first of these moves aligns it. The second then misaligns it again.
const two_and_one = `read ((q + 2) as *Item).value`

fn blamed_with_q(body: Str, routines: Str = "") -> Text {
  blamed("{routines} entry e(p: *u8 at 0 mod 4) \{ {body} }")
}

test "the paths of one pointer inside a loop count together" {
  branch = `let q = p  if { q += 6 }`
  expect blamed_with_q("{branch} {two_and_one}") == "value 2x1"
  expect blamed_with_q("loop \{ {branch} {two_and_one} }") == "value 2x1 6x1"

  leave = `loop { if { q += 6  break } }`
  expect blamed_with_q("let q = p {leave} {two_and_one}") == "value 2x1 6x1"
  expect blamed_with_q(
    "let q = h(p) {two_and_one}",
    "routine h(q: *u8) -> *u8 \{ {leave} return q }",
  ) == "value 2x1 6x1"
}

test "even inside a loop, a step that's on no faulting path isn't blamed" {
  expect blamed_with_q(`loop { let q = p  if { q += 6 } read *(q + 2 as *u32) }`) == "2x1"
}

test "a loop doesn't merge the ways that lead into it" {
  expect blamed_with_q("let q = p  if \{ q += 6 } loop \{ q += 4 } {two_and_one}") == "value 2x1"
  expect blamed_with_q(
    "loop \{ let q = h(p) {two_and_one} }",
    `routine h(q: *u8) -> *u8 { if { q += 6 } return q }`,
  ) == "value 2x1"
}

test "a safe branch changes nothing for two variables that meet in a loop" {
  branch = each("", `if { a = p + 3 }`)
  expect blamed_with_q("""
    let a = p  let b = p  {branch}
    loop \{ let q = a + 6  if \{ q = b + 1 } {two_and_one} }
    """)
    == "value"
}

test "a loop or a recursion isn't taken apart by its number of rounds" {
  expect blamed_after(3, `loop { p += 2 } p = p as *R6 + 3 as *u8`, 32) == "p 3x6 2x1"

  walk = `routine walk(p: *u8) -> *u8 { p += 1  if { p = walk(p) } return p }`
  expect blamed_after(2, `p = walk(p) + 3`, 16, walk) == "3x1 1x1"
}

test "a recursion's steps aren't blamed if every round adds an aligned distance" {
  walk = `
    routine walk(p: *u8) -> *u8 { p += 6  if { p = walk(p) } return p + 6 as *R6 + 2 as *u8 }
    `
  expect blamed_after(2, `p = walk(p)`, 64, walk) == "p"

  // Unless the result is in an array whose first record is aligned.
  expect blamed_after(4, `p = walk(p)`, 64, walk) == "2x6"
}
