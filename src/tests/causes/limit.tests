// --causes keeps the nearest causes, and the report says just when it hides others.
import ../generators/callers { Callers }
import ../helpers/blames { all_causes, blame, blamed, blamed_after }
import ../helpers/judgments { Blame, Label }

// A step over bytes is a cause for each line that has it.
fn identities(found: Blame) -> Set<(Label, Int?)> {
  Set.of(found.causes.map(cause => match cause.label {
    :step(1, some(_)) => (cause.label, some(cause.line))
    else => (cause.label, none)
  }))
}

test "each caller's cause is found, up to the limit" {
  routines = `
    entry e(p: *u8 at 0 mod 4) { get(p + 1)  get(p + 4)  get(p + 5)  get(p + 1)  get(p + 6) }
    routine get(p: *u8) { read *(p as *u32) }
    `
  expect blamed(routines, 3) == "1x1 5x1 6x1"
  expect blamed(routines, 2) == "1x1 5x1 …"
}

test "a lower limit keeps the nearest causes, and says whether there are more" (seed: u32) {
  set_time_limit(120s)
  source = Callers.new(seed, :one_record).source()
  all = all_causes(source)
  offsets = all.filter(cause => not cause.has_stride(5))
  strides = all.filter(cause => cause.has_stride(5))
  for limit in 1..=3 {
    expected = offsets.first_items(limit) + strides.first_items(limit)
    shown = blame(source, limit)
    expect shown.labels() == expected and shown.has_more == (expected.size < all.size)
  }
}

test "the report says that there are more causes just when the limit hides some" {
  expect blamed_after(1, `if { read *(p as *u16)  p += 7 }`, 16, limit: 1) == "p"

  branch = `p += 6  if { p = p as *R7 + 3 as *u8 } p = p as *R7 + 1 as *u8`
  expect blamed_after(7, branch, 32, limit: each(5, 1)) == "3x7"

  twice = `p += 6  p = p as *R7 + 2 as *u8  p = p as *R7 + 6 as *u8`
  expect blamed_after(7, twice, 32) == "6x1 p"
  expect blamed_after(7, twice, 32, limit: 1) == "6x1 …"

  skip = `routine skip(p: *u8) -> *u8 { loop { p += 2  break } return p }`
  expect blamed_after(1, `p = skip(p)`, 64, skip) == "p 2x1"
  expect blamed_after(1, `p = skip(p)`, 64, skip, limit: 1) == "p …"
}

test "an offset that's shown as a stride isn't a hidden cause" {
  expect blamed_after(0, `p += 1  loop { p += 1 } p += 2`, 32, limit: each(5, 1)) == "2x1 1x1"
}

test "a stride that's left out because another is blamed alone isn't a hidden cause" {
  body = `if { p = p as *R5 + 1 as *u8 } p = p as *R7 + 1 as *u8  if { p = p as *R5 + 3 as *u8 }`
  expect blamed_after(0, body, 16, limit: each(5, 1)) == "1x7"
}

test "any limit shows some of the same causes, and says just when it hides others" (seed: u32) {
  set_time_limit(120s)
  drawn = Callers.new(seed, each(callers.Strides.all))
  program = if each(false, true) { drawn.aligned_on_first(5) } else { drawn }
  unlimited = blame(program.source(), limit: 99)
  expect not unlimited.has_more
  all = identities(unlimited)
  for limit in 1..=3 {
    limited = blame(program.source(), limit)
    shown = identities(limited)
    expect all.has_all(shown) and shown.size >= min(limit, all.size)
    expect limited.has_more == (shown != all)
  }
}
