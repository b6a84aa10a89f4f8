fn complaint(source: Str) -> Text {
  _ = parse(source) catch e { return "{e.at}: {e.message}" }
  "accepted"
}

test "a record's attributes and fields are read" {
  parsed = parse("pointer_size 8 packed(2) record A align 0x10 \{ # b: u8\n at: [*u8; 3], c: [A] }")
  [only] = parsed.records else panic("there's one record")
  expect parsed.pointer_size == 8 and only.packing == 2 and only.least_alignment == 16
  expect only.fields.map(field => field.name.text) == ["at", "c"]
  expect only.fields[0].declared is :array(:pointer(:named(_)), some(3))
  expect only.fields[1].declared is :array(:named(_), none)
}

test "a mistake in a record is placed and explained" {
  expect complaint("") == "accepted"
  expect complaint(`record A { b u8 }`) == "13: expected ':', but found 'u8'"
  expect complaint(`record A { b: u8`) == "16: expected a field or '}', but the file ends"
  expect complaint(`record é`) == "7: expected the record's name, but found the character U+00E9"
  expect complaint(`record A align 6 {}`) == "15: 6 isn't a power of two"
  expect complaint(`packed(0) record A {}`) == "7: 0 isn't a power of two"
  expect complaint(`pointer_size 3`) == "13: a pointer has 2, 4 or 8 bytes"
}

test "an array's count is checked" {
  expect complaint(`record A { b: [u8; 0] }`) == "19: for an open array, leave out the count: [u8]"
  expect complaint(`record A { b: [u8; 010] }`)
    == "19: 010 would be octal in C, so write it without the leading 0"
  expect complaint(`record A { b: [u8; 9223372036854775808] }`)
    == "19: 9223372036854775808 isn't a number below 2^63"
}

test "a type that's nested without end is refused" {
  expect complaint("record A \{ b: " + "*".repeat(100_000)).ends_with("this is nested too deeply")
}

// The text of each operation in the first statement's expression, in the order they apply.
fn chain(statement: Str) -> List<Text> {
  source = "entry e() \{ {statement} }"
  parsed = parse(source)
  match parsed.routines[0].body[0].effect {
    :access(_, value) | :declare(_, value) | :assign(_, value) =>
      value.operations.map(operation => copy operation.text)
    else => []
  }
}

test "suffixes apply first, then prefixes, and then steps and casts" {
  expect chain("let q = &p.a[*] + 2 as *u8  # done\n")
    == ["p.a", "p.a[*]", "&p.a[*]", "&p.a[*] + 2", "&p.a[*] + 2 as *u8"]
  expect chain("read *(p - 1)[-2]") == ["p - 1", "(p - 1)[-2]", "*(p - 1)[-2]"]
  expect chain("p -= 3;") == ["p -= 3"]
}

test "an assumption follows a parameter, but a field may be named at" {
  parsed = parse(`record A { p: *u8 at: u8 } entry e(p: *A at 2 mod 4, q: *A) {}`)
  expect parsed.records[0].fields.size == 2
  expect parsed.routines[0].parameters.map(parameter => parameter.clause)
    == [:assumed(Assumption { remainder: 2, modulus: 4 }), :absent]
}

test "a mistake in a routine is placed and explained" {
  expect complaint(`entry e(p: *u8 at 4 mod 4) {}`) == "18: the remainder has to be less than 4"
  expect complaint(`entry e(as: *u8) {}`) == "8: 'as' is a keyword, and can't be a name here"
  expect complaint(`entry e() { read p[i] }`)
    == "19: expected a number, or * for any index, but found 'i'"
  expect complaint(`entry e() { p = q as u8 }`) == "21: expected '*', but found 'u8'"
  expect complaint("entry e() \{ read " + "(".repeat(100_000)).ends_with("nested too deeply")
}

test "a missing word or number isn't passed over" {
  expect complaint(`packed A { a: u8 }`) == "7: expected 'record', but found 'A'"
  expect complaint(`record 4 { a: u8 }`) == "7: expected the record's name, but found '4'"
  expect complaint(`entry e(p: *u8 at 0 4) {}`) == "20: expected 'mod', but found '4'"
  expect complaint(`entry e(p: *u8) { p += n }`) == "23: expected a number, but found 'n'"
  expect complaint(`entry e(p: *u8) { p *= 2 }`) == "20: expected '=', '+=' or '-=', but found '*'"
}

test "blocks that are nested without end are refused" {
  expect complaint("entry e() \{" + " loop \{".repeat(100_000)).ends_with("nested too deeply")
}

test "only a field or a global that holds pointers can be at stored" {
  expect complaint(`record stored { at: [*u8] at stored stored: u8 } global g: *stored at stored`)
    == "accepted"
  for (source, at) in [
    (`record A { a: u8 at stored }`, 11),
    (`global g: [A; 2] at stored`, 7),
    (`entry e(p: *u8 at stored) {}`, 8),
    (`routine f(p: **u8 at stored) {}`, 10),
  ] {
    expect complaint(source)
      == "{at}: only a field or a global that holds pointers can be 'at stored'"
  }
}
