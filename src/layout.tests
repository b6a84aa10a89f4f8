import ./parser

// The offsets of the last record's fields, followed by its size and its alignment.
fn measure(source: Str) -> List<Int> {
  description = parser.parse(source)
  types = Types.new(description)
  record = types.records.last() else panic("there's a record")
  extent = record.extent else panic("it was laid out")
  record.fields.map((_, field) => field.offset) + [extent.size, extent.alignment]
}

fn complaint(source: Str) -> Text {
  _ = measure(source) catch e { return e.message }
  "accepted"
}

test "fields are padded as far as the packing allows" {
  expect measure(`record A { a: u8, b: u32, c: u16 }`) == [0, 4, 8, 12, 4]
  expect measure(`packed record A { a: u8, b: u32, c: u16 }`) == [0, 1, 5, 7, 1]
  expect measure(`packed(2) record A { a: u8, b: u32, c: u8 }`) == [0, 2, 6, 8, 2]
  expect measure(`packed record A align 4 { a: u8, b: u32 }`) == [0, 1, 8, 4]
  expect measure(`record A align 2 { a: f64 }`) == [0, 8, 8]
}

test "a record keeps its own padding inside another" {
  expect measure(`record A { a: u32, b: u8 } packed record B { a: u8, b: [A; 2], c: u8 }`)
    == [0, 1, 17, 18, 1]
  expect measure(`packed record A { a: u32, b: u8 } record B { a: u8, b: A, c: u32 }`)
    == [0, 1, 8, 12, 4]
}

test "pointers and open arrays" {
  expect measure(`record A { a: u8, next: *A }`) == [0, 4, 8, 4]
  expect measure(`pointer_size 8 record A { a: u8, next: *[A; 2] }`) == [0, 8, 16, 8]
  expect measure(`record A { a: u8, rest: [u32] }`) == [0, 4, 4, 4]
}

test "a record that can't be laid out is refused" {
  expect complaint(`record A { a: A }`) == "A has to be declared above a record that holds it"
  expect complaint(`record A { a: B }`) == "there's no type named B"
  expect complaint(`record u8 { a: u8 }`) == "there's already a type named u8"
  expect complaint(`record A { a: u8, a: u8 }`) == "there's already a field named a"
  expect complaint(`record A { a: [u8], b: u8 }`) == "an open array has to be the last field"
  expect complaint(`record A { a: [[u8]; 2] }`) == "an array can't hold open arrays"
  expect complaint(`record A { a: u8 at 0 mod 4 }`)
    == "only a field that holds pointers can have an assumption"
  expect complaint(`record A { a: [u8] }`) == "A has no bytes"
}

test "a size that overflows is refused" {
  fields = each(
    "a: [u16; 0x4000000000000000]",
    "a: [u8; 0x7fffffffffffffff], b: u8",
    "a: [u8; 0x7fffffffffffffff], b: u16",
    "a: u16, b: [u8; 0x7ffffffffffffffd]",
  )
  expect complaint("record A \{ {fields} }") == "this has 2^63 bytes or more"
}
