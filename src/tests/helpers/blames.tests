// Asks what an access is blamed on.
import ../generators/callers { Callers }
import ../generators/chains { Chain }
import ../generators/moves { record_sizes }
import ./judgments { Blame, Label, judge }

pub const records = `
  packed record Item { id: u8, value: u32 }
  packed record Wide align 4 { id: u8, value: u32 }
  packed record Frame { kind: u8, length: u16, items: [Item; 8], more: [Item; 8], wide: [Wide; 8] }
  packed record Late { kind: u16, items: [Item; 8] }
  `

// The causes of the last few accesses, with their paths. This leaves out the stores by which
// generated callers hand a pointer to their receiver, which come after its access.
pub fn last_blames(source: Str, count: Int, limit: Int = 3, entry: Str? = none) -> List<Blame> {
  judge(source, limit, entry)
    .filter(finding => finding.access.text != "slot")
    .last_items(count)
    .map(finding => finding.blame)
}

// The causes of the last access in routines that may use `records`.
pub fn blame(routines: Str, limit: Int = 5, entry: Str? = none) -> Blame {
  last_blames("{records} {routines}", 1, limit, entry)[0]
}

// The same in short, to compare with an example's answer. In "value 3x5 …", a field named value
// comes first, then three steps of 5 bytes, and the limit hides others.
pub fn blamed(routines: Str, limit: Int = 5, entry: Str? = none) -> Text {
  blame(routines, limit, entry).short(cause => cause.label.short())
}

// The same as labels, of which the limit mustn't hide any.
pub fn all_causes(routines: Str, limit: Int = 99) -> List<Label> {
  found = blame(routines, limit)
  expect not found.has_more
  found.labels()
}

pub fn is_safe(routines: Str) -> Bool { blame(routines).causes.is_empty() }

// The causes after statements that have an aligned Frame in f.
pub fn blamed_in(body: Str) -> Text { blamed("entry e(f: *Frame at 0 mod 4) \{ {body} }") }

pub const blocks = `record R5 { a: [u8; 5] }  record R6 { a: [u8; 6] }  record R7 { a: [u8; 7] }`

// The causes of an access after these lines, which move a pointer to bytes from `start` mod 8.
pub fn blamed_after(start: Int, body: Str, bits: Int, routines: Str = "", limit: Int = 5) -> Text {
  entry = "entry e(p: *u8 at {start} mod 8) \{ {body} read *(p as *u{bits}) }"
  blamed("{blocks} {routines} {entry}", limit)
}

// The causes of a chain's access, in no particular order.
pub fn blamed_in_chain(chain: Chain, width: Int) -> Set<Label> {
  Set.of(all_causes(chain.source(width)))
}

// Whether it steps over one of the generated records.
pub fn is_over_records(label: Label) -> Bool { record_sizes.any(size => label.has_stride(size)) }

// A record's stride loses its index too, since that's the nearest step's.
pub fn in_any_order(labels: [Label]) -> Set<Label> {
  Set.of(labels.map(label => match label {
    :step(stride, _) if is_over_records(label) => :step(stride, none)
    else => label
  }))
}

// The causes of the receiver's access, in no particular order.
pub fn blamed_on(program: Callers) -> Set<Label> { in_any_order(all_causes(program.source())) }
