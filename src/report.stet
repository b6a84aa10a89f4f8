// Puts results into words.
import ./layout { Types }

// Lists each record's size, and where its fields are.
pub fn layouts(types: Types) -> Text {
  var out = ""
  for record in types.records {
    extent = record.extent else panic("every record has been laid out")
    out.add("{record.name.text}: {extent.size.with_noun("byte", "bytes")}, ")
    out.add("aligned to {extent.alignment}\n")
    for name, field in record.fields {
      out.add("{"{field.offset}".pad_start(6)}  {name}: {types.name(field.held)}\n")
    }
  }

  out
}
