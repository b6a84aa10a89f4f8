// Why a record stays laid out as more types are resolved, and more records are laid out.
part of layout

pub spec fn Types.has_only_gained_kinds(self, before: Types) -> Bool {
  @pointer_size == before.pointer_size
    and identical(@records, before.records)
    and identical(@named, before.named)
    and before.kinds.is_prefix_of(@kinds)
}

spec fn Types.extends(self, before: Types) -> Bool {
  @pointer_size == before.pointer_size
    and identical(@named, before.named)
    and before.kinds.is_prefix_of(@kinds)
    and @records.size == before.records.size
    and every number, record in before.records {
      record.extent is none or record.extent == @records[number].extent
    }
}

spec fn Types.has_names(self, records: [syntax.Record]) -> Bool {
  every number, record in records {
    @named.get(record.name.text) is some(id) and @kinds.get(Int(id)) == :record(number)
  }
}

proof fn measure_is_kept(before: Types, after: Types, id: TypeId) {
  require after.extends(before), before.measure(id) is not none
  claim after.measure(id) == before.measure(id)
  decreases Int(id)

  if before.kinds[id] is :array(element, _) { measure_is_kept(before, after, element) }
}

proof fn meaning_is_kept(before: Types, after: Types, id: TypeId, written: syntax.Type) {
  about before.denotes(id, written), after.has_only_gained_kinds(before)
  claim if after.extends(before) and before.denotes(id, written) { after.denotes(id, written) }

  match (before.kinds.get(Int(id)), written) {
    (some(:pointer(inner)), :pointer(target)) => meaning_is_kept(before, after, inner, target)
    (some(:array(inner, _)), :array(element, _)) => meaning_is_kept(before, after, inner, element)
    else => {}
  }
}

proof fn span_is_kept(
  before: Types,
  after: Types,
  written: syntax.Record,
  fields: [Field],
  more: [Field],
  count: Int,
) {
  require after.extends(before), fields.is_prefix_of(more)
  require before.span(written, fields, count) is not none
  claim after.span(written, more, count) == before.span(written, fields, count)

  if count > 0 {
    span_is_kept(before, after, written, fields, more, count - 1)
    measure_is_kept(before, after, fields[count - 1].held)
    meaning_is_kept(before, after, fields[count - 1].held, written.fields[count - 1].declared)
  }
}

proof fn layout_is_kept(before: Types, after: Types, written: syntax.Record, record: Record) {
  require after.extends(before), before.is_laid_out(written, record)
  claim after.is_laid_out(written, record)

  fields = record.fields.values()
  span_is_kept(before, after, written, fields, fields, written.fields.size)
}

proof fn span_holds_fields(types: Types, written: syntax.Record, fields: [Field], count: Int) {
  require 0 <= count <= fields.size, types.span(written, fields, count) is not none
  require every field in fields { types.size_of(field) >= 0 }
  claim every n in 0..count {
    spec end = fields[n].offset + types.size_of(fields[n])
    end <= (types.span(written, fields, count)?.size else 0)
      and every later in n + 1..count { end <= fields[later].offset }
  }

  if count > 0 { span_holds_fields(types, written, fields, count - 1) }
}
