// Resolves types, and places each record's fields as a C compiler would.
part proofs/layout

import ./remainders { Width }
import ./syntax { AtClause, Mistake, Name }

const number_types: [(Str, Width)] = [
  ("u8", 1),
  ("u16", 2),
  ("u32", 4),
  ("u64", 8),
  ("u128", 16),
  ("i8", 1),
  ("i16", 2),
  ("i32", 4),
  ("i64", 8),
  ("i128", 16),
  ("f32", 4),
  ("f64", 8),
]

// Equal types have the same id.
pub type TypeId = index of Types.kinds

pub type Kind =
  | number(name: Str, Width)
  | record(number: Size)  // This is its position in `Types.records`.
  | array(element: TypeId, count: Int?)
  | pointer(target: TypeId)

pub data Extent { size: Int, alignment: Int } where alignment > 0

pub data Field { name: Name, held: TypeId, offset: Int, points_at: AtClause }

// A record has no extent until it has been laid out.
pub data Record { name: Name, extent: Extent? = none, fields: Map<Str, Field> = Map() }

pub type Types {
  pub readonly pointer_size: Width,
  pub readonly records: List<Record> = [],
  pub readonly kinds: List<Kind> = [],
  ids: Map<Kind, TypeId> = Map(),
  named: Map<Str, TypeId> = Map(),
}
  claim every kind, id in @ids { @kinds.get(Int(id)) == kind }
  claim every _, id in @named { Int(id) < @kinds.size }
  claim every position, kind in @kinds {
    if kind is :array(element, _) { Int(element) < position }
  }

// The size and the alignment of a type, in exact numbers.
pub spec data Measure { size: Int, alignment: Int }

// It's none for a record that hasn't been laid out, or an array of those.
pub spec fn Types.measure(self, id: TypeId) -> Measure? {
  decreases Int(id)

  match try @kinds.get(Int(id)) {
    :number(_, width) => Measure { size: width, alignment: width }
    :pointer(_) => Measure { size: @pointer_size, alignment: @pointer_size }
    :record(number) => {
      extent = try (try @records.get(number)).extent
      Measure { size: extent.size, alignment: extent.alignment }
    }
    :array(element, count) => {
      each_one = try @measure(element)
      Measure { size: each_one.size * (count else 0), alignment: each_one.alignment }
    }
  }
}

// Whether the id stands for the type that was written.
pub spec fn Types.denotes(self, id: TypeId, written: syntax.Type) -> Bool {
  kind = @kinds.get(Int(id)) else return false
  match written {
    :named(name) => @named.get(name.text) == id
    :pointer(target) => kind is :pointer(inner) and @denotes(inner, target)
    :array(element, count) =>
      kind is :array(inner, length) and length == count and @denotes(inner, element)
  }
}

// Whether `padded` is the first multiple of `alignment` from `end` on.
spec fn is_padded(padded: Int, end: Int, alignment: Int) -> Bool {
  alignment != 0 and padded.floor_mod(alignment) == 0 and end <= padded < end + alignment
}

// C's rule for fields. If the first `count` are where they belong, this says where they end, and
// what alignment they give the record. Otherwise it's none.
spec fn Types.span(self, written: syntax.Record, fields: [Field], count: Int) -> Measure? {
  if count <= 0 {
    return Measure { size: 0, alignment: written.least_alignment }
  }

  before = try @span(written, fields, count - 1)
  declaration = try written.fields.get(count - 1)
  field = try fields.get(count - 1)
  natural = try @measure(field.held)
  alignment = min(natural.alignment, written.packing else natural.alignment)
  if field.name != declaration.name
      or field.points_at != declaration.clause
      or not @denotes(field.held, declaration.declared)
      or not is_padded(field.offset, before.size, alignment) {
    return none
  }

  Measure { size: field.offset + natural.size, alignment: max(before.alignment, alignment) }
}

// Whether the record has the fields that were written, with the offsets and the size that C gives.
pub spec fn Types.is_laid_out(self, written: syntax.Record, record: Record) -> Bool {
  record.fields.size == written.fields.size
    and (every name, field in record.fields { name == field.name.text })
    and @span(written, record.fields.values(), written.fields.size) is some(span)
    and record.extent is some(extent)
    and extent.alignment == span.alignment
    and is_padded(extent.size, span.size, span.alignment)
}

// No two fields share a byte, and none reaches into the next record of an array.
pub proof fn fields_are_apart(types: Types, written: syntax.Record, record: Record) {
  spec fields = record.fields.values()

  require types.is_laid_out(written, record)
  require every field in fields { types.size_of(field) >= 0 }

  claim every n, field in fields {
    spec end = field.offset + types.size_of(field)
    end <= (record.extent?.size else 0) and every later in fields[n + 1..] { end <= later.offset }
  }

  span_holds_fields(types, written, fields, fields.size)
}

spec fn Types.size_of(self, field: Field) -> Int { @measure(field.held)?.size else 0 }

pub fn Types.new(description: syntax.Description) -> Types {
  claim if succeeds { result.pointer_size == description.pointer_size }
  claim if succeeds {
    result.records.size == description.records.size
      and every number, written in description.records {
        result.named.get(written.name.text) is some(id)
          and result.kinds[id] == :record(number)
          and result.is_laid_out(written, result.records[number])
      }
  }

  var types = Types { pointer_size: description.pointer_size }
  for (name, width) in number_types { types.named[name] = types.id_of(:number(name, width)) }

  // All the names come first, so that a field can point to a later record.
  for number, record in description.records {
    invariant types.records.size == number and types.records.all(known => known.extent is none)
    invariant types.has_names(description.records[..number])

    name = record.name
    if types.named.has(name.text) {
      fail name.mistake("there's already a type named {name.text}")
    }

    types.named[name.text] = types.id_of(:record(number))
    types.records.push(Record { name })
  }

  for number, record in description.records {
    // The names stay as they are.
    invariant types.records.size == description.records.size
      and types.has_names(description.records)
    invariant every done in 0..number {
      types.is_laid_out(description.records[done], types.records[done])
    }

    // No extent is ever replaced, so a size that one record has used stays true.
    invariant every later in number..types.records.size { types.records[later].extent is none }

    spec before = types
    laid = types.lay_out(record)
    spec grown = types
    types.records[number] = laid
    proof layout_is_kept(grown, types, record, types.records[number])

    // So the earlier records are still laid out.
    prove every done in 0..number {
      types.is_laid_out(description.records[done], types.records[done])
    } by {
      layout_is_kept(before, types, description.records[done], types.records[done])
    }
  }

  types
}

fn Types.id_of(edit self, kind: Kind) -> TypeId {
  from kind
  proved require if kind is :array(element, _) { Int(element) < @kinds.size }
  claim @kinds.get(Int(result)) == kind and @has_only_gained_kinds(old self)

  if @ids.get(kind) is some(id) { return id }
  @kinds.push(kind)
  id = TypeId.at(@kinds, @kinds.size - 1)
  @ids[kind] = id
  id
}

// A mistake that has no name of its own to point at is reported at `at`.
pub fn Types.resolve(edit self, written: syntax.Type, at: Size) -> TypeId {
  claim if succeeds { @denotes(result, written) }
  claim @has_only_gained_kinds(old self)

  match written {
    :named(name) =>
      @named.get(name.text) else fail name.mistake("there's no type named {name.text}")
    :pointer(target) => @id_of(:pointer(@resolve(target, at)))
    :array(:array(_, none), _) => fail Mistake { at, message: "an array can't hold open arrays" }
    :array(element, count) => @id_of(:array(@resolve(element, at), count))
  }
}

pub fn Types.name(self, id: TypeId) -> Text {
  match @kinds[id] {
    :number(name, _) => name
    :record(number) => @records[number].name.text
    :array(element, some(count)) => "[{@name(element)}; {count}]"
    :array(element, none) => "[{@name(element)}]"
    :pointer(target) => "*{@name(target)}"
  }
}

// Whether it's a record, or an array of them with any number of dimensions.
pub fn Types.holds_records(self, id: TypeId) -> Bool {
  match @kinds[id] {
    :record(_) => true
    :array(element, _) => @holds_records(element)
    :number(_, _) | :pointer(_) => false
  }
}

// The type of an array's elements, through any number of dimensions, or else the type itself.
pub fn Types.innermost(self, id: TypeId) -> TypeId {
  if @kinds[id] is :array(element, _) { @innermost(element) } else { id }
}

// An open array takes no room, like C's flexible array member.
pub fn Types.extent(self, id: TypeId, at: Size) -> Extent {
  claim if succeeds {
    @measure(id) == Measure { size: result.size, alignment: result.alignment }
  }

  match @kinds[id] {
    :number(_, width) => Extent { size: width, alignment: width }
    :pointer(_) => Extent { size: @pointer_size, alignment: @pointer_size }
    :record(number) => @records[number].extent else fail Mistake {
      at,
      message: "{@name(id)} has to be declared above a record that holds it",
    }
    :array(element, count) => {
      each_one = @extent(element, at)
      size = each_one.size.checked_mul(count else 0) else fail too_large(at)
      Extent { size, alignment: each_one.alignment }
    }
  }
}

fn Types.lay_out(edit self, record: syntax.Record) -> Record {
  claim if succeeds { @is_laid_out(record, result) }
  claim @has_only_gained_kinds(old self)

  var fields = Map<Str, Field>(), end = 0, record_alignment: Int = record.least_alignment
  for position, field in record.fields {
    invariant @has_only_gained_kinds(old self) and fields.size == position
    invariant @span(record, fields.values(), position)
      == Measure { size: end, alignment: record_alignment }

    spec before = self
    spec earlier = fields.values()
    name = field.name
    if fields.has(name.text) {
      fail name.mistake("there's already a field named {name.text}")
    }

    if field.declared is :array(_, none) and position < record.fields.size - 1 {
      fail name.mistake("an open array has to be the last field")
    }

    if field.clause is :assumed(_) and not field.declared.holds_pointers() {
      fail name.mistake("only a field that holds pointers can have an assumption")
    }

    held = @resolve(field.declared, name.at)
    natural = @extent(held, name.at)
    alignment = if record.packing is some(cap) {
      min(natural.alignment, cap)
    } else {
      natural.alignment
    }

    offset = padded(end, alignment) else fail too_large(name.at)
    end = offset.checked_add(natural.size) else fail too_large(name.at)
    record_alignment = max(record_alignment, alignment)
    fields[name.text] = Field { name, held, offset, points_at: field.clause }

    proof span_is_kept(before, self, record, earlier, fields.values(), position)
  }

  if end == 0 { fail record.name.mistake("{record.name.text} has no bytes") }
  size = padded(end, record_alignment) else fail too_large(record.name.at)
  Record { name: record.name, extent: Extent { size, alignment: record_alignment }, fields }
}

fn padded(size: Int, alignment: Int) -> Int? {
  claim if alignment > 0 and result is some(end) { is_padded(end, size, alignment) }

  size.checked_add((-size).floor_mod(alignment))
}

fn too_large(at: Size) -> Mistake { Mistake { at, message: "this has 2^63 bytes or more" } }
