// Resolves types, and places each record's fields as a C compiler would.
import ./remainders { Width }
import ./syntax { Assumption, Mistake, Name }

const number_types: [(Str, Width)] = [
  ("u8", 1),
  ("u16", 2),
  ("u32", 4),
  ("u64", 8),
  ("u128", 16),
  ("i8", 1),
  ("i16", 2),
  ("i32", 4),
  ("i64", 8),
  ("i128", 16),
  ("f32", 4),
  ("f64", 8),
]

// Equal types have the same id.
pub type TypeId = index of Types.kinds

pub type Kind =
  | number(name: Str, Width)
  | record(number: Size)  // This is its position in `Types.records`.
  | array(element: TypeId, count: Int?)
  | pointer(target: TypeId)

pub data Extent { size: Int, alignment: Int }
pub data Field { name: Name, held: TypeId, offset: Int, points_at: Assumption? }

// A record has no extent until it has been laid out.
pub data Record { name: Name, extent: Extent? = none, fields: Map<Str, Field> = Map() }

pub type Types {
  pub readonly pointer_size: Width,
  pub readonly records: List<Record> = [],
  pub readonly kinds: List<Kind> = [],
  ids: Map<Kind, TypeId> = Map(),
  named: Map<Str, TypeId> = Map(),
}

pub fn Types.new(description: syntax.Description) -> Types {
  var types = Types { pointer_size: description.pointer_size }
  for (name, width) in number_types { types.named[name] = types.id_of(:number(name, width)) }

  // All the names come first, so that a field can point to a later record.
  for number, record in description.records {
    name = record.name
    if types.named.has(name.text) {
      fail name.mistake("there's already a type named {name.text}")
    }

    types.named[name.text] = types.id_of(:record(number))
    types.records.push(Record { name })
  }

  for number, record in description.records { types.records[number] = types.lay_out(record) }
  types
}

fn Types.id_of(edit self, kind: Kind) -> TypeId {
  from kind

  if @ids.get(kind) is some(id) { return id }
  @kinds.push(kind)
  id = TypeId.at(@kinds, @kinds.size - 1)
  @ids[kind] = id
  id
}

// A mistake that has no name of its own to point at is reported at `at`.
pub fn Types.resolve(edit self, written: syntax.Type, at: Size) -> TypeId {
  match written {
    :named(name) =>
      @named.get(name.text) else fail name.mistake("there's no type named {name.text}")
    :pointer(target) => @id_of(:pointer(@resolve(target, at)))
    :array(:array(_, none), _) => fail Mistake { at, message: "an array can't hold open arrays" }
    :array(element, count) => @id_of(:array(@resolve(element, at), count))
  }
}

pub fn Types.name(self, id: TypeId) -> Text {
  match @kinds[id] {
    :number(name, _) => name
    :record(number) => @records[number].name.text
    :array(element, some(count)) => "[{@name(element)}; {count}]"
    :array(element, none) => "[{@name(element)}]"
    :pointer(target) => "*{@name(target)}"
  }
}

// Whether it's a record, or an array of them with any number of dimensions.
pub fn Types.holds_records(self, id: TypeId) -> Bool {
  match @kinds[id] {
    :record(_) => true
    :array(element, _) => @holds_records(element)
    :number(_, _) | :pointer(_) => false
  }
}

// An open array takes no room, like C's flexible array member.
pub fn Types.extent(self, id: TypeId, at: Size) -> Extent {
  match @kinds[id] {
    :number(_, width) => Extent { size: width, alignment: width }
    :pointer(_) => Extent { size: @pointer_size, alignment: @pointer_size }
    :record(number) => @records[number].extent else fail Mistake {
      at,
      message: "{@name(id)} has to be declared above a record that holds it",
    }
    :array(element, count) => {
      each_one = @extent(element, at)
      size = each_one.size.checked_mul(count else 0) else fail too_large(at)
      Extent { size, alignment: each_one.alignment }
    }
  }
}

fn Types.lay_out(edit self, record: syntax.Record) -> Record {
  var fields = Map<Str, Field>(), end = 0, record_alignment: Int = record.least_alignment
  for position, field in record.fields {
    name = field.name
    if fields.has(name.text) {
      fail name.mistake("there's already a field named {name.text}")
    }

    if field.declared is :array(_, none) and position < record.fields.size - 1 {
      fail name.mistake("an open array has to be the last field")
    }

    if field.assumption is not none and not field.declared.holds_pointers() {
      fail name.mistake("only a field that holds pointers can have an assumption")
    }

    held = @resolve(field.declared, name.at)
    natural = @extent(held, name.at)
    alignment = if record.packing is some(cap) {
      min(natural.alignment, cap)
    } else {
      natural.alignment
    }

    offset = padded(end, alignment) else fail too_large(name.at)
    end = offset.checked_add(natural.size) else fail too_large(name.at)
    record_alignment = max(record_alignment, alignment)
    fields[name.text] = Field { name, held, offset, points_at: field.assumption }
  }

  if end == 0 { fail record.name.mistake("{record.name.text} has no bytes") }
  size = padded(end, record_alignment) else fail too_large(record.name.at)
  Record { name: record.name, extent: Extent { size, alignment: record_alignment }, fields }
}

fn padded(size: Int, alignment: Int) -> Int? { size.checked_add((-size).floor_mod(alignment)) }

fn too_large(at: Size) -> Mistake { Mistake { at, message: "this has 2^63 bytes or more" } }
