// A description as it was written. Names and texts borrow the source, and `at` is a byte offset in
// it.
import ./remainders { Width }

// Something wrong with the description, which stops the analysis.
pub data Mistake { at: Size, message: Text }

pub data Name { text: Str, at: Size }

pub fn Name.mistake(self, message: Str) -> Mistake { Mistake { at: @at, message } }

pub type PowerOfTwo = Int where it > 0 and it.is_power_of_two()

pub type Type =
  | named(Name)
  | array(Type, count: Int?)  // An open array has no count.
  | pointer(Type)

// `at 2 mod 4`
pub data Assumption { remainder: Int, modulus: PowerOfTwo }

// What a declaration says after its type.
pub type AtClause =
  | absent
  | assumed(Assumption)
  | stored  // `at stored`: it holds only the pointers that the description stores there.

pub fn AtClause.assumption(self) -> Assumption? {
  match self {
    :assumed(assumption) => assumption
    :absent | :stored => none
  }
}

// `name: Type`, perhaps followed by `at`.
pub data Declaration { name: Name, declared: Type, clause: AtClause = :absent }

// Whether it's a pointer or an array of them. If so, an assumption says where they point.
pub fn Type.holds_pointers(self) -> Bool {
  match self {
    :named(_) => false
    :array(element, _) => element.holds_pointers()
    :pointer(_) => true
  }
}

pub data Record {
  name: Name,
  packing: PowerOfTwo?,  // No field is aligned to more than this.
  least_alignment: PowerOfTwo,
  fields: List<Declaration>,
}

// An expression is a chain: `&p.items[2]` starts with p, and takes a field, an element and then
// its address.
pub data Expression { start: Start, operations: List<Operation> = [] }

pub type Start = name(Name) | call(Call)

pub data Call { routine: Name, arguments: List<Expression>, text: Str }

// `text` is the source of the expression up to and including this operation, and begins at
// `start`.
pub data Operation { action: Action, at: Size, text: Str, start: Size }

pub type Action =
  | field(Name)
  | element(index: Int?)  // With no index, it's any element: `[*]`.
  | dereference
  | address
  | step(elements: Int)
  | cast(target: Type)

pub type Direction = read | write

pub data Statement { effect: Effect, at: Size }

pub type Effect =
  | access(Direction, Expression)
  | store(place: Expression, pointer: Expression)
  | declare(Name, Expression)
  | assign(Name, Expression)
  | branch(arms: List<List<Statement>>)  // Any one arm runs. A missing `else` is an empty arm.
  | repeat(body: List<Statement>)        // The body runs any number of times, or not at all.
  | leave_loop
  | next_round
  | call(Call)
  | leave_routine(result: Expression?)

// Whether any of the statements stores a pointer, at any depth.
pub fn has_store(block: [Statement]) -> Bool {
  block.any(statement => match statement.effect {
    :store(_, _) => true
    :branch(arms) => arms.any(arm => has_store(arm))
    :repeat(body) => has_store(body)
    else => false
  })
}

pub data Routine {
  name: Name,
  is_entry: Bool,  // Code that isn't described may call it.
  parameters: List<Declaration>,
  result_target: Type?,  // This is what it returns a pointer to.
  body: List<Statement>,
}

pub data Description {
  pointer_size: Width = 4,
  records: List<Record> = [],
  globals: List<Declaration> = [],
  routines: List<Routine> = [],
}

// A piece of the source, without its comments and line breaks.
pub fn on_one_line(text: Str) -> Text {
  if text.bytes.all(byte => byte >= ' ') { return text }
  text.lines().flat_map(line => line.cut('#').0.words().list()).join(" ")
}
