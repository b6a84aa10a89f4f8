// A description as it was written. Names and texts borrow the source, and `at` is a byte offset in
// it.
import ./remainders { Width }

// Something wrong with the description, which stops the analysis.
pub data Mistake { at: Size, message: Text }

pub data Name { text: Str, at: Size }

pub fn Name.mistake(self, message: Str) -> Mistake { Mistake { at: @at, message } }

pub type PowerOfTwo = Int where it > 0 and it.is_power_of_two()

pub type Type =
  | named(Name)
  | array(Type, count: Int?)  // An open array has no count.
  | pointer(Type)

// `name: Type`
pub data Declaration { name: Name, declared: Type }

pub data Record {
  name: Name,
  packing: PowerOfTwo?,  // No field is aligned to more than this.
  least_alignment: PowerOfTwo,
  fields: List<Declaration>,
}

pub data Description { pointer_size: Width = 4, records: List<Record> = [] }
