// Random records, and a plain model of how C lays them out. It shares nothing with layout.stet.
import random

pub type Shape =
  | number(name: Text, size: Int)
  | record(number: Int)
  | array(Shape, count: Int?)
  | pointer(Shape)

// What follows a declaration's type: nothing, `at 2 mod 4` or `at stored`.
pub type At = anywhere | assumed(remainder: Int, modulus: Int) | stored

// Field number n is named fn, and record number n is named Rn.
pub data Member { shape: Shape, offset: Int, points_at: At }
pub data Laid { members: List<Member>, size: Int, alignment: Int }

pub data Shapes { pointer_size: Int, records: List<Laid> = [], source: Text = "" }

const record_count = 3

pub fn Shapes.new(edit rng: random.Rng) -> Shapes {
  var shapes = Shapes { pointer_size: 2 << rng.below(3) }
  if shapes.pointer_size != 4 or rng.below(2) == 0 {
    shapes.source.add("pointer_size {shapes.pointer_size}\n")
  }

  for _ in 0..record_count { shapes.add_record(edit rng) }
  shapes
}

fn Shapes.add_record(edit self, edit rng: random.Rng) {
  (prefix, packing) = match rng.below(4) {
    0 => ("", Int.max_value())
    1 | 2 => ("packed ", 1)
    else => {
      cap = 1 << rng.below(6)
      ("packed({cap}) ", cap)
    }
  }

  var laid = Laid { members: [], size: 0, alignment: 1 }
  @source.add("{prefix}record R{@records.size} ")
  if rng.below(4) == 0 {
    laid.alignment = 1 << rng.below(6)
    @source.add("align {laid.alignment} ")
  }

  count = 1 + rng.below(4)
  var fields = List<Text>()
  for n in 0..count {
    shape = @draw(edit rng, may_be_open: 0 < n == count - 1)
    points_at: At = if not shape.holds_pointers() {
      :anywhere
    } else if rng.below(3) == 0 {
      :stored
    } else {
      draw_assumption(edit rng)
    }

    alignment = min(@alignment_of(shape), packing)
    while laid.size % alignment != 0 { laid.size += 1 }
    laid.members.push(Member { shape, offset: laid.size, points_at })
    laid.size += @size_of(shape)
    laid.alignment = max(laid.alignment, alignment)
    fields.push("f{n}: {shape.source()}{points_at.source()}")
  }

  while laid.size % laid.alignment != 0 { laid.size += 1 }
  @source.add("\{ {fields.join(", ")} }\n")
  @records.push(laid)
}

// It holds only records that have been laid out, but may point to any.
pub fn Shapes.draw(self, edit rng: random.Rng, may_be_open: Bool = false) -> Shape {
  if may_be_open and rng.below(3) == 0 { return :array(@draw(edit rng), none) }
  match rng.below(12) {
    0..=2 if not @records.is_empty() => :record(rng.below(@records.size))
    3 | 4 => :array(@draw(edit rng), 1 + rng.below(4))
    5 | 6 => :pointer(:record(rng.below(record_count)))
    7 => :pointer(@draw(edit rng, may_be_open: true))
    else => draw_number(edit rng)
  }
}

fn draw_number(edit rng: random.Rng) -> Shape {
  bits = 8 << rng.below(5)
  letter = ["u", "i", "f"][rng.below(if bits is 32 | 64 { 3 } else { 2 })]
  :number("{letter}{bits}", bits / 8)
}

// Most are strong, or nearly every access would be uncertain.
pub fn draw_assumption(edit rng: random.Rng) -> At {
  if rng.below(12) == 0 { return :anywhere }
  modulus = if rng.below(5) == 0 { 1 << rng.below(7) } else { 16 }
  :assumed(if rng.below(2) == 0 { 0 } else { rng.below(modulus) }, modulus)
}

pub fn At.source(self) -> Text {
  match self {
    :anywhere => ""
    :assumed(remainder, modulus) => " at {remainder} mod {modulus}"
    :stored => " at stored"
  }
}

pub fn Shapes.size_of(self, shape: Shape) -> Int {
  match shape {
    :number(_, size) => size
    :record(number) => @records[number].size
    :array(element, some(count)) => count * @size_of(element)
    :array(_, none) => 0
    :pointer(_) => @pointer_size
  }
}

pub fn Shapes.alignment_of(self, shape: Shape) -> Int {
  match shape {
    :number(_, _) | :pointer(_) => @size_of(shape)
    :record(number) => @records[number].alignment
    :array(element, _) => @alignment_of(element)
  }
}

pub fn Shape.holds_pointers(self) -> Bool { @source().trim_chars("[").starts_with("*") }

pub fn Shape.innermost(self) -> Shape {
  if self is :array(element, _) { element.innermost() } else { self }
}

pub fn Shape.source(self) -> Text {
  match self {
    :number(name, _) => name
    :record(number) => "R{number}"
    :array(element, some(count)) => "[{element.source()}; {count}]"
    :array(element, none) => "[{element.source()}]"
    :pointer(target) => "*{target.source()}"
  }
}
