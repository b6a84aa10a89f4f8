// Decides which steps are one cause.
import scan
import ../flow { Flow, Step }
import ../layout { TypeId, Types }

// Steps that are named as one cause have the same culprit, which is the number of the first of
// them.
pub type Culprit = u32

// A field, a stride or an assumption is mended where it's declared. A step of so many bytes has to
// be mended on each line that takes it. A fixed step over numbers or pointers has no record to
// mend, so it goes by its index too.
type Identity = exactly(Step) | stride(TypeId) | bytes(count: Int, record_type: TypeId?, line: Int)

// These have a culprit for each step. Only equal steps count as one of those that are tried at
// their first record, but a type's stride is named once, whatever the indexes and the lengths.
pub data Culprits { tried: List<Culprit>, named: List<Culprit> }

pub fn Culprits.new(program: Flow, types: Types, lines: scan.LineIndex) -> Culprits {
  unknown = List.filled(program.steps.size, Culprit(0))
  var culprits = Culprits { tried: unknown, named: unknown }, known = Map<Identity, Culprit>()
  for link in program.links {
    :move(number) = link.passage else continue
    step = program.steps[number]
    identity: Identity = if step is :element(_, 1, count) {
      :bytes(count, step.record_type(types), lines.line_at(link.at))
    } else {
      :exactly(step)
    }

    culprits.tried[number] = known.get_or_insert(identity, number)
    culprits.named[number] = match step {
      :element(element, _, _) | :any_element(element, _, _)
        if identity is :exactly(_) and is_always_stride(step, types) =>
          known.get_or_insert(:stride(element), number)
      else => culprits.tried[number]
    }
  }

  culprits
}

// A step is a stride even if nothing repeats it, if it has any index or goes over whole records.
pub fn is_always_stride(step: Step, types: Types) -> Bool {
  step is :any_element(_, _, _) or step.record_type(types) is not none
}

// How many of the named culprits are an offset in one place, and a stride in another.
pub fn Culprits.count_in_both_sums(self, is_stride: [Bool]) -> Int {
  var strides = Set<Culprit>(), both = Set<Culprit>()
  for step, culprit in @named {
    if is_stride[step] { strides.add(culprit) }
  }

  for step, culprit in @named {
    if not is_stride[step] and strides.has(culprit) { both.add(culprit) }
  }

  both.size
}
