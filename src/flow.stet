// The routines as a graph. A node is one value of one pointer, and a link says where it comes from.
import ./layout { TypeId, Types }
import ./remainders { Remainders, Width }
import ./syntax { Assumption, AtClause, Direction, Name }

pub type Node = u32

// The address 0. A pointer from outside is a step away from here, by a distance that's assumed.
pub const root: Node = 0

// Something that moves a pointer.
pub type Step =
  | assumed(Name, Assumption?)
  | placed(global: Name, TypeId, alignment: Int)  // Nothing is assumed, so its type decides.
  | field(record: TypeId, Name, offset: Int)
  | element(TypeId, stride: Int, index: Int)
  | any_element(TypeId, stride: Int, count: Int?)

// How many bytes a step moves a pointer by, if `choice` is the index or the multiple that it leaves
// open. It's none if that's outside the array.
pub spec fn Step.distance(self, choice: Int) -> Int? {
  match self {
    :assumed(_, none) => choice
    :assumed(_, some(stated)) => choice * stated.modulus + stated.remainder
    :placed(_, _, alignment) => choice * alignment
    :field(_, _, offset) => offset
    :element(_, stride, index) => index * stride
    :any_element(_, stride, none) => choice * stride
    :any_element(_, stride, some(count)) => if 0 <= choice < count { choice * stride } else { none }
  }
}

spec fn Step.can_leave(self, remainder: Int) -> Bool {
  any choice in 0..16 {
    @distance(choice) is some(bytes) and bytes.floor_mod(16) == remainder
  }
}

pub fn Step.distances(self) -> Remainders {
  // No distance is missed, and no remainder is made up.
  claim every choice: Int {
    if @distance(choice) is some(bytes) { result.allows(bytes) }
  }

  claim every r in 0..16 {
    if result.allows(r) { @can_leave(r) }
  } by {
    match self {
      :assumed(_, none) => leaves(self, r, 0, 1, 16)
      :assumed(_, some(stated)) => {
        prove remainders.strides(stated.modulus, none).allows((r - stated.remainder).floor_mod(16))
        leaves(self, r, stated.remainder, stated.modulus, 16)
      }
      :placed(_, _, alignment) => leaves(self, r, 0, alignment, 16)
      :field(_, _, _) | :element(_, _, _) =>
        prove @distance(0) is some(bytes) and bytes.floor_mod(16) == r
      :any_element(_, stride, count) => leaves(self, r, 0, stride, min(count else 16, 16))
    }
  }

  match self {
    :assumed(_, none) => remainders.strides(1, none)
    :assumed(_, some(stated)) =>
      remainders.strides(stated.modulus, none).plus(remainders.exactly(stated.remainder))
    :placed(_, _, alignment) => remainders.strides(alignment, none)
    :field(_, _, offset) => remainders.exactly(offset)
    // The whole product might overflow, and only its remainder matters.
    :element(_, stride, index) =>
      remainders.exactly((index % remainders.modulus) * (stride % remainders.modulus))
    :any_element(_, stride, count) => remainders.strides(stride, count)
  }
}

// Names the choice that leaves the remainder r, for a step whose distances are evenly spaced.
proof fn leaves(step: Step, r: Int, start: Int, stride: Int, count: Int) {
  require 0 <= r < 16, count <= 16
  require every choice in 0..count { step.distance(choice) == choice * stride + start }
  require any choice in 0..count { (choice * stride).floor_mod(16) == (r - start).floor_mod(16) }
  claim step.can_leave(r)
}

// If it steps over whole records, or arrays of them, this is the type of one element.
pub fn Step.record_type(self, types: Types) -> TypeId? {
  match self {
    :element(id, _, _) | :any_element(id, _, _) if types.holds_records(id) => id
    else => none
  }
}

pub type Passage =
  | join                    // Paths meet, and the pointer stays as it is.
  | move(step: u32)         // This is a position in `Flow.steps`.
  | argument(routine: u32)  // This leads from a caller's pointer to the routine's parameter.
  // This leads from a caller's pointer to the result of the same call. It moves the pointer as the
  // routine does between that parameter and its exit, so other callers' pointers don't mix with it.
  | through(routine: u32, parameter: Node)
  | store  // This leads from a routine's pointer into memory, which all routines share.
  // This leads from a routine's origin, which is the address 0, to a pointer that it takes from a
  // holder. It moves by any address that's in `contents`, so the routine's callers can get it too.
  | load(holder: u32, contents: Node)

// The outermost loop that something is written in. Those loops are counted from 1.
pub type LoopNumber = u32

pub const no_loop: LoopNumber = 0

pub data Link { from: Node, to: Node, passage: Passage, at: Size, in_loop: LoopNumber = no_loop }

pub data Routine {
  name: Str,
  parameters: List<Node>,
  exit: Node?,  // This is the pointer that it returns, if it returns one.
  // Its body is this range of `Flow.links`. The links from the root come before all the bodies,
  // and those inside memory come after them.
  first_link: Size = 0,
  end_link: Size = 0,
}

// A call from outside comes in by this range of `Flow.links`, which lead from the root to the
// entry's origin and parameters.
pub data Entry { first_link: Size, end_link: Size }

pub fn Entry.has_link(self, number: Int) -> Bool { @first_link <= number < @end_link }

// A field or a global that holds pointers. Those that are stored there meet at `contents`.
pub data Holder { record: Str?, name: Name, points_at: AtClause, contents: Node }

pub fn Holder.text(self) -> Text {
  if @record is some(record) { "{record}.{@name.text}" } else { @name.text }
}

pub data Access { direction: Direction, address: Node, width: Width, text: Str, at: Size }

// `origin` is a node of the calling routine that has an address whenever that routine runs.
pub data CallSite { origin: Node, at: Size }

pub data Flow {
  node_count: u32 = 1,
  links: List<Link> = [],
  steps: List<Step> = [],
  routines: List<Routine> = [],
  entries: Map<Str, Entry> = Map(),
  holders: List<Holder> = [],
  accesses: List<Access> = [],
  calls: List<CallSite> = [],          // These are in the order of the source.
  current_loop: LoopNumber = no_loop,  // New links are in this one.
}

pub fn Flow.new_node(edit self) -> Node {
  @node_count += 1
  @node_count - 1
}

pub fn Flow.link(edit self, from: Node, to: Node, passage: Passage, at: Size) {
  @links.push(Link { from, to, passage, at, in_loop: @current_loop })
}

// Returns its position in `holders`.
pub fn Flow.add_holder(edit self, record: Str?, name: Name, points_at: AtClause) -> u32 {
  from record, name

  contents = @new_node()
  @holders.push(Holder { record, name, points_at, contents })
  u32(@holders.size - 1)
}

// The step of the latest link, if that's a move between these nodes.
pub spec fn Flow.last_move(self, from: Node, to: Node) -> Step? {
  link = try @links.last()
  :move(number) = link.passage else return none
  if link.from == from and link.to == to { @steps.get(number) } else { none }
}

// Returns a new node for where a pointer is after the step.
pub fn Flow.move(edit self, from: Node, step: Step, at: Size) -> Node {
  from step
  claim result == old @node_count and @last_move(from, result) == step

  to = @new_node()
  @link(from, to, :move(u32(@steps.size)), at)
  @steps.push(step)
  to
}

// Links one argument of a call to its parameter, and to the call's result if it has one.
pub fn Flow.pass(
  edit self,
  argument: Node,
  routine: u32,
  parameter: Node,
  result: Node?,
  at: Size,
) {
  @link(argument, parameter, :argument(routine), at)
  if result is some(to) { @link(argument, to, :through(routine, parameter), at) }
}
