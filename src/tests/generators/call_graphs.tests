// Random descriptions in which any routine may be an entry, and may call any other. So an entry
// leads to some of their accesses and calls, and not to others.
import random

// An access, or else a call. `position` is its line and column.
data Site { routine: Int, callee: Int?, position: Text }

// Routine number n is named rn. Every access is of one byte, so it's safe.
pub type CallGraph {
  pub readonly source: Text = "",
  is_entry: List<Bool>,
  takes_pointer: List<Bool>,
  sites: List<Site> = [],  // These are in the order of the source.
}

pub fn CallGraph.new(seed: u32) -> CallGraph {
  var rng = random.new(seed)
  count = 1 + rng.below(5)
  var drawn = CallGraph {
    is_entry: List.filled_by(count, _ => rng.below(3) == 0),
    takes_pointer: List.filled_by(count, _ => rng.below(4) > 0),
  }

  drawn.source.add("global g: u8\n")
  for routine in 0..count { drawn.add_routine(edit rng, routine) }
  drawn
}

// It begins with a way to return, so every call has a result.
fn CallGraph.add_routine(edit self, edit rng: random.Rng, routine: Int) {
  keyword = if @is_entry[routine] { "entry" } else { "routine" }
  (parameter, start) = if @takes_pointer[routine] { ("p: *u8", "") } else { ("", "let p = &g") }
  @source.add("{keyword} r{routine}({parameter}) -> *u8 \{ {start}\nif \{ return p }\n")
  for _ in 0..rng.below(3) {
    (before, after) =
      [("", ""), ("if \{ ", " }"), ("if \{} else \{ ", " }"), ("loop \{ ", " }")][rng.below(4)]
    @source.add(before)
    @add_statement(edit rng, routine)
    @source.add("{after}\n")
  }

  @source.add("return ")
  if rng.below(6) == 0 { @add_call(edit rng, routine) } else { @source.add("p") }
  @source.add(" }\n")
}

fn CallGraph.add_statement(edit self, edit rng: random.Rng, routine: Int) {
  match rng.below(5) {
    0 | 1 => {
      @source.add("read *")
      @add_site(routine, callee: none)
      if rng.below(2) == 0 { @add_call(edit rng, routine) } else { @source.add("p") }
    }
    2 => {
      @source.add("p = ")
      @add_call(edit rng, routine)
    }
    else => @add_call(edit rng, routine)
  }
}

fn CallGraph.add_call(edit self, edit rng: random.Rng, routine: Int) {
  callee = rng.below(@is_entry.size)
  @add_site(routine, callee)
  @source.add("r{callee}(")
  if @takes_pointer[callee] {
    if rng.below(3) == 0 { @add_call(edit rng, routine) } else { @source.add("p") }
  }

  @source.add(")")
}

fn CallGraph.add_site(edit self, routine: Int, callee: Int?) {
  line = @source.count("\n") + 1
  column = @source.size - (@source.find_last('\n') else panic("the global comes first"))
  @sites.push(Site { routine, callee, position: "{line}:{column}" })
}

// Adds the routines that the given ones call, however deep.
fn CallGraph.with_callees(self, take is_reached: List<Bool>) -> List<Bool> {
  for _ in @is_entry {
    for site in @sites {
      if is_reached[site.routine] and site.callee is some(callee) { is_reached[callee] = true }
    }
  }

  is_reached
}

// The line of each access that runs under the routine, or none if there's no such entry.
pub fn CallGraph.lines_under(self, routine: Int) -> List<Text>? {
  if @is_entry.get(routine) != true { return none }
  is_reached = @with_callees(List.filled_by(@is_entry.size, number => number == routine))
  @sites
    .filter(site => is_reached[site.routine] and site.callee is none)
    .map(site => "{site.position.cut(':').0}")
}

// Where it has to be refused and why, if it does.
pub fn CallGraph.mistake(self) -> Text? {
  is_reached = @with_callees(@is_entry)
  left_out = @sites.filter(site => not is_reached[site.routine])
  if left_out.first_where(site => site.callee is none) is some(access) {
    return "{access.position}: error: no entry leads to this access, so it can't be judged"
  }

  if left_out.first() is some(call) {
    return "{call.position}: error: no entry leads to this call, so it can't be judged"
  }

  if @sites.any(site => site.callee is none) { return none }
  "1:1: error: there's no access to judge"
}
