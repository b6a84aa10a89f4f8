// Finds which steps reach each access, nearest first. Each suspect step gets a mark, which is then
// carried along the ways. A cell takes a bounded number, so the time is linear in the program.
import ../flow { Flow }
import ../solver { Cell }
import ./candidates { Candidates }
import ./culprits { Culprit }
import ./ways { Phase, Ways }

// A note that a step is to blame for a case. Marks and hops are chained by their positions.
pub data Mark {
  cell: Cell,
  total: Phase,  // This is what all the steps add up to, on the ways that take this path.
  culprit: Culprit,
  move: u32,  // This is the link that takes the step.
  last_hop: u32? = none,
  earlier_mark: u32? = none,  // This is the one before it in the same cell.
}

// A call, a return, a store or a load that has carried a mark.
pub data Hop { link: u32, earlier_hop: u32? }

// The marks in one cell. `culprit_bits` has a bit for each of their culprits, modulo 32, and
// `total_bits` for each of their totals. With those and the count, the chain seldom has to be
// walked, which would miss the cache at every mark.
data Tally { latest_mark: u32? = none, count: u32 = 0, culprit_bits: u32 = 0, total_bits: u32 = 0 }

pub type Marks {
  room: Int,  // This is how many culprits each access has to be able to get.
  tallies: List<Tally>,
  all: List<Mark> = [],
  pub readonly hops: List<Hop> = [],
}

// Marks each suspect step, and carries the marks forward as the ways allow. Each access gets
// at least its `room` nearest culprits, if it has that many.
pub fn Marks.search(
  program: Flow,
  split: Ways,
  culprits: [Culprit],
  is_suspect: [Bool],
  room: Int,
) -> Marks {
  totals = split.totals.map(total => ways.phase_of(total, split.width))
  var marks = Marks { room, tallies: List.filled(totals.size, Tally {}) }
  for number, link in program.links {
    :move(step) = link.passage else continue
    if not is_suspect[step] or split.system.rules_reading(step).is_empty() { continue }
    marks.add(Mark { cell: step, total: totals[step], culprit: culprits[step], move: u32(number) })
  }

  // The list of marks is also the queue of a breadth-first search.
  var next = 0
  while next < marks.all.size {
    mark = marks.all[next]
    next += 1
    for number in split.system.rules_reading(mark.cell) {
      rule = split.system.rules[number]
      is_right = mark.cell == rule.right
      carrying = split.carrying[number]
      if not (if is_right { carrying.right } else { carrying.left }) { continue }

      total = if split.is_total_drifting[rule.target] {
        ways.varied
      } else {
        ways.add(mark.total, totals[if is_right { rule.left } else { rule.right }], split.width)
      }

      if not marks.has_room(rule.target, mark.culprit, total) { continue }

      link = split.link_numbers[number]
      is_hop = match program.links[link].passage {
        :argument(_) | :store => true
        // The step is inside the routine that's called, or before the store.
        :through(_, _) | :load(_, _) => is_right
        :join | :move(_) => false
      }

      last_hop = if is_hop { marks.add_hop(link, mark.last_hop) } else { mark.last_hop }
      marks.add(Mark { ..mark, cell: rule.target, total, last_hop })
    }
  }

  marks
}

// Wherever the pointer goes from this cell, at most one total turns out to be safe. So it's enough
// to keep two totals for a culprit, `room` culprits for a total, and three times as many marks in
// all.
fn Marks.has_room(self, cell: Cell, culprit: Culprit, total: Phase) -> Bool {
  tally = @tallies[cell]
  is_full = tally.count >= @room
  if not is_full and tally.culprit_bits & bit_for(culprit) == 0 { return true }
  if is_full and tally.total_bits == bit_for(total) or tally.count / 3 >= @room { return false }

  var same_culprit = 0, same_total = 0, position = tally.latest_mark
  while position is some(at) {
    mark = @all[at]
    if mark.culprit == culprit and mark.total == total { return false }
    if mark.culprit == culprit { same_culprit += 1 }
    if mark.total == total { same_total += 1 }
    position = mark.earlier_mark
  }

  same_culprit < 2 and same_total < @room
}

fn bit_for(number: u32) -> u32 { u32(1) << (number % 32) }

fn Marks.add(edit self, mark: Mark) {
  edit tally = @tallies[mark.cell]
  earlier_mark = replace(edit tally.latest_mark, u32(@all.size))
  tally.count += 1
  tally.culprit_bits |= bit_for(mark.culprit)
  tally.total_bits |= bit_for(mark.total)
  @all.push(Mark { ..mark, earlier_mark })
}

fn Marks.add_hop(edit self, link: u32, earlier_hop: u32?) -> u32 {
  @hops.push(Hop { link, earlier_hop })
  u32(@hops.size - 1)
}

// Each culprit's nearest mark that faults in any of an access's cases. The nearest come first.
pub fn Marks.faulting_in(self, cases: [Cell]) -> List<Mark> {
  var found = List<u32>()
  for case in cases {
    var position = @tallies[case].latest_mark
    while position is some(at) {
      if @all[at].total != ways.aligned { found.push(at) }
      position = @all[at].earlier_mark
    }
  }

  found.sort()
  first_of_each(found.map(at => @all[at]))
}

pub fn first_of_each(marks: [Mark]) -> List<Mark> {
  var seen = Set<Culprit>()
  marks.filter(mark => seen.add(mark.culprit))
}

// For each cell, the candidates of the culprits that have marked it, once each.
pub fn Marks.candidates<C: Plain + Key>(self, candidate_of: fn(Culprit) -> C?) -> Candidates<C> {
  var found = candidates.with_room<C>(@tallies.size), own = List<C>()
  for tally in @tallies {
    own.clear()
    var position = tally.latest_mark
    while position is some(at) {
      if candidate_of(@all[at].culprit) is some(candidate) { own.push_unique(candidate) }
      position = @all[at].earlier_mark
    }

    found.add_cell(own)
  }

  found
}
