// Traces each problem to the steps that cause it.
//
// An address is the sum of offsets, which lead to a first element, and strides, which lead on to
// the others. The two sums are solved apart, and only one that's misaligned is blamed. So if an
// array's first element is aligned, its stride gets the blame, and not the odd offsets before it.
// That's decided for each way by itself, and only the ways that fault are kept.
part strides_alone

import graph { Graph }
import scan
import ../equations { Equations }
import ../flow { Access, Entry, Flow, Passage, Step }
import ../layout { Types }
import ../remainders { Remainders, Width }
import ../solver { Cell }
import ./culprits { Culprit, Culprits, is_always_stride }
import ./first_records { FirstRecords }
import ./focus { Focus }
import ./repeated_steps { Unfolded }
import ./runs
import ./ways { Carrying, Phase, Sum, Sums, Ways }

// How many of the calls and stores between a cause and its access are kept.
const shown_calls = 3

// A call, a return or a store. A store has the passage that loads the pointer again, since that
// says which holder it went by.
pub data Handover { passage: Passage, at: Size }

pub data Cause {
  step: Step,
  culprit: Culprit,
  used_at: Size,
  last_calls: List<Handover>,  // These carry the pointer from the step to the access, in order.
  has_earlier_calls: Bool,
}

pub data Explanation { causes: List<Cause> = [], has_more: Bool = false }

// An access's causes so far, and the nearest culprits that the limit has cut off.
data Shortlist { causes: List<Cause> = [], cut_off: List<Culprit> = [] }

// A step that's cut off as an offset may be shown as a stride, or the other way round.
fn Shortlist.explanation(take self) -> Explanation {
  has_more = @cut_off.any(culprit => not @shows(culprit))
  Explanation { causes: take @causes, has_more }
}

fn Shortlist.shows(self, culprit: Culprit) -> Bool {
  @causes.any(cause => cause.culprit == culprit)
}

// Explains each of the accesses, by at most `limit` offsets and `limit` strides. The nearest win.
// `solution` is the whole program's. With an entry, only the times that they run under it count.
pub fn explain(
  original: Flow,
  types: Types,
  lines: scan.LineIndex,
  solution: [Remainders],
  problems: [Access],
  entry: Entry?,
  limit: Int,
) -> List<Explanation> {
  var explanations = List.filled(problems.size, Explanation {})
  if problems.is_empty() { return explanations }

  unfolded = repeated_steps.unfold(original, solution, problems)
  program = unfolded.graph
  rules = Equations.new(program)
  focus = entry.map(named => Focus.new(named, program))
  culprits = Culprits.new(program, types, lines)
  is_stride = List.filled_by(
    program.steps.size,
    step => unfolded.is_repeated[step] or is_always_stride(program.steps[step], types),
  )

  // To tell whether any cause is hidden, the search has to get past those that both sums can name.
  searched = limit.saturating_add(min(limit, culprits.count_in_both_sums(is_stride)))
  sums = Sums.new(program, rules, is_stride)
  for width in Set.of(problems.map(access => access.width)) {
    accesses = program.accesses.filter(access => access.width == width)
    var found = List.filled(accesses.size, Shortlist {})
    for sum in sums.parts {
      is_suspect = sum.distances.map(distances => not distances.is_always_aligned(width))
      if not is_suspect.has(true) { continue }
      split = Ways.new(rules, sum, sums.total, accesses, focus, width, can_cancel: true)
      blame = Blame.spread(program, split, culprits.named, is_suspect, split.carrying, searched)
      for number, cases in split.arrivals {
        blame.add_causes(program, blame.marks_on(cases), limit, edit found[number])
      }
    }

    blame_strides_alone(
      unfolded,
      types,
      rules,
      culprits,
      sums.total,
      accesses,
      focus,
      width,
      limit,
      edit found,
    )
    for number, access in reverse problems {
      if access.width == width {
        shortlist = found.pop() else panic("each access has a shortlist")
        explanations[number] = shortlist.explanation()
      }
    }
  }

  explanations
}

// A note that a step is to blame for a case. Marks and hops are chained by their positions.
data Mark {
  cell: Cell,
  total: Phase,  // This is what all the steps add up to, on the ways that take this path.
  culprit: Culprit,
  move: u32,  // This is the link that takes the step.
  last_hop: u32? = none,
  earlier_mark: u32? = none,  // This is the one before it in the same cell.
}

data Hop { link: u32, earlier_hop: u32? }

// The marks in one cell. `culprit_bits` has a bit for each of their culprits, modulo 32, and
// `total_bits` for each of their totals. With those and the count, the chain seldom has to be
// walked, which would miss the cache at every mark.
data Tally { latest_mark: u32? = none, count: u32 = 0, culprit_bits: u32 = 0, total_bits: u32 = 0 }

type Blame { limit: Int, tallies: List<Tally>, marks: List<Mark> = [], hops: List<Hop> = [] }

// Marks each suspect step, and carries the marks forward as `carrying` allows. A cell takes a
// bounded number, so the time is linear in the program.
fn Blame.spread(
  program: Flow,
  split: Ways,
  culprits: [Culprit],
  is_suspect: [Bool],
  carrying: [Carrying],
  limit: Int,
) -> Blame {
  totals = split.totals.map(total => ways.phase_of(total, split.width))
  var blame = Blame { limit, tallies: List.filled(totals.size, Tally {}) }
  for number, link in program.links {
    :move(step) = link.passage else continue
    if not is_suspect[step] or split.system.rules_reading(step).is_empty() { continue }
    blame.add(Mark { cell: step, total: totals[step], culprit: culprits[step], move: u32(number) })
  }

  // The list of marks is also the queue of a breadth-first search.
  var next = 0
  while next < blame.marks.size {
    mark = blame.marks[next]
    next += 1
    for number in split.system.rules_reading(mark.cell) {
      rule = split.system.rules[number]
      is_right = mark.cell == rule.right
      if not (if is_right { carrying[number].right } else { carrying[number].left }) { continue }

      total = if split.is_total_drifting[rule.target] {
        ways.varied
      } else {
        ways.add(mark.total, totals[if is_right { rule.left } else { rule.right }], split.width)
      }

      if not blame.has_room(rule.target, mark.culprit, total) { continue }

      link = split.link_numbers[number]
      is_hop = match program.links[link].passage {
        :argument(_) | :store => true
        // The step is inside the routine that's called, or before the store.
        :through(_, _) | :load(_, _) => is_right
        :join | :move(_) => false
      }

      last_hop = if is_hop { blame.add_hop(link, mark.last_hop) } else { mark.last_hop }
      blame.add(Mark { ..mark, cell: rule.target, total, last_hop })
    }
  }

  blame
}

// An access needs one culprit more than the limit, which shows that there are others. Wherever the
// pointer goes from this cell, at most one total turns out to be safe. So it's enough to keep two
// totals for a culprit, that many culprits for a total, and three times as many marks in all.
fn Blame.has_room(self, cell: Cell, culprit: Culprit, total: Phase) -> Bool {
  tally = @tallies[cell]
  is_full = tally.count > @limit
  if not is_full and tally.culprit_bits & bit_for(culprit) == 0 { return true }
  if is_full and tally.total_bits == bit_for(total) or tally.count / 3 > @limit { return false }

  var same_culprit = 0, same_total = 0, position = tally.latest_mark
  while position is some(at) {
    mark = @marks[at]
    if mark.culprit == culprit and mark.total == total { return false }
    if mark.culprit == culprit { same_culprit += 1 }
    if mark.total == total { same_total += 1 }
    position = mark.earlier_mark
  }

  same_culprit < 2 and same_total <= @limit
}

fn bit_for(number: u32) -> u32 { u32(1) << (number % 32) }

fn Blame.add(edit self, mark: Mark) {
  edit tally = @tallies[mark.cell]
  earlier_mark = replace(edit tally.latest_mark, u32(@marks.size))
  tally.count += 1
  tally.culprit_bits |= bit_for(mark.culprit)
  tally.total_bits |= bit_for(mark.total)
  @marks.push(Mark { ..mark, earlier_mark })
}

fn Blame.add_hop(edit self, link: u32, earlier_hop: u32?) -> u32 {
  @hops.push(Hop { link, earlier_hop })
  u32(@hops.size - 1)
}

// Each culprit's nearest mark that faults in any of an access's cases. The nearest come first.
fn Blame.marks_on(self, cases: [Cell]) -> List<Mark> {
  var found = List<u32>()
  for case in cases {
    var position = @tallies[case].latest_mark
    while position is some(at) {
      if @marks[at].total != ways.aligned { found.push(at) }
      position = @marks[at].earlier_mark
    }
  }

  found.sort()
  first_of_each(found.map(at => @marks[at]))
}

fn first_of_each(marks: [Mark]) -> List<Mark> {
  var seen = Set<Culprit>()
  marks.filter(mark => seen.add(mark.culprit))
}

// Leads from each cell to the keys of the culprits that have marked it, once each.
fn Blame.keys_by_cell(self, key_count: Int, key_of: fn(Culprit) -> u32?) -> Graph {
  var keys = List<Int>()
  Graph.filled_by(max(@tallies.size, key_count), (edit built, cell) => {
    keys.clear()
    var position = @tallies.get(cell)?.latest_mark
    while position is some(at) {
      if key_of(@marks[at].culprit) is some(key) { keys.push_unique(key) }
      position = @marks[at].earlier_mark
    }

    built.add_all(keys)
  })
}

fn Blame.add_causes(self, program: Flow, marks: [Mark], limit: Int, edit found: Shortlist) {
  from program, self

  for rank, mark in marks {
    if rank >= limit {
      found.cut_off.push(mark.culprit)
    } else if not found.shows(mark.culprit) {
      found.causes.push(@cause(program, mark))
    }
  }
}

fn Blame.cause(self, program: Flow, mark: Mark) -> Cause {
  from program

  link = program.links[mark.move]
  :move(step) = link.passage else panic("a mark starts at a move")
  var last_calls = List<Handover>(), position = mark.last_hop
  while last_calls.size < shown_calls and position is some(at) {
    var hop = @hops[at]
    passage = program.links[hop.link].passage
    if passage is :load(_, _) {
      hop = @hops[hop.earlier_hop else panic("a pointer is stored before it's loaded")]
    }

    last_calls.push(Handover { passage, at: program.links[hop.link].at })
    position = hop.earlier_hop
  }

  last_calls.reverse()
  Cause {
    step: program.steps[step],
    culprit: mark.culprit,
    used_at: link.at,
    last_calls,
    has_earlier_calls: position is not none,
  }
}
