// Turns the marks that reach an access into the causes that its report shows.
import ../flow { Flow, Passage, Step }
import ./culprits { Culprit }
import ./marks { Mark, Marks }

// How many of the calls and stores between a cause and its access are kept.
const shown_calls = 3

// A call, a return or a store. A store has the passage that loads the pointer again, since that
// says which holder it went by.
pub data Handover { passage: Passage, at: Size }

pub data Cause {
  step: Step,
  culprit: Culprit,
  used_at: Size,
  last_calls: List<Handover>,  // These carry the pointer from the step to the access, in order.
  has_earlier_calls: Bool,
}

pub data Explanation { causes: List<Cause> = [], has_more: Bool = false }

// An access's causes so far, and the nearest culprits that the limit has cut off.
pub type Shortlist { causes: List<Cause> = [], cut_off: List<Culprit> = [] }

pub fn Shortlist.new() -> Shortlist { Shortlist {} }

// Shows the first `limit` of the ranked marks, which are among `marks`, and cuts off the others.
pub fn Shortlist.add(edit self, ranked: [Mark], limit: Int, marks: Marks, program: Flow) {
  from program

  for rank, mark in ranked {
    if rank >= limit {
      @cut_off.push(mark.culprit)
    } else if not @shows(mark.culprit) {
      @causes.push(cause_of(mark, marks, program))
    }
  }
}

// These are all that it has, whether they're shown or cut off.
pub fn Shortlist.culprits(self) -> List<Culprit> { @causes.map(cause => cause.culprit) + @cut_off }

// A step that's cut off as an offset may be shown as a stride, or the other way round.
pub fn Shortlist.explanation(take self) -> Explanation {
  has_more = @cut_off.any(culprit => not @shows(culprit))
  Explanation { causes: take @causes, has_more }
}

fn Shortlist.shows(self, culprit: Culprit) -> Bool {
  @causes.any(cause => cause.culprit == culprit)
}

fn cause_of(mark: Mark, marks: Marks, program: Flow) -> Cause {
  from program

  link = program.links[mark.move]
  :move(step) = link.passage else panic("a mark starts at a move")
  var last_calls = List<Handover>(), position = mark.last_hop
  while last_calls.size < shown_calls and position is some(at) {
    var hop = marks.hops[at]
    passage = program.links[hop.link].passage
    if passage is :load(_, _) {
      hop = marks.hops[hop.earlier_hop else panic("a pointer is stored before it's loaded")]
    }

    last_calls.push(Handover { passage, at: program.links[hop.link].at })
    position = hop.earlier_hop
  }

  last_calls.reverse()
  Cause {
    step: program.steps[step],
    culprit: mark.culprit,
    used_at: link.at,
    last_calls,
    has_earlier_calls: position is not none,
  }
}
