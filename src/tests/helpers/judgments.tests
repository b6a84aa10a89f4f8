// Takes a description through the parser, the lowering and the analysis, and gives the findings as
// plain values that don't borrow from any of those.
import scan
import /src/analysis
import /src/flow { Step }
import /src/layout { Types }
import /src/lowering
import /src/parser
import /src/syntax { Direction }
import /src/tracing/explanations
import /src/verdict { Verdict }

pub data Access { direction: Direction, address: flow.Node, width: Int, text: Text, at: Size }

// What a cause is: a field or an assumption, or else `index` times `stride` bytes. With no index,
// it's `[*]`.
pub type Label = name(Text) | step(stride: Int, index: Int?)

pub data Cause {
  label: Label,
  owner: Text,  // This is the type that it's a field of or steps over, or else the assumed name.
  used_at: Size,
  line: Int,
  calls: List<Size>,
}

pub data Blame { causes: List<Cause> = [], has_more: Bool = false }

// `addresses` has the remainders modulo 16.
pub data Judgment { access: Access, verdict: Verdict, addresses: List<Int>, blame: Blame }

pub fn judge(source: Str, limit: Int = 5, entry: Str? = none) -> List<Judgment> {
  description = parser.parse(source)
  program = lowering.lower(description)
  lines = scan.LineIndex.new(source)
  findings = if entry is some(name) {
    analysis.analyze_entry(name, program, lines, limit)
  } else {
    analysis.analyze(program, lines, limit)
  }

  findings.map(finding => {
    flow.Access { direction, address, width, text, at } = finding.access
    Judgment {
      access: Access { direction, address, width, text, at },
      verdict: finding.verdict,
      addresses: finding.addresses.modulo(16),
      blame: Blame {
        causes: finding.explanation.causes.map(cause => plain_cause(cause, program.types, lines)),
        has_more: finding.explanation.has_more,
      },
    }
  })
}

fn plain_cause(cause: explanations.Cause, types: Types, lines: scan.LineIndex) -> Cause {
  Cause {
    label: label(cause.step),
    owner: match cause.step {
      :assumed(name, _) | :placed(name, _, _) => copy name.text
      :field(id, _, _) | :element(id, _, _) | :any_element(id, _, _) => types.name(id)
    },
    used_at: cause.used_at,
    line: lines.line_at(cause.used_at),
    calls: cause.last_calls.map(call => call.at),
  }
}

fn label(step: Step) -> Label {
  match step {
    :assumed(name, _) | :placed(name, _, _) | :field(_, name, _) => :name(name.text)
    :element(_, stride, index) => :step(stride, index)
    :any_element(_, stride, _) => :step(stride, none)
  }
}

pub fn Label.has_stride(self, bytes: Int) -> Bool { self is :step(stride, _) and stride == bytes }

// As the tests write it: a name, "3x5" for three steps of 5 bytes, or "*x5" for any number of them.
pub fn Label.short(self) -> Text {
  match self {
    :name(name) => name
    :step(stride, some(index)) => "{index}x{stride}"
    :step(stride, none) => "*x{stride}"
  }
}

pub fn Blame.labels(self) -> List<Label> { @causes.map(cause => cause.label) }

// The causes with spaces between them, and then "…" if there are more.
pub fn Blame.short(self, write: fn(Cause) -> Text) -> Text {
  @causes.map(write).join(" ") + if @has_more { " …" } else { "" }
}
