// Puts results into words.
import scan
import ./analysis { Finding }
import ./flow { Step }
import ./layout { TypeId, Types }
import ./lowering { Program }
import ./syntax
import ./tracing/explanations { Cause, Handover }
import ./verdict { Piece, Verdict }

// Lists each record's size, and where its fields are.
pub fn layouts(types: Types) -> Text {
  var out = ""
  for record in types.records {
    extent = record.extent else panic("every record has been laid out")
    out.add("{record.name.text}: {extent.size.with_noun("byte", "bytes")}, ")
    out.add("aligned to {extent.alignment}\n")
    for name, field in record.fields {
      out.add("{"{field.offset}".pad_start(6)}  {name}: {types.name(field.held)}\n")
    }
  }

  out
}

pub data Report { program: read Program, file_name: Str, lines: scan.LineIndex }

// The first line begins as a compiler's message does, so that an editor can jump to it.
pub fn Report.add_finding(self, edit out: Text, finding: Finding) {
  claim out.starts_with(
    old out + "{@file_name}:{@lines.line_at(finding.access.at)}: {finding.verdict.name}: "
  )
  claim if finding.verdict is not :safe { out.ends_with(suggestion(finding)) }

  access = finding.access
  out.add("{@file_name}:{@lines.line_at(access.at)}: {finding.verdict.name}: ")
  out.add("{access.direction.name} {syntax.on_one_line(access.text)} ({whereabouts(finding)})\n")
  if finding.verdict is :safe { return }

  for cause in finding.explanation.causes {
    out.add("  cause: {@step_text(cause.step)}\n")
    if @needs_path(cause, access.at) { out.add("    path: {@path_text(cause)}\n") }
  }

  if finding.explanation.has_more {
    out.add("  there are more causes, which --causes can show\n")
  }

  out.add(suggestion(finding))
}

fn suggestion(finding: Finding) -> Text {
  claim any pieces: List<Piece> {
    verdict.can_replace(pieces, finding.addresses, finding.access.width)
      and result
        == "  instead: {finding.access.direction.name} ".bytes + spelled(pieces) + "\n".bytes
  }

  access = finding.access
  pieces = verdict.split(finding.addresses, access.width)
  var line = "  instead: {access.direction.name} "
  for number, piece in pieces {
    invariant line == "  instead: {access.direction.name} ".bytes + spelled(pieces[..number])

    if number > 0 { line.add(", ") }
    line.add("u{piece.width * 8} at +{piece.offset}")
  }

  line + "\n"
}

// Each piece is named by the number type of its width, and by its offset in bytes.
spec fn spelled(pieces: [Piece]) -> [u8] {
  last = pieces.last() else return []
  name = match last.width {
    1 => "u8"
    2 => "u16"
    4 => "u32"
    8 => "u64"
    else => "u128"
  }

  before = if pieces.size == 1 { [] } else { spelled(pieces[..pieces.size - 1]) + ", ".bytes }
  before + name.bytes + " at +".bytes + signed_decimal(last.offset)
}

fn Report.step_text(self, step: Step) -> Text {
  types = @program.types
  what = match step {
    :assumed(name, none) => "nothing is assumed about {syntax.on_one_line(name.text)}"
    :assumed(name, some(stated)) =>
      "{name.text} is assumed to be at {stated.remainder} mod {stated.modulus}"
    :placed(name, held, alignment) =>
      "{name.text} is a {types.name(held)}, which is only aligned to {alignment}"
    :field(record, name, offset) => "field {types.name(record)}.{name.text} is at offset {offset}"
    :element(_, 1, index) => "a step of {index.with_noun("byte", "bytes")}"
    :element(element, stride, 1) => @stride_text(element, stride)
    :element(element, stride, index) => "{@stride_text(element, stride)}, times {index}"
    :any_element(element, stride, _) => "{@stride_text(element, stride)}, times any index"
  }

  if @declared_at(step) is some(at) { "{what} (line {@lines.line_at(at)})" } else { what }
}

fn Report.stride_text(self, element: TypeId, stride: Int) -> Text {
  "the stride of {@program.types.name(element)} is {stride.with_noun("byte", "bytes")}"
}

// Where to look in order to change the step, if it has a declaration.
fn Report.declared_at(self, step: Step) -> Size? {
  match step {
    :assumed(name, _) | :placed(name, _, _) | :field(_, name, _) => name.at
    :element(element, _, _) | :any_element(element, _, _) => {
      :record(number) = @program.types.kinds[element] else return none
      @program.types.records[number].name.at
    }
  }
}

// A path is left out if it would only repeat the line of the access or of the declaration.
fn Report.needs_path(self, cause: Cause, access_at: Size) -> Bool {
  line = @lines.line_at(cause.used_at)
  not cause.last_calls.is_empty()
    or line != @lines.line_at(access_at) and @declared_at(cause.step) != cause.used_at
}

fn Report.path_text(self, cause: Cause) -> Text {
  var path = "from line {@lines.line_at(cause.used_at)}"
  if cause.has_earlier_calls { path.add(", through other calls") }
  for call in cause.last_calls {
    path.add(", {@call_text(call)} on line {@lines.line_at(call.at)}")
  }

  path
}

fn Report.call_text(self, call: Handover) -> Text {
  match call.passage {
    :argument(routine) => "passed to {@program.graph.routines[routine].name}"
    :through(routine, _) => "returned by {@program.graph.routines[routine].name}"
    :load(holder, _) => "stored in {@program.graph.holders[holder].text()}"
    :join | :move(_) | :store => panic("a cause lists only calls and loads")
  }
}

fn whereabouts(finding: Finding) -> Text {
  width = finding.access.width
  if width == 1 { return "1 byte" }
  possible = finding.addresses.modulo(width).map(remainder => "{remainder}")
  if possible.size == width { return "{width} bytes at any address" }
  "{width} bytes at {alternatives(possible)} mod {width}"
}

fn alternatives(words: [Text]) -> Text {
  last = words.size - 1
  if last == 0 { words[0] } else { "{words[..last].join(", ")} or {words[last]}" }
}

pub fn summary(findings: [Finding]) -> Text {
  counts = Verdict.all.map(
    kind => "{findings.count(finding => finding.verdict == kind).with_commas()} {kind.name}"
  )
  "{findings.size.with_noun("access", "accesses")}: {counts.join(", ")}\n"
}
